# Name That Frequency

An ear trainer for people who quiet appliances. It synthesizes a dishwasher, hides a peak or a whine in the noise, and finds how faint that can get in each octave band before you can no longer name it.

    stet run --watch        # serves it at http://127.0.0.1:8080
    stet test --scripts     # runs the tests, some of them in Chromium
    stet prove              # proves the claims
    stet release            # writes the site to site/dist

It's written in Stet, whose pages are experimental, and it has only been tried in Chromium. It needs Node 22.15 to build, and https or localhost to make sound. There's no server, and your answers stay in your browser.

## A question for the owner

**Is it acceptable that a strong fault turns the rest of B down?** The brief says that loudness gives nothing away. That holds for the overall A-weighted level, but to keep that level, B's noise and hum have to dip, and the dip depends on the pitch. On Drying, a +15 dB peak costs them 0.3 dB at 88 Hz, and 7.7 dB at 1 kHz.

| The fault's lift | 1 dB | 2 dB | 4 dB | 8 dB | 12 dB | 15 dB |
|-|-|-|-|-|-|-|
| The deepest dip | 0.2 dB | 0.45 dB | 1 dB | 2.8 dB | 5.5 dB | 8 dB |

A perfect listener who went by that dip alone would hit up to 30% of the strongest faults, where a blind guess hits 11%. With the bands set to 125–1k it's up to 52%, against 19%. That's short of the two in three that it takes to work down the ladder, and at lifts of 4 dB or less they gain under 5 points. Tests hold the page to all of these figures.

It's been left as it is. Holding the background still would move the same clue into the overall level, and hiding it would take far more than "a little" random volume, or a lower top rung.

## Using it

- **Train.** Switch between A, which is healthy, and B, which has the fault. Point at the scale and lock in your guess. The fault is then drawn, and C plays it where you pointed. Headphones help, and on a laptop's speakers choose the 500–8k bands.
- **Explore.** Drag a fault along the scale to learn how each part sounds. Nothing is scored.
- **My chart.** See your sensitivity in each band, with octave mix-ups and any habit of guessing high or low beside it. You can download your answers, or start over.

Press `?` for the keys.

## The rules, and how they're checked

The proofs about the page's state assume that Stet's pages, which are experimental, behave as its model says.

**Output never exceeds a fixed ceiling, however many answers are missed.**
- Proved: every sample that the synthesizer writes is within half of full scale, whatever it's asked to play. No fault's lift is set above 15 dB, and no level above -34 dB, A-weighted, from full scale.
- The compiler lets only site/src/speaker.stet use the browser's audio. That it passes the samples on unchanged isn't proved, but a script holds every sample of three real rounds to the ceiling.
- Tested: at seven pitches, the strongest faults stay clear of the ceiling, so they aren't clipped.
- The ceiling is on the signal. How loud that is at your ear depends on your device's volume.

**Overall volume varies a little at random, so loudness gives nothing away.** A and B are brought to the same A-weighted level, and then each is moved by its own random amount, of up to 2 dB. The level of B's background is still a clue to a strong fault, as the question above explains.
- Proved: each side's random amount comes from a draw of its own, among the 41 tenths of a decibel from -2 to +2. The fault and the machine come from other draws, and a round keeps its dice as they fell. That the browser's draws are fair is assumed.
- Proved: whatever the page sends to the speaker has the listener's volume and that side's random amount, or none in Explore. The level that's asked for is those two added to -36 dB, whatever the fault. One gain then scales the noise and every tone together, and is the right one for the power that was worked out.
- Working out that power, and turning decibels into a power, are only tested. On all four machines, every fault on every rung leaves the A-weighted level within 0.02 dB, by a second, finer sum of its spectrum. Seventy of them are also measured from their samples, to 0.3 dB.
- The speaker is only tested. test/real_sound.mjs measures the built page's output in Chromium to 0.5 dB: on A, B and C with known dice, and with the volume at its default and at both ends.
- A-weighting is only a model of loudness, and the random amount is there to cover the difference.

**An answer changes the difficulty of the band being tested, and no other.**
- Proved: a miss moves that kind of fault up two rungs in that band. A hit moves it down one, or two if none of its kept answers is a miss. Both stop at the ends of the ladder. The other thirteen pairs of kind and band are untouched.
- Proved: a round's fault lies in its band, at that band's strength in the profile that it's dealt from. The round takes one answer at most, and only once B has been chosen. The page records nothing but that answer, and hands it over under the fault's own kind and band.
- Proved: every answer in a profile is under the band that its fault was in. That's also checked whenever a saved profile is read. If one fails, the page says so and begins again, and the old text is set aside in the browser's storage.
- The last step into storage is only tested: that each answer is saved once and as it was handed over, that the next round is dealt from what was saved, and that no other control changes it.

**Also proved:** which guesses are hits and which are octave mix-ups, that no band gets a sensitivity figure without a hit, that a round gives the analyzer no fault to draw until it's answered, and that the page calls for your answers to be erased only after you confirm.

**Only tested:** the sensitivity figures, the lean, all that's drawn, and that a fault has the lift and the frequency that the page says. The lift is checked for every fault from its spectrum, and for a few from their samples. So is the rule that no answer is taken while the sound is loading, paused or broken, which the script tries in Chromium. Page tests listen through a fake speaker. Nobody has listened to it by ear yet.

## What the brief left open

- Faults fall on any semitone from 88 Hz to 10.7 kHz, in seven octave bands. Peaks and whines each have their own difficulty in each band.
- A fault's strength is its *lift*: how much it raises B's own noise in the third of an octave around it, from 0.5 to 15 dB, in sixteen rungs. The motor's hum isn't counted in that noise, and makes the low bands harder.
- A guess within four semitones is a hit. One that's 10 to 14 out is an octave mix-up. That's a miss, as is "I can't hear it", so the chart shows what you can *name*, and not just what you can detect.
- A hit goes down one rung, or two before a band's first miss, and a miss goes up two. Sensitivity is the geometric mean of the last six turning points. It only goes back to where the ladder was last more than six rungs from its latest fault, so after a long run of hits or misses, the figure begins afresh.
- A band reads "over 15 dB" once the strongest fault has been missed three times in its last twelve answers, with no hit at 10 dB or less since. So a lucky guess or two doesn't earn it a figure, and when it does get one, that begins afresh.
- The lean leaves out octave mix-ups. It's reported after ten guesses, if a sign test says that it's more than luck.
- The latest 50 answers are kept for each kind in each band.
- The causes that the page suggests for each band are hints, and not measurements of real machines.

## The code

It's all in site/src.

| | |
|-|-|
| The rules | pitch, fault, verdict, track, profile, settings, dice, round |
| The sound | machine, filter, recipe, scene, synth, and speaker, which plays it |
| The figures and words | sensitivity, habits, report, trace, feedback |
| The state | saved, game |
| The views | app, train, explore, results, and their parts |

The page uses Stet's look, icons, tabs, dialog, shortcuts and data_table. It leaves toasts, because a result should stay until the next round, and tooltips, because every control has words or a familiar icon. The charts are drawn by hand, since this copy of Stet has no part for them.
