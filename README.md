# Name That Frequency

An ear trainer for people who quiet appliances. It synthesizes a dishwasher, hides a peak or a whine in the noise, and finds how faint that can get in each octave band before you can no longer name it.

    stet run --watch        # serves it at http://127.0.0.1:8080
    stet test --scripts     # runs the tests, some of them in Chromium
    stet prove              # proves the claims
    stet release            # writes the site to site/dist

It's written in Stet, whose pages are experimental, and it has only been tried in Chromium. It needs Node 22.15 to build, and https or localhost to make sound. There's no server, and your answers stay in your browser, which can lose the last minute of them if it's killed. Close any tab that still has the page from before sessions: an answer there saves the profile without them, as a rollback would.

## Using it

- **Train.** Switch between A, which is healthy, and B, which has the fault. Point at the scale and lock in your guess. The fault is then drawn, and C plays it where you pointed. If you slipped, press "Take back". Headphones help, and on a laptop's speakers choose the 500–8k bands. Twenty answers make a session, which ends with a summary, and you can end one sooner.
- **Explore.** Drag a fault along the scale to learn how each part sounds. Nothing is scored.
- **My chart.** See your sensitivity in each band, with octave mix-ups and any habit of guessing high or low beside it. You can download your answers, or start over.
- **Progress.** See whether you're improving, follow one band from session to session, and open the summary of any of your latest 500 sessions.

Press `?` for the help, which opens at its title and ends with the keys.

It has some limits:
- Progress's verdict is less sure when few bands qualify. With Peaks and 125–1k, it told 5 of 12 simulated listeners with steady hearing that they were "keener" or "less keen" at some point in 40 sessions.
- A slow double tap on "Lock in" can skip the result. A second tap is ignored for only half a second, and then lands on "Next round". The answer stays recorded, and can no longer be taken back.
- Forced colors, as in Windows' contrast themes, blank the scale but for its labels.

## The rules, and how they're checked

Your *profile* is all your saved answers and sessions. A fault's *lift* is its strength in decibels. Peaks and whines each have a *ladder* of sixteen lifts in each of the seven bands, so there are fourteen ladders.

The proofs assume that Stet's pages, which are experimental, behave as its model says. They also stop short in two places, which are only tested, for every rule below:
- **Saving.** That's writing each change to the browser's storage once and unaltered, reading it back, sharing it between tabs, and reading the clock. Answers and sessions are saved in one write. So a full disk, or two tabs that save within a few milliseconds, can lose an answer from both, but not from just one.
- **The screen.** That's all that's drawn, and that each control does what it says. For instance, it's only tested that the guess that's marked is the place where you pointed.

**Output never exceeds a fixed ceiling, however many answers are missed.**
- Proved: every sample that the synthesizer writes is within half of full scale, whatever it's asked to play. No fault's lift is set above 15 dB, and no sound is asked to seem louder than a healthy machine at -34 dB, A-weighted, from full scale.
- The compiler lets only site/src/speaker.stet use the browser's audio, and lets no markup load a sound. That the speaker passes the samples on unchanged isn't proved, but a script holds every sample of three real rounds to the ceiling.
- Tested: the strongest faults stay clear of the ceiling, so clipping doesn't give them away. That's worked out at every pitch, and measured at seven.
- The ceiling is on the signal. How loud that is at your ear depends on your device's volume.

**Overall volume varies a little at random, so loudness gives nothing away.** B is made to seem as loud as A, and then each is moved by its own random amount, of up to 2 dB. The level of B's background is still some clue to a strong fault, as the next rule explains.
- Proved: each side's random amount comes from a draw of its own, among the 41 tenths of a decibel from -2 to +2. The fault and the machine come from other draws, and a round keeps its dice as they fell. That the browser's draws are fair is assumed.
- Proved: whatever the fault, the level that's asked for is -36 dB, plus your volume, plus that side's random amount. Explore has no random amount. The noise and every tone are scaled together, so the fault keeps its lift.
- Only tested: that a sound reaches that level, and so that B seems as loud as A. On all four machines, every fault on every rung seems as loud as none to within 0.8 phon, or 0.15 at lifts of 4 dB or less, when A is heard at 55 dB(A). The strongest are within 1 phon at 45 and 65 dB(A). Eighty-four are also measured from their samples.
- The speaker is only tested. test/real_sound.mjs measures the built page's output in Chromium to 0.5 dB: on A, B and C with known dice, and with the volume at its default and at both ends.
- The tests' loudness meter is a model of the ear too, and the page's simpler one was fitted to it. Its tables were written from memory of ISO 532-1, with no copy to check them against. It has the right answer for a 1 kHz tone, and for three of the standard's examples as they were remembered.

**A and B are matched in how loud they seem, and not in dB(A).** A strong fault leaves no way to match everything at once, so the page matches loudness as Zwicker's method (ISO 532-1) gives it, within the bounds above. Two other levels then move, by amounts that depend on the pitch: B's noise and hum dip, and a sound level meter reads more. On Drying, a +15 dB peak dips them by 0.8 dB at 88 Hz, and 4.3 dB at 1 kHz.

| The fault's lift | 1 dB | 2 dB | 4 dB | 8 dB | 12 dB | 15 dB |
|-|-|-|-|-|-|-|
| The deepest dip | 0.15 dB | 0.3 dB | 0.7 dB | 1.7 dB | 3.1 dB | 4.6 dB |
| The most that dB(A) rises | 0.1 dB | 0.2 dB | 0.4 dB | 1.3 dB | 2.5 dB | 3.9 dB |

A perfect listener who went by the dip alone would hit up to 20% of the strongest faults, where a blind guess hits 11%. With the bands set to 125–1k it's up to 34%, against 19%. That's far short of the two in three that it takes to work down the ladder, and at lifts of 4 dB or less they gain under 3 points. Tests hold the page to all of these figures.

**An answer changes the difficulty of the band being tested, and no other.**
- Proved: a miss moves that fault's ladder up two rungs. A hit moves it down one, or two if none of that ladder's kept answers is a miss. Both stop at the ends. The other thirteen ladders are untouched.
- Proved: a round's fault lies in its band, and is dealt at its ladder's strength. The round takes one answer at most, and only once the speaker says that B has sounded. The page records only that answer, under the fault's own kind and band.
- Proved: every new answer is at the strength that its ladder is due, in the profile that it's added to. Answers that are already saved aren't held to that.
- Proved: every answer in a profile is under the band that its fault was in. That's also checked whenever a saved profile is read. If one fails, the page says so and begins again, and the old text is set aside in the browser's storage.
- Only tested: that the next round is dealt from the saved ladders, and that only an answer, "Take back" and Start over change them.

**No answer is taken until the round's B has sounded, however briefly.** Pressing B while the sound is loading or paused isn't enough, unless it's still chosen when the sound comes.
- Proved: a round is opened to an answer only when the speaker, asked while that round's B was chosen, answers that it has sounded.
- Only tested: that the speaker answers so just when the audio thread has begun on that B. test/real_silence.mjs mixes presses with a slow load and pauses. The page can't tell if your device is muted.

**If the sound can't be downloaded, the page says so, and the next press tries again,** with the same round. That's tested in Chromium, on four kinds of failure. If a newer release has replaced the site's files meanwhile, it may take a reload.

**Scrolling never changes your guess.** Nor does it move Explore's fault, or start its sound. So a finger or a pen points at the scale when it lifts from a tap, or once it has gone 16 pixels sideways. The mouse points as it's pressed.
- Only tested: in Chromium's emulation of a finger, with strokes in every direction. A pen and a real phone haven't been tried.
- The sliders for volume and strength are the browser's own, and Chromium moves one to a finger that lands on it, even to scroll.

**A dropped round is no miss.** Reloading, or changing the faults or bands, deals a new round and records nothing, even if B has been heard. That's tested.

**Once B has sounded, an unanswered round is dropped if another tab changes any band's strength,** by an answer, "Take back" or Start over. It's any band, so that a round's staying is no clue. Train then says "New round: another tab changed a band" until B sounds. A result stays. So does a round whose B hasn't sounded, which takes the strength that's now due. Ending a session drops nothing, nor does an answer that leaves its ladder where it was.
- A tab that missed the change, as a frozen one may, drops its round when you answer, if the strengths still differ.
- Proved: the step that drops it records no answer, and deals a round from newly rolled dice.
- Only tested: when a round is dropped, that an answer which comes too late is left out, and the message. Two tabs make random moves, and are checked against the rule after each.

**Taking back an answer makes its round a dropped round.** "Take back" comes with a result, hit or miss, in the tab that gave the answer. It outlasts a look at another screen, and goes when you go on or reload. It asks nothing first. The band's strength and its next step, My chart, the download and the session are then as if you had never answered, in every tab, and a new round is dealt. Train says "Answer taken back" until you next answer in that tab, or reload it. There's no going further back, and no redo.

**An answer is taken back wholly or not at all, and no other answer goes with it.** So "Take back" is offered only while the answer is the latest of an open session.
- An ended session never changes, so a session's twentieth answer can't be taken back. Nor can an answer whose session has since ended, by "End session" or by the hour.
- Nor can one that another tab has answered after, unless that answer is taken back first.
- Taking back a session's only answer leaves no session. Otherwise its hour runs from the answer before, so it may end at once.
- Proved, if nothing has happened since the answer: unless it's a session's twentieth, it can be taken back, and the whole profile is then as if you had only waited. A full band even gets back the oldest answer that it had dropped.
- Proved, whatever has happened since: taking back either changes nothing, or removes just the open session's last answer. Ended sessions and the other thirteen ladders are left alone. That the answer's own ladder is put back exactly is then only tested.
- Proved: the page takes back only the answer of the round that it's on. That's refused a second time in a row, and just after a later answer.
- Only tested: what the hour does to it, and that the button is far from the answer buttons. test/real_sessions.mjs takes back from the largest profile, and presses the button before the page has heard that it's too late.

**A round whose fault has been shown is never answered again.**
- Proved: an answered round stays answered, and takes no second answer. The next round has newly rolled dice, and takes no answer until B has sounded. By chance, its fault can be in the same place.
- Only tested: that "Take back" goes on to the next round.

**Start over erases every answer and every session, including an open one.** It warns of that first. It leaves the set-aside copy of an unreadable profile, which can be repaired by hand. That's tested too.

**Every new answer counts in exactly one session, unless it's taken back, and nothing else does.** A session begins with its first answer, and all tabs share it. It ends with its twentieth, by "End session", or 60 minutes after its latest answer, even with the page closed. Answers that were saved before there were sessions belong to none, and still count on My chart and in each session's figures.
- Proved: a session has from 1 to 20 answers, and an open one fewer than 20. That's also checked whenever a profile is read.
- Proved: recording an answer adds it to the open session if that one's latest answer was under 60 minutes before, and otherwise begins a session with it. No other session gains or loses an answer, unless it goes as the oldest of 501. Ending a session keeps it just as it stood.
- Only tested: that the page ends a session by itself when the hour is up, and the round's number.

**An ended session never changes or reopens.** It goes only by Start over, or as the oldest of 501. Sessions stay in the order played, even if the clock goes back. Each keeps all fourteen sensitivity figures, as My chart gave them just after its last answer.
- Proved: Start over aside, the list of ended sessions changes only by gaining one at its end, and by losing its oldest if that makes 501. After each answer, its session has the fourteen figures that My chart's rule gives.
- Only tested: what a summary says. test/real_sessions.mjs runs 500 full sessions, which are 1.2 MB, through the built page, and makes its clock jump both ways.
- An unreadable profile's sessions are set aside with it.

**Beginning, ending or viewing a session changes no band's difficulty, and gives no clue to an unanswered round.** That round stays as it is, for the next session.
- Proved: Start over aside, only giving an answer or taking it back changes a ladder.
- Only tested: that the same sound is waiting afterward, with nothing of it drawn. One part of that is proved: moving Train past a result, as a summary does, never replaces an unanswered round.

**Only firm figures say whether you're improving.** Those are a settled figure, or "over 15 dB" taken as 15. A kind and band qualifies if its figure is firm in the newest ended session, and it was tested in an ended session after the earliest kept one where it was firm. Its newest figure is divided by that earliest one, unrounded. If the geometric mean over all that qualify is 3/4 or less, Progress says "keener", at 4/3 or more "less keen", and otherwise "about the same". With fewer than three, it's "too soon to tell".
- Proved: a kind and band qualifies by just that rule, and both of the figures that are compared are firm. It's "too soon to tell" just when fewer than three are compared.
- Only tested: finding which sessions tested a band, that all fourteen are considered, that the two figures are the earliest and the newest, and the mean and its verdict.

**Also proved:**
- In training, the speaker is asked for no fault on A. On B, until you answer, it's asked for just the fault that you'll be marked against.
- A round offers no fault to be drawn until it's answered.
- A guess is a hit just when it's within four semitones, and an octave mix-up just when it's 10 to 14 out.
- Each rung's lift is above the one before.
- Twenty or more guesses to one side, with at most a third as many to the other, are called a habit of guessing high or low. Counting them is only tested.
- A band with no hit gets no sensitivity figure, other than "over 15 dB".
- Start over erases only after you confirm.

**Only tested:** the sensitivity figures, which are tried on simulated listeners who guess, improve, slip or hold steady. It's also only tested that a fault has the lift and the frequency that the page says. The lift is checked for every fault from its spectrum, and for a few from their samples. test/real_silence.mjs checks in Chromium that no answer is taken while the sound is loading, paused or broken. Page tests listen through a fake speaker. Nobody has listened to it by ear yet.

## What the brief left open

- Faults fall on any semitone from 88 Hz to 10.7 kHz, in seven octave bands. Peaks and whines each have their own difficulty in each band.
- A fault's strength is its *lift*: how much it raises B's own noise in the third of an octave around it, from 0.5 to 15 dB, in sixteen rungs. The motor's hum isn't counted in that noise, and makes the low bands harder.
- A guess within four semitones is a hit. One that's 10 to 14 out is an octave mix-up. That's a miss, as is "I can't hear it", so the chart shows what you can *name*, and not just what you can detect.
- A hit goes down one rung, or two before a band's first miss, and a miss goes up two. Sensitivity is the geometric mean of the last six turning points. It only goes back to where the ladder was last more than six rungs from its latest fault, so after a long run of hits or misses, the figure begins afresh.
- A band reads "over 15 dB" once the strongest fault has been missed three times in its last twelve answers, with no hit at 10 dB or less since. So a lucky guess or two doesn't earn it a figure, and when it does get one, that begins afresh.
- The lean leaves out octave mix-ups. It's reported after ten guesses, if a sign test says that it's more than luck.
- The latest 50 answers are kept for each kind in each band.
- A result keeps its round's number until you go on. If its session is ended early meanwhile, by the clock or another tab, Train shows the next round's number.
- "Take back" sits with the result's words, and not among the buttons at the bottom, so that no second tap can reach it.
- Summaries open under Progress. Opening one moves Train past a result whose session has ended.
- The 60 minutes go by the device's clock. If that goes back, an open session lasts longer, and an ended one stays ended.
- Progress lists and marks 15 sessions to a page, so that they fit a phone. With more than that, a strip charts them all as lines.
- The causes that the page suggests for each band are hints, and not measurements of real machines.

## The code

It's all in site/src.

| | |
|-|-|
| The rules | pitch, fault, verdict, track, session, history, profile, settings, dice, round, and undo_laws, which is only for proofs |
| The sound | machine, filter, recipe, scene, synth, and speaker, which plays it |
| The figures and words | sensitivity, habits, improvement, report, trace, feedback |
| The state | saved, game |
| The views | app, train, explore, results, progress, summary, and their parts |

The page uses Stet's look, icons, tabs, dialog, shortcuts, and data_table with its pagination. It leaves toasts, because a result should stay until the next round, and tooltips, because every control has words or a familiar icon. The charts are drawn by hand, since this copy of Stet has no part for them.
