# Name That Frequency

This is an ear trainer for people who quiet appliances, and want to know from a noise which frequency to chase. It synthesizes a dishwasher, hides a fault in the noise, and finds how faint that can get in each octave band before you can no longer name it. There's no server, and your answers stay in your browser.

## Start it and play a round

You need Stet, the language that it's written in, and Node 22.15 or later. Run this, and open http://127.0.0.1:8080.

    stet run --watch

Headphones help. On a laptop's speakers, choose the 500–8k bands.

1. Choose "Peaks", below the scale. The page says "There’s a peak hiding in B. Where is it?"
2. Press A to hear the healthy machine, and B to hear it with the fault.
3. Click the scale where you hear the difference. Say that's above "1k", so the marker reads "1.00 kHz".
4. Press "Lock in". The fault is now drawn, and C plays it where you pointed. If this was your first round, and the peak was at 1.12 kHz, the result begins:

   > Got it. It was at 1.12 kHz.
   >
   > You were 2 semitones low. Peaks in the 1 kHz band get fainter, from +12.0 dB to +8.0 dB.

5. Press "Next round", or "Take back" if you slipped.

The peak's frequency, the dishwasher's program and a small change in each side's volume are left to chance, so your result will probably differ. If you miss, peaks in the fault's band "get stronger, from +12.0 dB to +15.0 dB". Without step 1, the kind of fault is left to chance too.

That screen is **Train**, where twenty answers make a session, which ends with a summary. There are three others.
- **Explore** lets you drag a fault along the scale, to learn how each part sounds. Nothing is scored.
- **My chart** shows your sensitivity in each band, your octave mix-ups, and any habit of guessing high or low. There you can download your answers, or start over.
- **Progress** says whether you're improving, follows one band from session to session, and opens the summaries of your latest 500.

Press `?` for the help, which opens at its title and ends with the keys.

## What is proved, and what is only tested

A proof covers every input, and a test covers only those that it tries. It's proved that the synthesizer never passes its ceiling, that the level asked for owes nothing to the fault, and that an answer changes only the band that it tested. Each rule below says how far its proof goes.

The proofs assume that Stet's pages, which are experimental, behave as its model says. Three things are only tested, for every rule.
- **Saving** is writing each change to the browser's storage once and unaltered, reading it back, sharing it between tabs, and reading the clock.
- **The screen** is all that's drawn, and that each control does what it says, such as marking the guess where you pointed.
- **The speaker** passes the samples on unchanged, and says that B has sounded just when the audio thread has begun on it. Page tests listen through a fake one, and scripts check the real one in Chromium.

## The rules

### Faults and answers

A fault is a *peak*, which is a boosted band of noise, or a *whine*, which is a thin tone. It falls on any semitone from 88 Hz to 10.7 kHz, in seven octave bands. Its strength is its *lift*, which is how much it raises B's own noise, without the motor's hum, in the third of an octave around it. Each kind has a *ladder* in each band, so there are fourteen, with sixteen rungs of lift from 0.5 to 15 dB. Each ladder keeps its latest 50 answers. Your *profile* is all your saved answers and sessions, which are saved in one write.

**A guess within four semitones is a hit.** One that's 10 to 14 out is an octave mix-up. That's a miss, as is "I can't hear it", so the chart shows what you can name, and not just what you can detect. Both ranges are proved.

**An answer changes the difficulty of the band being tested, and no other.** A miss moves the fault's ladder up two rungs. A hit moves it down one, or two if none of its kept answers is a miss. Both stop at the ends.
- Those steps are proved, and so is that the other thirteen ladders are untouched, and that each rung's lift is above the one before.
- It's proved that a fault lies in its band and is dealt at its ladder's strength, and that only the round's own answer is recorded, under the fault's kind and band. Every new answer is at the strength that's due in the profile that it joins. Answers that are already saved aren't held to that.
- It's only tested that the next round is dealt from the saved ladders, and that only an answer, "Take back" and Start over change them.

**A round takes no answer until its B has sounded, however briefly, and none once its fault has been shown.** Pressing B while the sound is loading or paused isn't enough, unless it's still chosen when the sound comes.
- It's proved that a round opens only when the speaker, asked while that round's B was chosen, says that it has sounded. An answered round stays answered, and takes no second answer. The next has newly rolled dice, though by chance its fault can be in the same place.
- It's proved that in training, the speaker is asked for no fault on A. Until you answer, B has just the fault that you'll be marked against, and the round offers no fault to be drawn.
- It's only tested that no answer is taken while the sound is loading, paused or broken.

**Scrolling never changes your guess,** moves Explore's fault or starts its sound. So a finger or a pen points when it lifts from a tap, or once it has gone 16 pixels sideways. The mouse points as it's pressed. This is only tested, with an emulated finger's strokes in every direction.

### Dropped rounds and taking back

**A dropped round is no miss.** Nothing is recorded, and a new round is dealt. An unanswered round is dropped when you reload or change the faults or bands, even if B has been heard. Once B has sounded, it's also dropped if another tab changes any band's strength, by an answer, "Take back" or Start over. Any band counts, so that a round's staying is no clue. Train then says "New round: another tab changed a band" until B sounds. A tab that missed the change, as a frozen one may, drops its round when you answer, if the strengths still differ.

A result stays through another tab's change. So does a round whose B hasn't sounded, which takes the strength that's now due. An answer that leaves its ladder where it was drops nothing.
- It's proved that the step that drops a round for another tab records no answer, and deals from newly rolled dice.
- When a round is dropped, that a late answer is left out, and the message are only tested, partly by two tabs that make random moves.

**Taking back an answer drops its round, wholly or not at all, and no other answer goes with it.** The band's strength and its next step, My chart, the download and the session are then as if you had never answered, in every tab. Taking back a session's only answer leaves no session. Otherwise its hour runs from the answer before, so it may end at once. Train says "Answer taken back" until you next answer in that tab, or reload it. There's no going further back, and no redo.

"Take back" comes with a result, hit or miss, in the tab that gave the answer. It outlasts a look at another screen, and goes when you go on or reload. It asks nothing first, so it sits with the result's words, where no second tap can reach it. It's offered only while the answer is the latest of an open session. That rules out a twentieth answer, one whose session has since ended, and one that another tab has answered after, unless that answer is taken back first.
- If nothing has happened since, it's proved that any answer but a twentieth can be taken back, and that the whole profile is then as if you had only waited. A full ladder even gets back its oldest answer.
- Whatever has happened since, it's proved that taking back changes nothing, or removes just the open session's last answer, and leaves ended sessions and the other thirteen ladders alone. That the answer's own ladder is put back exactly is then only tested.
- It's proved that the page takes back only the answer of the round that it's on, and that this is refused a second time in a row, or just after a later answer.
- What the hour does, that a new round follows, and the button's place are only tested.

### Sound

**Output never exceeds a fixed ceiling, however many answers are missed.**
- It's proved that every sample that the synthesizer writes is within half of full scale, whatever it's asked to play. No lift is set above 15 dB, and no sound is asked to seem louder than a healthy machine at -34 dB, A-weighted, from full scale.
- The compiler lets only speaker.stet use the browser's audio, and lets no markup load a sound. A script holds every sample of three real rounds to the ceiling.
- It's only tested that the strongest faults stay clear of the ceiling, so that clipping doesn't give them away. That's worked out at every pitch, and measured at seven.

**Overall volume varies a little at random, so loudness gives nothing away.** B is made to seem as loud as A, and then each is moved by its own random amount, of up to 2 dB. Explore has no random amount.
- It's proved that each amount comes from a draw of its own, among the 41 tenths of a decibel from -2 to +2. The fault and the machine come from other draws, and a round keeps its dice as they fell. That the browser's draws are fair is assumed.
- It's proved that the level asked for is -36 dB, plus your volume, plus that side's amount, whatever the fault. The noise and every tone are scaled together, so the fault keeps its lift.
- It's only tested that a sound reaches that level. A script measures the page to 0.5 dB, on A, B and C with known dice, and with the volume at its default and at both ends.

**A and B are matched in how loud they seem, by Zwicker's method (ISO 532-1), and not in dB(A).** On all four machines, every fault on every rung seems as loud as none to within 0.8 phon, or 0.15 at lifts of 4 dB or less, when A is heard at 55 dB(A). The strongest are within 1 phon at 45 and 65 dB(A). A strong fault leaves no way to match everything, so B's noise and hum dip, and a sound level meter reads more, by amounts that depend on the pitch. On Drying, a +15 dB peak dips them by 0.8 dB at 88 Hz, and 4.3 dB at 1 kHz.

| The fault's lift | 1 dB | 2 dB | 4 dB | 8 dB | 12 dB | 15 dB |
|-|-|-|-|-|-|-|
| The deepest dip | 0.15 dB | 0.3 dB | 0.7 dB | 1.7 dB | 3.1 dB | 4.6 dB |
| The most that dB(A) rises | 0.1 dB | 0.2 dB | 0.4 dB | 1.3 dB | 2.5 dB | 3.9 dB |

So the dip is some clue. A perfect listener who went by it alone would hit up to 20% of the strongest faults, where a blind guess hits 11%. With the bands set to 125–1k it's up to 34%, against 19%. That's far short of the two in three that it takes to work down a ladder, and at lifts of 4 dB or less they gain under 3 points. All these figures are only tested, and eighty-four faults' loudness is also measured from their samples.

**A fault has the lift and the frequency that the page says.** This is only tested. The lift is checked for every fault from its spectrum, and for a few from their samples.

**If the sound can't be downloaded, the page says so, and the next press tries again,** with the same round. This is only tested, on four kinds of failure.

### Sessions and saved data

**Every new answer counts in exactly one session, unless it's taken back, and nothing else does.** A session begins with its first answer, and all tabs share it. It ends with its twentieth, by "End session", or 60 minutes after its latest answer, even with the page closed. It keeps all fourteen sensitivity figures, as My chart gave them just after its last answer. Once ended, it never changes or reopens, and goes only by Start over, or as the oldest of 501. Sessions stay in the order played, even if the clock goes back. Answers from before there were sessions belong to none, and still count on My chart and in each session's figures.
- It's proved that an answer joins the open session if that one's latest was under 60 minutes before, and otherwise begins one. That session then has the figures that My chart's rule gives, and no other gains or loses an answer, unless it goes as the oldest of 501.
- It's proved that ending a session keeps it just as it stood. Start over aside, the list of ended sessions only gains one at its end, and loses the oldest of 501.
- It's only tested that the page ends a session by itself when the hour is up. A script runs 500 full sessions, which are 1.2 MB, through the page.

**Beginning, ending or viewing a session changes no band's difficulty, and gives no clue to an unanswered round.** That round stays as it is, for the next session. Summaries open under Progress, and opening one moves Train past a result whose session has ended. A result keeps its round's number until you go on, but if the clock or another tab ends its session early, Train shows the next round's number.
- It's proved that, Start over aside, only giving an answer or taking it back changes a ladder, and that moving Train past a result never replaces an unanswered round.
- It's only tested that the same sound is waiting afterward, with nothing of it drawn. So are the round's number, and what a summary says.

**A saved profile is checked whenever it's read.** Every answer has to be under its fault's band, and every session has to have from 1 to 20 answers, or fewer than 20 if it's open. The page's own profiles are proved to keep to both. If one can't be read, the page says so and begins again. The old text, sessions included, is set aside in the browser's storage, where it can be repaired by hand.

**Start over erases every answer and every session, including an open one.** It warns of that first, and leaves any set-aside copy. It's proved that it erases only after you confirm, and the rest is only tested.

### The figures

**Sensitivity is the geometric mean of a ladder's last six turning points.** It only goes back to where the ladder was last more than six rungs from its latest fault, so after a long run of hits or misses, the figure begins afresh. A band reads "over 15 dB" once the strongest fault has been missed three times in its last twelve answers, with no hit at 10 dB or less since. So a lucky guess or two doesn't earn it a figure, and when it does get one, that begins afresh.
- It's proved that a band with no hit gets no figure, other than "over 15 dB". The figures themselves are only tested, on simulated listeners who guess, improve, slip or hold steady.

**A habit of guessing high or low is reported after ten guesses, if a sign test says that it's more than luck.** Octave mix-ups are left out.
- It's proved that twenty or more guesses to one side, with at most a third as many to the other, are called a habit. Counting them is only tested.

**Only firm figures say whether you're improving.** Those are a settled figure, or "over 15 dB" taken as 15. A kind and band qualifies if its figure is firm in the newest ended session, and it was tested in an ended session after the earliest kept one where it was firm. Its newest figure is divided by that earliest one, unrounded. If the geometric mean over all that qualify is 3/4 or less, Progress says "keener", at 4/3 or more "less keen", and otherwise "about the same". With fewer than three, it's "too soon to tell".
- It's proved that a kind and band qualifies by just that rule, that both figures are firm, and that it's "too soon to tell" just when fewer than three are compared.
- Finding which sessions tested a band, that all fourteen are considered, that the two figures are the earliest and the newest, and the mean and its verdict are only tested.

Progress lists and marks 15 sessions to a page, so that they fit a phone. With more than that, a strip charts them all as lines.

## Limits

- The page has only been tried in Chromium, and not with a pen or on a real phone. Nobody has listened to it by ear yet.
- It needs https or localhost to make sound, and can't tell if your device is muted.
- The ceiling is on the signal. How loud that is at your ear depends on your device's volume.
- The motor's hum makes the low bands harder, since a lift doesn't count it.
- The causes that the page suggests for each band are hints, and not measurements of real machines.
- The tests' loudness meter is a model of the ear too, and the page's simpler one was fitted to it. Its tables were written from memory of ISO 532-1, with no copy to check them against. It has the right answer for a 1 kHz tone, and for three of the standard's examples as they were remembered.
- Progress's verdict is less sure when few bands qualify. With Peaks and 125–1k, it told 5 of 12 simulated listeners with steady hearing that they were "keener" or "less keen" at some point in 40 sessions.
- A slow double tap on "Lock in" can skip the result. A second tap is ignored for only half a second, and then lands on "Next round". The answer stays recorded, and can no longer be taken back.
- A scrolling finger can move the slider for volume or strength. They're the browser's own, and Chromium moves one to a finger that lands on it.
- Forced colors, as in Windows' contrast themes, blank the scale but for its labels.
- A browser that's killed can lose the last minute of answers. A full disk, or two tabs that save within a few milliseconds, can lose an answer from both the chart and its session, but not from just one.
- A session's 60 minutes go by the device's clock. If that goes back, an open session lasts longer, and an ended one stays ended.
- A tab from an older release may need a reload before it can download the sound, if a newer release has replaced the site's files.
- Close any tab that still has the page from before sessions. An answer there saves the profile without them, as a rollback would.

## The code

    stet test --scripts     # runs the tests, some of them in Chromium
    stet prove              # proves the claims
    stet release            # writes the site to site/dist

The page is all in site/src.

| Part | Files |
|-|-|
| The start, and the claims about the whole page | app |
| The rules | pitch, fault, verdict, ladder, session, history, profile, settings, dice, round, and undo_laws, which is only for proofs |
| The sound | machine, filter, recipe, scene, synth, handover, and speaker, which plays it |
| The figures and words | sensitivity, habits, improvement, report, trace, feedback |
| The state | saved, and game, which has each step of a round's life |
| The views | frame, train, explore, my_chart, progress, summary, and their parts |
| The page tests' helpers | fake_speaker, steps, readings, fixtures |
| The tests' meters | meter, loudness_meter, recipe_meter |

In test/, real_sound.mjs measures the built page's output, real_silence.mjs holds up or breaks its sound, and real_sessions.mjs tries the largest profile, a clock that jumps both ways, and a late "Take back". The other files are their helpers.

Saved data keeps two older names: a profile's ladders are stored as `tracks`, and a session's entries as `turns`.

Spec functions, the tests' models and the meters look like copies of what they check. Keep them separate, so that one slip can't change both.

The page uses Stet's look, icons, tabs, dialog, shortcuts, and data_table with its pagination. It leaves toasts, because a result should stay until the next round, and tooltips, because every control has words or a familiar icon. The charts are drawn by hand, since this copy of Stet has no part for them.
