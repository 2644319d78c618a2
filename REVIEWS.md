# Reviews

The four bugs below have since been fixed, and B now has to sound before it takes an answer. README.md says what holds today.

## 2027-01-09, of a893104

I tried the built page in Chromium, with loaded dice where a case needed a known fault.

- Two tabs made about 5,400 random moves: answers, Take back, End session, reloads, Start over, and clock jumps both ways. After each, the ladders, the saved answers, the sessions and the offer of Take back matched a separate model.
- I also tried the mouse and keys, double taps at six screen sizes, 500 sessions on a phone's screen, the download, full storage, and a profile that was cut short. Over 50 rounds at full strength and volume, the largest sample was 0.21, under the ceiling of 0.5.
- I didn't listen by ear, measure the loudness match again, or use a real phone.

### Bugs

**1. One answer in a tab that was left waiting throws away a band's settled figure, even if it's a hit.**
- Input: a new listener is dealt a peak at 1 kHz, plays B, and leaves that tab. In a second tab they name thirteen peaks at 1 kHz, and My chart reads a settled "0.5 dB". They go back to the first tab, and name its peak too.
- Right: still "0.5 dB". They have 14 hits of 14, the band is still at 0.5 dB, and naming an easy fault is no sign of worse hearing. README.md has a figure begin afresh after a long run of hits or misses has moved the ladder, and here it didn't move.
- Seen: "12.0 dB so far", with no warning. It took six more hits in that band to settle again.
- It reaches Progress too. With three bands that had gone from 5.1 to 0.5 dB, one such hit and "End session" turned "keener" into "too soon to tell". That session keeps "6.5 dB so far" for good.
- Likewise after Start over in the other tab: naming the waiting 0.5 dB peak gave the new chart "0.5 dB so far", beside a result that said "from +12.0 dB to +8.0 dB".

**2. The help opens scrolled to its end (minor).**
- Input: press the help button at 360 × 740.
- Right: it opens at its top, which says how to set the volume and what to do.
- Seen: it opens 650 pixels down, so a phone shows mostly the keyboard's keys. It also opens at its end at 390 × 844, 1366 × 650 and 1280 × 720.

### For the owner to decide

I saw each of these. README.md, a claim or a test already names the gap.

- **A slip on a session's twentieth answer can't be taken back.** After 19 hits, "I can't hear it" raised the band from 0.5 to 0.8 dB, with no "Take back". The ticket makes no such exception, but "an ended session never changes" calls for one. Which should give way?
- **A killed browser loses recent answers without saying so.** Of 14 answers given over about 45 seconds, 2 were there afterward.
- **A rollback to the page from before sessions drops every session at its first answer.** Going forward again, Progress is empty and gives no warning, though storage has a copy under "profile.replaced". A tab that was merely left open on that page did no harm: built with today's Stet, it refused to save, and said so.
- **Two tabs that answer in the same millisecond lose one answer without saying so.** That happened 8 times in 8, but it took a script.
- **B need only be chosen, and not heard.** Press B while the sound is still loading, and then A. Once it has loaded, "I can't hear it" counts as a miss, though B never played. The ticket says "until B has been played".
- **A slow double tap on "Lock in" skips the result.** On a phone's screen, a second tap 0.6 s later lands on "Next round". The answer stays recorded, and can no longer be taken back. At 0.3 s the second tap is ignored.
- **A clock that was wrong keeps a session open.** After two answers with the clock a year fast, and then setting it to a week from today, Train still read "Round 3 of 20".

## 2027-01-09, second review, of e8afd75

The code is as it was for the review above, so I looked elsewhere in the built page: touch, the sound itself, long use, and browsers that misbehave. The bugs above still stand.

- **Sound.** I ran 900 of the page's sounds through its built synthesizer, and measured them with a separate meter. They included the strongest peak and whine at every pitch on all four machines, and C at both ends of the scale. The largest sample was 0.24, and 3,000 quick switches stayed under that. The strongest faults were within a quarter of a semitone of their labels, lifts above 550 Hz were within 0.35 dB, and README.md's deepest dip and greatest rise in dB(A) held.
- **Long use.** Twelve simulated listeners played 40 sessions each. After every session, My chart's sensitivity figures and Progress's verdict matched a separate model.
- **Nothing went wrong with** a click on each of the scale's 97 places, a drag let go outside it, the keys after a slider or in the help, double presses on "End session", "Back to training" and "Start over", a tab that was frozen or returned to by Back, blocked or cleared storage, damaged settings, Start over under another tab's last page of sessions, nine locales and time zones, and a width of 320 pixels.
- I didn't listen by ear or measure loudness in phons. Touch was Chromium's emulation, and not a real phone.

### Bugs

**1. On a phone, scrolling down to "Lock in" moves the guess, so a right answer is marked as a miss.**
- Input: a touch screen of 390 × 664, and a new listener with a peak at 1 kHz. Play B and tap the scale at 1 kHz. "Lock in" is below the screen, so swipe straight up to reach it, starting on the right-hand part of the scale. Tap "Lock in".
- Right: "Got it". The listener pointed at 1 kHz, and then only scrolled.
- Seen: the page scrolls, and the marker jumps to where the swipe began, 5.66 kHz. The result is "Too high. It was at 1.00 kHz. You were 30 semitones high", and the band goes from +12.0 to +15.0 dB. The moved marker is the only warning. A habit of scrolling with the right thumb would feed high guesses into the chart.
- The guess moved at all seven sizes that I tried, from 360 × 640 to 412 × 780, and sideways. At each, "Lock in" begins at least partly below the screen, and the scale covers much of where a thumb would swipe. A swipe that starts below the scale is harmless.
- In Explore, the same swipe moves the fault from 1.00 to 5.66 kHz, and starts the sound though it was stopped.

**2. One failed download leaves the page silent until it's reloaded, and its advice is wrong (minor).**
- Input: load the page, and press B for the first time while the connection is down. I had the server drop the request for the sound's script, which is fetched only then. Restore the connection, and press B again.
- Right: it plays, or the page says to reload. Nothing is wrong with the browser or the address.
- Seen: "This browser couldn't start the sound. The page needs Web Audio, and an https address", and "Waiting for sound. Try pressing B". Ten more presses of A and B over 15 seconds changed nothing, and no answer could be given. A reload cured it.

### For the owner to decide

- **With four bands, Progress often reports a change in someone who hasn't changed.** The listeners above had the steady hearing of sensitivity.tests, with a threshold of 2 dB, and chose Peaks and 125–1k. Five of the twelve were told "keener" or "less keen" at some point, and one was "keener" after 16 of 40 sessions. In the model, that happens to about half of such listeners, and to 2% with all fourteen kinds and bands. The page follows your rule exactly, but it also recommends fewer bands, and doesn't say that the verdict is then less sure.
- **In the low bands, a lift is far more than an analyzer would show.** README.md says that the hum isn't counted, but the page doesn't. Hum included, a "+15.0 dB" peak at 88 Hz on Rinse raises its third of an octave by 6.9 dB, and a "+4.0 dB" one by 0.8 dB. An engineer who takes the chart's 125 Hz figure to the bench could be misled.
- **With forced colors, as in Windows' contrast themes, the scale is blank.** The spectrum, the drawn fault, both marker lines and the shaded zones vanish, and only their labels stay. A round can still be played. Nothing promises this mode.
