# Reviews

## 2027-01-09, of a893104

I tried the built page in Chromium, with loaded dice where a case needed a known fault.

- Two tabs made about 5,400 random moves: answers, Take back, End session, reloads, Start over, and clock jumps both ways. After each, the ladders, the saved answers, the sessions and the offer of Take back matched a separate model.
- I also tried the mouse and keys, double taps at six screen sizes, 500 sessions on a phone's screen, the download, full storage, and a profile that was cut short. Over 50 rounds at full strength and volume, the largest sample was 0.21, under the ceiling of 0.5.
- I didn't listen by ear, measure the loudness match again, or use a real phone.

### Bugs

**1. One answer in a tab that was left waiting throws away a band's settled figure, even if it's a hit.**
- Input: a new listener is dealt a peak at 1 kHz, plays B, and leaves that tab. In a second tab they name thirteen peaks at 1 kHz, and My chart reads a settled "0.5 dB". They go back to the first tab, and name its peak too.
- Right: still "0.5 dB". They have 14 hits of 14, the band is still at 0.5 dB, and naming an easy fault is no sign of worse hearing. README.md has a figure begin afresh after a long run of hits or misses has moved the ladder, and here it didn't move.
- Seen: "12.0 dB so far", with no warning. It took six more hits in that band to settle again.
- It reaches Progress too. With three bands that had gone from 5.1 to 0.5 dB, one such hit and "End session" turned "keener" into "too soon to tell". That session keeps "6.5 dB so far" for good.
- Likewise after Start over in the other tab: naming the waiting 0.5 dB peak gave the new chart "0.5 dB so far", beside a result that said "from +12.0 dB to +8.0 dB".

**2. The help opens scrolled to its end (minor).**
- Input: press the help button at 360 × 740.
- Right: it opens at its top, which says how to set the volume and what to do.
- Seen: it opens 650 pixels down, so a phone shows mostly the keyboard's keys. It also opens at its end at 390 × 844, 1366 × 650 and 1280 × 720.

### For the owner to decide

I saw each of these. README.md, a claim or a test already names the gap.

- **A slip on a session's twentieth answer can't be taken back.** After 19 hits, "I can't hear it" raised the band from 0.5 to 0.8 dB, with no "Take back". The ticket makes no such exception, but "an ended session never changes" calls for one. Which should give way?
- **A killed browser loses recent answers without saying so.** Of 14 answers given over about 45 seconds, 2 were there afterward.
- **A rollback to the page from before sessions drops every session at its first answer.** Going forward again, Progress is empty and gives no warning, though storage has a copy under "profile.replaced". A tab that was merely left open on that page did no harm: built with today's Stet, it refused to save, and said so.
- **Two tabs that answer in the same millisecond lose one answer without saying so.** That happened 8 times in 8, but it took a script.
- **B need only be chosen, and not heard.** Press B while the sound is still loading, and then A. Once it has loaded, "I can't hear it" counts as a miss, though B never played. The ticket says "until B has been played".
- **A slow double tap on "Lock in" skips the result.** On a phone's screen, a second tap 0.6 s later lands on "Next round". The answer stays recorded, and can no longer be taken back. At 0.3 s the second tap is ignored.
- **A clock that was wrong keeps a session open.** After two answers with the clock a year fast, and then setting it to a week from today, Train still read "Round 3 of 20".
