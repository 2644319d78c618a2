import clock { FakeClock }
import test_tabs { BrowserTab, css, open_blank_tab, open_tab, wait }
import ./fake_speaker { FakeSpeaker, playing }
import ./fixtures { after_peaks, mixed_errors }
import ./readings { ladders, shifts }
import ./speaker { Speaker }
import ./steps { listen, miss_rounds, open_with, play_round_in }

with test_tabs, Speaker = FakeSpeaker {}

test "the twentieth result leads to a summary of that session" {
  tab = open_with(after_peaks(mixed_errors[..19]))
  play_round_in(tab, :peak, :hz1000, 2)
  expect tab.has_text(css("h2"), "Got it.") and tab.is_visible("Round 20 of 20")
  expect tab.is_focused("See summary") and playing() is not none
  expect not tab.is_visible("Next round") and not tab.is_visible("End session")

  if each(true, false) { tab.click("See summary") } else { tab.press_in("Frequency", "enter") }
  tab.press("b")
  expect playing() is none and tab.is_visible("14 hits of 20") and tab.is_focused(css("h2"))
  expect tab.is_visible("3 in 17 guesses: 2 an octave too high, and 1 an octave too low.")
  expect tab.has_text(css(".lean"), "You tend to guess high, with 14 high, 0 low and 0 spot on.")
  expect shifts(tab) == ["Peaks at 1 kHz", "12.0 dB", "5.0 dB"]
  tab.click(each("Back to training", "Train"))
  expect tab.is_visible("Round 1 of 20") and tab.has_text(css("h2"), "hiding in B")
}

test "ending a session stops the sound, and leaves the hidden fault and every strength alone" {
  tab = open_tab("/")
  _ = listen(tab)
  expect not tab.is_visible("End session")
  miss_rounds(tab, 3)
  _ = listen(tab)
  (sound, strengths) = (playing(), ladders(tab))
  tab.click("End session")
  expect playing() is none
    and tab.is_visible("0 hits of 3")
    and tab.is_visible("None in 0 guesses.")
  expect tab.has_text(css(".lean"), "too soon to tell")

  tab.click("Back to training")
  expect tab.is_visible("Round 1 of 20") and not tab.is_visible("End session")
  expect ladders(tab) == strengths and tab.count(css(".tested, .truth")) == 0
  _ = listen(tab)
  expect playing() == sound
}

test "a summary has only its own session's answers, and Progress opens each, newest first" {
  tab = open_with(after_peaks(mixed_errors))
  play_round_in(tab, :whine, :hz4000, 0)
  tab.click("End session")
  expect tab.is_visible("1 hit of 1") and tab.is_visible("None in 1 guess.")
  expect tab.has_text(css(".lean"), "this session had 1.")
  expect shifts(tab) == ["Whines at 4 kHz", "12.0 dB", "8.0 dB"]

  tab.click("All sessions")
  expect tab.texts(css(".sessions tbody tr > :nth-child(2)")) == ["1 of 1", "14 of 20"]
  tab.click(css(".sessions tbody tr:nth-child(2) button"))
  expect tab.is_visible("14 hits of 20")
  tab.click("Back to training")
  expect tab.is_visible("Round 1 of 20") and tab.has_text(css("h2"), "hiding in B")
}

test "an open session isn't listed" {
  tab = open_tab("/")
  miss_rounds(tab, 1)
  tab.click("Progress")
  expect tab.count(css(".sessions")) == 0 and tab.has_text(css("hgroup"), "No session has ended")
  tab.click("Start training")
  expect tab.is_visible("Round 2 of 20")
}

fn open_in_new_york() -> BrowserTab {
  tab = open_blank_tab()
  tab.set_time_zone("America/New_York")
  tab.set_language("en-GB")
  tab.visit("/")
  tab
}

// This is 23:30 on 8 January 2027 in New York, which is the 9th in UTC.
const late_evening = 1_799_469_000_000

test "a session is dated by its first answer, and lasts an hour past its latest with the page closed"
    with Clock = FakeClock { ms: late_evening } {
  tab = open_in_new_york()
  miss_rounds(tab, 1)
  wait(10m)
  miss_rounds(tab, 1)
  tab.close()
  (away, score) = each((59m, "0 hits of 3"), (60m, "0 hits of 2"))
  wait(away)

  later = open_in_new_york()
  if away == 59m {
    miss_rounds(later, 1)
    later.click("End session")
  } else {
    expect later.is_visible("Round 1 of 20")
    later.click("Progress")
    later.click("8 Jan 2027, 23:30")
  }

  expect later.is_visible("Session 1: 8 Jan 2027, 23:30") and later.is_visible(score)
}
