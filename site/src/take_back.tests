import test_tabs { BrowserTab, css, open_tab, wait }
import ./fake_speaker { FakeSpeaker, heard_fault, playing }
import ./fixtures { after_peaks, practice }
import ./profile { Profile }
import ./readings { charted, downloaded, drawn_fault, due, ended_sizes, kept, shifts }
import ./speaker { Speaker }
import ./steps {
  confirm_start_over, listen, miss_rounds, open_with, play_round, play_round_in, point,
}

with test_tabs, Speaker = FakeSpeaker {}

fn take_back_a_third_peak() -> BrowserTab {
  tab = open_tab("/")
  for _ in 0..2 { play_round_in(tab, :peak, :hz1000, 0) }
  expect due(tab, :peak, :hz1000) == "5.0"
  play_round_in(tab, :peak, :hz1000, none)
  expect due(tab, :peak, :hz1000) == "8.0" and not tab.is_visible("Answer taken back")
  tab.click("Take back")
  tab
}

test "a miss that's taken back leaves no trace, in any tab or after a reload" {
  set_time_limit(120s)
  second = open_tab("/")
  first = take_back_a_third_peak()
  expect first.is_visible("Answer taken back") and not second.is_visible("Answer taken back")
  for _ in 0..2 {
    for tab in [first, second] {
      expect tab.is_visible("Round 3 of 20") and due(tab, :peak, :hz1000) == "5.0"
      expect charted(tab, :hz1000) == ["8.0 dB so far", "2 of 2"]
      expect downloaded(tab).lines()[1..].map(it => it.ends_with(",hit")) == [true, true]
    }

    first.reload()
    expect not first.is_visible("Answer taken back")
  }
}

test "a band whose only miss was taken back still goes down two rungs, and a hit can go too" {
  set_time_limit(120s)
  tab = take_back_a_third_peak()
  for control in ["My chart", "Train", "Both"] { tab.click(control) }
  expect tab.is_visible("Answer taken back")
  play_round_in(tab, :peak, :hz1000, 0)
  expect due(tab, :peak, :hz1000) == "3.2" and not tab.is_visible("Answer taken back")
  play_round_in(tab, :peak, :hz1000, 0)
  expect due(tab, :peak, :hz1000) == "2.0"
  tab.click("Take back")
  expect due(tab, :peak, :hz1000) == "3.2" and charted(tab, :hz1000) == ["5.0 dB so far", "3 of 3"]
}

test "a band goes back to where it was, even if the top of the ladder cut its step short" {
  set_time_limit(120s)
  tab = open_tab("/")
  play_round_in(tab, :whine, :hz4000, 0)
  play_round_in(tab, :peak, :hz250, none)
  expect due(tab, :peak, :hz250) == "15.0"
  tab.click("Take back")
  expect due(tab, :peak, :hz250) == "12.0" and charted(tab, :hz250) == ["not tried", "0 of 0"]
  expect due(tab, :whine, :hz4000) == "8.0"
  for _ in 0..2 { play_round_in(tab, :peak, :hz250, none) }
  tab.click("Take back")
  expect due(tab, :peak, :hz250) == "15.0" and charted(tab, :hz250) == ["no hits yet", "0 of 1"]
}

test "a session's summary and figures leave out an answer that was taken back" {
  tab = open_with(after_peaks([0, 0, 0, 0]))
  play_round_in(tab, :whine, :hz2000, 12)
  for control in ["Take back", "End session"] { tab.click(control) }
  expect tab.is_visible("4 hits of 4") and tab.is_visible("None in 4 guesses.")
  expect shifts(tab) == ["Peaks at 1 kHz", "12.0 dB", "2.0 dB"]
  for control in ["All sessions", "2k"] { tab.click(control) }
  expect tab.texts(css(".sessions tbody tr > :nth-child(4)")) == ["not tried"]
}

test "taking back a band's fifty-first answer brings back its first" {
  var profile = Profile()
  practice(edit profile, :peak, :hz1000, [12])
  practice(edit profile, :peak, :hz1000, List.filled(49, some(0)))
  tab = open_with(profile)
  before = downloaded(tab)
  play_round_in(tab, :peak, :hz1000, none)
  expect tab.is_visible("Round 11 of 20") and not downloaded(tab).contains("octave_high")
  tab.click("Take back")
  expect due(tab, :peak, :hz1000) == "0.5" and charted(tab, :hz1000) == ["0.5 dB", "49 of 50"]
  expect downloaded(tab) == before
  tab.click("My chart")
  expect tab.is_visible("1 in 50 guesses: 1 an octave too high, and 0 an octave too low.")
}

test "Take back is offered only with this tab's result, and deals a new round" {
  (tab, second) = (open_tab("/"), open_tab("/"))
  miss_rounds(tab, 4)
  shown = listen(tab)
  sound = playing()
  expect tab.is_visible("Round 5 of 20") and not tab.is_visible("Take back")
  point(tab, shown.pitch + 5)
  tab.click("Lock in")
  expect tab.is_visible("Take back") and not second.is_visible("Take back")
  for control in ["My chart", "Train", "B: Faulty", "Take back"] { tab.click(control) }
  expect not tab.is_visible("Take back") and tab.is_focused("Frequency")
  expect playing() is not none and heard_fault() is none
  expect drawn_fault(tab) is none and tab.count(css(".marker, .zone, .tested")) == 0

  point(tab, 0)
  tab.press("enter")
  expect tab.is_disabled("Lock in") and tab.is_disabled("I can’t hear it")
  expect listen(tab).pitch != shown.pitch and playing()?.wobble != sound?.wobble
  tab.click("Lock in")
  expect tab.is_visible("Round 5 of 20") and tab.is_visible("Take back")
  tab.press("enter")
  expect tab.is_visible("Round 6 of 20") and not tab.is_visible("Take back")
  play_round(tab, 0)
  tab.reload()
  expect tab.is_visible("Round 7 of 20") and not tab.is_visible("Take back")
}

test "the help mentions Take back" {
  tab = open_tab("/")
  tab.click("How it works")
  expect tab.has_text(css("dialog"), "“Take back”")
}

test "taking back a session's only answer leaves no session" {
  tab = open_tab("/")
  play_round(tab, none)
  expect tab.is_visible("End session")
  tab.click("Take back")
  expect tab.is_visible("Round 1 of 20") and not tab.is_visible("End session")
  expect kept(tab) == Profile()
}

test "a nineteenth answer can be taken back, and a twentieth can't, since its session has ended" {
  tab = open_with(after_peaks(List.filled(18, some(0))))
  play_round(tab, none)
  expect tab.is_visible("Take back")
  tab.click("Next round")
  play_round(tab, none)
  expect tab.is_visible("See summary") and not tab.is_visible("Take back")
}

test "Take back goes when the session is ended or erased" {
  set_time_limit(120s)
  (tab, other) = (open_tab("/"), open_tab("/"))
  play_round(tab, none)
  wait(59m)
  expect tab.is_visible("Take back")
  match each(0..4) {
    0 => wait(61s)
    1 => other.click("End session")
    2 => for control in ["End session", "Back to training"] { tab.click(control) }
    else => confirm_start_over(other)
  }

  expect not tab.is_visible("Take back") and tab.is_visible("Round 1 of 20")
}

test "an answer that's taken back doesn't keep its session open" {
  set_time_limit(120s)
  tab = open_tab("/")
  miss_rounds(tab, 1)
  wait(50m)
  play_round(tab, none)
  (pause, round) = each((9m, "Round 2 of 20"), (10m, "Round 1 of 20"))
  wait(pause)
  tab.click("Take back")
  expect tab.is_visible("Answer taken back") and tab.is_visible(round)
  wait(61s)
  expect ended_sizes(tab) == [1]
}

test "of two tabs that have both answered, only the later can take back, and then the earlier" {
  (first, second) = (open_tab("/"), open_tab("/"))
  play_round(first, none)
  after_first = kept(first)
  play_round(second, none)
  expect not first.is_visible("Take back") and first.has_text(css("h2"), "That one got away.")
  second.click("Take back")
  expect kept(first) == after_first
  first.click("Take back")
  expect kept(first) == Profile() and not second.is_visible("Take back")
}

test "with a full disk, an answer that was never saved is taken back alone" {
  tab = open_tab("/")
  miss_rounds(tab, 2)
  before = kept(tab)
  tab.set_storage_full(true)
  play_round(tab, none)
  tab.set_storage_full(each(true, false))
  tab.click("Take back")
  expect tab.is_visible("Round 3 of 20") and kept(tab) == before
}

test "the room that's kept for Take back doesn't push Stop off a small tablet's row" {
  tab = open_tab("/")
  tab.resize(744, 1000)
  expect tab.bounding_box("Stop").y == tab.bounding_box("A: Healthy").y
}

test "a double tap on either answer leaves it recorded, and Take back is nowhere near" {
  set_time_limit(120s)
  tab = open_tab("/")
  tab.resize(each(360, 768, 1280), 740)
  point(tab, listen(tab).pitch)
  label = each("I can’t hear it", "Lock in")
  tab.hover(label)
  pressed = tab.bounding_box(label)
  tab.double_click(label)
  expect kept(tab).answers().size == 1 and not tab.is_visible("Answer taken back")

  // The page ignores a second tap only for half a second, so the distance matters too.
  offered = tab.bounding_box("Take back")
  expect offered.y + offered.height + 200.0 < pressed.y
  for neighbor in tab.bounding_boxes(css(".switches button, .prompt, .deck > svg")) {
    expect not offered.overlaps(neighbor)
  }
}
