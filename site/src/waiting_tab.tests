// What becomes of a round in one tab while another changes the bands.
import json
import test_tabs { BrowserTab, css, open_tab }
import ./ears {
  FakeSpeaker, answer_off_by, deal_until, give_up, heard_fault, listen, open_with, playing, point,
  practice,
}
import ./profile { Profile }
import ./speaker { Speaker }
import ./pitch

with test_tabs, Speaker = FakeSpeaker {}

const notice = "New round: another tab changed a band"

fn kept(tab: BrowserTab) -> Profile {
  json.decode<Profile>(tab.stored(:local, "profile") else json.encode(Profile()))
}

// A new listener who has then met these peaks at 1 kHz.
fn after_peaks(errors: [Int?]) -> Profile {
  var profile = Profile()
  practice(edit profile, :peak, :hz1000, errors)
  profile
}

// The figure for peaks at 1 kHz, and that band's hits, from My chart.
fn charted(tab: BrowserTab) -> List<Text> {
  tab.click("My chart")
  cells = tab.texts(css("tbody tr:nth-child(4) > *"))
  tab.click("Train")
  [cells[1], cells[3]]
}

fn expect_dropped(tab: BrowserTab) {
  before = kept(tab)
  expect tab.is_visible(notice) and tab.count(css(".marker, .zone")) == 0
  expect tab.attribute("B: Faulty", "aria-pressed") == "false"
  point(tab, 0)
  tab.press("enter")
  expect tab.is_disabled("Lock in") and tab.is_disabled("I can’t hear it") and kept(tab) == before
}

// Names the next peak at 1 kHz, and returns the lift that it's then shown at.
fn name_a_peak(tab: BrowserTab) -> Text {
  deal_until(tab, :peak, :hz1000)
  _ = answer_off_by(tab, 0)
  tab.texts(css(".truth"))[0].cut_text(", ").1 else panic("the fault has no lift")
}

test "a round that was left waiting is dropped, and can't spoil a settled figure" {
  set_time_limit(120s)
  tab = open_tab("/")
  deal_until(tab, :peak, :hz1000)
  point(tab, 0)
  tab.store(:local, "profile", json.encode(after_peaks(List.filled(13, some(0)))))
  expect_dropped(tab)
  expect charted(tab) == ["0.5 dB", "13 of 13"]
  tab.click("A: Healthy")
  expect tab.is_visible(notice)
  _ = listen(tab)
  expect not tab.is_visible(notice)
  expect name_a_peak(tab) == "+0.5 dB" and charted(tab) == ["0.5 dB", "14 of 14"]
}

test "Start over drops another tab's round, and tells only that tab" {
  set_time_limit(120s)
  (first, second) = (open_with(after_peaks(List.filled(8, some(0)))), open_tab("/"))
  deal_until(first, :peak, :hz1000)
  expect heard_fault()?.strength == 0
  for control in ["B: Faulty", "My chart", "Start over", "Erase", "Train"] { second.click(control) }
  expect not second.is_visible(notice)
  expect_dropped(first)
  expect name_a_peak(first) == "+12.0 dB" and charted(first) == ["12.0 dB so far", "1 of 1"]
}

test "Take back drops another tab's round" {
  set_time_limit(120s)
  (first, second) = (open_with(after_peaks([0])), open_tab("/"))
  deal_until(second, :peak, :hz1000)
  second.click("I can’t hear it")
  deal_until(first, :peak, :hz1000)
  expect heard_fault()?.strength == 14
  second.click("Take back")
  expect not second.is_visible(notice)
  expect_dropped(first)
  expect name_a_peak(first) == "+8.0 dB"
}

test "a change to any band drops a round, but ending a session doesn't, and a result stays" {
  set_time_limit(120s)
  (first, second) = (open_tab("/"), open_tab("/"))
  deal_until(first, :peak, :hz1000)
  var profile = Profile()
  practice(edit profile, :whine, :hz4000, [0])
  first.store(:local, "profile", json.encode(profile))
  second.reload()
  expect_dropped(first)

  hidden = listen(first)
  point(first, hidden.pitch)
  second.click("End session")
  expect first.texts(css(".marker")) == [pitch.label(hidden.pitch)] and not first.is_visible(notice)
  first.click("Lock in")
  second.click("Back to training")
  give_up(second, 1)
  expect first.has_text(css("h2"), "Got it.") and not first.is_visible(notice)
}
