// What becomes of an unanswered round when the choices or the ladders change, in any tab.
import json
import random
import test_tabs { BrowserTab, css, open_tab }
import ./fake_speaker { FakeSpeaker, heard_fault, playing }
import ./fault { Fault, Kind }
import ./fixtures { after_peaks, practice }
import ./pitch { Band }
import ./profile { Profile }
import ./readings { charted, kept, ladders, markers, revealed_lift }
import ./settings { Hunt, Range }
import ./speaker { Speaker }
import ./steps {
  confirm_start_over, deal_until, go_on, listen, miss_rounds, open_with, play_round, play_round_in,
  point, store_profile,
}

with test_tabs, Speaker = FakeSpeaker {}

const notice = "New round: another tab changed a band"

fn expect_dropped(tab: BrowserTab) {
  before = kept(tab)
  expect tab.is_visible(notice) and tab.count(css(".marker, .zone")) == 0
  expect tab.attribute("B: Faulty", "aria-pressed") == "false"
  point(tab, 0)
  tab.press("enter")
  expect tab.is_disabled("Lock in") and tab.is_disabled("I can’t hear it") and kept(tab) == before
}

test "a new choice replaces an open round, but leaves a result to be read" {
  tab = open_tab("/")
  point(tab, listen(tab).pitch)
  tab.click("500–8k")
  expect heard_fault() is none and tab.count(css(".marker")) == 0
  point(tab, listen(tab).pitch)
  tab.click("Peaks")
  expect heard_fault() is none and tab.count(css(".marker")) == 0
  expect play_round(tab, 0).kind == :peak
  tab.click("Whines")
  expect tab.has_text(css("h2"), "Got it.")
}

test "a choice in another tab replaces an open round too" {
  (first, second) = (open_tab("/"), open_tab("/"))
  first.click("Peaks")
  second.click("Whines")
  expect first.attribute("Whines", "aria-pressed") == "true"
  expect listen(first).kind == :whine
}

test "a round that was waiting is played at the strength that another tab has reached" {
  tab = open_tab("/")
  tab.click("A: Healthy")
  point(tab, 0)
  sound = playing()
  tab.store(:local, "profile", json.encode(Profile()).replace(`"strength":14`, `"strength":3`))
  expect playing() == sound and markers(tab) == ["1.00 kHz"]
  expect not tab.is_visible(notice)
  expect listen(tab).strength == 3

  // Once it's been heard, it's dropped instead.
  store_profile(tab, Profile())
  expect tab.is_visible(notice) and playing() != sound
  expect listen(tab).strength == 14
}

test "a round that was left waiting is dropped, and can't spoil a settled figure" {
  set_time_limit(120s)
  tab = open_tab("/")
  deal_until(tab, :peak, :hz1000)
  point(tab, 0)
  store_profile(tab, after_peaks(List.filled(13, some(0))))
  expect_dropped(tab)
  expect charted(tab, :hz1000) == ["0.5 dB", "13 of 13"]
  tab.click("A: Healthy")
  expect tab.is_visible(notice)
  _ = listen(tab)
  expect not tab.is_visible(notice)
  play_round_in(tab, :peak, :hz1000, 0)
  expect revealed_lift(tab) == "+0.5 dB" and charted(tab, :hz1000) == ["0.5 dB", "14 of 14"]
}

test "Start over drops another tab's round, and tells only that tab" {
  set_time_limit(120s)
  (first, second) = (open_with(after_peaks(List.filled(8, some(0)))), open_tab("/"))
  deal_until(first, :peak, :hz1000)
  expect heard_fault()?.strength == 0
  second.click("B: Faulty")
  confirm_start_over(second)
  second.click("Train")
  expect not second.is_visible(notice)
  expect_dropped(first)
  play_round_in(first, :peak, :hz1000, 0)
  expect revealed_lift(first) == "+12.0 dB"
    and charted(first, :hz1000) == ["12.0 dB so far", "1 of 1"]
}

test "a round is dropped behind another screen too, but this tab's Start over brings no notice" {
  set_time_limit(120s)
  (first, second) = (open_tab("/"), open_tab("/"))
  first.click("Peaks")
  _ = listen(first)
  first.click("My chart")
  play_round(second, 0)
  first.click("Train")
  expect_dropped(first)
  _ = listen(first)
  confirm_start_over(first)
  first.click("Train")
  expect not first.is_visible(notice) and first.is_disabled("I can’t hear it")
}

test "Take back drops another tab's round" {
  set_time_limit(120s)
  (first, second) = (open_with(after_peaks([0])), open_tab("/"))
  deal_until(second, :peak, :hz1000)
  second.click("I can’t hear it")
  deal_until(first, :peak, :hz1000)
  expect heard_fault()?.strength == 14
  second.click("Take back")
  expect not second.is_visible(notice)
  expect_dropped(first)
  play_round_in(first, :peak, :hz1000, 0)
  expect revealed_lift(first) == "+8.0 dB"
}

test "a change to any band drops a round, but ending a session doesn't, and a result stays" {
  set_time_limit(120s)
  (first, second) = (open_tab("/"), open_tab("/"))
  deal_until(first, :peak, :hz1000)
  var profile = Profile()
  practice(edit profile, :whine, :hz4000, [0])
  store_profile(first, profile)
  second.reload()
  expect_dropped(first)

  hidden = listen(first)
  point(first, hidden.pitch)
  second.click("End session")
  expect markers(first) == [pitch.label(hidden.pitch)] and not first.is_visible(notice)
  first.click("Lock in")
  second.click("Back to training")
  miss_rounds(second, 1)
  expect first.has_text(css("h2"), "Got it.") and not first.is_visible(notice)
}

test "two tabs that answer at the same time both count, if the first moves no band" {
  (first, second) = (open_tab("/"), open_tab("/"))
  first.store(:local, "profile", json.encode(Profile()).replace(`"strength":14`, `"strength":0`))
  second.reload()
  point(first, listen(first).pitch)
  point(second, listen(second).pitch)
  first.click("Lock in")
  second.click("Lock in")
  expect kept(first).answers().count(answer => answer.is_hit()) == 2
  expect ladders(first) == ladders(second)
}

type Move = choose_hunt(Hunt) | choose_range(Range) | answer | turn_down

test "whatever two tabs do, each hides a fault of a kind and in a band that it shows as chosen" {
  set_time_limit(120s)
  moves = Hunt.all.map(hunt => Move.choose_hunt(hunt))
    + Range.all.map(range => Move.choose_range(range))
    + [Move.answer, Move.turn_down]
  tabs = [open_tab("/"), open_tab("/")]
  var rng = random.new(each(1, 2))
  for _ in 0..25 {
    (is_first, move) = (rng.chance(0.5), moves[rng.below(moves.size)])
    (mover, other) = if is_first { (tabs[0], tabs[1]) } else { (tabs[1], tabs[0]) }
    (waiting, before) = (heard_in(other), ladders(other))
    match move {
      :choose_hunt(hunt) => mover.click(hunt.label)
      :choose_range(range) => mover.click(range.label)
      :turn_down => mover.type("Volume", "{-rng.below(31)}")
      :answer => miss_rounds(mover, 1)
    }

    has_moved = ladders(other) != before
    expect other.is_visible(notice) == has_moved
    if move is :answer | :turn_down and not has_moved { expect heard_in(other) == waiting }
    for tab in tabs {
      hidden = heard_in(tab)
      expect not tab.texts(css(".resting > span")).has(Band.of(hidden.pitch).label)
      expect tab.attribute(if hidden.kind == :peak { "Whines" } else { "Peaks" }, "aria-pressed")
        == "false"
    }
  }
}

// The tabs share one fake speaker, so this switches, to be sure that it played last.
fn heard_in(tab: BrowserTab) -> Fault {
  tab.click("A: Healthy")
  listen(tab)
}

// What a tab should be showing: a round that takes an answer, a result, or the notice. This models
// README.md's rule on dropped rounds, and shares no code with the page.
data Expected { is_open: Bool = false, is_answered: Bool = false, is_told: Bool = false }

// Hits at the foot of a ladder and misses at its top change no strength, so some bands begin there.
fn at_both_ends() -> Profile {
  var profile = Profile()
  for band in Band.all {
    practice(edit profile, :peak, band, List.filled(7, some(0)))
    practice(edit profile, :whine, band, [none])
  }

  profile
}

test "whatever two tabs do, a round is dropped just when the other changes a strength after its B" {
  set_time_limit(120s)
  tabs = [open_with(at_both_ends()), open_tab("/")]
  var expected = [Expected {}, Expected {}], rng = random.new(each(1, 2, 3)), drops = 0
  for _ in 0..60 {
    mover = rng.below(2)
    (tab, before, roll) = (tabs[mover], ladders(tabs[mover]), rng.below(24))
    if roll == 0 and tab.is_visible("End session") {
      for control in ["End session", "Back to training"] { tab.click(control) }
      expected[mover].is_answered = false
    } else if roll == 1 and not kept(tab).answers().is_empty() {
      confirm_start_over(tab)
      tab.click("Train")
      expected[mover] = Expected { is_told: expected[mover].is_told }
    } else if expected[mover].is_answered {
      if roll < 12 and tab.is_visible("Take back") { tab.click("Take back") } else { go_on(tab) }
      expected[mover] = Expected {}
    } else if expected[mover].is_open {
      tab.click("A: Healthy")
      hidden = listen(tab)
      expect hidden.strength == kept(tab).ladder(hidden.kind, Band.of(hidden.pitch)).strength
      point(tab, hidden.pitch)
      tab.click(if roll % 2 == 0 { "Lock in" } else { "I can’t hear it" })
      expected[mover] = Expected { is_answered: true }
    } else {
      tab.click("B: Faulty")
      expected[mover] = Expected { is_open: true }
    }

    if ladders(tab) != before and expected[1 - mover].is_open {
      expected[1 - mover] = Expected { is_told: true }
      drops += 1
    }

    for i, shown in tabs {
      is_answered = shown.count(css(".truth")) == 1
      is_open = not is_answered and shown.is_enabled("I can’t hear it")
      expect Expected { is_open, is_answered, is_told: shown.is_visible(notice) } == expected[i]
    }
  }

  expect drops >= 2
}

// A tab that's frozen, or a moment behind, doesn't hear of another's write.
test "a change to any band that this tab hasn't heard of drops its round as it's answered" {
  set_time_limit(120s)
  tab = open_tab("/")
  point(tab, listen(tab).pitch)
  var profile = Profile()
  practice(edit profile, each(Kind.all), each(Band.all), [0])
  tab.store(:local, "profile", json.encode(profile), is_heard: false)
  tab.click("Lock in")
  expect kept(tab) == profile
  expect_dropped(tab)
}

test "a full disk isn't taken for another tab" {
  tab = open_tab("/")
  miss_rounds(tab, 1)
  tab.set_storage_full(true)
  for serial in 0..4 {
    if serial == 3 { tab.set_storage_full(false) }
    play_round(tab, 0)
    expect tab.has_text(css("h2"), "Got it.")
    go_on(tab)
    expect not tab.is_visible(notice)
  }
}

test "the notice fits a phone, and nothing moves when it goes" {
  set_time_limit(120s)
  tab = open_tab("/")
  width = each(320, 390, 1280)
  tab.resize(width, 700)
  _ = listen(tab)
  store_profile(tab, after_peaks(List.filled(13, some(0))))
  words = tab.bounding_box(css(".news p"))
  expect words.y + words.height < 700.0
    and not words.overlaps(tab.bounding_box(css(".screen-note")))
  expect not tab.overflows_horizontally(css("html"))
  controls = ["B: Faulty", "Frequency"]
  places = controls.map(it => tab.bounding_box(it))
  _ = listen(tab)
  expect controls.map(it => tab.bounding_box(it)) == places
}
