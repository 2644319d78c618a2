import clock { FakeClock }
import json
import random
import test_tabs { BrowserTab, css, open_tab }
import ./fake_speaker { FakeSpeaker, heard_fault, playing }
import ./fault { Fault, Kind }
import ./pitch { Band }
import ./profile { Profile }
import ./readings { due, kept, ladders, markers, percent }
import ./settings { Hunt, Range }
import ./speaker { Speaker }
import ./steps { go_on, listen, miss_rounds, open_with, play_round, point, store_profile }
import ./track { Answer }

with test_tabs, Speaker = FakeSpeaker {}

// Where a fault's own ladder comes in `ladders`.
fn position_of(hidden: Fault) -> Int { 2 * ((hidden.pitch + 42) / 12) + Int(hidden.kind) }

test "an answer moves the band that was tested and no other, and that's remembered" {
  tab = open_tab("/")
  var expected: List<Text> = List.filled(14, "12.0")
  _ = listen(tab)
  expect ladders(tab) == expected and tab.count(css(".tested")) == 0

  // The wrong answer is in another band, which mustn't move either.
  (error, lift, length) = each((0, "8.0", 81.0), (-12, "15.0", 100.0))
  hidden = play_round(tab, error)
  expected[position_of(hidden)] = lift
  expect ladders(tab) == expected
  expect tab.texts(css(".tested b")) == [lift] and percent(tab, ".tested i", "width") == length
  tab.reload()
  expect ladders(tab) == expected
}

test "each round has the chosen kind and range, at the strength that's shown for its band" {
  set_time_limit(120s)
  tab = open_tab("/")
  tab.click("Whines")
  tab.click("125–1k")
  expect tab.texts(css(".resting > span")) == ["2 kHz", "4 kHz", "8 kHz"]
  for _ in 0..12 {
    shown = ladders(tab)
    hidden = play_round(tab, 0)
    expect hidden.kind == :whine and hidden.pitch < 6
    expect shown[position_of(hidden)] == fault.lift_db(hidden.strength).to_fixed(1)
    tab.click("Next round")
  }

  expect Band.all.all(band => due(tab, :peak, band) == "12.0")
}

test "a new choice replaces an open round, but leaves a result to be read" {
  tab = open_tab("/")
  point(tab, listen(tab).pitch)
  tab.click("500–8k")
  expect heard_fault() is none and tab.count(css(".marker")) == 0
  point(tab, listen(tab).pitch)
  tab.click("Peaks")
  expect heard_fault() is none and tab.count(css(".marker")) == 0
  expect play_round(tab, 0).kind == :peak
  tab.click("Whines")
  expect tab.has_text(css("h2"), "Got it.")
}

test "a choice in another tab replaces an open round too" {
  (first, second) = (open_tab("/"), open_tab("/"))
  first.click("Peaks")
  second.click("Whines")
  expect first.attribute("Whines", "aria-pressed") == "true"
  expect listen(first).kind == :whine
}

type Move = choose_hunt(Hunt) | choose_range(Range) | answer | turn_down

test "whatever two tabs do, each hides a fault of a kind and in a band that it shows as chosen" {
  set_time_limit(120s)
  moves = Hunt.all.map(hunt => Move.choose_hunt(hunt))
    + Range.all.map(range => Move.choose_range(range))
    + [Move.answer, Move.turn_down]
  tabs = [open_tab("/"), open_tab("/")]
  var rng = random.new(each(1, 2))
  for _ in 0..25 {
    (is_first, move) = (rng.chance(0.5), moves[rng.below(moves.size)])
    (mover, other) = if is_first { (tabs[0], tabs[1]) } else { (tabs[1], tabs[0]) }
    (waiting, before) = (heard_in(other), ladders(other))
    match move {
      :choose_hunt(hunt) => mover.click(hunt.label)
      :choose_range(range) => mover.click(range.label)
      :turn_down => mover.type("Volume", "{-rng.below(31)}")
      :answer => miss_rounds(mover, 1)
    }

    has_moved = ladders(other) != before
    expect other.is_visible("New round: another tab changed a band") == has_moved
    if move is :answer | :turn_down and not has_moved { expect heard_in(other) == waiting }
    for tab in tabs {
      hidden = heard_in(tab)
      expect not tab.texts(css(".resting > span")).has(Band.of(hidden.pitch).label)
      expect tab.attribute(if hidden.kind == :peak { "Whines" } else { "Peaks" }, "aria-pressed")
        == "false"
    }
  }
}

// The tabs share one fake speaker, so this switches, to be sure that it played last.
fn heard_in(tab: BrowserTab) -> Fault {
  tab.click("A: Healthy")
  listen(tab)
}

test "two tabs that answer at the same time both count, if the first moves no band" {
  (first, second) = (open_tab("/"), open_tab("/"))
  first.store(:local, "profile", json.encode(Profile()).replace(`"strength":14`, `"strength":0`))
  second.reload()
  point(first, listen(first).pitch)
  point(second, listen(second).pitch)
  first.click("Lock in")
  second.click("Lock in")
  expect kept(first).answers().count(answer => answer.is_hit()) == 2
  expect ladders(first) == ladders(second)
}

test "a round that was waiting is played at the strength that another tab has reached" {
  tab = open_tab("/")
  tab.click("A: Healthy")
  point(tab, 0)
  sound = playing()
  tab.store(:local, "profile", json.encode(Profile()).replace(`"strength":14`, `"strength":3`))
  expect playing() == sound and markers(tab) == ["1.00 kHz"]
  expect not tab.is_visible("New round: another tab changed a band")
  expect listen(tab).strength == 3

  // Once it's been heard, it's dropped instead.
  store_profile(tab, Profile())
  expect tab.is_visible("New round: another tab changed a band") and playing() != sound
  expect listen(tab).strength == 14
}

// Every track is full, and has a strength of its own, so a slip in any of them shows.
fn well_used() -> Profile {
  var profile = Profile()
  for kind in Kind.all {
    for i, band in Band.all {
      for turn in 0..50 {
        is_hit = turn >= 50 - i - 7 * Int(kind)
        guess: pitch.Pitch? = if is_hit { band.center } else { none }
        profile.record(
          kind,
          band,
          Answer { truth: band.pitch_at(turn % 12), strength: 9, guess },
          Clock.now(),
        )
      }
    }
  }

  profile
}

test "through a long session, what's saved changes by each answer and by nothing else"
    with Clock = FakeClock { frozen: true } {
  set_time_limit(120s)
  var expected = well_used()
  tab = open_with(expected)
  for turn in 0..60 {
    if turn % 6 == 0 {
      tab.click(["Peaks", "125–1k", "Whines", "500–8k", "Both", "All bands"][turn / 6 % 6])
      tab.type("Volume", "{-turn / 6}")
    }

    error = [some(0), none, some(5)][turn % 3]
    hidden = play_round(tab, error)
    guess = error.map(it => pitch.nearest(hidden.pitch + it))
    band = Band.of(hidden.pitch)
    expect hidden.strength == expected.track(hidden.kind, band).strength
    given = Answer { truth: hidden.pitch, strength: hidden.strength, guess }
    expected.record(hidden.kind, band, given, Clock.now())
    go_on(tab)
    expect tab.stored(:local, "profile") == json.encode(expected)
  }
}
