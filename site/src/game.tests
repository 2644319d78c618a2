import clock { FakeClock }
import json
import test_tabs { css, open_tab }
import ./fake_speaker { FakeSpeaker }
import ./fault { Fault, Kind }
import ./ladder { Answer }
import ./pitch { Band }
import ./profile { Profile }
import ./readings { due, ladders, percent }
import ./speaker { Speaker }
import ./steps { go_on, listen, open_with, play_round }

with test_tabs, Speaker = FakeSpeaker {}

// Where a fault's own ladder comes in `ladders`.
fn position_of(hidden: Fault) -> Int { 2 * ((hidden.pitch + 42) / 12) + Int(hidden.kind) }

test "an answer moves the band that was tested and no other, and that's remembered" {
  tab = open_tab("/")
  var expected: List<Text> = List.filled(14, "12.0")
  _ = listen(tab)
  expect ladders(tab) == expected and tab.count(css(".tested")) == 0

  // The wrong answer is in another band, which mustn't move either.
  (error, lift, length) = each((0, "8.0", 81.0), (-12, "15.0", 100.0))
  hidden = play_round(tab, error)
  expected[position_of(hidden)] = lift
  expect ladders(tab) == expected
  expect tab.texts(css(".tested b")) == [lift] and percent(tab, ".tested i", "width") == length
  tab.reload()
  expect ladders(tab) == expected
}

test "each round has the chosen kind and range, at the strength that's shown for its band" {
  set_time_limit(120s)
  tab = open_tab("/")
  tab.click("Whines")
  tab.click("125–1k")
  expect tab.texts(css(".resting > span")) == ["2 kHz", "4 kHz", "8 kHz"]
  for _ in 0..12 {
    shown = ladders(tab)
    hidden = play_round(tab, 0)
    expect hidden.kind == :whine and hidden.pitch < 6
    expect shown[position_of(hidden)] == fault.lift_db(hidden.strength).to_fixed(1)
    tab.click("Next round")
  }

  expect Band.all.all(band => due(tab, :peak, band) == "12.0")
}

// Every ladder is full, and has a strength of its own, so a slip in any of them shows.
fn well_used() -> Profile {
  var profile = Profile()
  for kind in Kind.all {
    for i, band in Band.all {
      for serial in 0..50 {
        is_hit = serial >= 50 - i - 7 * Int(kind)
        guess: pitch.Pitch? = if is_hit { band.center } else { none }
        profile.record(
          kind,
          band,
          Answer { truth: band.pitch_at(serial % 12), strength: 9, guess },
          Clock.now(),
        )
      }
    }
  }

  profile
}

test "through a long session, what's saved changes by each answer and by nothing else"
    with Clock = FakeClock { frozen: true } {
  set_time_limit(120s)
  var expected = well_used()
  tab = open_with(expected)
  for serial in 0..60 {
    if serial % 6 == 0 {
      tab.click(["Peaks", "125–1k", "Whines", "500–8k", "Both", "All bands"][serial / 6 % 6])
      tab.type("Volume", "{-serial / 6}")
    }

    error = [some(0), none, some(5)][serial % 3]
    hidden = play_round(tab, error)
    guess = error.map(it => pitch.nearest(hidden.pitch + it))
    band = Band.of(hidden.pitch)
    expect hidden.strength == expected.ladder(hidden.kind, band).strength
    given = Answer { truth: hidden.pitch, strength: hidden.strength, guess }
    expected.record(hidden.kind, band, given, Clock.now())
    go_on(tab)
    expect tab.stored(:local, "profile") == json.encode(expected)
  }
}
