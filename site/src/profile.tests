test "a hit on a 2 kHz whine leaves the other thirteen tracks alone" {
  var profile = Profile()
  profile.record(:whine, :hz2000, Answer { truth: 12, strength: 14, guess: 13 }, Moment.epoch())
  expect Band.all.map(band => Int(profile.track(:whine, band).strength))
    == [14, 14, 14, 14, 12, 14, 14]
  expect Band.all.all(band => profile.track(:peak, band).strength == 14)
  expect profile.answers().size == 1
}

// An answer to a round, whose fault is always in its band.
data Played {
  kind: Kind,
  band: Band,
  offset: pitch.Offset,
  strength: fault.Strength,
  guess: pitch.Pitch?,
}

test "a profile reads back as it was saved" (rounds: List<Played>) {
  var profile = Profile()
  for round in rounds {
    truth = round.band.pitch_at(round.offset)
    profile.record(
      round.kind,
      round.band,
      Answer { truth, strength: round.strength, guess: round.guess },
      Moment.epoch(),
    )
  }

  expect json.try_decode<Profile>(json.encode(profile)) == profile
}

// A saved profile in which one track has this many answers, all to a fault at `truth`.
fn saved_with(position: Int, truth: Int, count: Int) -> Text {
  answers = List.filled(count, "\{\"truth\":{truth},\"strength\":14}").join(",")
  tracks = List.filled_by(14, i => if i == position { "\{\"answers\":[{answers}]}" } else { "\{}" })
  "\{\"tracks\":[{tracks.join(",")}]}"
}

test "a saved answer is read under its own band, and refused under any other" {
  for position in 0..14 {
    bottom = -42 + 12 * (position % 7)
    for truth in -48..=48 {
      is_read = json.try_decode<Profile>(saved_with(position, truth, 1)) is not none
      expect is_read == (bottom <= truth < bottom + 12)
    }
  }
}

expect json.try_decode<Profile>(saved_with(3, 0, 50)) is not none
expect json.try_decode<Profile>(saved_with(3, 0, 51)) is none

test "a saved profile with a track missing, or a strength past the top, is refused" {
  expect json.try_decode<Profile>(`{"tracks":[{}]}`) is none
  too_strong = json.encode(Profile()).replace(`"strength":14`, `"strength":16`)
  expect json.try_decode<Profile>(too_strong) is none
}
