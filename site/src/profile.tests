test "a hit on a 2 kHz whine leaves the other thirteen tracks alone" {
  var profile = Profile()
  profile.record(:whine, :hz2000, Answer { truth: 12, strength: 14, guess: 13 })
  expect Band.all.map(band => Int(profile.track(:whine, band).strength))
    == [14, 14, 14, 14, 12, 14, 14]
  expect Band.all.all(band => profile.track(:peak, band).strength == 14)
  expect profile.answers().size == 1
}

test "a profile reads back as it was saved" (answers: List<(Kind, Band, Answer)>) {
  var profile = Profile()
  for (kind, band, answer) in answers { profile.record(kind, band, answer) }
  expect json.try_decode<Profile>(json.encode(profile)) == profile
}

test "a saved profile with a track missing, or a strength past the top, is refused" {
  expect json.try_decode<Profile>(`{"tracks":[{}]}`) is none
  too_strong = json.encode(Profile()).replace(`"strength":14`, `"strength":16`)
  expect json.try_decode<Profile>(too_strong) is none
}
