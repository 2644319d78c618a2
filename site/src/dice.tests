fn many_rolls(settings: Settings) -> List<Dice> {
  List.filled_by(7000, seed => roll(settings, seed))
}

test "only the chosen faults and bands come up" {
  rolls = many_rolls(Settings { hunt: :whines, range: :high })
  expect rolls.all(dice => dice.kind == :whine)
  expect Set.of(rolls.map(dice => Int(dice.band.center))).size == 5
  expect rolls.all(dice => dice.band.center >= -12)
}

test "every pitch comes up, and every band about as often" {
  rolls = many_rolls(Settings {})
  expect Set.of(rolls.map(dice => dice.band.pitch_at(dice.offset))).size == 84
  for band in Band.all { expect 900 < rolls.count(dice => dice.band == band) < 1100 }
  expect 3300 < rolls.count(dice => dice.kind == :peak) < 3700
}

test "the faulty side is as often the quieter as the louder, in every band" {
  band = each(Band.all)
  rolls = many_rolls(Settings {}).filter(dice => dice.band == band)
  louder = rolls.count(dice => dice.faulty_wobble > dice.plain_wobble)
  quieter = rolls.count(dice => dice.faulty_wobble < dice.plain_wobble)
  expect 420 < louder < 560 and 420 < quieter < 560
  expect Set.of(rolls.map(dice => dice.faulty_wobble)).size == 41
  expect Set.of(rolls.map(dice => dice.plain_wobble)).size == 41
}
