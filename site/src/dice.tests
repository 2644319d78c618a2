import clock { FakeRandom }

with Random = FakeRandom()

fn many_rolls(settings: Settings) -> List<Dice> { List.filled_by(7000, _ => roll(settings)) }

test "only the chosen faults and bands come up" {
  rolls = many_rolls(Settings { hunt: :whines, range: :high })
  expect rolls.all(dice => dice.kind == :whine)
  expect Set.of(rolls.map(dice => Int(dice.band.center))).size == 5
  expect rolls.all(dice => dice.band.center >= -12)
}

test "every pitch comes up, and every band about as often" {
  rolls = many_rolls(Settings {})
  expect Set.of(rolls.map(dice => dice.band.pitch_at(dice.offset))).size == 84
  for band in Band.all { expect 900 < rolls.count(dice => dice.band == band) < 1100 }
  expect 3300 < rolls.count(dice => dice.kind == :peak) < 3700
}

test "the faulty side is as often the quieter as the louder, in every band" {
  band = each(Band.all)
  rolls = many_rolls(Settings {}).filter(dice => dice.band == band)
  louder = rolls.count(dice => dice.faulty_wobble > dice.healthy_wobble)
  quieter = rolls.count(dice => dice.faulty_wobble < dice.healthy_wobble)
  expect 420 < louder < 560 and 420 < quieter < 560
  expect Set.of(rolls.map(dice => dice.faulty_wobble)).size == 41
  expect Set.of(rolls.map(dice => dice.healthy_wobble)).size == 41
}

// A side's level has a spread of 1.2 dB, so luck moves the mean of 500 rolls by about 0.05 dB.
test "neither side's level leans with the fault's pitch or kind, or with the machine" {
  rolls = many_rolls(Settings {})
  var groups = List.filled_by(12, offset => rolls.filter(dice => dice.offset == offset))
  for band in Band.all { groups.push(rolls.filter(dice => dice.band == band)) }
  for kind in Kind.all { groups.push(rolls.filter(dice => dice.kind == kind)) }
  for machine in Machine.all { groups.push(rolls.filter(dice => dice.machine == machine)) }
  for group in groups {
    expect mean_db(group.map(dice => dice.healthy_wobble)).is_near(0.0, 0.2)
    expect mean_db(group.map(dice => dice.faulty_wobble)).is_near(0.0, 0.2)
  }
}

fn mean_db(wobbles: [Wobble]) -> F64 { F64(wobbles.sum(it => Int(it))) / F64(wobbles.size) / 10.0 }
