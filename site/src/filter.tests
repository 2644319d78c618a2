// Runs a sine through the filter, and measures the second half, once the filter has settled.
fn measured_gain(filter: Filter, hertz: F64) -> F64 {
  var running = copy filter, power = 0.0
  for i in 0..48_000 {
    output = running.next((angle(hertz) * F64(i)).sin())
    if i >= 24_000 { power += output * output }
  }

  power / 24_000.0 / 0.5
}

test "a filter does to a tone what it says that it will" {
  filter = each(shelf(200.0, 500.0), high_pass(45.0), bell(1000.0, 30.0))
  hertz = each(40.0, 300.0, 1000.0, 9000.0)
  expect (measured_gain(filter, hertz) / filter.power_gain(hertz)).is_near(1.0, 0.001)
}

test "a bell has half of its boost a sixth of an octave away, wherever it is" {
  hertz = each(90.0, 1000.0, 10_000.0)
  filter = bell(hertz, 8.0)
  expect filter.power_gain(hertz).is_near(9.0, 0.001)
  expect filter.power_gain(hertz * each(0.891, 1.122)).is_near(5.0, 0.2)
}

expect high_pass(45.0).power_gain(45.0).is_near(0.5, 0.01)
expect high_pass(45.0).power_gain(5000.0).is_near(1.0, 0.01)
