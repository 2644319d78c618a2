import ./fault { Kind }

expect pitch_under(500.0, 1000.0) == 0
expect pitch_under(616.0, 1000.0) == 12
expect pitch_under(-40.0, 1000.0) == lowest
expect pitch_under(2000.0, 1000.0) == highest

test "a fault stands tallest at its own pitch, and fits on the screen" {
  hidden = Fault { kind: each(Kind.all), pitch: each(-42, -32, -9, 0, 41), strength: 15 }
  drawn = bars(each(Machine.all), hidden)
  expect drawn.max_by(bar => bar.faulty - bar.healthy)?.pitch == hidden.pitch
  expect drawn.all(bar => 5.0 < bar.healthy <= bar.faulty < 88.0)
}
