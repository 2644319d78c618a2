expect label(lowest) == "63 Hz"
expect label(-6) == "707 Hz"
expect label(-1) == "944 Hz"
expect label(0) == "1.00 kHz"
expect label(18) == "2.83 kHz"
expect label(highest) == "16.0 kHz"

test "each band is centered on the frequency that it's named for" {
  centers = Band.all.map(band => hertz(band.center))
  expect centers == [125.0, 250.0, 500.0, 1000.0, 2000.0, 4000.0, 8000.0]
}

test "the bands meet, from 88 Hz to 10.7 kHz" {
  for i in 1..Band.all.size {
    expect Band.all[i].pitch_at(0) == Band.all[i - 1].pitch_at(11) + 1
  }

  expect label(Band.hz125.pitch_at(0)) == "88 Hz"
  expect label(Band.hz8000.pitch_at(11)) == "10.7 kHz"
}

expect Band.of(-6) == :hz1000 and Band.of(5) == :hz1000 and Band.of(6) == :hz2000
expect Band.of(lowest) == :hz125 and Band.of(highest) == :hz8000
