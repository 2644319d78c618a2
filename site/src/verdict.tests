expect judge(7, none) == :not_heard

test "each verdict ends where the next begins" {
  marks = [3, 11, 12, 16, 17, 21, 22].map(guess => judge(7, pitch.nearest(guess)))
  expect marks == [:hit, :hit, :too_high, :too_high, :octave_high, :octave_high, :too_high]

  below = [2, -2, -3, -7, -8].map(guess => judge(7, pitch.nearest(guess)))
  expect below == [:too_low, :too_low, :octave_low, :octave_low, :too_low]
}

test "two octaves out is a plain miss" {
  expect judge(0, 24) == :too_high
  expect judge(0, -24) == :too_low
}
