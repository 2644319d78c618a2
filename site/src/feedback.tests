fn said(guess: pitch.Pitch?) -> Text {
  answer = Answer { truth: 12, strength: 5, guess }
  "{headline(answer)} {distance(answer)}"
}

expect said(12) == "Got it. It was at 2.00 kHz. You were spot on."
expect said(11) == "Got it. It was at 2.00 kHz. You were 1 semitone low."
expect said(24) == "An octave too high. It was at 2.00 kHz. You were 12 semitones high."
expect said(1) == "An octave too low. It was at 2.00 kHz. You were 11 semitones low."
expect said(18) == "Too high. It was at 2.00 kHz. You were 6 semitones high."
expect said(-20) == "Too low. It was at 2.00 kHz. You were 32 semitones low."

expect consequence(:peak, :hz500, Shift { from: 10, to: 9 })
  == "Peaks in the 500 Hz band get fainter, from +5.0 dB to +4.0 dB."

expect consequence(:whine, :hz4000, Shift { from: 10, to: 12 })
  == "Whines in the 4 kHz band get stronger, from +5.0 dB to +8.0 dB."

expect consequence(:peak, :hz125, Shift { from: 15, to: 15 })
  == "Peaks in the 125 Hz band stay at +15.0 dB, which is as strong as they go."

expect consequence(:peak, :hz125, Shift { from: 0, to: 0 })
  == "Peaks in the 125 Hz band stay at +0.5 dB, which is as faint as they go."
