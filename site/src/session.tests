fn untested() -> Figures {
  Figures { peaks: List.filled(7, :untested), whines: List.filled(7, :untested) }
}

fn entry(kind: Kind, truth: pitch.Pitch, from: fault.Strength, to: fault.Strength) -> Entry {
  Entry { kind, answer: Answer { truth, strength: from, guess: none }, shift: Shift { from, to } }
}

test "a band's shift runs from before its first answer to after its last" {
  var played = Session(1, entry(:peak, -6, 14, 12), untested(), Moment.epoch())
  for next in [entry(:whine, 0, 3, 5), entry(:peak, 5, 12, 10), entry(:peak, 6, 7, 6)] {
    played = played.followed_by(next, untested(), Moment.epoch())
  }

  expect played.shift(:peak, :hz1000) == Shift { from: 14, to: 10 }
  expect played.shift(:whine, :hz1000) == Shift { from: 3, to: 5 }
  expect played.shift(:peak, :hz2000) == Shift { from: 7, to: 6 }
  expect played.shift(:whine, :hz2000) is none and played.shift(:peak, :hz500) is none
}

test "a saved session is refused unless it has 1 to 20 answers, and fourteen possible figures" {
  first = entry(:peak, 0, 14, 12)
  (text, one) = (json.encode(Session(1, first, untested(), Moment.epoch())), json.encode(first))
  for count in [0, 1, 20, 21] {
    read = json.try_decode<Session>(text.replace(one, List.filled(count, one).join(",")))
    expect (read is not none) == (1 <= count <= 20)
  }

  expect json.try_decode<Session>(text.replace(`["untested",`, "[")) is none
  for (lift, is_read) in [("0.5", true), ("15", true), ("0", false), ("-3", false), ("99", false)] {
    read = json.try_decode<Session>(text.replace(`"untested"`, "\{\"settled\":{lift}}"))
    expect (read is not none) == is_read
  }
}
