test "a hit on a 2 kHz whine leaves the other thirteen ladders alone" {
  var profile = Profile()
  profile.record(:whine, :hz2000, Answer { truth: 12, strength: 14, guess: 13 }, Moment.epoch())
  expect Band.all.map(band => Int(profile.ladder(:whine, band).strength))
    == [14, 14, 14, 14, 12, 14, 14]
  expect Band.all.all(band => profile.ladder(:peak, band).strength == 14)
  expect profile.answers().size == 1
}

// An answer to a round, whose fault is always in its band.
data Played {
  kind: Kind,
  band: Band,
  offset: pitch.Offset,
  strength: fault.Strength,
  guess: pitch.Pitch?,
}

test "a profile reads back as it was saved" (rounds: List<Played>) {
  var profile = Profile()
  for round in rounds {
    truth = round.band.pitch_at(round.offset)
    profile.record(
      round.kind,
      round.band,
      Answer { truth, strength: round.strength, guess: round.guess },
      Moment.epoch(),
    )
  }

  expect json.try_decode<Profile>(json.encode(profile)) == profile
}

// A saved profile in which one ladder has this many answers, all to a fault at `truth`.
fn saved_with(position: Int, truth: Int, count: Int) -> Text {
  answers = List.filled(count, "\{\"truth\":{truth},\"strength\":14}").join(",")
  ladders =
    List.filled_by(14, i => if i == position { "\{\"answers\":[{answers}]}" } else { "\{}" })
  "\{\"tracks\":[{ladders.join(",")}]}"
}

test "a saved answer is read under its own band, and refused under any other" {
  for position in 0..14 {
    bottom = -42 + 12 * (position % 7)
    for truth in -48..=48 {
      is_read = json.try_decode<Profile>(saved_with(position, truth, 1)) is not none
      expect is_read == (bottom <= truth < bottom + 12)
    }
  }
}

expect json.try_decode<Profile>(saved_with(3, 0, 50)) is not none
expect json.try_decode<Profile>(saved_with(3, 0, 51)) is none

test "a saved profile with a ladder missing, or a strength past the top, is refused" {
  expect json.try_decode<Profile>(`{"tracks":[{}]}`) is none
  too_strong = json.encode(Profile()).replace(`"strength":14`, `"strength":16`)
  expect json.try_decode<Profile>(too_strong) is none
}

fn minute(count: Int) -> Moment { Moment.epoch() + 1m * count }

fn Profile.miss(edit self, band: Band, now: Moment) -> ignorable Undo? {
  @record(:peak, band, Answer { truth: band.center, strength: 14, guess: none }, now).undo
}

test "any answer but a session's twentieth can be taken back, once, even from a full ladder" {
  var profile = Profile()
  for i in 0..61 {
    before = copy profile
    offered = profile.miss(:hz250, minute(i))
    expect (offered is none) == (i % 20 == 19)
    if offered is some(undo) {
      expect profile.take_back(undo) and profile == before
      expect not profile.take_back(undo) and profile == before
    }

    profile = before
    answer = Answer { truth: -30 + i % 12, strength: i % 16, guess: -24 }
    profile.record(:peak, :hz250, answer, minute(i))
  }
}

test "an answer stays once there's a later one, or its session has gone" {
  var profile = Profile()
  undo = profile.miss(:hz250, minute(0)) else panic("it can't be taken back")
  match each(0..6) {
    0 => profile.miss(:hz250, minute(0))
    1 => profile.miss(:hz4000, minute(0))
    2 => profile.end_session()
    3 => profile.end_session_if_idle(minute(60))
    4 => profile = Profile()
    else => {
      // The same answer, to the same round of a session with the same number.
      profile = Profile()
      profile.miss(:hz250, minute(1))
    }
  }

  before = copy profile
  expect not profile.take_back(undo) and profile == before
}

test "taking back a session's first answer doesn't reopen the one that had run out" {
  var profile = Profile()
  profile.miss(:hz250, minute(0))
  var expected = copy profile
  expected.end_session()
  undo = profile.miss(:hz250, minute(60)) else panic("it can't be taken back")
  expect profile.take_back(undo) and profile == expected
}

type Tab = Int where 0 <= it <= 2
type Step = answer(Tab, Played) | take_back(Tab) | end

// The model is a list of what's been done, from which a taken-back answer is struck out.
test "whatever three tabs do, it's as if the answers taken back were never given" (
  lead: pitch.Offset,
  steps: List<Step>,
) {
  // A run of answers comes first, so that some of the steps cross a session's end.
  first = Played { kind: :peak, band: :hz250, offset: 0, strength: 14, guess: none }
  var profile = Profile(), done = List<(Int, Step)>(), held = Map<Int, (Int, Undo?)>()
  for at, step in List.filled(8 + lead, Step.answer(0, first)) + steps {
    match step {
      :answer(tab, round) => {
        held[tab] = (at, profile.play(round, at).undo)
        done.push((at, step))
      }
      :end => {
        profile.end_session()
        done.push((at, step))
      }
      :take_back(tab) => {
        (given_at, offered) = held.get(tab) else continue
        is_in_time = done.last()?.0 == given_at and replay(done).sessions.open is not none
        expect (offered is some(undo) and profile.take_back(undo)) == is_in_time
        if is_in_time { _ = done.pop() }
      }
    }
  }

  expect profile == replay(done)
}

fn Profile.play(edit self, round: Played, at: Int) -> ignorable Recorded {
  truth = round.band.pitch_at(round.offset)
  answer = Answer { truth, strength: round.strength, guess: round.guess }
  @record(round.kind, round.band, answer, Moment.epoch() + 1s * at)
}

fn replay(done: [(Int, Step)]) -> Profile {
  var profile = Profile()
  for (at, step) in done {
    if step is :answer(_, round) { profile.play(round, at) } else { profile.end_session() }
  }

  profile
}
