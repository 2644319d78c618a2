import ./ladder { Answer, Shift }
import ./sensitivity { Sensitivity }

// Each answer's guess and figures are made from its serial number, so that a stray one shows.
fn entry(serial: Int) -> Entry {
  answer = Answer { truth: 0, strength: 9, guess: serial % 49 }
  Entry { kind: :peak, answer, shift: Shift { from: 9, to: 8 } }
}

fn figures(serial: Int) -> Figures {
  found = List.filled(7, Sensitivity.settled(1.0 + F64(serial % 97) / 7.0))
  Figures { peaks: found, whines: found }
}

fn minute(count: Int) -> Moment { Moment.epoch() + 1m * count }

fn sizes(history: History) -> List<Int> { history.ended.map(it => Int(it.entries.size)) }

test "the twentieth answer ends a session, and the next begins another" {
  var history = History()
  for serial in 0..41 {
    place = history.record(entry(serial), figures(serial), minute(serial))
    expect place.round == serial % 20 + 1
    expect place.session == SessionId { number: serial / 20 + 1, began: minute(serial / 20 * 20) }
    expect history.ended.size == (serial + 1) / 20
  }

  history.end()
  history.end()
  expect sizes(history) == [20, 20, 1] and history.open is none
}

test "a session ends just 60 minutes after its latest answer" {
  var history = History()
  for at in [0, 10] { _ = history.record(entry(at), figures(at), minute(at)) }
  (pause, round) = each((60m - 1ms, 3), (60m, 1), (24h * 365_000, 1), (0s - 24h, 3))
  expect history.record(entry(0), figures(0), minute(10) + pause).round == round
}

test "the 501st session pushes out just the oldest, however it ends" {
  var history = History()
  for serial in 0..500 {
    _ = history.record(entry(serial), figures(serial), minute(-serial))
    history.end()
  }

  before = copy history.ended
  for serial in 0..19 {
    _ = history.record(entry(serial), figures(serial), minute(0))
  }

  expect history.ended == before
  match each(0..3) {
    0 => history.end()
    1 => history.end_if_idle(minute(60))
    else => _ = history.record(entry(0), figures(0), minute(0))
  }

  expect history.ended.size == 500 and history.ended[..499] == before[1..]
  expect history.ended[499].id.number == 501
  expect history.find_ended(before[0].id) is none and history.find_ended(before[1].id) == before[1]
}

type RunLength = Int where 1 <= it <= 25
type Minutes = Int where -90 <= it <= 90
type Step = answer(RunLength) | move_clock(Minutes) | look | end

// The model keeps each session as a list of its answers' serial numbers and minutes.
test "a history agrees with plain lists, and reads back as it was saved" (steps: List<Step>) {
  var history = History(), model = List<List<(Int, Int)>>(), is_open = false
  var now = 0, answered_at = 0, serial = 0
  for step in steps {
    if step is :answer(_) | :look and now - answered_at >= 60 { is_open = false }
    match step {
      :move_clock(minutes) => now += minutes
      :look => history.end_if_idle(minute(now))
      :end => {
        history.end()
        is_open = false
      }
      :answer(count) => for _ in 0..count {
        serial += 1
        _ = history.record(entry(serial), figures(serial), minute(now))
        if not is_open { model.push([]) }
        model[model.size - 1].push((serial, now))
        is_open = model[model.size - 1].size < 20
        answered_at = now
      }
    }

    expect (history.open is not none) == is_open
  }

  expect json.try_decode<History>(json.encode(history)) == history
  history.end()
  expect history.ended.size == model.size
  for i, answers in model {
    (kept, last) = (history.ended[i], answers[answers.size - 1])
    expect kept.id == SessionId { number: i + 1, began: minute(answers[0].1) }
    expect kept.entries == answers.map(it => entry(it.0)) and kept.figures == figures(last.0)
  }
}
