import ./ladder { Answer, Shift }
import ./session { Figures, Entry }

// Each step gives a session's figures for the lowest bands' peaks, and how many of those it tested.
// Every session tests whines at 500 Hz too, which mustn't count for the peaks there.
fn sessions(steps: [(List<Sensitivity>, Int)]) -> List<Session> {
  List.filled_by(steps.size, i => {
    (peaks, tested) = steps[i]
    untested = List.filled(7, Sensitivity.untested)
    figures = Figures { peaks: peaks + untested[peaks.size..], whines: untested }
    var played = Session(i + 1, entry(:whine, :hz500), figures, Moment.epoch())
    for band in Band.all[..tested] {
      played = played.followed_by(entry(:peak, band), figures, Moment.epoch())
    }

    played
  })
}

fn entry(kind: Kind, band: Band) -> Entry {
  answer = Answer { truth: band.center, strength: 9, guess: none }
  Entry { kind, answer, shift: Shift { from: 9, to: 11 } }
}

fn settled(lifts: [F64]) -> List<Sensitivity> { lifts.map(it => Sensitivity.settled(it)) }

fn trend_of(steps: [(List<Sensitivity>, Int)]) -> Trend { trend(comparisons(sessions(steps))) }

fn from_8_4_5(newest: List<Sensitivity>, tested: Int = 3) -> Trend {
  trend_of([(settled([8.0, 4.0, 5.0]), 3), (newest, tested)])
}

expect from_8_4_5(settled([3.2, 4.0, 5.0])) == :keener
expect from_8_4_5(settled([4.0, 4.0, 5.0])) == :steady
expect from_8_4_5([:settled(8.0), :settled(4.0), :out_of_reach]) == :less_keen
expect from_8_4_5([:settled(3.2), :settled(4.0), :rough(5.0)]) == :too_soon
expect from_8_4_5(settled([3.2, 4.0, 5.0]), tested: 2) == :too_soon
expect trend_of([]) == :too_soon
expect trend_of([(settled([8.0, 4.0, 5.0]), 3)]) == :too_soon

test "a mean of just 3/4 or 4/3 is a change, and one that only rounds to it isn't" {
  lift = each(0.8, 1.6, 2.0, 3.2, 4.0, 8.0, 12.0)
  higher = settled([lift, 8.0, 10.0])
  (lower, nearly) = (settled([lift * 0.75, 4.5, 10.0]), settled([lift * 0.75, 4.5, 10.001]))
  expect trend_of([(higher, 3), (lower, 3)]) == :keener
  expect trend_of([(lower, 3), (higher, 3)]) == :less_keen
  expect trend_of([(higher, 3), (nearly, 3)]) == :steady
  expect trend_of([(nearly, 3), (higher, 3)]) == :steady
}

test "each band goes from its own first firm figure, whatever came before or between" {
  compared = comparisons(sessions([
    ([:searching(12.0), :out_of_reach, :rough(9.0)], 0),
    ([:settled(8.0), :rough(1.0), :rough(7.0)], 3),
    (settled([6.0, 2.0, 5.0]), 3),
    (settled([4.0, 3.75, 5.0]), 0),
  ]))
  expect compared.map(it => (it.band, it.ratio)) == [(Band.hz125, 0.5), (Band.hz250, 0.25)]
}
