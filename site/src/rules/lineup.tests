import ./helpers { Second, crowded, record, tap }
import ./taps { Code }

test "unmatched taps get rows of their own, in order of time" {
  expect line_up(record("O.CR.A"), record("CR..AA"), 3000).rows == [
    :matched(tap(10, :open), tap(10, :closed)),
    :only_second(tap(20, :reflection)),
    :only_first(tap(30, :closed)),
    :only_first(tap(40, :reflection)),
    :only_second(tap(50, :advice)),
    :matched(tap(60, :advice), tap(60, :advice)),
  ]
}

test "an empty record leaves all of the other's taps unmatched" {
  expect line_up(record(""), record("R"), 3000).rows == [:only_second(tap(10, :reflection))]
  expect line_up(record(""), record(""), 3000) == Lineup { rows: [], lag: 0 }
}

test "a nearer tap with another label wins over a farther one with the same label" {
  second = Record.of([tap(10, :advice), tap(12, :open)])
  expect line_up(record("O"), second, 3000).rows
    == [:matched(tap(10, :open), tap(10, :advice)), :only_second(tap(12, :open))]
}

test "the lag is the median gap, and says who is later" {
  slow = Record.of([tap(11, :open), tap(22, :open), tap(32, :open)])
  expect line_up(record("OOO"), slow, 3000).lag == 2000
  expect line_up(slow, record("OOO"), 3000).lag == -2000
  expect line_up(record("OO"), slow, 3000).lag == 1500
}

fn shape(first: Record, second: Record, tolerance: Tolerance) -> List<(Millis?, Millis?)> {
  line_up(first, second, tolerance).rows.map(row => (row.first()?.at, row.second()?.at))
}

fn all_advice(taps: [(Second, Code)]) -> Record {
  crowded(taps.map(((seconds, _)) => (seconds, Code.advice)))
}

test "changing the labels never changes the rows" (
  a: [(Second, Code)],
  b: [(Second, Code)],
  tolerance: Tolerance,
) {
  expect shape(crowded(a), crowded(b), tolerance) == shape(all_advice(a), all_advice(b), tolerance)
}

test "of two taps at one instant, the one that was made first is matched, from either side" {
  ann = Record.of([tap(6, :closed), tap(6, :open)])
  bo = Record.of([tap(1, :closed), tap(7, :open)])
  expect line_up(ann, bo, 3000).rows == [
    :only_second(tap(1, :closed)),
    :matched(tap(6, :closed), tap(7, :open)),
    :only_first(tap(6, :open)),
  ]
  expect line_up(bo, ann, 3000).rows == [
    :only_first(tap(1, :closed)),
    :matched(tap(7, :open), tap(6, :closed)),
    :only_second(tap(6, :open)),
  ]
}

test "swapping the observers swaps the sides of each row, and nothing else" (
  a: [(Second, Code)],
  b: [(Second, Code)],
  tolerance: Tolerance,
) {
  forward = line_up(crowded(a), crowded(b), tolerance)
  backward = line_up(crowded(b), crowded(a), tolerance)
  expect forward.rows.map(row => (row.first(), row.second()))
    == backward.rows.map(row => (row.second(), row.first()))
  expect forward.lag == -backward.lag
}

test "two full records line up" {
  full = Record.of(List.filled_by(2000, i => tap(i * 5, :open)))
  late = Record.of(List.filled_by(2000, i => tap(i * 5 + 2, :closed)))
  expect line_up(full, late, 10_000).rows.map(row => row.pair()?.1)
    == late.taps.map(tap => some(tap))
}
