import ./helpers { tap }
import ./taps { Record }

type Instant = Int where 1 <= it <= 3
type Step = add(Instant) | delete(u8) | shift(Instant, is_earlier: Bool)

test "adding, deleting or shifting taps leaves every other in its place" (steps: List<Step>) {
  var record = Record(), gaps = List<Gap>()
  for step in steps {
    var before = places(record.taps, gaps)
    match step {
      :add(second) => {
        position = record.add(tap(second, :open))
        var after = places(record.taps, gaps)
        after.remove(position)
        expect after == before
      }
      :delete(pick) => if not record.taps.is_empty() {
        position = pick % record.taps.size
        if gap_left_by(record.taps, gaps, position) is some(gap) { gaps.push(gap) }
        record.remove(position)
        before.remove(position)
        expect places(record.taps, gaps) == before
      }
      :shift(seconds, is_earlier) => {
        by = seconds * if is_earlier { -1000 } else { 1000 }
        record.shift(by) catch _ { continue }
        gaps = shifted_gaps(gaps, by)
        expect places(record.taps, gaps) == before
      }
    }
  }
}

test "a tap that's alone at its instant leaves no gap, so it's the same when it's made again" {
  expect gap_left_by([tap(1, :open), tap(2, :open)], [], each(0, 1)) is none
}
