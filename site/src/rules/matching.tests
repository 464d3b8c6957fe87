fn matched(first: [Millis], second: [Millis], tolerance: Tolerance) -> List<(Int, Int)> {
  pair_up(Times { first, second, tolerance }).map(pair => (first[pair.first], second[pair.second]))
}

test "taps match up to the tolerance, and not a millisecond past it" {
  expect matched([1000], [4000], 3000) == [(1000, 4000)]
  expect matched([4000], [1000], 3000) == [(4000, 1000)]
  expect matched([1000], [4001], 3000) == []
  expect matched([], [1000], 3000) == []
}

test "a double tap matches only once" {
  expect matched([5000, 5200], [5300], 3000) == [(5200, 5300)]
}

test "a tap gives up its nearest partner if that lets two pairs match" {
  expect matched([1000, 3000], [2900, 4900], 2000) == [(1000, 2900), (3000, 4900)]
}

test "a slow observer's tap goes with the remark that fits their lag" {
  first: List<Millis> = [10_000, 20_000, 30_000, 40_000, 42_100]
  second: List<Millis> = [12_000, 22_000, 32_000, 42_000]
  expect matched(first, second, 3000).last() == (40_000, 42_000)
}

test "the lag doesn't stretch the tolerance" {
  expect matched([0, 10_000, 20_000], [2900, 12_900, 23_100], 3000).size == 2
}

// Tries every matching, and returns the most pairs and then the least misfit, negated.
fn best_by_trying(first: [Millis], second: [Millis], tolerance: Int, lag: Int) -> (Int, Int) {
  time = first.first() else return (0, 0)
  var best = best_by_trying(first[1..], second, tolerance, lag)
  for j, other in second {
    if (other - time).abs() > tolerance { continue }
    (count, fit) = best_by_trying(first[1..], second[j + 1..], tolerance, lag)
    candidate = (count + 1, fit - (other - time - lag).abs())
    if candidate > best { best = candidate }
  }

  best
}

type Tick = Int where 0 <= it <= 20
type Ticks = List<Tick> where it.size <= 7

fn in_millis(ticks: Ticks) -> List<Millis> { ticks.sorted().map(tick => Millis(tick * 500)) }

test "the matching is the best of all that are allowed" (
  a: Ticks,
  b: Ticks,
  reach: Tick,
  lag: Lag,
) {
  times = Times { first: in_millis(a), second: in_millis(b), tolerance: reach * 250 }
  pairs = best_matching(times, lag)
  misfit = pairs.sum(pair => (times.second[pair.second] - times.first[pair.first] - lag).abs())
  expect (pairs.size, -misfit) == best_by_trying(times.first, times.second, times.tolerance, lag)
}
