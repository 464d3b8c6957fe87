fn matched(first: [Millis], second: [Millis], tolerance: Tolerance) -> List<(Int, Int)> {
  pair_up(Times { first, second, tolerance }).map(pair => (first[pair.first], second[pair.second]))
}

test "taps match up to the tolerance, and not a millisecond past it" {
  expect matched([1000], [4000], 3000) == [(1000, 4000)]
  expect matched([4000], [1000], 3000) == [(4000, 1000)]
  expect matched([1000], [4001], 3000) == []
  expect matched([], [1000], 3000) == []
}

test "a double tap matches only once" {
  expect matched([5000, 5200], [5300], 3000) == [(5200, 5300)]
}

test "a tap gives up its nearest partner if that lets two pairs match" {
  expect matched([1000, 3000], [2900, 4900], 2000) == [(1000, 2900), (3000, 4900)]
}

test "a slow observer's tap goes with the remark that fits their lag" {
  first: List<Millis> = [10_000, 20_000, 30_000, 40_000, 42_100]
  second: List<Millis> = [12_000, 22_000, 32_000, 42_000]
  expect matched(first, second, 3000).last() == (40_000, 42_000)
}

test "the lag doesn't stretch the tolerance" {
  expect matched([0, 10_000, 20_000], [2900, 12_900, 23_100], 3000).size == 2
}

test "a tie goes to the earlier tap, whichever observer is first" {
  expect matched([5000, 7000], [1000, 6000], 3000) == [(5000, 6000)]
  expect matched([1000, 6000], [5000, 7000], 3000) == [(6000, 5000)]
}

// Tries every matching, and returns the most pairs and then the least misfit, negated.
fn best_by_trying(first: [Millis], second: [Millis], tolerance: Int, lag: Int) -> (Int, Int) {
  time = first.first() else return (0, 0)
  var best = best_by_trying(first[1..], second, tolerance, lag)
  for j, other in second {
    if (other - time).abs() > tolerance { continue }
    (count, fit) = best_by_trying(first[1..], second[j + 1..], tolerance, lag)
    candidate = (count + 1, fit - (other - time - lag).abs())
    if candidate > best { best = candidate }
  }

  best
}

type Tick = Int where 0 <= it <= 20
type Ticks = List<Tick> where it.size <= 7

fn in_millis(ticks: Ticks) -> List<Millis> { ticks.sorted().map(tick => Millis(tick * 500)) }

test "the matching is the best of all that are allowed" (
  a: Ticks,
  b: Ticks,
  reach: Tick,
  lag: Lag,
) {
  times = Times { first: in_millis(a), second: in_millis(b), tolerance: reach * 250 }
  pairs = best_matching(times, lag)
  misfit = pairs.sum(pair => (times.second[pair.second] - times.first[pair.first] - lag).abs())
  expect (pairs.size, -misfit) == best_by_trying(times.first, times.second, times.tolerance, lag)
}

// Every matching of the taps from `i` and from `j` onward.
fn all_matchings(times: Times, i: Int, j: Int) -> List<List<Pair>> {
  if i == times.first.size { return [[]] }
  var found = all_matchings(times, i + 1, j)
  for partner in j..times.second.size {
    if (times.second[partner] - times.first[i]).abs() > times.tolerance { continue }
    start: List<Pair> = [Pair { first: i, second: partner }]
    for rest in all_matchings(times, i + 1, partner + 1) { found.push(start + rest) }
  }

  found
}

fn gaps_in(times: Times, pairs: [Pair]) -> List<Int> {
  pairs.map(pair => times.second[pair.second] - times.first[pair.first])
}

// Has the most pairs, then the least misfit, and then the earliest taps.
fn earliest_best(times: Times, lag: Int) -> List<Pair> {
  best = all_matchings(times, 0, 0).min_by(pairs => {
    misfit = gaps_in(times, pairs).sum(gap => (gap - lag).abs())
    (-pairs.size, misfit, pairs.sum(pair => pair.first + pair.second))
  })

  best else panic("there's always the empty matching")
}

fn pair_up_by_trying(times: Times) -> List<Pair> {
  gaps = gaps_in(times, earliest_best(times, 0)).sorted()
  if gaps.is_empty() { return [] }
  middle = gaps.size / 2
  lag = if gaps.size % 2 == 1 { gaps[middle] } else { (gaps[middle - 1] + gaps[middle]) / 2 }
  earliest_best(times, lag)
}

fn expect_earliest_either_way(first: [Millis], second: [Millis], tolerance: Tolerance) {
  times = Times { first, second, tolerance }
  pairs = pair_up(times)
  expect pairs == pair_up_by_trying(times)
  expect pair_up(Times { first: second, second: first, tolerance })
    == pairs.map(pair => Pair { first: pair.second, second: pair.first })
}

test "of equally good matchings, the earliest is chosen" (a: Ticks, b: Ticks, reach: Tick) {
  expect_earliest_either_way(in_millis(a), in_millis(b), reach * 250)
}

// Generated records seldom tie, and these often do. Their odd gaps also make the lag round.
test "every tie between records of up to three taps goes the same way from either side" {
  var records: List<List<Millis>> = [[]]
  for a in 0..5 {
    records.push([a])
    for b in a..5 {
      records.push([a, b])
      for c in b..5 { records.push([a, b, c]) }
    }
  }

  for first in records {
    for second in records {
      for tolerance in 0..=3 { expect_earliest_either_way(first, second, tolerance) }
    }
  }
}
