// Decides which of two observers' taps are for the same remark.
//
// This file is given only the times of the taps. It can't favor taps that have the same label,
// because it never sees one.
import ./taps { Millis, max_taps }

part proofs/matching

pub const max_tolerance = 10_000

// How far apart two taps may be and still match, in milliseconds.
pub type Tolerance = Int where 0 <= it <= max_tolerance

// How much later the second observer usually taps. It's negative if they're the quicker one.
pub type Lag = Int where -max_tolerance <= it <= max_tolerance

// The positions of two matched taps, each in its own observer's record.
pub data Pair { first: Size, second: Size }

pub data Times { first: List<Millis>, second: List<Millis>, tolerance: Tolerance }
  where first.size <= max_taps
    and second.size <= max_taps
    and first.is_sorted()
    and second.is_sorted()

// Every pair is within the tolerance, and comes after the pair before it in both records. So no tap
// is used twice, and no two pairs cross.
pub spec fn is_matching(times: Times, pairs: [Pair]) -> Bool {
  are_close = every pair in pairs {
    pair.first < times.first.size
      and pair.second < times.second.size
      and (times.first[pair.first] - times.second[pair.second]).abs() <= times.tolerance
  }

  are_in_order = every k in 1..pairs.size {
    pairs[k - 1].first < pairs[k].first and pairs[k - 1].second < pairs[k].second
  }

  are_close and are_in_order
}

// Matches as many taps as the tolerance allows. Where a tap has a choice of partners, the nearest
// can be the wrong one if an observer is always slow. So a first pass measures the lag, and a
// second prefers the pairs that fit it. The lag never stretches the tolerance.
pub fn pair_up(times: Times) -> List<Pair> {
  claim is_matching(times, result)
  claim never panics
  claim terminates

  nearest = best_matching(times, 0)
  best_matching(times, median_lag(times, nearest))
}

spec fn gaps_of(times: Times, pairs: [Pair]) -> [Int] {
  pairs.map(pair => times.second[pair.second] - times.first[pair.first])
}

spec fn median(sorted: [Int]) -> Int {
  middle = sorted.size / 2
  if sorted.is_empty() { return 0 }
  if sorted.size % 2 == 1 { sorted[middle] } else { (sorted[middle - 1] + sorted[middle]) / 2 }
}

pub fn median_lag(times: Times, pairs: [Pair]) -> Lag {
  proved require is_matching(times, pairs)
  claim never panics
  claim result.abs() <= times.tolerance
  claim result == median(gaps_of(times, pairs).sorted())

  if pairs.is_empty() { return 0 }
  gaps = pairs.map(pair => times.gap(pair.first, pair.second)).sorted()
  (gaps[(gaps.size - 1) / 2] + gaps[gaps.size / 2]) / 2
}

fn Times.gap(self, i: Int, j: Int) -> Int { @second[j] - @first[i] }

fn Times.can_match(self, i: Int, j: Int) -> Bool { @gap(i, j).abs() <= @tolerance }

// The gap that fits the lag best, of those that the tolerance allows.
fn Times.ideal_gap(self, lag: Lag) -> Int { lag.clamp(-@tolerance, @tolerance) }

// One more pair is worth more than the misfit of all the others together.
const pair_worth = 2 * max_tolerance * (max_taps + 1)

fn Times.worth(self, lag: Lag, i: Int, j: Int) -> Int { pair_worth - (@gap(i, j) - lag).abs() }

// The best score that the taps from `i` and from `j` onward can make.
spec fn best_score(times: Times, lag: Lag, i: Int, j: Int) -> Int {
  claim 0 <= result <= max(0, times.first.size - i) * pair_worth
  decreases max(0, times.first.size - i) + max(0, times.second.size - j)

  if not (0 <= i < times.first.size and 0 <= j < times.second.size) { return 0 }
  skipping = max(best_score(times, lag, i + 1, j), best_score(times, lag, i, j + 1))
  if not times.can_match(i, j) { return skipping }
  max(skipping, times.worth(lag, i, j) + best_score(times, lag, i + 1, j + 1))
}

spec fn score(times: Times, lag: Lag, pairs: [Pair]) -> Int {
  pairs.sum(pair => times.worth(lag, pair.first, pair.second))
}

// Works out best_score for every `i` and `j`, from the ends of the records backward.
fn score_table(times: Times, lag: Lag) -> List<List<Int>> {
  claim result.size == times.first.size + 1
  claim every i, row in result { is_scored(times, lag, i, row) }

  var scores = List.filled(times.first.size + 1, List<Int>())
  scores[times.first.size] = List.filled(times.second.size + 1, 0)
  for i in reverse 0..times.first.size { scores[i] = score_row(times, lag, i, scores[i + 1]) }

  scores
}

spec fn is_scored(times: Times, lag: Lag, i: Int, row: [Int]) -> Bool {
  row.size == times.second.size + 1
    and every j, cell in row { cell == best_score(times, lag, i, j) }
}

fn score_row(times: Times, lag: Lag, i: Int, below: [Int]) -> List<Int> {
  proved require 0 <= i < times.first.size and is_scored(times, lag, i + 1, below)
  claim is_scored(times, lag, i, result)

  var row = List.filled(times.second.size + 1, 0)
  for j in reverse 0..times.second.size {
    row[j] = max(below[j], row[j + 1])
    if times.can_match(i, j) { row[j] = max(row[j], times.worth(lag, i, j) + below[j + 1]) }
  }

  row
}

// Follows the best scores through the table. A tie goes to the earlier taps. If two taps don't
// match, it passes over the one that's earlier once the lag is allowed for, since every later
// partner would suit that one even less. So it makes no difference which observer is first.
fn best_matching(times: Times, lag: Lag) -> List<Pair> {
  claim is_matching(times, result)
  claim score(times, lag, result) == best_score(times, lag, 0, 0)
  claim result == best_pairs(times, lag, 0, 0)

  scores = score_table(times, lag)
  var pairs = List<Pair>(), i = 0, j = 0
  while i < times.first.size and j < times.second.size {
    invariant every pair in pairs { pair.first < i and pair.second < j }

    // The pairs so far can still be finished into a best matching.
    invariant score(times, lag, pairs) + best_score(times, lag, i, j)
      == best_score(times, lag, 0, 0)

    invariant pairs + best_pairs(times, lag, i, j) == best_pairs(times, lag, 0, 0)

    proof passing_is_free(times, lag, i, j)
    if times.can_match(i, j) and scores[i][j] == times.worth(lag, i, j) + scores[i + 1][j + 1] {
      pairs.push(Pair { first: i, second: j })
      i += 1
      j += 1
    } else if times.gap(i, j) > times.ideal_gap(lag) {
      i += 1
    } else {
      j += 1
    }
  }

  pairs
}

// No way of keeping the rules matches more taps than pair_up does. So a tap is never reported as
// unmatched just because the search gave up on it.
pub proof fn matches_the_most(times: Times, other: [Pair]) {
  require is_matching(times, other)
  claim if pair_up(times) returns pairs { other.size <= pairs.size }

  lag = median_lag(times, best_matching(times, 0))
  none_scores_higher(times, lag, other, 0, 0)
  score_is_near_count(times, lag, other)

  // Both scores are near their counts, so the higher score has at least as many pairs.
  score_is_near_count(times, lag, best_matching(times, lag))
}

// How far the pairs' gaps are from the lag, in all.
spec fn misfit(times: Times, lag: Lag, pairs: [Pair]) -> Int {
  pairs.sum(pair => (times.second[pair.second] - times.first[pair.first] - lag).abs())
}

// Where two matchings first differ, neither of our taps comes after theirs.
spec fn is_earlier(ours: [Pair], theirs: [Pair]) -> Bool {
  if ours.is_empty() or theirs.is_empty() { return true }
  if ours[0] == theirs[0] { return is_earlier(ours[1..], theirs[1..]) }
  ours[0].first <= theirs[0].first and ours[0].second <= theirs[0].second
}

// Of the largest matchings, none fits the lag better, and a tie goes to the earlier taps.
pub proof fn fits_best_and_earliest(times: Times, other: [Pair]) {
  require is_matching(times, other)

  spec lag = median_lag(times, best_matching(times, 0))
  claim if pair_up(times) returns pairs and other.size == pairs.size {
    misfit(times, lag, pairs) < misfit(times, lag, other)
      or (misfit(times, lag, pairs) == misfit(times, lag, other) and is_earlier(pairs, other))
  }

  none_scores_higher(times, lag, other, 0, 0)
  score_is_count_less_misfit(times, lag, other)

  // With as many pairs in each, the two scores differ only by their misfit.
  score_is_count_less_misfit(times, lag, best_matching(times, lag))
  if score(times, lag, other) == best_score(times, lag, 0, 0) {
    none_is_earlier(times, lag, other, 0, 0)
  }
}

spec fn is_swap(a: Times, b: Times) -> Bool {
  a.first == b.second and a.second == b.first and a.tolerance == b.tolerance
}

spec fn mirrored(pairs: [Pair]) -> [Pair] {
  pairs.map(pair => Pair { first: pair.second, second: pair.first })
}

// The same taps match whichever observer is first.
pub proof fn swapping_mirrors_pairs(times: Times, swapped: Times) {
  require is_swap(times, swapped)
  claim if pair_up(times) returns pairs and pair_up(swapped) returns others {
    others == mirrored(pairs) and median_lag(swapped, others) == -median_lag(times, pairs)
  }

  nearest = best_matching(times, 0)
  lag = median_lag(times, nearest)
  best_pairs_mirror(times, swapped, 0, 0, 0)
  lag_mirrors(times, swapped, nearest, best_matching(swapped, 0))

  // The first pass gave opposite lags, so the second is mirrored too.
  best_pairs_mirror(times, swapped, lag, 0, 0)
  lag_mirrors(times, swapped, best_matching(times, lag), best_matching(swapped, -lag))
}
