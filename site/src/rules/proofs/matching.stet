// The lemmas behind matching.stet's claims.
part of matching

// Whether a best matching of the taps from `i` and from `j` onward starts with those two.
spec fn is_best_start(times: Times, lag: Lag, i: Int, j: Int) -> Bool {
  0 <= i < times.first.size
    and 0 <= j < times.second.size
    and times.can_match(i, j)
    and best_score(times, lag, i, j)
      == times.worth(lag, i, j) + best_score(times, lag, i + 1, j + 1)
}

// The pairs that best_matching has still to find, once it has got to `i` and `j`.
spec fn best_pairs(times: Times, lag: Lag, i: Int, j: Int) -> [Pair] {
  decreases max(0, times.first.size - i) + max(0, times.second.size - j)

  if not (0 <= i < times.first.size and 0 <= j < times.second.size) { return [] }
  if is_best_start(times, lag, i, j) {
    [Pair { first: i, second: j }] + best_pairs(times, lag, i + 1, j + 1)
  } else if times.gap(i, j) > times.ideal_gap(lag) {
    best_pairs(times, lag, i + 1, j)
  } else {
    best_pairs(times, lag, i, j + 1)
  }
}

// A tap that's passed over is in no best matching, so passing it over costs nothing.
proof fn passing_is_free(times: Times, lag: Lag, i: Int, j: Int) {
  require 0 <= i < times.first.size and 0 <= j < times.second.size

  spec best = best_score(times, lag, i, j)
  spec is_best =
    times.can_match(i, j) and best == times.worth(lag, i, j) + best_score(times, lag, i + 1, j + 1)
  claim if times.gap(i, j) >= times.ideal_gap(lag) {
    is_best or best == best_score(times, lag, i + 1, j)
  }

  claim if times.gap(i, j) <= times.ideal_gap(lag) {
    is_best or best == best_score(times, lag, i, j + 1)
  }

  decreases times.first.size - i + times.second.size - j

  if j + 1 < times.second.size { passing_is_free(times, lag, i, j + 1) }
  if i + 1 < times.first.size { passing_is_free(times, lag, i + 1, j) }
}

proof fn none_scores_higher(times: Times, lag: Lag, pairs: [Pair], i: Int, j: Int) {
  require is_matching(times, pairs) and 0 <= i <= times.first.size and 0 <= j <= times.second.size
  require pairs.is_empty() or (i <= pairs[0].first and j <= pairs[0].second)
  claim score(times, lag, pairs) <= best_score(times, lag, i, j)
  claim pairs.size <= times.first.size - i
  decreases times.first.size - i + times.second.size - j

  if i == times.first.size or j == times.second.size { return }
  if pairs.is_empty() or i < pairs[0].first {
    none_scores_higher(times, lag, pairs, i + 1, j)
  } else if j < pairs[0].second {
    none_scores_higher(times, lag, pairs, i, j + 1)
  } else {
    none_scores_higher(times, lag, pairs[1..], i + 1, j + 1)
  }
}

proof fn score_is_near_count(times: Times, lag: Lag, pairs: [Pair]) {
  require is_matching(times, pairs)
  claim pairs.size * (pair_worth - 2 * max_tolerance) <= score(times, lag, pairs)
  claim score(times, lag, pairs) <= pairs.size * pair_worth

  if not pairs.is_empty() { score_is_near_count(times, lag, pairs[1..]) }
}

proof fn score_is_count_less_misfit(times: Times, lag: Lag, pairs: [Pair]) {
  require is_matching(times, pairs)
  claim score(times, lag, pairs) == pairs.size * pair_worth - misfit(times, lag, pairs)

  if not pairs.is_empty() { score_is_count_less_misfit(times, lag, pairs[1..]) }
}

proof fn none_is_earlier(times: Times, lag: Lag, pairs: [Pair], i: Int, j: Int) {
  require is_matching(times, pairs) and 0 <= i <= times.first.size and 0 <= j <= times.second.size
  require pairs.is_empty() or (i <= pairs[0].first and j <= pairs[0].second)
  require score(times, lag, pairs) == best_score(times, lag, i, j)
  claim is_earlier(best_pairs(times, lag, i, j), pairs)
  decreases times.first.size - i + times.second.size - j

  if pairs.is_empty() { return }
  passing_is_free(times, lag, i, j)
  none_scores_higher(times, lag, pairs[1..], i + 1, j + 1)
  if is_best_start(times, lag, i, j) {
    if pairs[0].first == i and pairs[0].second == j {
      none_is_earlier(times, lag, pairs[1..], i + 1, j + 1)
    }
  } else if times.gap(i, j) > times.ideal_gap(lag) {
    // No best matching uses the tap that's passed over.
    prove i < pairs[0].first
    none_is_earlier(times, lag, pairs, i + 1, j)
  } else {
    // The same goes for the second observer's.
    prove j < pairs[0].second
    none_is_earlier(times, lag, pairs, i, j + 1)
  }
}

proof fn best_score_mirrors(times: Times, swapped: Times, lag: Lag, i: Int, j: Int) {
  require is_swap(times, swapped)
  claim best_score(swapped, -lag, j, i) == best_score(times, lag, i, j)
  decreases max(0, times.first.size - i) + max(0, times.second.size - j)

  if not (0 <= i < times.first.size and 0 <= j < times.second.size) { return }
  best_score_mirrors(times, swapped, lag, i + 1, j)
  best_score_mirrors(times, swapped, lag, i, j + 1)
  best_score_mirrors(times, swapped, lag, i + 1, j + 1)
}

// Two taps whose gap is ideal always start a best matching, so the two sides never differ over
// which tap to pass over.
proof fn ideal_gap_is_best(times: Times, lag: Lag, i: Int, j: Int, from_i: Int, from_j: Int) {
  require 0 <= i < times.first.size and 0 <= j < times.second.size
  require i <= from_i <= times.first.size and j <= from_j <= times.second.size
  require times.gap(i, j) == times.ideal_gap(lag)
  claim best_score(times, lag, from_i, from_j)
    <= times.worth(lag, i, j) + best_score(times, lag, i + 1, j + 1)
  decreases times.first.size - from_i + times.second.size - from_j

  fewer_taps_score_less(times, lag, i + 1, j + 1, from_i + 1, from_j + 1)
  if from_i == times.first.size or from_j == times.second.size { return }
  ideal_gap_is_best(times, lag, i, j, from_i + 1, from_j)
  ideal_gap_is_best(times, lag, i, j, from_i, from_j + 1)
}

proof fn fewer_taps_score_less(times: Times, lag: Lag, i: Int, j: Int, from_i: Int, from_j: Int) {
  require 0 <= i <= from_i and 0 <= j <= from_j
  claim 0 <= best_score(times, lag, from_i, from_j) <= best_score(times, lag, i, j)
  decreases max(0, times.first.size - i) + max(0, times.second.size - j)

  if i >= times.first.size or j >= times.second.size { return }
  if i < from_i {
    fewer_taps_score_less(times, lag, i + 1, j, from_i, from_j)
  } else {
    fewer_taps_score_less(times, lag, i, j + 1, from_i, max(from_j, j + 1))
  }
}

proof fn best_pairs_mirror(times: Times, swapped: Times, lag: Lag, i: Int, j: Int) {
  require is_swap(times, swapped)
  claim best_pairs(swapped, -lag, j, i) == mirrored(best_pairs(times, lag, i, j))
  decreases max(0, times.first.size - i) + max(0, times.second.size - j)

  if not (0 <= i < times.first.size and 0 <= j < times.second.size) { return }
  best_score_mirrors(times, swapped, lag, i, j)
  if times.gap(i, j) == times.ideal_gap(lag) { ideal_gap_is_best(times, lag, i, j, i, j) }
  if is_best_start(times, lag, i, j) {
    best_pairs_mirror(times, swapped, lag, i + 1, j + 1)
  } else if times.gap(i, j) > times.ideal_gap(lag) {
    best_pairs_mirror(times, swapped, lag, i + 1, j)
  } else {
    best_pairs_mirror(times, swapped, lag, i, j + 1)
  }
}

proof fn lag_mirrors(times: Times, swapped: Times, pairs: [Pair], others: [Pair]) {
  require is_swap(times, swapped) and is_matching(times, pairs) and is_matching(swapped, others)
  require others == mirrored(pairs)
  claim median(gaps_of(swapped, others).sorted()) == -median(gaps_of(times, pairs).sorted())

  gaps = gaps_of(times, pairs)
  prove gaps_of(swapped, others) == gaps.map(gap => -gap)
  flipped = gaps.sorted().map(gap => -gap).reversed()
  permutation_sorted(gaps_of(swapped, others).sorted(), flipped, (a, b) => a < b)
}
