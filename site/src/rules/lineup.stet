// Lays two records side by side, with a row for each matched pair and each unmatched tap.
import ./matching { Lag, Pair, Times, Tolerance, median_lag, pair_up }
import ./taps { Millis, Record, Tap }

pub type Row = matched(first: Tap, second: Tap) | only_first(Tap) | only_second(Tap)

pub fn Row.first(self) -> Tap? {
  match self {
    :matched(tap, _) | :only_first(tap) => tap
    :only_second(_) => none
  }
}

pub fn Row.second(self) -> Tap? {
  match self {
    :matched(_, tap) | :only_second(tap) => tap
    :only_first(_) => none
  }
}

pub fn Row.pair(self) -> (Tap, Tap)? {
  :matched(first, second) = self else return none
  (first, second)
}

// The times of the row's earlier tap and its later one, which are the same if it has only one.
pub fn Row.times(self) -> (Millis, Millis) {
  match self {
    :matched(first, second) => (min(first.at, second.at), max(first.at, second.at))
    :only_first(tap) | :only_second(tap) => (tap.at, tap.at)
  }
}

pub data Lineup { rows: List<Row>, lag: Lag }

pub fn times_of(first: Record, second: Record, tolerance: Tolerance) -> Times {
  claim result.first.size == first.taps.size and result.second.size == second.taps.size
  claim every i, tap in first.taps { result.first[i] == tap.at }
  claim every j, tap in second.taps { result.second[j] == tap.at }
  claim result.tolerance == tolerance

  Times { first: first.taps.map(tap => tap.at), second: second.taps.map(tap => tap.at), tolerance }
}

pub fn line_up(first: Record, second: Record, tolerance: Tolerance) -> Lineup {
  // Reading down either side gives back that observer's record. So no tap is dropped, none is used
  // twice, and none is out of order.
  claim result.rows.filter_map(row => row.first()) == first.taps
  claim result.rows.filter_map(row => row.second()) == second.taps
  claim every row in result.rows {
    if row is :matched(a, b) { (a.at - b.at).abs() <= tolerance }
  }

  // The taps that match are the ones that were chosen from the times alone.
  claim result.rows.filter_map(row => row.pair())
    == taps_at(first.taps, second.taps, pair_up(times_of(first, second, tolerance)))

  claim result.lag
    == median_lag(times_of(first, second, tolerance), pair_up(times_of(first, second, tolerance)))

  times = times_of(first, second, tolerance)
  pairs = pair_up(times)
  Lineup { rows: rows_for(first.taps, second.taps, pairs), lag: median_lag(times, pairs) }
}

pub spec fn taps_at(first: [Tap], second: [Tap], pairs: [Pair]) -> [(Tap, Tap)] {
  pairs.map(pair => (first[pair.first], second[pair.second]))
}

// Walks down both records at once. Unmatched taps that lie between two pairs go in order of time.
fn rows_for(first: [Tap], second: [Tap], pairs: [Pair]) -> List<Row> {
  proved require every pair in pairs { pair.first < first.size and pair.second < second.size }
  proved require every k in 1..pairs.size {
    pairs[k - 1].first < pairs[k].first and pairs[k - 1].second < pairs[k].second
  }

  claim result.filter_map(row => row.first()) == first
  claim result.filter_map(row => row.second()) == second
  claim result.filter_map(row => row.pair()) == taps_at(first, second, pairs)
  claim every row in result {
    if row is :matched(a, b) {
      any pair in pairs { a == first[pair.first] and b == second[pair.second] }
    }
  }

  var rows = List<Row>(), i = 0, j = 0, k = 0
  while i < first.size or j < second.size {
    invariant 0 <= i <= first.size and 0 <= j <= second.size and 0 <= k <= pairs.size
    invariant if k < pairs.size { i <= pairs[k].first and j <= pairs[k].second }
    invariant rows.filter_map(row => row.first()) == first[..i]
    invariant rows.filter_map(row => row.second()) == second[..j]
    invariant rows.filter_map(row => row.pair()) == taps_at(first, second, pairs[..k])

    next = pairs.get(k) else Pair { first: first.size, second: second.size }
    if i == next.first and j == next.second {
      rows.push(:matched(first[i], second[j]))
      (i, j, k) = (i + 1, j + 1, k + 1)
    } else if j == next.second or (i < next.first and first[i].at <= second[j].at) {
      rows.push(:only_first(first[i]))
      i += 1
    } else {
      rows.push(:only_second(second[j]))
      j += 1
    }
  }

  rows
}
