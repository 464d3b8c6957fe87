// Two observers of one session, lined up.
import ./lineup { Row, line_up }
import ./matching { Lag, Tolerance }
import ./session { Observer }

pub data Comparison { first: Observer, second: Observer, rows: List<Row>, lag: Lag }

pub fn compare(first: Observer, second: Observer, tolerance: Tolerance) -> Comparison {
  lineup = line_up(first.record, second.record, tolerance)
  Comparison { first, second, rows: lineup.rows, lag: lineup.lag }
}

// Picks two different observers. Those who were asked for come first, and then those who have taps.
pub fn choose_pair(
  observers: [Observer],
  first_id: Int?,
  second_id: Int?,
) -> (Observer, Observer)? {
  claim if result is some((first, second)) { first.id != second.id }

  ranked =
    observers.sorted_by(observer => (observer.id == second_id, observer.record.taps.is_empty()))
  first = try (ranked.first_where(observer => observer.id == first_id) else ranked.first())
  others = ranked.filter(observer => observer.id != first.id)
  second = try (others.first_where(observer => observer.id == second_id) else others.first())
  (first, second)
}
