// Two observers of one session, lined up.
import ./lineup { Row, line_up }
import ./matching { Lag, Tolerance }
import ./session { Observer }

pub data Comparison { first: Observer, second: Observer, rows: List<Row>, lag: Lag }

pub fn compare(first: Observer, second: Observer, tolerance: Tolerance) -> Comparison {
  lineup = line_up(first.record, second.record, tolerance)
  Comparison { first, second, rows: lineup.rows, lag: lineup.lag }
}
