// The table of which labels were taken for which.
import ./comparison { Comparison }
import ./lineup { Row }
import ./taps { Code }

// These go down the side for the first observer, and across the top for the second. None stands for
// an observer who didn't tap.
pub const headings: List<Code?> = [:open, :closed, :reflection, :advice, none]

spec fn has_labels(row: Row, first: Code?, second: Code?) -> Bool {
  match row {
    :matched(a, b) => first == a.code and second == b.code
    :only_first(tap) => first == tap.code and second is none
    :only_second(tap) => first is none and second == tap.code
  }
}

// How many rows have these two labels.
pub fn count_labeled(rows: [Row], first: Code?, second: Code?) -> Int {
  claim result == rows.count(row => has_labels(row, first, second))
  claim never panics

  rows.count(row => row.first()?.code == first and row.second()?.code == second)
}

// A label's line of the table adds up to the first observer's taps of that label, matched or not,
// and its column to the second's.
pub proof fn counts_every_tap(comparison: Comparison, code: Code) {
  spec rows = comparison.rows
  claim headings.count_of(code) == 1
  claim headings.sum(other => count_labeled(rows, code, other))
    == comparison.first.record.taps.count(tap => tap.code == code)
  claim headings.sum(other => count_labeled(rows, other, code))
    == comparison.second.record.taps.count(tap => tap.code == code)

  // So the corner that the page leaves blank hides nothing.
  claim count_labeled(rows, none, none) == 0

  totals_add_up(rows, code)
}

spec fn line_total(rows: [Row], code: Code) -> Int {
  headings.sum(other => rows.count(row => has_labels(row, code, other)))
}

spec fn column_total(rows: [Row], code: Code) -> Int {
  headings.sum(other => rows.count(row => has_labels(row, other, code)))
}

proof fn totals_add_up(rows: [Row], code: Code) {
  claim line_total(rows, code) == rows.filter_map(row => row.first()).count(tap => tap.code == code)
  claim column_total(rows, code)
    == rows.filter_map(row => row.second()).count(tap => tap.code == code)

  head = rows.first() else return
  totals_add_up(rows[1..], code)
  prove line_total(rows, code)
    == line_total(rows[1..], code) + if head.first()?.code == code { 1 } else { 0 }
  prove column_total(rows, code)
    == column_total(rows[1..], code) + if head.second()?.code == code { 1 } else { 0 }
}
