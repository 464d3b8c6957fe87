// Splits a comparison's rows into a list of unmatched taps and a list of matched pairs.
import ./lineup { Row }

pub table Part | title: Str       | when_empty: Str {
  unmatched    | "Unmatched taps" | "No tap is unmatched."
  matched      | "Matched pairs"  | "No taps match."
}

spec fn belongs_in(part: Part, row: Row) -> Bool {
  match part {
    :unmatched => row.first() is none or row.second() is none
    :matched => row.first() is not none and row.second() is not none
  }
}

// The positions of the rows that this part lists.
pub fn listed_in(part: Part, rows: [Row]) -> List<Int> {
  claim every position in result { 0 <= position < rows.size }
  claim result.map(position => rows[position]) == rows.filter(row => belongs_in(part, row))
  claim never panics

  var positions = List<Int>()
  for position, row in rows {
    if (row is :matched(_, _)) == (part == :matched) { positions.push(position) }
  }

  positions
}

// Between them, the two lists have every row, and have it once.
pub proof fn lists_every_row(rows: [Row]) {
  spec unmatched = listed_in(:unmatched, rows).map(position => rows[position])
  spec matched = listed_in(:matched, rows).map(position => rows[position])
  claim is_permutation(unmatched + matched, rows)
}
