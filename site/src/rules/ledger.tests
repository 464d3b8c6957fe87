import ./helpers { record }
import ./lineup { line_up }

test "either observer's lone taps are listed apart from the pairs, whatever their labels" {
  rows = line_up(record("O.CR"), record("CA.R"), 3000).rows
  expect listed_in(:unmatched, rows) == [1, 2]
  expect listed_in(:matched, rows) == [0, 3]
  expect listed_in(:unmatched, []) == []
}
