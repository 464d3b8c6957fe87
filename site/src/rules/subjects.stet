// Names each row of a comparison in a way that outlasts changes to the other taps.
import json { Json }
import ./comparison { Comparison }
import ./lineup { Row }
import ./places { places }

// Two taps can have the same time and label, so each also has a place among its observer's taps at
// that instant. A side that has no tap has the place 0.
pub data Subject { row: Row, first_place: Size, second_place: Size }
Subject is Json

pub fn Subject.is_disagreement(self) -> Bool { @row.first()?.code != @row.second()?.code }

// The same taps, with the observers the other way round.
pub fn Subject.swapped(self) -> Subject {
  claim result.row.first() == @row.second() and result.row.second() == @row.first()
  claim result.first_place == @second_place and result.second_place == @first_place

  row: Row = match @row {
    :matched(first, second) => :matched(second, first)
    :only_first(tap) => :only_second(tap)
    :only_second(tap) => :only_first(tap)
  }

  Subject { row, first_place: @second_place, second_place: @first_place }
}

// The subject of each row.
pub fn subjects(comparison: Comparison) -> List<Subject> {
  claim result.map(subject => subject.row) == comparison.rows

  // Each tap has its own place, whichever taps are matched.
  claim result.filter(it => it.row.first() is not none).map(it => it.first_place)
    == places(comparison.first.record.taps, comparison.first.gaps)
  claim result.filter(it => it.row.second() is not none).map(it => it.second_place)
    == places(comparison.second.record.taps, comparison.second.gaps)

  firsts = places(comparison.first.record.taps, comparison.first.gaps)
  seconds = places(comparison.second.record.taps, comparison.second.gaps)
  var found = List<Subject>(), i = 0, j = 0
  for k, row in comparison.rows {
    invariant i == comparison.rows[..k].filter_map(it => it.first()).size
    invariant j == comparison.rows[..k].filter_map(it => it.second()).size
    invariant found.filter(it => it.row.first() is not none).map(it => it.first_place)
      == firsts[..i]
    invariant found.filter(it => it.row.second() is not none).map(it => it.second_place)
      == seconds[..j]

    var subject = Subject { row, first_place: 0, second_place: 0 }
    if row.first() is not none { (subject.first_place, i) = (firsts[i], i + 1) }
    if row.second() is not none { (subject.second_place, j) = (seconds[j], j + 1) }
    found.push(subject)
  }

  found
}
