// Names each row of a comparison in a way that outlasts changes to the other taps.
import json { Json }
import ./comparison { Comparison }
import ./lineup { Row }
import ./moves { Distance }
import ./places { places }
import ./taps { Code, Tap }

// Two taps can have the same time and label, so each also has a place among its observer's taps at
// that instant. A side that has no tap has the place 0.
pub data Subject { row: Row, first_place: Size, second_place: Size }
Subject is Json

pub fn Subject.is_disagreement(self) -> Bool { @row.first()?.code != @row.second()?.code }

// Where a subject's taps are now. One that was deleted may have been shifted to a time that no tap
// can have, and its decision is then just set aside.
pub data Target { first: Mark?, second: Mark? }
pub data Mark { at: Int, code: Code, place: Size }

// The same taps, with the observers the other way round.
pub fn Target.swapped(self) -> Target {
  claim result.first == @second and result.second == @first

  Target { first: @second, second: @first }
}

spec fn is_moved(mark: Mark?, tap: Tap?, place: Size, by: Int) -> Bool {
  made = tap else return mark is none
  mark?.at == made.at + by and mark?.code == made.code and mark?.place == place
}

pub fn Subject.moved(self, first_by: Distance, second_by: Distance) -> Target {
  claim is_moved(result.first, @row.first(), @first_place, first_by)
  claim is_moved(result.second, @row.second(), @second_place, second_by)

  Target {
    first: @row.first()
      .map(it => Mark { at: it.at + first_by, code: it.code, place: @first_place }),
    second: @row.second()
      .map(it => Mark { at: it.at + second_by, code: it.code, place: @second_place }),
  }
}

pub fn Subject.target(self) -> Target { @moved(0, 0) }

// The subject of each row.
pub fn subjects(comparison: Comparison) -> List<Subject> {
  claim result.map(subject => subject.row) == comparison.rows

  // Each tap has its own place, whichever taps are matched.
  claim result.filter(it => it.row.first() is not none).map(it => it.first_place)
    == places(comparison.first.record.taps, comparison.first.gaps)
  claim result.filter(it => it.row.second() is not none).map(it => it.second_place)
    == places(comparison.second.record.taps, comparison.second.gaps)

  firsts = places(comparison.first.record.taps, comparison.first.gaps)
  seconds = places(comparison.second.record.taps, comparison.second.gaps)
  var found = List<Subject>(), i = 0, j = 0
  for k, row in comparison.rows {
    invariant i == comparison.rows[..k].filter_map(it => it.first()).size
    invariant j == comparison.rows[..k].filter_map(it => it.second()).size
    invariant found.filter(it => it.row.first() is not none).map(it => it.first_place)
      == firsts[..i]
    invariant found.filter(it => it.row.second() is not none).map(it => it.second_place)
      == seconds[..j]

    var subject = Subject { row, first_place: 0, second_place: 0 }
    if row.first() is not none { (subject.first_place, i) = (firsts[i], i + 1) }
    if row.second() is not none { (subject.second_place, j) = (seconds[j], j + 1) }
    found.push(subject)
  }

  found
}
