import ./helpers { record, session_of, shift }
import ./history { Change }
import ./merging { merge }
import ./pasts { with_pasts }

fn chosen(first: Int?, second: Int?) -> Text {
  observers = session_of([("Ann", ""), ("Bo", "O"), ("Cy", "R")]).observers
  (a, b) = choose_pair(observers, first, second) else return "nobody"
  "{a.name} and {b.name}"
}

test chosen {
  none, none => "Bo and Cy"
  1, none    => "Ann and Bo"
  none, 2    => "Cy and Bo"
  3, 1       => "Cy and Ann"
  3, 3       => "Cy and Bo"
  8, 9       => "Bo and Cy"
}

expect choose_pair(session_of([("Ann", "O")]).observers, none, none) is none

fn partner_of_ann(letters: Str) -> Text {
  observers = session_of([("Ann", "OCRA"), ("Bo", letters), ("Cy", "....O")]).observers
  choose_pair(observers, none, none)?.1.name else "nobody"
}

test "a record is passed over as a copy only if most of its taps are at the other's very times" {
  expect ["OCRA", "OCR", "AAAAA", "OC..RR", "....R"].map(letters => partner_of_ann(letters))
    == ["Cy", "Cy", "Cy", "Bo", "Bo"]
}

test "a record that's kept twice is still passed over when one copy has been shifted" {
  var here = with_pasts(session_of([("Ann", "OCRA"), ("Bo", "....O")]))
  var there = copy here
  here.set_record(1, record("OCRR"), Change("a correction"))
  shift(edit there, 0, -4000)
  merge(edit here, there)
  expect here.observers.map(it => it.name) == ["Ann", "Bo", "Ann"]
  expect choose_pair(here.observers, 3, none)?.1.name == "Bo"
}
