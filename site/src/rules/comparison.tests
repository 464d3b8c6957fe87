import ./helpers { session_of }

fn chosen(first: Int?, second: Int?) -> Text {
  observers = session_of([("Ann", ""), ("Bo", "O"), ("Cy", "R")]).observers
  (a, b) = choose_pair(observers, first, second) else return "nobody"
  "{a.name} and {b.name}"
}

test chosen {
  none, none => "Bo and Cy"
  1, none    => "Ann and Bo"
  none, 2    => "Cy and Bo"
  3, 1       => "Cy and Ann"
  3, 3       => "Cy and Bo"
  8, 9       => "Bo and Cy"
}

expect choose_pair(session_of([("Ann", "O")]).observers, none, none) is none

fn partner_of_ann(letters: Str) -> Text {
  observers = session_of([("Ann", "OCRA"), ("Bo", letters), ("Cy", "....O")]).observers
  choose_pair(observers, none, none)?.1.name else "nobody"
}

test "a record is passed over as a copy only if most of its taps are at the other's very times" {
  expect ["OCRA", "OCR", "AAAAA", "OC..RR", "....R"].map(letters => partner_of_ann(letters))
    == ["Cy", "Cy", "Cy", "Bo", "Bo"]
}
