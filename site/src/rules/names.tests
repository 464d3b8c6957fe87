import ./helpers { session_of }

// Spaces, then the zero-width characters that a file's reader calls blank, and then other such.
const unseen: List<Text> = [
  "", " ", "\t", "\u{a0}", "\u{2003}", "\u{3000}",
  "\u{200b}", "\u{200c}", "\u{200d}", "\u{2060}", "\u{feff}",
  "\u{ad}", "\u{180e}", "\u{200e}", "\u{200f}", "\u{202a}", "\u{2063}", "\u{fe0f}",
]

test "a name needs a character that can be seen, and loses only the spaces at its ends" {
  for before in unseen {
    for after in unseen {
      expect as_name("{before}{after}") is none
      for seen in ["A", "李", "…", "\u{1f642}"] {
        expect as_name("{before}{seen}{after}") is not none
        expect as_name(" {seen}{before}{after}{seen} ") == "{seen}{before}{after}{seen}"
      }
    }
  }
}

test "observers who share a name are told apart" {
  session = session_of([("Ann", ""), ("Bo", ""), ("Ann", "O")])
  expect named_observers(session).map(observer => observer.name) == ["Ann", "Bo", "Ann (2)"]
}

test "a number isn't given if someone already has that name" {
  session = session_of([("Ann", ""), ("Ann (2)", ""), ("Ann", ""), ("Ann (3)", "")])
  expect named_observers(session).map(observer => observer.name)
    == ["Ann", "Ann (2)", "Ann (3)", "Ann (3) (2)"]
}
