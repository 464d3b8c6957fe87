import ./helpers { session_of, tap }
import ./highlights { Span }
import ./names { named_observers }
import ./notes { Note, set_note }
import ./pasts { no_past }
import ./recording { Recording }

// These files have no pasts. travel.tests has the ones that do.
fn merged(ours: [(Str, Str)], theirs: [(Str, Str)]) -> List<Text> {
  var session = with_pasts(session_of(ours))
  merge(edit session, session_of(theirs))
  listed(session)
}

fn listed(session: Session) -> List<Text> {
  named_observers(session).map(observer => {
    "{observer.name}:{observer.record.taps.map(tap => tap.code.letter).join("")}"
  })
}

test "the second observer's taps fill their place, and an older copy of ours changes nothing" {
  expect merged([("Ann", "OCR"), ("Bo", "")], [("Ann", "O"), ("Bo", "AA")]) == ["Ann:OCR", "Bo:AA"]
}

test "a record that was changed on one device is kept beside the other's" {
  expect merged([("Ann", "OCR")], [("Ann", "OAR")]) == ["Ann:OCR", "Ann (2):OAR"]
  expect merged([("Ann", "OCR")], [("Cy", "OCR")]) == ["Ann:OCR", "Cy:OCR"]
}

test "two observers of one file stay two, even with one name" {
  for sams in [
    [("Sam", "OCR"), ("Sam", "")],
    [("Sam", ""), ("Sam", "OCR")],
    [("Sam", "O"), ("Sam", "O")],
  ] {
    expect adopt(session_of(sams)) == session_of(sams)
    expect merged([], sams) == listed(session_of(sams))
  }

  expect merged([("Sam", "OC")], [("Sam", "OCR"), ("Sam", "")]) == ["Sam:OCR", "Sam (2):"]
  expect merged([("Sam", "OC")], [("Sam", ""), ("Sam", "OC")]) == ["Sam:OC", "Sam (2):"]
}

test "one Sam's taps don't fill the place that's kept for another" {
  expect merged([("Sam", ""), ("Sam", "")], [("Sam", ""), ("Sam", "AA")]) == ["Sam:", "Sam (2):AA"]
  expect merged([("Sam", "OCR"), ("Sam", "")], [("Sam", "OAR"), ("Sam", "AA")])
    == ["Sam:OCR", "Sam (2):AA", "Sam (3):OAR"]
}

test "namesakes are found by their taps when the two copies list them in different orders" {
  expect merged([("Sam", "OC"), ("Sam", "A")], [("Sam", "AA"), ("Sam", "O")])
    == ["Sam:OC", "Sam (2):AA"]
}

type Name = ann | bo
type Letters = none_yet | started | finished | other

fn generated(observers: [(Name, Letters)]) -> Session {
  letters: [Str] = ["", "O", "OC", "A"]
  session_of(observers.map(((name, taps)) => (name.name[..], letters[Int(taps)])))
}

test "opening a file twice is the same as opening it once" (
  ours: [(Name, Letters)],
  theirs: [(Name, Letters)],
) {
  var once = with_pasts(generated(ours))
  merge(edit once, generated(theirs))
  var twice = copy once
  merge(edit twice, generated(theirs))
  expect twice == once
}

test "a copy that has only been coded further comes back as it is" (
  observers: [(Name, Letters, Bool)],
) {
  var ours = generated(observers.map(((name, taps, _)) => (name, taps)))
  var theirs = copy ours
  for i, (_, _, is_coded) in observers {
    if is_coded { theirs.observers[i].record.add(tap(100 + i, :reflection)) }
  }

  ours = with_pasts(ours)
  merge(edit ours, theirs)
  expect Session { ..ours, observers: ours.observers.map(it => Observer { ..it, past: no_past }) }
    == theirs
}

test "two notes on one moment are both kept, and only once" {
  span = Span { from: 5, to: 6 }
  var ours = session_of([]), theirs = session_of([])
  set_note(edit ours, Note { span, text: "Advice." })
  set_note(edit theirs, Note { span, text: "A reflection.", is_talked_over: true })
  theirs.recording = Recording { name: "a.mp4", length: 9000 }
  for _ in 0..2 { merge(edit ours, theirs) }
  expect ours.notes.map(it => (it.span, it.text, it.is_talked_over))
    == [(span, "Advice.\nA reflection.", true)]
  expect ours.recording == theirs.recording
}

test "observers in a file that was edited by hand get ids of their own" {
  var edited = session_of([("Ann", "O"), ("Bo", "C")])
  edited.observers[1].id = 1
  expect adopt(edited) == session_of([("Ann", "O"), ("Bo", "C")])
}

test "namesakes with the same taps aren't swapped when their file is opened again" {
  file = session_of([("Ann", "OC"), ("Ann", "OC")])
  var once = with_pasts(session_of([("Ann", "A"), ("Ann", "")]))
  merge(edit once, file)
  var twice = copy once
  merge(edit twice, file)
  expect twice == once
}

test "a file brings the length that our recording was found to have, but not another's" {
  var ours = session_of([]), theirs = session_of([])
  (size, length) = each((900, 40_000), (901, 21_000))
  ours.recording = Recording { name: "a.mp3", length: 21_000, size: 900 }
  theirs.recording = Recording { name: "a.mp3", length: 40_000, size }
  merge(edit ours, theirs)
  expect ours.length() == length
}
