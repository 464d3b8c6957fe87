import ./helpers { record, session_of }

test "a new observer doesn't get the id of one who's still there" {
  var session = session_of([("Ann", ""), ("Bo", "")])
  session.observers.remove(0)
  expect session.add_observer("Cy", no_past) == 3
}

test "a record replaces only its own observer's" {
  var session = session_of([("Ann", "O"), ("Bo", "C")])
  session.set_record(2, record("RR"), Change("a"))
  expect session.observers.map(observer => observer.record) == [record("O"), record("RR")]
}

test "a session is long enough for its recording and for every tap" {
  var session = session_of([("Ann", "OOO"), ("Bo", "C")])
  expect session.length() == 30_000
  session.recording = Recording { name: "a.mp4", length: 25_000 }
  expect session.length() == 30_000
  session.recording = Recording { name: "a.mp4", length: 45_000 }
  expect session.length() == 45_000
}

test "a clip stops where the recording does" {
  var session = session_of([("Ann", "OO")])
  last_tap = Span { from: 20_000, to: 20_000 }
  expect session.clip(last_tap) == Span { from: 8000, to: 21_500 }
  session.recording = Recording { name: "a.mp4", length: 20_400 }
  expect session.clip(last_tap) == Span { from: 8000, to: 20_400 }
}

test "a clip reaches a tap that's later than the recording's length" {
  var session = session_of([("Ann", "O"), ("Bo", "OO")])
  session.recording = Recording { name: "a.mp4", length: 19_000 }
  expect session.clip(Span { from: 20_000, to: 20_000 }) == Span { from: 8000, to: 20_000 }
}

test "only a file of another length is doubted, and only once there are taps" {
  var session = session_of([("Ann", "")])
  session.recording = Recording { name: "a.mp4", length: 60_000 }
  expect session.fits(Recording { name: "b.mp4", length: 90_000 })
  session.set_record(1, record("O"), Change("a"))
  expect not session.fits(Recording { name: "a.mp4", length: 57_999 })
  expect session.fits(Recording { name: "copy.mp4", length: 62_000 })
}

test "a file that doesn't give its length goes by its name, and leaves a known length alone" {
  var session = session_of([("Ann", "O")])
  session.set_recording(Recording { name: "a.webm", length: 60_000 })
  expect not session.fits(Recording { name: "b.webm", length: none })
  expect session.fits(Recording { name: "a.webm", length: none })
  session.set_recording(Recording { name: "a.webm", length: none })
  expect session.length() == 60_000
}

test "saving the name that an observer already has isn't a rename" {
  before = with_pasts(session_of([("Ann", "O")]))
  var session = copy before
  session.rename_observer(before.observers[0], "Ann", Change("a"))
  expect session == before
}

const guessed = Recording { name: "a.mp3", length: 21_000, size: 900 }

test "a file is known by its size, and keeps the length that it was found to have" {
  var session = session_of([("Ann", "O")])
  session.set_recording(Recording { ..guessed, length: 40_000 })
  other = Recording { ..guessed, size: 901 }
  expect session.fits(guessed) and not session.fits(other)
  expect guessed.corrected_by(session.recording).length == 40_000
  expect Recording { ..guessed, length: none }.corrected_by(session.recording).length == 40_000
  expect Recording { ..guessed, length: 38_000 }.corrected_by(session.recording).length == 38_000
  expect other.corrected_by(session.recording) == other
}

test "a file that's well longer than the browser's guess can be started only at its top" {
  expect guessed.can_start_at(0, 40_000) and not guessed.can_start_at(1, 23_001)
  expect guessed.can_start_at(20_999, 23_000) and not guessed.can_start_at(21_000, 23_000)
  expect Recording { ..guessed, length: none }.can_start_at(30_000, 40_000)
}
