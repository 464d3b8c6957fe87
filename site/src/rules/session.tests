import ./helpers { record, session_of }

test "a new observer doesn't get the id of one who's still there" {
  var session = session_of([("Ann", ""), ("Bo", "")])
  session.observers.remove(0)
  expect session.add_observer("Cy", no_past) == 3
}

test "a record replaces only its own observer's" {
  var session = session_of([("Ann", "O"), ("Bo", "C")])
  session.set_record(2, record("RR"), Change("a"))
  expect session.observers.map(observer => observer.record) == [record("O"), record("RR")]
}

test "a session is long enough for its recording and for every tap" {
  var session = session_of([("Ann", "OOO"), ("Bo", "C")])
  expect session.length() == 30_000
  session.recording = Recording { name: "a.mp4", length: 25_000 }
  expect session.length() == 30_000
  session.recording = Recording { name: "a.mp4", length: 45_000 }
  expect session.length() == 45_000
}

test "saving the name that an observer already has isn't a rename" {
  before = with_pasts(session_of([("Ann", "O")]))
  var session = copy before
  session.rename_observer(before.observers[0], "Ann", Change("a"))
  expect session == before
}
