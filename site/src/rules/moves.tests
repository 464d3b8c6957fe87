import ./helpers { record, session_of, shift }
import ./merging { adopt }

test "each version of a record has moved by the shifts that came after it" {
  var session = session_of([("Ann", "O"), ("Bo", "OC")]).with_pasts()
  ann = copy session.observers[0]
  var versions: List<List<Change>> = [session.observers[1].past.taps.latest]
  for by in [-4000, 1500] {
    shift(edit session, 1, by)
    versions.push(session.observers[1].past.taps.latest)
  }

  session.set_record(2, record("R"), Change("a correction"))
  expect versions.map(version => moved_since(session.observers[1], version)) == [-2500, 1500, 0]
  expect session.observers[0] == ann and adopt(session) == session
}
