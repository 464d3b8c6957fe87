import ./comparison { compare }
import ./helpers { record, session_of, settle_row }
import ./session { Past }
import ./subjects { subjects }

fn ann_and_bo() -> Session { session_of([("Ann", "OCR"), ("Bo", "OO.")]).with_pasts() }

// The choices that stand for each row, when the observers at these positions are compared.
fn choices(session: Session, first: Int = 0, second: Int = 1) -> List<List<Choice>> {
  (one, other) = (session.observers[first], session.observers[second])
  standing = standing_choices(session.decisions, one, other)
  subjects(compare(one, other, 3000)).map(subject => standing.get(subject) else [])
}

test "a decision can be changed and taken back, with the observers either way round" {
  var session = ann_and_bo()
  settle_row(edit session, 1, :label(:closed))
  settle_row(edit session, 2, :not_counted)
  expect choices(session, first: 1, second: 0) == [[], [:label(:closed)], [:not_counted]]
  settle_row(edit session, 1, :label(:advice), first: 1, second: 0)
  settle_row(edit session, 2, :taken_back, first: 1, second: 0)
  expect choices(session) == [[], [:label(:advice)], []]
}

test "choosing what already stands, or taking back nothing, is no change" {
  var session = ann_and_bo()
  settle_row(edit session, 1, :label(:closed))
  before = copy session
  settle_row(edit session, 1, :label(:closed))
  settle_row(edit session, 2, :taken_back)
  expect session == before
}

test "someone who takes a removed observer's id, name and taps doesn't get their decisions" {
  var session = ann_and_bo()
  settle_row(edit session, 2, :not_counted)
  expect session.remove_observer(session.named_observers()[1])
  expect session.add_observer("Bo", Past(Change("another Bo")), record: record("OO.")) == 2
  expect choices(session) == [[], [], []]
}

test "a decision about one observer's tap doesn't pass to the other's at the same time" {
  var session = ann_and_bo()
  settle_row(edit session, 2, :not_counted)
  session.set_record(1, record("OO."), Change("a"))
  session.set_record(2, record("OCR"), Change("b"))
  expect choices(session) == [[], [], []]
}
