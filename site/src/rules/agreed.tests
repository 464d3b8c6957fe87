import ./comparison { compare }
import ./decisions { ways_to_settle }
import ./exports { write_csv }
import ./history { Change }
import ./helpers { Second, crowded, session_of, settle_row, shift, tap }
import ./pasts { with_pasts }
import ./places { Gap }
import ./session { Session }
import ./sheet { feedback_sheet }

fn reviewed(session: Session, first: Int = 0, second: Int = 1) -> Review {
  comparison = compare(session.observers[first], session.observers[second], session.tolerance)
  review(comparison, session.decisions)
}

fn agreed(session: Session) -> AgreedRecord { agreed_record(reviewed(session).items) }

fn runs(session: Session) -> List<(Int, Int, Int)> {
  agreed(session).runs.map(run => (run.questions, run.span.from / 1000, run.span.to / 1000))
}

fn session_with(ann: [(Second, Code)], bo: [(Second, Code)]) -> Session {
  var session = session_of([("Ann", ""), ("Bo", "")])
  (session.observers[0].record, session.observers[1].record) = (crowded(ann), crowded(bo))
  with_pasts(session)
}

test "an unsettled disagreement ends a run, and one that isn't counted doesn't" {
  var session = with_pasts(session_of([("Ann", "OCRCOO"), ("Bo", "OC.COO")]))
  expect runs(session) == [(3, 40, 60)] and agreed(session).unsettled == [30_000]
  settle_row(edit session, 2, :not_counted)
  expect runs(session) == [(5, 10, 60)] and agreed(session).not_counted == 1
  settle_row(edit session, 2, :label(:open))
  expect runs(session) == [(6, 10, 60)] and agreed(session).not_counted == 0
  settle_row(edit session, 2, :label(:advice))
  expect runs(session) == [(3, 40, 60)] and agreed(session).unsettled == []
}

test "a pair goes by its earlier tap, even where the CSV has an unmatched tap before it" {
  var session = session_with(
    [(1, :open), (10, :closed), (20, :open)],
    [(4, :open), (11, :advice), (13, :closed), (23, :open)],
  )
  expect reviewed(session).items.map(item => item.at()) == [1000, 11_000, 10_000, 20_000]
  expect runs(session) == []
  settle_row(edit session, 1, :label(:advice))
  expect agreed(session).remarks
    == [tap(1, :open), tap(10, :closed), tap(11, :advice), tap(20, :open)]
}

test "taps at one instant are settled separately, and stay in the CSV's order" {
  var session = session_with([(5, :open), (5, :open), (5, :open)], [])
  settle_row(edit session, 2, :label(:closed))
  settle_row(edit session, 0, :label(:advice))
  expect agreed(session).remarks == [tap(5, :advice), tap(5, :closed)]
  expect agreed(session).unsettled == [5000]
}

test "when one of two taps that are alike finds a partner, the other keeps its own decision" {
  var session = session_with([(5, :open), (5, :open)], [(9, :open)])
  settle_row(edit session, 0, :not_counted)
  settle_row(edit session, 1, :label(:advice))
  session.tolerance = 4000
  expect agreed(session).remarks == [tap(5, :open), tap(5, :advice)]
  expect reviewed(session).set_aside == 1
}

test "a decision that was taken back isn't set aside, and one that was changed is set aside once" {
  var session = session_with([(5, :open), (15, :open)], [(7, :closed), (17, :closed)])
  for position in [0, 1] { settle_row(edit session, position, :not_counted) }
  settle_row(edit session, 0, :taken_back)
  settle_row(edit session, 1, :label(:open))
  session.tolerance = 1000
  found = reviewed(session)
  expect (found.settled(), found.disagreements(), found.set_aside) == (0, 4, 1)
}

test "each row is a remark, not counted or unsettled, whichever observer comes first" (
  a: [(Second, Code)],
  b: [(Second, Code)],
  picks: [(u8, u8, Bool)],
) {
  var session = session_with(a, b)
  for (row, way, is_swapped) in picks {
    var items = reviewed(session).items
    if items.is_empty() or not items[row % items.size].subject.is_disagreement() { continue }
    (first, second) = if is_swapped { (1, 0) } else { (0, 1) }
    (position, choice) = (row % items.size, ways_to_settle[way % 5])
    settle_row(edit session, position, choice, first: first, second: second)
    items[position].choices = [choice]
    expect reviewed(session).items == items
  }

  record = agreed(session)
  expect record == agreed_record(reviewed(session, first: 1, second: 0).items)
  expect record.remarks.size + record.not_counted + record.unsettled.size
    == reviewed(session).items.size
}

fn choices(session: Session) -> List<List<Choice>> { reviewed(session).items.map(it => it.choices) }

test "a decision goes with its tap, and not to another that's shifted into its time" {
  var session = session_with([], [(10, :open), (20, :open)])
  settle_row(edit session, 0, :not_counted, first: 1, second: 0)
  shift(edit session, 1, -10_000)
  expect choices(session) == [[:not_counted], []]
  settle_row(edit session, 0, :label(:advice))
  settle_row(edit session, 1, :label(:closed))
  shift(edit session, 1, 10_000)
  expect agreed(session).remarks == [tap(10, :advice), tap(20, :closed)]
  expect reviewed(session).set_aside == 0
}

test "a tap that's made after a shift doesn't get the decision of the one that had its time" {
  var session = session_with([], [(10, :open)])
  settle_row(edit session, 0, :not_counted)
  shift(edit session, 1, 8000)
  session.set_record(2, crowded([(10, :open), (18, :open)]), Change("a tap"))
  expect choices(session) == [[], [:not_counted]]
  settle_row(edit session, 0, :label(:advice))
  shift(edit session, 1, -8000)
  expect agreed(session).remarks == [tap(2, :advice)]
}

test "a deleted tap's decision stays set aside, even if its time is shifted to before 0:00" {
  var session = session_with([], [(2, :open), (10, :open)])
  settle_row(edit session, 0, :not_counted)
  session.set_record(2, crowded([(10, :open)]), Change("a deletion"))
  shift(edit session, 1, -10_000)
  expect choices(session) == [[]] and reviewed(session).set_aside == 1
}

test "a tap keeps its place at its instant through a shift" {
  var session = session_with([(5, :open), (5, :open)], [])
  settle_row(edit session, 0, :not_counted)
  settle_row(edit session, 1, :label(:advice))
  gaps = [Gap { at: 5000, place: 0 }]
  session.set_record(1, crowded([(5, :open)]), Change("a deletion"), gaps: gaps)
  shift(edit session, 0, 2000)
  expect agreed(session).remarks == [tap(7, :advice)] and reviewed(session).set_aside == 1
}

// All that Compare, the CSV and the sheet are drawn from.
fn results(session: Session) -> (Review, Int, Text, Text) {
  comparison = compare(session.observers[0], session.observers[1], session.tolerance)
  sheet = feedback_sheet(session, comparison).plain_text()
  (reviewed(session), comparison.lag, write_csv(comparison), sheet)
}

type Tenths = Int where -60 <= it <= 60

test "shifting and then shifting back changes nothing, and shifting both changes no choice" (
  a: [(Second, Code)],
  b: [(Second, Code)],
  steps: [(u8, u8, Bool, Tenths)],
) {
  var session = session_with(a, b)
  for (row, way, is_second, tenths) in steps {
    items = reviewed(session).items
    if not items.is_empty() and items[row % items.size].subject.is_disagreement() {
      settle_row(edit session, row % items.size, ways_to_settle[way % 5])
    }

    (before, who) = (copy session, if is_second { 1 } else { 0 })
    shift(edit session, who, tenths * 100) catch _ { continue }
    var back = copy session, both = copy session
    shift(edit back, who, -tenths * 100)
    expect results(back) == results(before)
    shift(edit both, 1 - who, tenths * 100) catch _ { continue }
    expect choices(both) == choices(before)
  }
}
