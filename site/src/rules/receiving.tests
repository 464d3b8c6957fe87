import ./decisions { Choice }
import ./helpers { nothing_new, record, session_of, settle_row, through_a_file }
import ./highlights { Span }
import ./history { Change }
import ./notes { Note, note_on, rewritten, set_note }
import ./pasts { Past, with_pasts }
import ./places { Gap }
import ./recording { Recording }

const moment = Span { from: 5, to: 6 }

fn ann_and_bo() -> Session { with_pasts(session_of([("Ann", "OC"), ("Bo", "OA")])) }

fn message(ours: Session?, theirs: Session) -> Text {
  take_in(ours, through_a_file(theirs)).message
}

fn write(edit session: Session, text: Str) {
  set_note(edit session, rewritten(note_on(session, moment), text, Change("wrote {text}")))
}

test "a session that's new here is opened whole, with a count of its decisions and notes" {
  var theirs = ann_and_bo()
  expect message(none, theirs) == "Opened “Week 1”."
  settle_row(edit theirs, 1, :not_counted)
  write(edit theirs, "Warm.")
  expect message(none, theirs) == "Opened “Week 1”. 1 decision was updated. 1 note was updated."
  expect take_in(none, theirs).session == theirs
}

test "added taps come first, and observers are named in our order and not the file's" {
  var theirs = ann_and_bo()
  theirs.set_record(1, record("O"), Change("a"))
  theirs.set_record(2, record("OAR"), Change("b"))
  theirs.rename_observer(copy theirs.observers[1], "Ann", Change("c"))
  theirs.add_observer("Cy", Past(Change("Cy")), record: record("OO"))
  if each(false, true) { theirs.observers.reverse() }
  expect message(ann_and_bo(), theirs)
    == "Added 1 tap for Ann (2) and 2 taps for Cy. Updated Ann’s taps. Bo is now called Ann (2)."
}

test "a record that's kept twice is named with its twin, and its taps don't count as added" {
  var ours = ann_and_bo(), theirs = ann_and_bo()
  ours.set_record(2, record("OR"), Change("here"))
  theirs.set_record(2, record("OAA"), Change("there"))
  expect message(ours, theirs)
    == "Bo’s record was changed in both places, so it’s kept twice, as “Bo” and “Bo (2)”."
}

test "an old file's record that differs from ours counts as added, since no past links the two" {
  expect take_in(ann_and_bo(), session_of([("Bo", "RRR")])).message == "Added 3 taps for Bo (2)."
}

test "changes that were changed back are no news" {
  var theirs = ann_and_bo()
  theirs.set_record(1, record("OC"), Change("undone"))
  for text in ["Warm.", ""] { write(edit theirs, text) }
  for choice in [Choice.not_counted, :taken_back] { settle_row(edit theirs, 1, choice) }
  expect message(ann_and_bo(), theirs) == nothing_new
}

test "a file that brings only what has no sentence of its own is still said to be merged" {
  var theirs = ann_and_bo()
  match each("an observer", "a gap", "a mark", "a recording") {
    "an observer" => theirs.add_observer("Cy", Past(Change("Cy")))
    "a gap" => theirs.set_record(1, record("OC"), Change("a"), gaps: [Gap { at: 10_000, place: 0 }])
    "a mark" => set_note(edit theirs, Note { span: moment, is_talked_over: true })
    else => theirs.recording = Recording { name: "a.mp4", length: 9000 }
  }

  expect message(ann_and_bo(), theirs) == "Merged the file, which had no new taps."
}
