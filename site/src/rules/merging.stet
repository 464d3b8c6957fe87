// Takes in a copy of a session that has come back from another observer's device.
import ./session { Note, Observer, Session }

// Whether `whole` has this observer's name and begins with all of their taps.
fn is_kept_in(part: Observer, whole: Observer) -> Bool {
  taps = part.record.taps
  part.name == whole.name
    and taps.size <= whole.record.taps.size
    and whole.record.taps[..taps.size] == taps
}

// This says the same as is_kept_in, but apart from it, so that one slip can't change both.
spec fn survives(before: Observer, after: Observer) -> Bool {
  after.name == before.name and before.record.taps.is_prefix_of(after.record.taps)
}

// A record is replaced only by one that carries on from it. If the two differ in any other way,
// there's no telling which is right, so both are kept.
pub fn merge(edit ours: Session, theirs: Session) {
  // No tap is lost, from either copy.
  claim ours.observers.size >= old ours.observers.size
  claim every i, before in old ours.observers { survives(before, ours.observers[i]) }
  claim every arrival in theirs.observers {
    any observer in ours.observers { survives(arrival, observer) }
  }

  for arrival in theirs.observers { merge_observer(edit ours, arrival) }
  for note in theirs.notes { ours.set_note(joined(ours.note(note.span), note)) }
  if ours.recording is none { ours.recording = theirs.recording }
}

fn merge_observer(edit ours: Session, arrival: Observer) {
  if ours.observers.any(observer => is_kept_in(arrival, observer)) { return }
  if ours.observers.find_where(observer => is_kept_in(observer, arrival)) is some(i) {
    ours.observers[i].record = arrival.record
  } else {
    ours.add_observer(arrival.name, record: arrival.record)
  }
}

fn joined(ours: Note, theirs: Note) -> Note {
  text = if ours.text.contains(theirs.text) {
    ours.text
  } else if theirs.text.contains(ours.text) {
    theirs.text
  } else {
    "{ours.text}\n{theirs.text}"
  }

  Note { span: ours.span, text, is_talked_over: ours.is_talked_over or theirs.is_talked_over }
}

// A session that's new to this browser is merged into an empty one, which gives its observers ids
// that differ, whatever the file said.
pub fn adopt(theirs: Session) -> Session {
  var adopted = Session { ..theirs, observers: [], notes: [] }
  merge(edit adopted, theirs)
  adopted
}
