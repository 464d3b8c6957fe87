// Takes in a copy of a session that has come back from another observer's device.
import ./session { Note, Observer, Session, has_distinct_ids, number_of }

// Whether `whole` has this observer's name and begins with all of their taps.
fn is_kept_in(part: Observer, whole: Observer) -> Bool {
  taps = part.record.taps
  part.name == whole.name
    and taps.size <= whole.record.taps.size
    and whole.record.taps[..taps.size] == taps
}

// This says the same as is_kept_in, but apart from it, so that one slip can't change both.
spec fn survives(before: Observer, after: Observer) -> Bool {
  after.name == before.name and before.record.taps.is_prefix_of(after.record.taps)
}

// A record is replaced only by one that carries on from it. If the two differ in any other way,
// there's no telling which is right, so both are kept. Returns where each of the file's observers
// now is among ours.
pub fn merge(edit ours: Session, theirs: Session) -> ignorable List<Int> {
  // No tap is lost, from either copy.
  claim ours.observers.size >= old ours.observers.size
  claim every i, before in old ours.observers {
    survives(before, ours.observers[i]) and ours.observers[i].id == before.id
  }

  claim result.size == theirs.observers.size
  claim every k, i in result {
    0 <= i < ours.observers.size and survives(theirs.observers[k], ours.observers[i])
  }

  // No two observers become one.
  claim every k in 0..result.size {
    every earlier in 0..k { result[earlier] != result[k] }
  }

  claim if has_distinct_ids(old ours.observers) { has_distinct_ids(ours.observers) }

  // No tap is made up. Each record is as it was, or is that of the observer who arrived there.
  claim every i, observer in ours.observers {
    (i < old ours.observers.size and observer.record == old ours.observers[i].record)
      or any k in 0..result.size {
        result[k] == i and observer.record == theirs.observers[k].record
      }
  }

  // No note loses a word, from either copy.
  claim every note in theirs.notes { is_noted(ours, note) }
  claim every note: Note {
    if is_noted(old ours, note) { is_noted(ours, note) }
  }

  found = counterparts(ours.observers, theirs.observers)
  var places = List<Int>()
  for k, counterpart in found {
    invariant places.size == k and ours.observers.size >= old ours.observers.size
    invariant every done, i in places {
      0 <= i < ours.observers.size
        and survives(theirs.observers[done], ours.observers[i])
        and (i >= old ours.observers.size or found[done] == i)
    }

    // Those who have yet to be found are as they were.
    invariant every later in k..found.size {
      if found[later] is some(i) { identical(ours.observers[i], old ours.observers[i]) }
    }

    arrival = theirs.observers[k]
    if counterpart is some(i) {
      if is_kept_in(ours.observers[i], arrival) { ours.observers[i].record = arrival.record }
      places.push(i)
    } else {
      places.push(ours.observers.size)
      ours.add_observer(arrival.name, arrival.past, record: arrival.record)
    }
  }

  merge_notes(edit ours, theirs.notes)
  if ours.recording is none { ours.recording = theirs.recording }
  places
}

// Finds which of our observers each of theirs is, if any. Names can repeat, so each of ours is
// found at most once. The longest records choose first, since a short one is the start of many.
fn counterparts(ours: [Observer], theirs: [Observer]) -> List<Int?> {
  claim result.size == theirs.size
  claim every k, counterpart in result {
    if counterpart is some(i) {
      0 <= i < ours.size
        and (survives(ours[i], theirs[k]) or survives(theirs[k], ours[i]))
        and every other in 0..result.size { other == k or result[other] != counterpart }
    }
  }

  our_numbers = List.filled_by(ours.size, i => number_of(ours, i))
  var free = List.filled_by(ours.size, i => i)
  var found: List<Int?> = List.filled(theirs.size, none)
  for k in List.filled_by(theirs.size, i => i).sorted_by(i => -theirs[i].record.taps.size) {
    invariant every counterpart in found {
      if counterpart is some(i) { not free.has(i) }
    }

    (arrival, number) = (theirs[k], number_of(theirs, k))
    nearest = free
      .filter(i => could_be_same(ours[i], arrival, our_numbers[i] == number))
      .min_by(
        i => (max(0, arrival.record.taps.size - ours[i].record.taps.size), our_numbers[i] != number)
      )
    chosen = nearest else continue
    found[k] = chosen
    free.retain(i => i != chosen)
  }

  found
}

// A record that hasn't been started could become anyone's, so it waits for the observer who has the
// same number too, as in "Ann (2)".
fn could_be_same(ours: Observer, arrival: Observer, has_same_number: Bool) -> Bool {
  is_kept_in(arrival, ours)
    or (is_kept_in(ours, arrival) and (has_same_number or not ours.record.taps.is_empty()))
}

// Each line of `text` still starts a line, and still ends where a word does. So "helpful" isn't
// kept by "unhelpful" or by "not helpful".
spec fn keeps_lines(kept: Str, text: Str) -> Bool {
  text.is_empty() or every line in text.bytes.parts('\n') {
    any whole in kept.bytes.parts('\n') { (line + [' ']).is_prefix_of(whole + [' ']) }
  }
}

// The moment's note has all of this one's words, and is still marked as talked over if this one
// was.
spec fn is_noted(session: Session, note: Note) -> Bool {
  kept = session.note(note.span)
  kept.text.contains(note.text)
    and keeps_lines(kept.text, note.text)
    and (kept.is_talked_over or not note.is_talked_over)
}

fn merge_notes(edit ours: Session, notes: [Note]) {
  claim every note in notes { is_noted(ours, note) }
  claim every note: Note {
    if is_noted(old ours, note) { is_noted(ours, note) }
  }

  claim identical(ours, Session { ..old ours, notes: ours.notes })

  for k, note in notes {
    invariant every done in notes[..k] { is_noted(ours, done) }

    spec before = ours
    ours.set_note(joined(ours.note(note.span), note))
    prove is_noted(ours, note)
    prove every other: Note {
      if is_noted(before, other) { is_noted(ours, other) }
    }
  }
}

// Whether `whole` has each line of `part` as it is, or carried on after a space.
fn already_says(whole: Str, part: Str) -> Bool {
  if part.is_empty() { return true }
  lines = whole.bytes.split('\n').list()
  whole.contains(part) and part.bytes.split('\n').list().all(line => {
    lines.any(other => concat([other, " "]).starts_with(concat([line, " "])))
  })
}

fn joined(ours: Note, theirs: Note) -> Note {
  claim result.text.contains(ours.text) and result.text.contains(theirs.text)
  claim keeps_lines(result.text, ours.text) and keeps_lines(result.text, theirs.text)

  text = if already_says(ours.text, theirs.text) {
    ours.text
  } else if already_says(theirs.text, ours.text) {
    theirs.text
  } else {
    proof parts_join(ours.text.bytes, '\n', theirs.text.bytes)
    "{ours.text}\n{theirs.text}"
  }

  Note { span: ours.span, text, is_talked_over: ours.is_talked_over or theirs.is_talked_over }
}

// Takes in a session that's new to this browser.
pub fn adopt(theirs: Session) -> Session {
  // Every observer arrives, in order, with their own name and exactly their own taps.
  claim result.observers.size == theirs.observers.size
  claim every i, arrival in theirs.observers {
    result.observers[i].name == arrival.name and result.observers[i].record == arrival.record
  }

  // Their ids differ, whatever the file said.
  claim has_distinct_ids(result.observers)
  claim every note in theirs.notes { is_noted(result, note) }
  claim identical(result, Session { ..theirs, observers: result.observers, notes: result.notes })

  var adopted = Session { ..theirs, observers: [], notes: [] }
  for arrival in theirs.observers {
    adopted.add_observer(arrival.name, arrival.past, record: arrival.record)
  }

  merge_notes(edit adopted, theirs.notes)
  adopted
}
