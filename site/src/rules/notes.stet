// The observers' notes for the trainee, and how changes to them travel between copies of a session.
import codec
import sha256
import ./highlights { Span }
import ./history { Change, History, Winner, has_change, no_history }
import ./lines { already_says, joined, keeps_lines, repeats_nothing }
import ./session { Session }

// A note belongs to a stretch of the recording, so it outlasts a change of tolerance or of taps.
// `past` has the changes to its words, which are made by `rewritten`.
pub data Note {
  span: Span,
  text: Text = "",
  is_talked_over: Bool = false,
  past: History = no_history,
}

pub fn note_on(session: Session, span: Span) -> Note {
  session.notes.first_where(note => note.span == span) else Note { span }
}

// Keeps the notes in order of time, and leaves out one that says nothing and has no past.
pub fn set_note(edit session: Session, note: Note) {
  claim note_on(session, note.span) == note
  claim every span: Span {
    span == note.span or note_on(session, span) == note_on(old session, span)
  }

  claim identical(session, Session { ..old session, notes: session.notes })

  session.notes.retain(other => other.span != note.span)
  if note.text.is_empty() and not note.is_talked_over and note.past == no_history { return }
  session.notes.push(note)
  session.notes.sort_by(other => (other.span.from, other.span.to))
}

// Words from an earlier page have no past. Theirs starts from the words themselves, so devices that
// have the same old note give it the same past.
fn past_of(note: Note) -> History {
  if note.text.is_empty() or not note.past.seen.is_empty() { return note.past }
  History(Change(codec.hex(sha256.sha256(note.text)[..16])))
}

// An empty text deletes the words, and the past then says that they were deleted.
pub fn rewritten(note: Note, text: Str, change: Change) -> Note {
  claim result == Note { ..note, text, past: result.past }
  claim has_seen(result, note)
  claim if text != note.text and not has_change(past_of(note).seen, change) {
    is_ahead(result, note)
  }

  if text == note.text { return note }
  Note { ..note, text, past: past_of(note).after(change) }
}

pub spec fn has_seen(note: Note, other: Note) -> Bool {
  every change in past_of(other).seen { has_change(past_of(note).seen, change) }
}

// Whether the words have changed in this copy alone since the two parted.
spec fn is_ahead(note: Note, other: Note) -> Bool {
  has_seen(note, other) and not has_seen(other, note)
}

// Words may be dropped only for a copy that has seen each change that made them, and a later one.
spec fn may_give_way(dropped: Note, kept: Note) -> Bool {
  not has_seen(dropped, kept)
    and (has_seen(kept, dropped)
      or every change in past_of(dropped).latest { has_change(past_of(kept).seen, change) })
}

// Whether this copy has had all of the other's words. Unlike a record's taps, those can come from
// several changes that were made apart.
fn has_had(past: History, other: History) -> Bool {
  other.latest.all(change => has_change(past.seen, change))
}

// Whose words stand, of two copies of a note.
fn words_winner(ours: Note, theirs: Note) -> Winner {
  (here, there) = (past_of(ours), past_of(theirs))
  match (here.includes(there), there.includes(here)) {
    (true, false) => :ours
    (false, true) => :theirs

    // The same changes can leave different lines, if they arrived in different orders.
    (true, true) if already_says(ours.text, theirs.text) => :ours
    (false, false) if has_had(here, there) and not has_had(there, here) => :ours
    (false, false) if has_had(there, here) and not has_had(here, there) => :theirs
    _ if theirs.text.is_blank() => :ours
    _ if ours.text.is_blank() => :theirs
    else => :both
  }
}

fn merged_note(ours: Note, theirs: Note) -> Note {
  claim if is_ahead(ours, theirs) { result.text == ours.text }
  claim if is_ahead(theirs, ours) { result.text == theirs.text }

  // No line is lost from either copy, unless a later change replaced it, and none is repeated.
  claim keeps_lines(result.text, ours.text)
    or (result.text == theirs.text and may_give_way(ours, theirs))
  claim keeps_lines(result.text, theirs.text)
    or (result.text == ours.text and may_give_way(theirs, ours))
  claim repeats_nothing(result.text, ours.text, theirs.text)

  claim has_seen(result, ours) and has_seen(result, theirs)
  claim result.span == ours.span
  claim result.is_talked_over == (ours.is_talked_over or theirs.is_talked_over)

  winner = words_winner(ours, theirs)
  Note {
    span: ours.span,
    text: match winner {
      :ours => ours.text
      :theirs => theirs.text
      :both => joined(ours.text, theirs.text)
    },
    is_talked_over: ours.is_talked_over or theirs.is_talked_over,
    past: past_of(ours).joined(past_of(theirs), winner),
  }
}

pub proof fn merging_again_changes_no_words(ours: Note, theirs: Note) {
  spec once = merged_note(ours, theirs)
  claim merged_note(once, theirs).text == once.text
}

// Each of these notes has been merged with ours on its moment, and our others are as they were.
// Only a file that was edited by hand has two notes on one moment.
pub spec fn has_taken_in(after: Session, before: Session, notes: [Note]) -> Bool {
  is_merged = every k, note in notes {
    note_on(after, note.span) == merged_note(note_on(before, note.span), note)
      or any j, other in notes { j != k and other.span == note.span }
  }

  is_merged and every span: Span {
    note_on(after, span) == note_on(before, span) or any note in notes { note.span == span }
  }
}

pub fn merge_notes(edit ours: Session, notes: [Note]) {
  claim has_taken_in(ours, old ours, notes)
  claim identical(ours, Session { ..old ours, notes: ours.notes })

  for k, note in notes {
    invariant has_taken_in(ours, old ours, notes[..k])

    set_note(edit ours, merged_note(note_on(ours, note.span), note))
  }
}

// How many notes a merge gave other words, or left with none.
pub fn count_reworded(before: Session, after: Session) -> Int {
  after.notes.count(note => {
    earlier = note_on(before, note.span).text
    note.text != earlier and not (note.text.is_blank() and earlier.is_blank())
  })
}

// The notes as a person sees them. A file can add to a past without changing any of that.
pub fn shown_notes(session: Session) -> List<Note> {
  session.notes
    .filter(note => note.is_talked_over or not note.text.is_empty())
    .map(note => Note { ..note, past: no_history })
}
