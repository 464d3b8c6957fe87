import ./comparison { compare }
import ./decisions { Choice, settle }
import ./exports { read_session, write_session }
import ./history { Change }
import ./merging { Outcome, merge }
import ./pasts { no_past }
import ./places { shifted_gaps }
import ./session { Session }
import ./subjects { subjects }
import ./taps { Code, Millis, Record, Tap }

pub fn tap(seconds: Int, code: Code) -> Tap { Tap { at: Millis(seconds * 1000), code } }

// Reads letters such as "OCRA" as taps at 10, 20, 30 and 40 seconds. A dot is a remark with no tap.
pub fn record(letters: Str) -> Record {
  var taps = List<Tap>()
  for i in 0..letters.size {
    if Code.all.first_where(code => code.letter == letters[i..i + 1]) is some(code) {
      taps.push(tap(10 * (i + 1), code))
    }
  }

  Record.of(taps)
}

// Generated taps are crowded into half a minute, so that they compete for partners.
pub type Second = Int where 0 <= it <= 30

pub fn crowded(taps: [(Second, Code)]) -> Record {
  Record.of(taps.map(((seconds, code)) => tap(seconds, code)))
}

// Makes a session from each observer's name and letters, with no pasts, as an earlier page did.
pub fn session_of(observers: [(Str, Str)]) -> Session {
  var session = Session { id: "week-1", title: "Week 1", created: Moment.from_ms(0) }
  for (name, letters) in observers { session.add_observer(name, no_past, record: record(letters)) }
  session
}

// Settles the row at this position, in a comparison of the observers at `first` and `second`.
pub fn settle_row(
  edit session: Session,
  position: Int,
  choice: Choice,
  first: Int = 0,
  second: Int = 1,
  device: Str = "here",
) {
  comparison = compare(session.observers[first], session.observers[second], session.tolerance)
  id = "{device} {session.decisions.size}"
  settle(
    edit session,
    comparison.first,
    comparison.second,
    subjects(comparison)[position],
    choice,
    id,
  )
}

// Shifts the observer at this position by some milliseconds, as the editor does.
pub fn shift(edit session: Session, position: Int, by: Int, device: Str = "here") {
  var observer = copy session.observers[position]
  observer.record.shift(by)
  change = Change("shift {observer.past.taps.seen.size} of {observer.id}, {device}")
  gaps = shifted_gaps(observer.gaps, by)
  session.set_record(observer.id, observer.record, change, gaps: gaps, shifted_by: by)
}

// The tests that pass files around have three devices.
pub type Device = Int where 0 <= it <= 2

// What another device reads from this session's file.
pub fn through_a_file(session: Session) -> Session {
  read_session(write_session(session)) else panic("the file is damaged")
}

// Saves one copy's file, and opens it in the other.
pub fn send(from: Session, edit to: Session) -> ignorable List<Outcome> {
  merge(edit to, through_a_file(from))
}

pub const nothing_new = "Everything in that file was here already."
