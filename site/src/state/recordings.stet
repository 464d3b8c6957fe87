// The recording that has been opened for each session. A role play is confidential, so its file is
// never copied or stored, and has to be opened again on the next visit.
import browser
import ../rules/session { Recording, Session }
import ../rules/taps { Millis }
import ./library
import ./player

// `number` tells one opening of a file from the next. `first` has the first length that the browser
// gave it. That may be a guess which grows as the file plays, so `longest` has the greatest so far.
// `fallback` and `opened_at` are the recording and the time to go back to if it's refused.
pub data OpenFile {
  number: Int,
  address: ObjectUrl,
  first: Recording,
  fallback: Recording?,
  opened_at: Millis,
  longest: Millis = 0,
}

// This file's own length, as far as it's known. It may not be the session's recording.
pub fn OpenFile.measured(self, session: Session) -> Recording {
  known = @first.corrected_by(session.recording)
  Recording { ..known, length: known.length.map(length => max(length, @longest)) }
}

pub var open_files = Map<Text, OpenFile>()
var opened = 0

pub fn open(session: Session, file: File) -> OpenFile {
  close(session.id)

  // The end of one file is no place to start the next.
  player.rewind_if_ended()
  @opened += 1
  first = Recording { name: Files.name(file), length: none, size: Files.size(file) }

  // A video's `file` attribute would pass over most types of file without a word. With an address,
  // the browser goes by what's in the file, and reports an error if it can't play that.
  address = URL.create_object_url(file)
  added = OpenFile {
    number: @opened,
    address,
    first,
    fallback: session.recording,
    opened_at: player.position,
  }

  @open_files[session.id] = copy added
  added
}

// A file that a tap was made for stays the session's, even if it breaks off later.
pub fn note_tap(session: Session) {
  if edit @open_files.get(session.id) is some(open) { open.fallback = session.recording }
}

// Some files give their length only once they've been played, so one that's known isn't forgotten.
pub fn set_length(session_id: Str, length: Millis?) {
  if length is some(found) and edit @open_files.get(session_id) is some(open) {
    if open.first.length is none { open.first.length = found }
    open.longest = max(open.longest, found)
  }
}

pub fn close(session_id: Str) {
  player.pause()
  if @open_files.swap_remove(session_id) is some(closed) { URL.revoke_object_url(closed.address) }
}

// Closes a file that's refused. It may have given its length first, and so have become the
// session's recording, or pulled the clock back to its own end.
pub fn take_back(session_id: Str) {
  refused = @open_files.get(session_id) else return
  close(session_id)
  library.change(session_id, (edit it) => {
    if it.recording?.is_same_file(refused.first) == true { it.recording = refused.fallback }
  })

  if refused.first.length is some(end) and end < refused.opened_at {
    player.seek(refused.opened_at)
  }
}
