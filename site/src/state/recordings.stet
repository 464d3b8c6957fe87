// The recording that has been opened for each session. A role play is confidential, so its file is
// never copied or stored, and has to be opened again on the next visit.
import browser
import ../rules/session { Recording, Session }
import ../rules/taps { Millis }
import ./player

// `number` tells one opening of a file from the next. `first` has the first length that the browser
// gave it. That may be a guess which grows as the file plays, so `longest` has the greatest so far.
pub data OpenFile { number: Int, address: ObjectUrl, first: Recording, longest: Millis = 0 }

// This file's own length, as far as it's known. It may not be the session's recording.
pub fn OpenFile.measured(self, session: Session) -> Recording {
  known = @first.corrected_by(session.recording)
  Recording { ..known, length: known.length.map(length => max(length, @longest)) }
}

pub var open_files = Map<Text, OpenFile>()
var opened = 0

pub fn open(session_id: Str, file: File) {
  close(session_id)

  // The end of one file is no place to start the next.
  player.rewind_if_ended()
  @opened += 1
  first = Recording { name: Files.name(file), length: none, size: Files.size(file) }

  // A video's `file` attribute would pass over most types of file without a word. With an address,
  // the browser goes by what's in the file, and reports an error if it can't play that.
  address = URL.create_object_url(file)
  @open_files[session_id] = OpenFile { number: @opened, address, first }
}

// Some files give their length only once they've been played, so one that's known isn't forgotten.
pub fn set_length(session_id: Str, length: Millis?) {
  if length is some(found) and edit @open_files.get(session_id) is some(open) {
    if open.first.length is none { open.first.length = found }
    open.longest = max(open.longest, found)
  }
}

pub fn close(session_id: Str) {
  player.pause()
  if @open_files.swap_remove(session_id) is some(closed) { URL.revoke_object_url(closed.address) }
}
