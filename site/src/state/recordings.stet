// The recording that has been opened for each session. A role play is confidential, so its file is
// never copied or stored, and has to be opened again on the next visit.
import ../rules/taps { Millis }
import ./player

// `number` tells one opening of a file from the next. `length` is this file's own, which may not be
// the session's.
pub data OpenFile { number: Int, file: File, name: Text, length: Millis? = none }

pub var open_files = Map<Text, OpenFile>()
var opened = 0

pub fn open(session_id: Str, file: File) {
  player.pause()

  // The end of one file is no place to start the next.
  player.rewind_if_ended()
  @opened += 1
  @open_files[session_id] = OpenFile { number: @opened, file, name: Files.name(file) }
}

// Some files give their length only once they've been played, so one that's known isn't forgotten.
pub fn set_length(session_id: Str, length: Millis?) {
  if length is not none and edit @open_files.get(session_id) is some(open) { open.length = length }
}

pub fn close(session_id: Str) {
  player.pause()
  _ = @open_files.swap_remove(session_id)
}
