// The recording that has been opened for each session. A role play is confidential, so its file is
// never copied or stored, and has to be opened again on the next visit.
import ./player

// `number` tells one opening of a file from the next.
pub data OpenFile { number: Int, file: File, name: Text }

pub var open_files = Map<Text, OpenFile>()
var opened = 0

pub fn open(session_id: Str, file: File) {
  player.pause()
  @opened += 1
  @open_files[session_id] = OpenFile { number: @opened, file, name: Files.name(file) }
}

pub fn close(session_id: Str) {
  player.pause()
  _ = @open_files.swap_remove(session_id)
}
