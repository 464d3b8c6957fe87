// The file that has been opened for each session, which is judged by rules/recording.stet. A role
// play is confidential, so its file is never copied or stored, and has to be opened again on the
// next visit.
import browser
import widgets/toasts
import ../rules/recording { OpenFile, Recording, set_recording }
import ../rules/session { Session }
import ../rules/taps { Millis }
import ./library
import ./player

// `number` tells one opening of a file from the next.
pub data Source { number: Int, address: ObjectUrl, file: OpenFile }

pub var sources = Map<Text, Source>()
var opened = 0

pub fn file_for(session_id: Str) -> OpenFile? { @sources.get(session_id)?.file }

// Opens the first of these files, and refuses it if it has nothing to play.
pub action open_first(session: Session, files: List<File>) {
  overlap if running

  chosen = files.first() else return
  close(session.id)

  // The end of one file is no place to start the next.
  player.rewind_if_ended()
  @opened += 1

  // A video's `file` attribute would pass over most types of file without a word. With an address,
  // the browser goes by what's in the file, and reports an error if it can't play that.
  source = Source {
    number: @opened,
    address: URL.create_object_url(chosen),
    file: OpenFile(Files.name(chosen), Files.size(chosen), session, player.position),
  }

  @sources[session.id] = copy source
  if await ends_at_once(source.address) { refuse(session.id, source.number) }
}

// The browser reports no error for a file that has a header and nothing to play, so this tries it
// out of sight. It's played slowly, so that a short file doesn't end before the page looks.
fn ends_at_once(address: ObjectUrl) -> Bool {
  trial = document.create_element("video")
  trial.src = address
  trial.muted = true
  trial.playback_rate = 0.25
  await trial.play() catch _ { return false }
  if not trial.ended { _ = await trial.next_timeupdate() }
  has_ended = trial.ended

  // This stops it, and lets go of the file.
  trial.remove_attribute("src")
  trial.load()
  has_ended
}

// Closes a file that can't be played, and undoes what opening it changed.
pub fn refuse(session_id: Str, number: Int) {
  // It may have been refused already, or have given way to another.
  source = @sources.get(session_id) else return
  if source.number != number { return }

  file = source.file
  toasts.show(
    "This browser can’t play “{file.first.name}”. Try an MP4, MP3 or WAV file.",
    kind: :error,
  )
  close(session_id)
  library.change(session_id, (edit it) => file.give_back_recording(edit it))
  if file.time_to_give_back() is some(time) { player.seek(time) }
}

pub fn note_tap(session_id: Str) {
  if edit @sources.get(session_id) is some(source) {
    source.file.note_tap(library.sessions.first_where(it => it.id == session_id)?.recording)
  }
}

pub fn use_the_clock(session_id: Str) {
  library.change(session_id, (edit it) => it.recording = none)
  close(session_id)
}

fn close(session_id: Str) {
  player.pause()
  if @sources.swap_remove(session_id) is some(closed) { URL.revoke_object_url(closed.address) }
}

fn in_millis(seconds: F64?) -> Millis? { Millis.of(try ((try seconds) * 1000.0).floor().to_int()) }

// Decides whether a file is the session's recording, afresh each time that it's put on a screen.
pub helper judging(session: Session, source: Source) {
  var judged: Recording? = none

  live measured = (file_for(session.id) else source.file).measured(session)

  pub live is_doubted = @judged is some(recording) and not recording.fits(session)

  // A guess that's growing could pass for any length, so once a file has been judged by a length,
  // it isn't judged again until it ends.
  pub fn note_length(seconds: F64?) {
    if in_millis(seconds) is some(length) and edit @sources.get(session.id) is some(open) {
      open.file.note_length(length)
    }

    if @judged?.length is none { return judge() }
    if @measured.has_outgrown(session) { accept() }
  }

  pub fn judge() {
    @judged = @measured
    if @measured.fits(session) { accept() }
  }

  pub fn accept() {
    recording = @measured
    library.change(session.id, (edit it) => set_recording(edit it, recording))
  }
}
