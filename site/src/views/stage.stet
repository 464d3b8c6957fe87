// Shows whatever there is to watch: the sample's role play, a file, or just a clock.
import browser
import icons { Icon }
import uploads { DropZone, FileButton }
import widgets/toasts
import ../rules/sample
import ../rules/session { Recording, Session }
import ../rules/taps { Millis }
import ../rules/wording { clock }
import ../state/library
import ../state/player
import ../state/recordings { OpenFile }
import ./role_play { RolePlay }

pub view Stage(session: Session) {
  if session.id == sample.id {
    <RolePlay/>
  } else if recordings.open_files.get(session.id) is some(open) {
    <Media session={session} open={open} key={open.number}/>
  } else {
    <Stopwatch session={session}/>
  }
}

action open_first(session: Session, files: List<File>) {
  overlap if running

  file = files.first() else return
  open = recordings.open(session, file)
  if await player.ends_at_once(open.address) { refuse(session.id, open) }
}

fn refuse(session_id: Str, open: OpenFile) {
  // It may have been refused already, or have given way to another.
  if recordings.open_files.get(session_id)?.number != open.number { return }
  toasts.show(
    "This browser can’t play “{open.first.name}”. Try an MP4, MP3 or WAV file.",
    kind: :error,
  )
  recordings.take_back(session_id)
}

view Stopwatch(session: Session) {
  <DropZone class="stopwatch" on.files={open_first(session, value)}>
    <b aria-hidden="true">{clock(player.position)}</b>
    <FileButton accept="video/*,audio/*" multiple={false} on.files={open_first(session, value)}>
      <Icon name={icons.film}/>"Open the recording"
    </FileButton>
    if session.recording is some(recording) {
      <p>"This session’s is “{recording.name}”. It isn’t stored here, so open it again."</p>
    } else {
      <p>"Choose or drop a video or sound file. It stays on this device."</p>
    }
    <p>"If it plays somewhere else, cue it to this time, and press Play on both together."</p>
  </DropZone>
}

fn in_millis(seconds: F64?) -> Millis? { Millis.of(try ((try seconds) * 1000.0).floor().to_int()) }

view Media(session: Session, open: OpenFile) {
  var judged: Recording? = none
  var has_picture = true

  live measured = (recordings.open_files.get(session.id) else open).measured(session)

  fn accept() {
    recording = @measured
    library.change(session.id, (edit it) => it.set_recording(recording))
  }

  fn judge() {
    @judged = @measured
    if session.fits(@measured) { accept() }
  }

  fn measure(seconds: F64?) {
    recordings.set_length(session.id, in_millis(seconds))
    @has_picture = document.query_selector("video")?.as<HTMLVideoElement>()?.video_width != 0
    if @judged?.length is none { return judge() }

    // A guess that's growing could pass for any length, so it isn't judged again until the file
    // ends. It grows many times a second, so only each new second is saved.
    known = session.recording else return
    has_grown = (@measured.length else 0) / 1000 > (known.length else 0) / 1000
    if known.is_same_file(@measured) and has_grown { accept() }
  }

  fn use_the_clock() {
    library.change(session.id, (edit it) => it.recording = none)
    recordings.close(session.id)
  }

  <figure>
    <div class="picture">
      <video
        playsinline
        on.mount={player.attach(element, open.address)}
        on.durationchange={measure(event.duration)}
        on.ended={judge()}
        on.seeking={player.stop_if_too_early()}
        on.seeked={player.catch_up()}
        on.error={refuse(session.id, open)}
        on.play={if not player.is_playing { player.pause() }}
      ></video>
      if not @has_picture { <Icon class="sound" name={icons.audio_lines}/> }
    </div>
    <figcaption>
      <span>{open.first.name}</span>
      <FileButton
        class="ghost small"
        accept="video/*,audio/*"
        multiple={false}
        on.files={open_first(session, value)}
      >
        "Change"
      </FileButton>
      <button class="ghost small" on.click={use_the_clock()}>"Use a clock instead"</button>
    </figcaption>
  </figure>
  if @judged is some(recording) and not session.fits(recording) {
    <div class="alert warning" role="alert">
      if session.recording is some(known) {
        <p>"This doesn’t seem to be “{known.name}”, which the taps were made for."</p>
      } else {
        <p>
          "This ends well before the last tap, so the taps may have been made for another file."
        </p>
      }
      <button class="small" on.click={accept()}>"Use it anyway"</button>
    </div>
  }
}
