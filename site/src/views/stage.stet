// Shows whatever there is to watch: the sample's role play, a file, or just a clock.
import browser
import icons { Icon }
import uploads { DropZone, FileButton }
import ../rules/sample
import ../rules/session { Session }
import ../rules/wording { clock }
import ../state/player
import ../state/recordings { Source, judging }
import ./role_play { RolePlay }

pub view Stage(session: Session) {
  if session.id == sample.id {
    <RolePlay/>
  } else if recordings.sources.get(session.id) is some(source) {
    <Media session={session} source={source} key={source.number}/>
  } else {
    <Stopwatch session={session}/>
  }
}

view Stopwatch(session: Session) {
  <DropZone class="stopwatch" on.files={recordings.open_first(session, value)}>
    <b aria-hidden="true">{clock(player.position)}</b>
    <FileButton
      accept="video/*,audio/*"
      multiple={false}
      on.files={recordings.open_first(session, value)}
    >
      <Icon name={icons.film}/>"Open the recording"
    </FileButton>
    if session.recording is some(recording) {
      <p>"This session’s is “{recording.name}”. It isn’t stored here, so open it again."</p>
    } else {
      <p>"Choose or drop a video or sound file. It stays on this device."</p>
    }
    <p>"If it plays somewhere else, cue it to this time, and press Play on both together."</p>
  </DropZone>
}

view Media(session: Session, source: Source) {
  var has_picture = true

  live verdict = judging(session, source)

  fn measure(seconds: F64?) {
    @has_picture = document.query_selector("video")?.as<HTMLVideoElement>()?.video_width != 0
    @verdict.note_length(seconds)
  }

  <figure>
    <div class="picture">
      <video
        playsinline
        on.mount={player.attach(element, source.address)}
        on.durationchange={measure(event.duration)}
        on.ended={@verdict.judge()}
        on.seeking={player.stop_if_too_early()}
        on.seeked={player.catch_up()}
        on.error={recordings.refuse(session.id, source.number)}
        on.play={if not player.is_playing { player.pause() }}
      ></video>
      if not @has_picture { <Icon class="sound" name={icons.audio_lines}/> }
    </div>
    <figcaption>
      <span>{source.file.first.name}</span>
      <FileButton
        class="ghost small"
        accept="video/*,audio/*"
        multiple={false}
        on.files={recordings.open_first(session, value)}
      >
        "Change"
      </FileButton>
      <button class="ghost small" on.click={recordings.use_the_clock(session.id)}>
        "Use a clock instead"
      </button>
    </figcaption>
  </figure>
  if @verdict.is_doubted {
    <div class="alert warning" role="alert">
      if session.recording is some(known) {
        <p>"This doesn’t seem to be “{known.name}”, which the taps were made for."</p>
      } else {
        <p>
          "This ends well before the last tap, so the taps may have been made for another file."
        </p>
      }
      <button class="small" on.click={@verdict.accept()}>"Use it anyway"</button>
    </div>
  }
}
