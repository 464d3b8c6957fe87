// Plays moments again, one at a time, with room for what the observers decide about each.
import icons { Icon }
import widgets/dialog
import ../rules/comparison { Comparison }
import ../rules/highlights { Evidence, Highlight, Span, reason_to_watch, span_of_row }
import ../rules/history { Change }
import ../rules/lineup { Row }
import ../rules/notes { Note, note_on, rewritten, set_note }
import ../rules/recording { clip_of, playable }
import ../rules/session { Session }
import ../rules/wording { clock }
import ../state/library
import ../state/player
import ../state/recordings
import ./evidence { Testimony }
import ./settling { Settling }
import ./stage { Stage }
import ./transport { Transport }

// A scene that has a `position` is for that row of the comparison.
pub data Scene {
  span: Span,
  title: Text,
  prompt: Text = "",
  evidence: Evidence? = none,
  position: Int? = none,
}

pub fn scene_of(highlight: Highlight) -> Scene {
  Scene {
    span: highlight.span,
    title: highlight.reason.title,
    prompt: highlight.reason.prompt,
    evidence: highlight.evidence,
    position: highlight.position,
  }
}

pub fn scene_of_row(rows: [Row], position: Int) -> Scene {
  row = rows[position]
  span = span_of_row(row)
  reason = reason_to_watch(row)
    else return Scene { span, title: "You agreed", evidence: :row(row), position }
  scene_of(Highlight { span, reason, evidence: :row(row), position })
}

pub data Playlist { scenes: List<Scene>, current: Int } where 0 <= current < scenes.size

pub view Replay(
  session: Session,
  comparison: Comparison,
  playlist: Playlist,
  on.move: Int,
  on.close,
) {
  live scene = playlist.scenes[playlist.current]
  live clip = clip_of(session, @scene.span)
  live found = playable(@clip, session, recordings.file_for(session.id))

  task play_scene {
    restart on playlist.current

    player.seek(@clip.from)
    if @found is :part(stretch) { player.play(stretch) }
  }

  // A file may give its length only after the moment has begun to play.
  task stay_silent {
    run while @found is not :part(_)

    player.pause()
  }

  fn close() {
    player.pause()
    on.close()
  }

  <dialog.Dialog class="replay" aria-label="Watch again" on.close={close()}>
    <header>
      <h2>"{clock(@scene.span.from)} · {@scene.title}"</h2>
      if @scene.evidence is some(evidence) {
        <Testimony comparison={comparison} evidence={evidence}/>
      }
    </header>
    <Stage session={session}/>
    match @found {
      :part(stretch) => <Transport stretch={stretch} takes_focus={true}/>
      :out_of_reach => <p class="alert" role="status">
        "This browser can’t find this moment, since it had to guess the file’s length. "
        "A copy in MP4 or WAV would work."
      </p>
      :past_the_end => <p class="alert" role="status">"The recording ends before this moment."</p>
    }
    if not @scene.prompt.is_empty() { <p class="prompt">{@scene.prompt}</p> }
    if @scene.position is some(position) {
      <Settling session={session} comparison={comparison} position={position}/>
    }
    <NoteFields session={session} scene={@scene} key={playlist.current}/>
    <footer>
      <button disabled={playlist.current == 0} on.click={on.move(playlist.current - 1)}>
        <Icon name={icons.chevron_left}/>"Previous"
      </button>
      <span class="place">"{playlist.current + 1} of {playlist.scenes.size}"</span>
      <button
        disabled={playlist.current + 1 == playlist.scenes.size}
        on.click={on.move(playlist.current + 1)}
      >
        "Next"<Icon name={icons.chevron_right}/>
      </button>
      <button class="end" on.click={close()}>"Close"</button>
    </footer>
  </dialog.Dialog>
}

// Each keystroke is saved, so there's nothing to lose by closing the dialog.
view NoteFields(session: Session, scene: Scene) {
  var last_change: Change? = none

  live note = note_on(session, scene.span)

  fn write(text: Str) {
    library.change(session.id, (edit it) => {
      saved = note_on(it, scene.span)
      step = saved.past.next_change(@last_change, Change.random())
      set_note(edit it, rewritten(saved, text, step))
      @last_change = step
    })
  }

  fn mark(is_talked_over: Bool) {
    library.change(session.id, (edit it) => set_note(edit it, Note { ..@note, is_talked_over }))
  }

  <div class="note">
    <textarea
      aria-label="Note"
      rows="2"
      placeholder="Write a note for the trainee…"
      value={@note.text}
      on.input={write(value)}
    ></textarea>
    <label>
      <input type="checkbox" checked={@note.is_talked_over} on.change={mark(checked)}/>
      "Talked over"
    </label>
  </div>
}
