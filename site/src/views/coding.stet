// The screen on which one observer watches and taps.
import icons { Icon }
import widgets/shortcuts { Command, KeyCaps }
import widgets/toasts
import ../rules/recording { stretch_to_code }
import ../rules/session { Observer, Session }
import ../rules/taps { Code, Tap, max_taps }
import ../state/editor { editor }
import ../state/player
import ../state/recordings
import ./frame { Frame }
import ./keypad { Keypad }
import ./shifting { ShiftForm }
import ./stage { Stage }
import ./tap_list { TapList }
import ./tape { Tape }
import ./transport { Transport, play_or_pause, skip, skip_time }

type Key = tap(Code) | play | back | forward | undo | redo

const commands: List<Command<Key>> = [
  Command { id: :tap(:open), label: "Open question", keys: "1" },
  Command { id: :tap(:open), label: "Open question", keys: "o" },
  Command { id: :tap(:closed), label: "Closed question", keys: "2" },
  Command { id: :tap(:closed), label: "Closed question", keys: "c" },
  Command { id: :tap(:reflection), label: "Reflection", keys: "3" },
  Command { id: :tap(:reflection), label: "Reflection", keys: "r" },
  Command { id: :tap(:advice), label: "Advice", keys: "4" },
  Command { id: :tap(:advice), label: "Advice", keys: "a" },
  Command { id: :play, label: "Play or pause", keys: "space" },
  Command { id: :back, label: "Back 5 seconds", keys: "left" },
  Command { id: :forward, label: "Forward 5 seconds", keys: "right" },
  Command { id: :undo, label: "Undo", keys: "backspace" },
  Command { id: :undo, label: "Undo", keys: "mod+z" },
  Command { id: :redo, label: "Redo", keys: "mod+shift+z" },
]

pub view Coding(session: Session, observer: Observer) {
  var listener = shortcuts.Listener()
  var latest: Code? = none
  var presses = 0
  var is_shifting = false

  live record = editor(session.id, observer.id)
  live whole = stretch_to_code(session, recordings.file_for(session.id))

  task resume {
    // A speed from another screen would mistime every tap that's made by the clock.
    player.set_speed(:normal)
    player.seek(observer.record.end())
  }

  fn tap(code: Code) {
    at = player.now()
    if at == 0 {
      return toasts.show("Press Play first. A tap is marked with its time in the recording.")
    }

    @record.add(Tap { at, code }) catch _ {
      return toasts.show(
        "That tap wasn’t kept. A record has room for {max_taps.with_commas()}.",
        kind: :error,
      )
    }

    (@latest, @presses) = (code, @presses + 1)
  }

  fn shift(by: Int) {
    @record.shift(by)
    @is_shifting = false
  }

  fn press(event: KeyEvent) {
    key = @listener.press(event, commands) else return
    match key {
      :back => skip(@whole.span, -skip_time)
      :forward => skip(@whole.span, skip_time)
      _ if event.repeat => {}  // A key that's held down is still just one remark.
      :tap(code) => tap(code)
      :play => play_or_pause(@whole)
      :undo => @record.undo()
      :redo => @record.redo()
    }
  }

  <Frame session={session} section={:code(observer.id)} on.keydown={press(event)}>
    <div class="coding">
      <section class="panel" aria-label="Recording">
        <Stage session={session}/>
        <Transport stretch={@whole} known_length={session.length()}/>
        <Tape taps={observer.record.taps}/>
        if player.position >= @whole.span.to and not player.is_playing {
          <Finished session={session} observer_id={observer.id}/>
        } else {
          <KeyHints/>
        }
      </section>
      <section class="panel">
        <hgroup>
          <h2>"Coding as {observer.name}"</h2>
          <p class="muted">"Tap once as each of the trainee’s remarks ends."</p>
        </hgroup>
        <Keypad
          taps={observer.record.taps}
          latest={@latest}
          presses={@presses}
          on.press={tap(value)}
        />
        <header>
          <h3>{observer.record.taps.size.with_noun("tap", "taps")}</h3>
          <div class="row">
            <button class="ghost small" disabled={not @record.can_undo} on.click={@record.undo()}>
              <Icon name={icons.undo_2}/>"Undo"
            </button>
            <button class="ghost small" disabled={not @record.can_redo} on.click={@record.redo()}>
              <Icon name={icons.redo_2}/>"Redo"
            </button>
            <button
              class="ghost small"
              disabled={observer.record.taps.is_empty()}
              on.click={@is_shifting = true}
            >
              <Icon name={icons.move_horizontal}/>"Shift taps…"
            </button>
          </div>
        </header>
        <TapList
          taps={observer.record.taps}
          on.relabel={@record.relabel(value.0, value.1)}
          on.remove={@record.remove(value)}
        />
      </section>
    </div>
    if @is_shifting {
      <ShiftForm observer={observer} on.shift={shift(value)} on.close={@is_shifting = false}/>
    }
  </Frame>
}

view Finished(session: Session, observer_id: Int) {
  live has_partner =
    session.observers.any(other => other.id != observer_id and not other.record.taps.is_empty())

  <p class="finished" role="status">
    "That’s the end of the recording."
    if @has_partner {
      <a class="button primary" href="?session={session.id}&view=compare&first={observer_id}">
        "See how you compare"
      </a>
    } else {
      <a class="button primary" href="?session={session.id}">"Hand over to the next observer"</a>
    }
  </p>
}

view KeyHints() {
  <p class="hints">
    <span><KeyCaps keys="space"/>"Play or pause"</span>
    <span><KeyCaps keys="left"/><KeyCaps keys="right"/>"Skip 5 seconds"</span>
    <span><KeyCaps keys="backspace"/>"Undo"</span>
  </p>
}
