// The screen on which one observer watches and taps.
import widgets/shortcuts { Command }
import widgets/toasts
import ../rules/highlights { Span }
import ../rules/session { Observer, Session }
import ../rules/taps { Code, Record, Tap, longest_recording, max_taps }
import ../state/library
import ../state/player
import ./frame { Frame }
import ./keypad { Keypad }
import ./stage { Stage }
import ./transport { Transport, play_or_pause, skip, skip_time }

type Key = tap(Code) | play | back | forward

const commands: List<Command<Key>> = [
  Command { id: :tap(:open), label: "Open question", keys: "1" },
  Command { id: :tap(:open), label: "Open question", keys: "o" },
  Command { id: :tap(:closed), label: "Closed question", keys: "2" },
  Command { id: :tap(:closed), label: "Closed question", keys: "c" },
  Command { id: :tap(:reflection), label: "Reflection", keys: "3" },
  Command { id: :tap(:reflection), label: "Reflection", keys: "r" },
  Command { id: :tap(:advice), label: "Advice", keys: "4" },
  Command { id: :tap(:advice), label: "Advice", keys: "a" },
  Command { id: :play, label: "Play or pause", keys: "space" },
  Command { id: :back, label: "Back 5 seconds", keys: "left" },
  Command { id: :forward, label: "Forward 5 seconds", keys: "right" },
]

pub view Coding(session: Session, observer: Observer) {
  var listener = shortcuts.Listener()
  var latest: Code? = none
  var presses = 0

  live whole = Span {
    from: 0,
    to: if session.recording is none { longest_recording } else { session.length() },
  }

  task resume { player.seek(observer.record.end()) }

  fn change(make_change: fn(edit Record)) {
    var record = copy library.find(session.id)?.observer(observer.id)?.record else return
    make_change(edit record)
    library.change(session.id, (edit it) => it.set_record(observer.id, record))
  }

  fn tap(code: Code) {
    at = player.now()
    if at == 0 {
      return toasts.show("Press Play first. A tap is marked with its time in the recording.")
    }

    change((edit record) => record.add(Tap { at, code }) catch _ {
      toasts.show(
        "That tap wasn’t kept. A record has room for {max_taps.with_commas()}.",
        kind: :error,
      )
    })

    (@latest, @presses) = (code, @presses + 1)
  }

  fn press(event: KeyEvent) {
    key = @listener.press(event, commands) else return
    match key {
      :back => skip(@whole, -skip_time)
      :forward => skip(@whole, skip_time)
      _ if event.repeat => {}  // A key that's held down is still just one remark.
      :tap(code) => tap(code)
      :play => play_or_pause(@whole)
    }
  }

  <Frame session={session} on.keydown={press(event)}>
    <div class="coding">
      <section class="panel" aria-label="Recording">
        <Stage session={session}/>
        <Transport span={@whole} known_length={session.length()}/>
      </section>
      <section class="panel">
        <hgroup>
          <h2>"Coding as {observer.name}"</h2>
          <p class="muted">"Tap once as each of the trainee’s remarks ends."</p>
        </hgroup>
        <Keypad
          taps={observer.record.taps}
          latest={@latest}
          presses={@presses}
          on.press={tap(value)}
        />
      </section>
    </div>
  </Frame>
}
