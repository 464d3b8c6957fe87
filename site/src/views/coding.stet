// The screen on which one observer watches and taps.
import ../rules/highlights { Span }
import ../rules/session { Session }
import ../rules/taps { longest_recording }
import ../state/player
import ./stage { Stage }
import ./transport { Transport }

pub view Coding(session: Session) {
  live whole = Span {
    from: 0,
    to: if session.recording is none { longest_recording } else { session.length() },
  }

  task start_at_the_top { player.seek(0) }

  <section class="panel" aria-label="Recording">
    <Stage session={session}/>
    <Transport span={@whole} known_length={session.length()}/>
  </section>
}
