// The controls for playing a stretch of the recording.
import icons { Icon }
import ../rules/highlights { Span }
import ../rules/recording { Stretch }
import ../rules/taps { longest_recording }
import ../rules/wording { clock }
import ../state/player { Speed }

pub const skip_time = 5000

pub fn play_or_pause(stretch: Stretch) {
  if player.is_playing { player.pause() } else { player.play(stretch) }
}

pub fn skip(span: Span, by: Int) { player.seek((player.now() + by).clamp(span.from, span.to)) }

const ten_minutes = 600_000

// A span that runs to longest_recording has no known end. Its slider covers `known_length`, and
// grows ten minutes at a time. It never shrinks, since that would move it under the pointer.
pub view Transport(stretch: Stretch, known_length: Int = 0, takes_focus: Bool = false) {
  var furthest = 1

  live span = stretch.span
  live is_endless = @span.to == longest_recording
  live end = if @is_endless {
    max(@furthest, known_length).ceil_div(ten_minutes) * ten_minutes
  } else {
    @span.to
  }

  task note_furthest {
    restart on player.position

    @furthest = max(@furthest, player.position)
  }

  // The recording that's opened may be shorter than the clock had run, or longer than one that
  // ended before the span.
  task stay_inside {
    restart on @span.to

    if player.position > @span.to { player.seek(@span.to) }
    if player.position < @span.from { player.seek(@span.from) }
  }

  <div class="transport">
    <button class="primary play" autofocus={takes_focus} on.click={play_or_pause(stretch)}>
      if player.is_playing {
        <Icon name={icons.pause}/> "Pause"
      } else {
        <Icon name={icons.play}/> "Play"
      }
    </button>
    <button class="ghost icon" aria-label="Back 5 seconds" on.click={skip(@span, -skip_time)}>
      <Icon name={icons.rotate_ccw}/>
    </button>
    <button class="ghost icon" aria-label="Forward 5 seconds" on.click={skip(@span, skip_time)}>
      <Icon name={icons.rotate_cw}/>
    </button>
    <input
      type="range"
      aria-label="Position"
      aria-valuetext={clock(player.position)}
      min={@span.from / 1000}
      max={@end.ceil_div(1000)}
      value={Int(player.position) / 1000}
      on.input={player.seek((value * 1000).clamp(@span.from, @span.to))}
    />
    <span class="clock" role="timer">{clock(player.position)}</span>
    if not @is_endless { <span class="muted total">"/ {clock(@span.to)}"</span> }
    // This is a button, since a select would keep the keypad's keys for itself.
    <button class="ghost speed" aria-label="Speed: {player.speed.label}" on.click={next_speed()}>
      {player.speed.label}
    </button>
  </div>
}

fn next_speed() {
  player.set_speed(Speed.all[(Int(player.speed) + 1) % Speed.all.size])
}
