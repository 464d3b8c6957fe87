// Where the page is in the recording, and whether it's playing.
import router
import ../rules/taps { Millis, longest_recording }

pub table Speed | label: Str | percent: Int {
  slow          | "0.75×"    | 75
  normal        | "1×"       | 100
  brisk         | "1.25×"    | 125
  fast          | "1.5×"     | 150
}

// This is for drawing, and may be a moment behind. A tap takes its time from now().
pub var position: Millis = 0
pub var is_playing = false
pub var speed = Speed.normal

var stop_at: Millis = 0

// The time is worked out from where play began, so it stays right in a tab that's in the
// background.
var began_from: Millis = 0
var began_at = Clock.monotonic()

pub fn now() -> Millis {
  if not @is_playing { return @position }
  played = (Clock.monotonic() - @began_at).ms() * @speed.percent / 100
  min(@began_from + played, @stop_at)
}

// Plays on from where it is, and stops at `end`.
pub fn play(end: Millis) {
  seek(now())
  @stop_at = max(end, @position)
  @is_playing = true
}

pub fn pause() {
  @position = now()
  @is_playing = false
}

pub fn seek(to: Int) {
  @position = to.clamp(0, longest_recording)
  @stop_at = max(@stop_at, @position)
  (@began_from, @began_at) = (@position, Clock.monotonic())
}

pub fn set_speed(chosen: Speed) {
  seek(now())
  @speed = chosen
}

task follow {
  run while @is_playing

  loop {
    await sleep(40ms)
    @position = now()
    if @position == @stop_at { pause() }
  }
}

// Nothing plays on after its screen has been left.
task pause_on_leaving {
  restart on router.url

  pause()
}
