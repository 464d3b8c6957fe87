// Where the page is in the recording, and whether it's playing. The time comes from the video while
// there's one on the page, and from the clock otherwise.
import browser
import router
import ../rules/recording { Stretch }
import ../rules/taps { Millis, longest_recording }

pub table Speed | label: Str | percent: Int {
  slow          | "0.75×"    | 75
  normal        | "1×"       | 100
  brisk         | "1.25×"    | 125
  fast          | "1.5×"     | 150
}

// A video may land this many milliseconds off the place that was asked for.
const landing_error = 100

// This is for drawing, and may be a moment behind. A tap takes its time from now().
pub var position: Millis = 0
pub var is_playing = false
pub var speed = Speed.normal

var start_at: Millis = 0
var stop_at: Millis = 0
var attached: HTMLMediaElement? = none

// The time is worked out from where play began, so it stays right in a tab that's in the
// background.
var began_from: Millis = 0
var began_at = Clock.monotonic()

// Gives a video that has just appeared its file, and makes it take over from wherever the page had
// got to.
pub fn attach(element: HTMLMediaElement, address: ObjectUrl) {
  element.src = address
  @attached = element
  seek(@position)
  if @is_playing { start(element) }
}

fn media() -> HTMLMediaElement? {
  element = try @attached
  if element.is_connected { element } else { none }
}

pub fn now() -> Millis {
  if not @is_playing { return @position }
  if media() is some(element) {
    return (element.current_time * 1000.0).to_int_clamped(0, @stop_at)
  }

  played = (Clock.monotonic() - @began_at).ms() * @speed.percent / 100
  min(@began_from + played, @stop_at)
}

// Plays on from where it is, if that's inside the stretch, or else from the stretch's start.
pub fn play(stretch: Stretch) {
  span = stretch.span
  restart_clock(now())

  // A video that has ended would start again from its very top.
  if not span.from <= @position < span.to or media()?.ended == true { seek(span.from) }
  @start_at = span.from
  @stop_at = stretch.stop_at(media() is not none)
  @is_playing = true
  if media() is some(element) { start(element) }
}

action start(element: HTMLMediaElement) {
  overlap if running

  element.playback_rate = F64(@speed.percent) / 100.0

  // A video that won't start stays paused, which `follow` notices.
  await element.play() catch _ {}
}

pub fn pause() {
  @position = now()
  @is_playing = false
  if media() is some(element) { element.pause() }
}

pub fn rewind_if_ended() {
  if media()?.ended == true { seek(0) }
}

pub fn seek(to: Int) {
  restart_clock(to.clamp(0, longest_recording))
  @stop_at = max(@stop_at, @position)
  if media() is some(element) { element.current_time = F64(@position) / 1000.0 }
}

// The browser's own controls can move a video too. While it plays, `follow` notices that.
pub fn catch_up() {
  element = media() else return
  reached = (element.current_time * 1000.0).to_int_clamped(0, longest_recording)

  // A video may also end before the place that was asked for.
  is_where_asked =
    (reached - @position).abs() < landing_error or (element.ended and reached < @position)
  if not @is_playing and not is_where_asked { restart_clock(reached) }
}

// Those controls can also move it back out of the span that's playing.
pub fn stop_if_too_early() {
  if @is_playing and now() < @start_at - landing_error { pause() }
}

pub fn set_speed(chosen: Speed) {
  restart_clock(now())
  @speed = chosen
  if media() is some(element) { element.playback_rate = F64(chosen.percent) / 100.0 }
}

fn restart_clock(from: Millis) {
  @position = from
  (@began_from, @began_at) = (from, Clock.monotonic())
}

task follow {
  run while @is_playing

  loop {
    await sleep(40ms)
    @position = now()

    // A video also pauses by itself, at its end or for a button on a headset.
    if @position == @stop_at or media()?.paused == true { pause() }
  }
}

// Nothing plays on after its screen has been left.
task pause_on_leaving {
  restart on router.url

  pause()
}
