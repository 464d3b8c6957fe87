// The rules about a session's recording: how long a file is, whether it's the session's, and what
// of it is played. state/recordings.stet applies them to the files that are open.
import ./highlights { Span }
import ./session { Session }
import ./taps { Millis, longest_recording }

// The recording itself is never kept. This is enough to ask for it again, and to notice another.
// Some files, such as those that a browser records, don't say how long they are. `size` is in
// bytes, and an earlier page didn't keep it.
pub data Recording { name: Text, length: Millis?, size: Int? = none }

// A length may differ this much from one browser to another.
const length_error = 2000

fn Recording.is_same_file(self, other: Recording) -> Bool {
  @size is not none and @size == other.size
}

// Takes the length that this very file has been found to have, if the browser gave none or guessed
// too low.
fn Recording.corrected_by(self, known: Recording?) -> Recording {
  // No file is given another's length.
  claim result == self
    or (known?.size == @size and result == Recording { ..self, length: known?.length })

  other = known else return self
  found = other.length else return self
  is_too_low = @length.map(guess => guess + length_error < found) else true
  if @is_same_file(other) and is_too_low { Recording { ..self, length: found } } else { self }
}

// Whether this file could be the one that the taps were made for. Copies get renamed, so its name
// counts only if a length is missing.
pub fn Recording.fits(self, session: Session) -> Bool {
  // With no earlier file to go by, it fits just if it reaches to within ten seconds of every tap.
  claim if session.recording is none and @length is some(length) {
    result == every observer in session.observers {
      every tap in observer.record.taps { tap.at <= length + 10_000 }
    }
  }

  // The session's own file always fits, whatever length the browser gives it.
  claim if @size is not none and session.recording?.size == @size { result }

  if not session.has_taps() { return true }

  // A clock runs on after its recording, so the last tap may be a little past the end.
  known =
    session.recording else return session.length() <= (@length else longest_recording) + 10_000
  if known.is_same_file(self) { return true }
  (some(expected), some(found)) = (known.length, @length) else return known.name == @name
  (found - expected).abs() <= length_error
}

// Whether this is the session's own file, and has proved longer than the session knows. A guess
// grows many times a second, so only a new second counts.
pub fn Recording.has_outgrown(self, session: Session) -> Bool {
  known = session.recording else return false
  known.is_same_file(self) and (@length else 0) / 1000 > (known.length else 0) / 1000
}

// Some files give their length only once they've been played. Until then, the length that any taps
// were made for isn't forgotten.
pub fn set_recording(edit session: Session, recording: Recording) {
  is_known = session.recording?.name == recording.name and session.has_taps()
  if recording.length is none and is_known { return }
  session.recording = recording
}

// Ours stands, of two copies of a session, though the other may know its length better.
pub fn merged_recording(ours: Recording?, theirs: Recording?) -> Recording? {
  (ours else theirs)?.corrected_by(theirs)
}

// What's known of a file while it's open. It may not be the session's recording.
pub type OpenFile {
  // This has the first length that the browser gave it. That may be a guess which grows as the file
  // plays, so `longest` has the greatest so far.
  pub readonly first: Recording,
  longest: Millis = 0,
  // These are the recording and the time to go back to if it's refused.
  fallback: Recording?,
  opened_at: Millis,
}

pub fn OpenFile.new(name: Str, size: Int, session: Session, opened_at: Millis) -> OpenFile {
  OpenFile { first: Recording { name, length: none, size }, fallback: session.recording, opened_at }
}

// Some files give their length only once they've been played, so one that's known isn't forgotten.
pub fn OpenFile.note_length(edit self, length: Millis) {
  if @first.length is none { @first.length = length }
  @longest = max(@longest, length)
}

// The file with its own length, as far as that's known.
pub fn OpenFile.measured(self, session: Session) -> Recording {
  known = @first.corrected_by(session.recording)
  Recording { ..known, length: known.length.map(length => max(length, @longest)) }
}

// A tap is made for the session's recording, which then stays even if this file breaks off.
pub fn OpenFile.note_tap(edit self, recording: Recording?) { @fallback = recording }

// A file that's refused may have given its length first, and so have become the session's.
pub fn OpenFile.give_back_recording(self, edit session: Session) {
  if session.recording?.is_same_file(@first) == true { session.recording = @fallback }
}

// It may also have pulled the clock back to its own end. If so, this is where the clock was.
pub fn OpenFile.time_to_give_back(self) -> Millis? {
  end = try @first.length
  if end < @opened_at { @opened_at } else { none }
}

// What the player is given. A clip stops at its span's end. The whole recording does too by the
// clock, but a file plays on to its own end, which may be later than the browser says.
pub data Stretch { span: Span, is_clip: Bool }

pub fn Stretch.stop_at(self, has_file: Bool) -> Millis {
  if has_file and not @is_clip { longest_recording } else { @span.to }
}

// All that can be played of a recording. Without its length, there's no telling where that ends.
fn whole(session: Session, length: Millis?) -> Span {
  // None of the file is left out, whatever recording the session had.
  claim result.from == 0 and result.to >= (length else longest_recording)

  Span { from: 0, to: max(session.last_tap(), length else longest_recording) }
}

// What an observer codes, which goes by the file that's open, if there is one.
pub fn stretch_to_code(session: Session, open: OpenFile?) -> Stretch {
  length = if open is some(file) {
    file.measured(session).length
  } else {
    session.recording?.length
  }

  Stretch { span: whole(session, length), is_clip: false }
}

// What to play for a moment, which doesn't run past the end.
pub fn clip_of(session: Session, moment: Span) -> Span {
  // None of the moment's taps is cut off, even one that's later than the recording's length.
  claim every observer in session.observers {
    every tap in observer.record.taps {
      if moment.covers(tap) { result.covers(tap) }
    }
  }

  spec last = whole(session, session.recording?.length).to
  claim result.to <= last
  claim if moment.to <= last {
    result.from == max(0, moment.from - 12_000) and result.to == min(moment.to + 1500, last)
  }

  (clip, end) = (moment.clip(), whole(session, session.recording?.length).to)
  Span { from: min(clip.from, end), to: min(clip.to, end) }
}

// Whether a browser that first gave this length can start the file at `time`. It finds a place by
// its guess, so if the file has been `found` to be longer, it lands elsewhere and doesn't know it.
fn Recording.can_start_at(self, time: Millis, found: Millis?) -> Bool {
  (some(guess), some(length)) = (@length, found) else return true
  time == 0 or (time < guess and length <= guess + length_error)
}

pub type Playable = part(Stretch) | past_the_end | out_of_reach

// What can be played of a clip, from the file that's open or else by the clock.
pub fn playable(clip: Span, session: Session, open: OpenFile?) -> Playable {
  length = open?.measured(session).length
  span = clip.part_within(length) else return :past_the_end
  can_start = open?.first.can_start_at(clip.from, length) else true
  if can_start { :part(Stretch { span, is_clip: true }) } else { :out_of_reach }
}
