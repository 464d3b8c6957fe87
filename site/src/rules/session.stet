// A session is one role play: who observed it, what they tapped, and what they said about it after.
import json { Json }
import ./decisions { Decision }
import ./highlights { Span }
import ./history { Change }
import ./matching { Tolerance }
import ./moves { Distance, Move, has_moved_on, moves_after_shift }
import ./names { named_observers }
import ./notes { Note }
import ./pasts { Past, no_past, with_pasts }
import ./places { Gap }
import ./taps { Millis, Record, longest_recording }

pub const usual_tolerance = 3000
pub const min_tolerance = 500

pub data Observer {
  key id: Int,
  name: Text,
  record: Record,
  past: Past = no_past,
  gaps: List<Gap> = [],
  moves: List<Move> = [],
}

pub fn Observer.has_past(self) -> Bool { not @past.taps.seen.is_empty() }

// A tap is saved under its observer's id, so two who shared one would overwrite each other's taps.
pub spec fn has_distinct_ids(observers: [Observer]) -> Bool {
  every i in 0..observers.size {
    every earlier in 0..i { observers[earlier].id != observers[i].id }
  }
}

// The recording itself is never kept. This is enough to ask for it again, and to notice another.
// Some files, such as those that a browser records, don't say how long they are. `size` is in
// bytes, and an earlier page didn't keep it.
pub data Recording { name: Text, length: Millis?, size: Int? = none }

// A length may differ this much from one browser to another.
const length_error = 2000

pub fn Recording.is_same_file(self, other: Recording) -> Bool {
  @size is not none and @size == other.size
}

// Takes the length that this very file has been found to have, if the browser gave none or guessed
// too low.
pub fn Recording.corrected_by(self, known: Recording?) -> Recording {
  // No file is given another's length.
  claim result == self
    or (known?.size == @size and result == Recording { ..self, length: known?.length })

  other = known else return self
  found = other.length else return self
  is_too_low = @length.map(guess => guess + length_error < found) else true
  if @is_same_file(other) and is_too_low { Recording { ..self, length: found } } else { self }
}

// Whether a browser that first gave this length can start the file at `time`. It finds a place by
// its guess, so if the file has been `found` to be longer, it lands elsewhere and doesn't know it.
pub fn Recording.can_start_at(self, time: Millis, found: Millis?) -> Bool {
  (some(guess), some(length)) = (@length, found) else return true
  time == 0 or (time < guess and length <= guess + length_error)
}

pub data Session {
  key id: Text,
  title: Text,
  created: Moment,
  recording: Recording? = none,
  observers: List<Observer> = [],
  tolerance: Tolerance = usual_tolerance,
  notes: List<Note> = [],
  decisions: List<Decision> = [],
}

pub Session is Json

pub fn Session.observer(self, id: Int) -> read Observer? {
  @observers.first_where(observer => observer.id == id)
}

// Returns the new observer's id.
pub fn Session.add_observer(
  edit self,
  name: Str,
  past: Past,
  record: Record = Record(),
) -> ignorable Int {
  claim every observer in old @observers { observer.id != result }
  claim @observers == old @observers + [Observer { id: result, name, record, past }]
  claim identical(self, Session { ..old self, observers: @observers })

  @admit(Observer { id: 0, name, record, past })
}

// Adds a whole observer, under an id that's free here. Returns that id.
pub fn Session.admit(edit self, arrival: Observer) -> ignorable Int {
  claim every observer in old @observers { observer.id != result }
  claim @observers == old @observers + [Observer { ..arrival, id: result }]
  claim identical(self, Session { ..old self, observers: @observers })

  id = (@observers.map(observer => observer.id).max() else 0) + 1
  @observers.push(Observer { ..arrival, id })
  id
}

// An earlier page's session, as this one uses it. That page may have taken too small a tolerance
// from a file, and any file that was saved with it would now be refused.
pub fn Session.upgraded(self) -> Session {
  Session { ..with_pasts(self), tolerance: max(@tolerance, min_tolerance) }
}

// If the taps have been shifted, `change` has to begin a new sitting.
pub fn Session.set_record(
  edit self,
  id: Int,
  record: Record,
  change: Change,
  gaps: List<Gap> = [],
  shifted_by: Distance = 0,
) {
  // Nobody else's taps change.
  claim @observers == (old @observers).map(it => {
    if it.id == id {
      Observer {
        ..it,
        record,
        gaps,
        moves: moves_after_shift(it, shifted_by),
        past: it.past.retapped(change),
      }
    } else {
      it
    }
  })

  claim every i, before in old @observers {
    if before.id == id { has_moved_on(@observers[i], before, shifted_by, change) }
  }

  claim identical(self, Session { ..old self, observers: @observers })

  for edit observer in @observers {
    if observer.id == id {
      (observer.record, observer.gaps) = (record, gaps)
      observer.moves = moves_after_shift(observer, shifted_by)
      observer.past = observer.past.retapped(change)
    }
  }
}

// Removes an observer who's as named_observers gave them. Another tab may have changed them since,
// or given their id to someone else, and then it returns false.
pub fn Session.remove_observer(edit self, shown: Observer) -> Bool {
  claim result == named_observers(old self).has(shown)

  // No record goes but the one that was shown.
  claim every observer in old @observers {
    @observers.has(observer)
      or (result and observer.id == shown.id and observer.record == shown.record)
  }

  claim @observers.size == old @observers.size - if result { 1 } else { 0 }
  claim identical(self, Session { ..old self, observers: @observers })

  position = named_observers(self).find(shown) else return false
  @observers.remove(position)
  true
}

// Renames the observer who has this id and still has this name.
pub fn Session.rename_observer(edit self, shown: Observer, name: Str, change: Change) {
  claim @observers == (old @observers).map(it => {
    is_renamed = it.id == shown.id and it.name == shown.name and name != it.name
    if is_renamed { Observer { ..it, name, past: it.past.renamed(change) } } else { it }
  })

  claim identical(self, Session { ..old self, observers: @observers })

  for edit observer in @observers {
    if observer.id == shown.id and observer.name == shown.name and name != shown.name {
      (observer.name, observer.past) = (name, observer.past.renamed(change))
    }
  }
}

fn Session.has_taps(self) -> Bool {
  @observers.any(observer => not observer.record.taps.is_empty())
}

fn Session.last_tap(self) -> Millis {
  @observers.map(observer => observer.record.end()).max() else 0
}

// The recording's length, or the last tap's time if that's later or there's no recording.
pub fn Session.length(self) -> Millis {
  claim every observer in @observers {
    every tap in observer.record.taps { tap.at <= result }
  }

  max(@last_tap(), @recording?.length else 0)
}

// Whether a file could be the one that the taps were made for. Copies get renamed, so its name
// counts only if a length is missing.
pub fn Session.fits(self, recording: Recording) -> Bool {
  // With no earlier file to go by, it fits just if it reaches to within ten seconds of every tap.
  claim if @recording is none and recording.length is some(length) {
    result == every observer in @observers {
      every tap in observer.record.taps { tap.at <= length + 10_000 }
    }
  }

  // The session's own file always fits, whatever length the browser gives it.
  claim if recording.size is not none and @recording?.size == recording.size { result }

  if not @has_taps() { return true }

  // A clock runs on after its recording, so the last tap may be a little past the end.
  known = @recording else return @length() <= (recording.length else longest_recording) + 10_000
  if known.is_same_file(recording) { return true }
  (some(expected), some(found)) =
    (known.length, recording.length) else return known.name == recording.name
  (found - expected).abs() <= length_error
}

// Some files give their length only once they've been played. Until then, the length that any taps
// were made for isn't forgotten.
pub fn Session.set_recording(edit self, recording: Recording) {
  if recording.length is none and @recording?.name == recording.name and @has_taps() { return }
  @recording = recording
}

// All that can be played. Without a recording's length, there's no telling where that ends.
pub fn Session.whole(self) -> Span { @whole_with(@recording?.length) }

// The same for a file that's open, which may not be the session's recording.
pub fn Session.whole_with(self, length: Millis?) -> Span {
  // None of the file is left out, whatever recording the session had.
  claim result.from == 0 and result.to >= (length else longest_recording)

  Span { from: 0, to: max(@last_tap(), length else longest_recording) }
}

// What to play for a moment, which doesn't run past the end.
pub fn Session.clip(self, moment: Span) -> Span {
  // None of the moment's taps is cut off, even one that's later than the recording's length.
  claim every observer in @observers {
    every tap in observer.record.taps {
      if moment.covers(tap) { result.covers(tap) }
    }
  }

  claim result.to <= @whole().to
  claim if moment.to <= @whole().to {
    result.from == max(0, moment.from - 12_000) and result.to == min(moment.to + 1500, @whole().to)
  }

  (clip, end) = (moment.clip(), @whole().to)
  Span { from: min(clip.from, end), to: min(clip.to, end) }
}
