// A session is one role play: who observed it, what they tapped, and what they said about it after.
import json { Json }
import ./decisions { Decision }
import ./history { Change }
import ./matching { Tolerance }
import ./moves { Distance, Move, has_moved_on, moves_after_shift }
import ./names { named_observers }
import ./notes { Note }
import ./pasts { Past, no_past, with_pasts }
import ./places { Gap }
import ./recording { Recording }
import ./taps { Millis, Record }

pub const usual_tolerance = 3000
pub const min_tolerance = 500

pub data Observer {
  key id: Int,
  name: Text,
  record: Record,
  past: Past = no_past,
  gaps: List<Gap> = [],
  moves: List<Move> = [],
}

pub fn Observer.has_past(self) -> Bool { not @past.taps.seen.is_empty() }

// A tap is saved under its observer's id, so two who shared one would overwrite each other's taps.
pub spec fn has_distinct_ids(observers: [Observer]) -> Bool {
  every i in 0..observers.size {
    every earlier in 0..i { observers[earlier].id != observers[i].id }
  }
}

pub data Session {
  key id: Text,
  title: Text,
  created: Moment,
  recording: Recording? = none,
  observers: List<Observer> = [],
  tolerance: Tolerance = usual_tolerance,
  notes: List<Note> = [],
  decisions: List<Decision> = [],
}

pub Session is Json

pub fn Session.observer(self, id: Int) -> read Observer? {
  @observers.first_where(observer => observer.id == id)
}

// Returns the new observer's id.
pub fn Session.add_observer(
  edit self,
  name: Str,
  past: Past,
  record: Record = Record(),
) -> ignorable Int {
  claim every observer in old @observers { observer.id != result }
  claim @observers == old @observers + [Observer { id: result, name, record, past }]
  claim identical(self, Session { ..old self, observers: @observers })

  @admit(Observer { id: 0, name, record, past })
}

// Adds a whole observer, under an id that's free here. Returns that id.
pub fn Session.admit(edit self, arrival: Observer) -> ignorable Int {
  claim every observer in old @observers { observer.id != result }
  claim @observers == old @observers + [Observer { ..arrival, id: result }]
  claim identical(self, Session { ..old self, observers: @observers })

  id = (@observers.map(observer => observer.id).max() else 0) + 1
  @observers.push(Observer { ..arrival, id })
  id
}

// An earlier page's session, as this one uses it. That page may have taken too small a tolerance
// from a file, and any file that was saved with it would now be refused.
pub fn Session.upgraded(self) -> Session {
  Session { ..with_pasts(self), tolerance: max(@tolerance, min_tolerance) }
}

// If the taps have been shifted, `change` has to begin a new sitting.
pub fn Session.set_record(
  edit self,
  id: Int,
  record: Record,
  change: Change,
  gaps: List<Gap> = [],
  shifted_by: Distance = 0,
) {
  // Nobody else's taps change.
  claim @observers == (old @observers).map(it => {
    if it.id == id {
      Observer {
        ..it,
        record,
        gaps,
        moves: moves_after_shift(it, shifted_by),
        past: it.past.retapped(change),
      }
    } else {
      it
    }
  })

  claim every i, before in old @observers {
    if before.id == id { has_moved_on(@observers[i], before, shifted_by, change) }
  }

  claim identical(self, Session { ..old self, observers: @observers })

  for edit observer in @observers {
    if observer.id == id {
      (observer.record, observer.gaps) = (record, gaps)
      observer.moves = moves_after_shift(observer, shifted_by)
      observer.past = observer.past.retapped(change)
    }
  }
}

// Removes an observer who's as named_observers gave them. Another tab may have changed them since,
// or given their id to someone else, and then it returns false.
pub fn Session.remove_observer(edit self, shown: Observer) -> Bool {
  claim result == named_observers(old self).has(shown)

  // No record goes but the one that was shown.
  claim every observer in old @observers {
    @observers.has(observer)
      or (result and observer.id == shown.id and observer.record == shown.record)
  }

  claim @observers.size == old @observers.size - if result { 1 } else { 0 }
  claim identical(self, Session { ..old self, observers: @observers })

  position = named_observers(self).find(shown) else return false
  @observers.remove(position)
  true
}

// Renames the observer who has this id and still has this name.
pub fn Session.rename_observer(edit self, shown: Observer, name: Str, change: Change) {
  claim @observers == (old @observers).map(it => {
    is_renamed = it.id == shown.id and it.name == shown.name and name != it.name
    if is_renamed { Observer { ..it, name, past: it.past.renamed(change) } } else { it }
  })

  claim identical(self, Session { ..old self, observers: @observers })

  for edit observer in @observers {
    if observer.id == shown.id and observer.name == shown.name and name != shown.name {
      (observer.name, observer.past) = (name, observer.past.renamed(change))
    }
  }
}

pub fn Session.has_taps(self) -> Bool {
  @observers.any(observer => not observer.record.taps.is_empty())
}

pub fn Session.last_tap(self) -> Millis {
  @observers.map(observer => observer.record.end()).max() else 0
}

// The recording's length, or the last tap's time if that's later or there's no recording.
pub fn Session.length(self) -> Millis {
  claim every observer in @observers {
    every tap in observer.record.taps { tap.at <= result }
  }

  max(@last_tap(), @recording?.length else 0)
}
