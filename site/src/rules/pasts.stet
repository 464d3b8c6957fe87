// The changes that have been made to each observer, by which a merge tells whose copy is later.
import codec
import json
import sha256
import ./history { Change, History, no_history, union }
import ./session { Observer, Session }

// What a merge needs to know of an observer's past. Every copy of them has seen the change that
// added them, which is how they're recognized.
pub data Past {
  taps: History,
  name: History,
  // Renames from elsewhere that lost to the name here. Only a new rename counts as later than them.
  rival_names: List<Change>,
  // Whether they were added by an earlier page, which kept no past.
  is_partial: Bool,
}

pub fn Past.new(first: Change, is_partial: Bool = false) -> Past {
  Past { taps: History(first), name: History(first), rival_names: [], is_partial }
}

pub fn Past.retapped(self, change: Change) -> Past {
  Past { ..copy self, taps: @taps.after(change) }
}

pub fn Past.renamed(self, change: Change) -> Past {
  name = History { seen: union(@name.seen, @rival_names), latest: copy @name.latest }
  Past { ..copy self, name: name.after(change), rival_names: [] }
}

pub const no_past = Past { taps: no_history, name: no_history, rival_names: [], is_partial: true }

// Gives a past to each observer who has none. It starts from their name and taps, so devices that
// have the same old record give it the same past.
pub fn with_pasts(session: Session) -> Session {
  claim identical(result, Session { ..session, observers: result.observers })
  claim result.observers.size == session.observers.size
  claim every i, observer in session.observers {
    result.observers[i].has_past()
      and identical(result.observers[i], Observer { ..observer, past: result.observers[i].past })
      and (not observer.has_past() or identical(result.observers[i], observer))
  }

  observers = List.filled_by(session.observers.size, i => {
    if session.observers[i].has_past() {
      session.observers[i]
    } else {
      Observer { ..session.observers[i], past: first_past(session.observers, i) }
    }
  })

  Session { ..session, observers }
}

fn first_past(observers: [Observer], position: Int) -> Past {
  require 0 <= position < observers.size

  // Only their order tells apart namesakes who have the same taps, or who haven't started.
  Observer { name, record, .. } = observers[position]
  lookalikes = observers[..position].count(other => {
    other.name == name and (record.taps.is_empty() or other.record == record)
  })

  digest = sha256.sha256("{lookalikes} {json.encode(record)} {name}")
  Past(Change(codec.hex(digest[..16])), is_partial: true)
}
