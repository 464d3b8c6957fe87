// Tells which of two copies of a value is the later one, without asking any clock.

// A sitting is a row of changes to one copy, each made straight after the last, and has a random
// id. `count` is this change's place in the row, so whoever has seen it has seen the ones before
// it.
pub data Change { sitting: Text, count: u32 }

pub fn Change.new(sitting: Str) -> Change { Change { sitting, count: 1 } }

pub fn has_change(changes: [Change], change: Change) -> Bool {
  changes.any(it => it.sitting == change.sitting and it.count >= change.count)
}

// The changes that are in either list. Each sitting needs only its last one.
pub fn union(ours: [Change], theirs: [Change]) -> List<Change> {
  claim every change: Change {
    has_change(result, change) == (has_change(ours, change) or has_change(theirs, change))
  }

  news = theirs.filter(change => not has_change(ours, change))
  ours.filter(change => not has_change(news, change)) + news
}

// `seen` has every change that this copy has taken into account, and `latest` has the one that gave
// it its value. There are several of those if copies came to the same value apart.
pub data History { seen: List<Change>, latest: List<Change> }

pub fn History.new(first: Change) -> History { History { seen: [first], latest: [first] } }

pub fn History.after(self, change: Change) -> History {
  History { seen: union(@seen, [change]), latest: [change] }
}

// An editor's sitting goes on only if its `last` change is still the latest. Otherwise the next one
// would pass for a correction of changes that this copy may never have had.
pub fn History.next_change(self, last: Change?, new_id: Str) -> Change {
  if last is some(change) and @latest == [change] {
    Change { ..change, count: change.count + 1 }
  } else {
    Change(new_id)
  }
}
