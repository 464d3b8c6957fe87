// Tells which of two copies of a value is the later one, without asking any clock.
import codec

// A sitting is a row of changes to one copy, each made straight after the last, and has a random
// id. `count` is this change's place in the row, so whoever has seen it has seen the ones before
// it.
pub data Change { sitting: Text, count: u32 }

pub fn Change.new(sitting: Str) -> Change { Change { sitting, count: 1 } }

pub fn random_id() -> Text { codec.hex(Random.bytes(16)) }

pub fn Change.random() -> Change { Change(random_id()) }

pub fn has_change(changes: [Change], change: Change) -> Bool {
  changes.any(it => it.sitting == change.sitting and it.count >= change.count)
}

// The changes that are in either list. Each sitting needs only its last one.
pub fn union(ours: [Change], theirs: [Change]) -> List<Change> {
  claim every change: Change {
    has_change(result, change) == (has_change(ours, change) or has_change(theirs, change))
  }

  news = theirs.filter(change => not has_change(ours, change))
  ours.filter(change => not has_change(news, change)) + news
}

// `seen` has every change that this copy has taken into account, and `latest` has the one that gave
// it its value. There are several of those if copies came to the same value apart, or if a note has
// lines from each.
pub data History { seen: List<Change>, latest: List<Change> }

pub const no_history = History { seen: [], latest: [] }

pub fn History.new(first: Change) -> History { History { seen: [first], latest: [first] } }

pub fn History.after(self, change: Change) -> History {
  claim result.latest == [change] and has_change(result.seen, change)
  claim every earlier in @seen { has_change(result.seen, earlier) }

  History { seen: union(@seen, [change]), latest: [change] }
}

// An editor's sitting goes on only if its `last` change is still the latest. Otherwise the next one
// would pass for a correction of changes that this copy may never have had.
pub fn History.next_change(self, last: Change?, fresh: Change) -> Change {
  if last is some(change) and @latest == [change] {
    Change { ..change, count: change.count + 1 }
  } else {
    fresh
  }
}

// Whether the two are copies of one value. Any two copies have seen the change that began it.
pub fn History.is_related(self, other: History) -> Bool {
  @seen.any(ours => other.seen.any(theirs => ours.sitting == theirs.sitting))
}

// Whether the other has no change that's news to this one.
pub fn History.includes(self, other: History) -> Bool {
  other.seen.all(change => has_change(@seen, change))
}

// Whether this one has had the other's value, or has taken it into account.
pub fn History.follows(self, other: History) -> Bool {
  other.latest.any(change => has_change(@seen, change))
}

// Whether this one's value is the later. If neither replaces the other, they were changed apart.
pub fn History.replaces(self, other: History) -> Bool {
  @follows(other) and (not other.follows(self) or (@includes(other) and not other.includes(self)))
}

// How many changes both have seen.
pub fn History.overlap(self, other: History) -> Int {
  @seen.sum(ours => {
    Int(min(ours.count, other.seen.first_where(it => it.sitting == ours.sitting)?.count else 0))
  })
}

// Which copy's value stands. It's both if they came to the same value apart, or if a note keeps the
// lines of each.
pub type Winner = ours | theirs | both

// It's none if the two were changed apart, and differ.
pub fn later(ours: History, theirs: History, is_same_value: Bool) -> Winner? {
  if ours.includes(theirs) or ours.replaces(theirs) { return :ours }
  if theirs.replaces(ours) { return :theirs }
  if is_same_value { :both } else { none }
}

pub fn History.joined(self, theirs: History, winner: Winner) -> History {
  latest = match winner {
    :ours => @latest
    :theirs => theirs.latest
    :both => union(@latest, theirs.latest)
  }

  History { seen: union(@seen, theirs.seen), latest }
}
