// Tells from their pasts which of our observers each of a file's is, and whose taps are the later.
// Two copies of one observer are relatives, and have both seen the change that added them.
import ./history { Winner, has_change, later }
import ./session { Observer }

pub spec fn are_related(a: Observer, b: Observer) -> Bool {
  any ours in a.past.taps.seen {
    any theirs in b.past.taps.seen { ours.sitting == theirs.sitting }
  }
}

pub spec fn has_seen(observer: Observer, other: Observer) -> Bool {
  every change in other.past.taps.seen { has_change(observer.past.taps.seen, change) }
}

spec fn has_seen_latest(observer: Observer, other: Observer) -> Bool {
  any change in other.past.taps.latest { has_change(observer.past.taps.seen, change) }
}

// Whether a record is empty, or this copy of it has seen the change that made it.
pub spec fn has_been_replaced(dropped: Observer, kept: Observer) -> Bool {
  dropped.record.taps.is_empty() or has_seen(kept, dropped) or has_seen_latest(kept, dropped)
}

pub spec fn are_only_relatives(ours: [Observer], i: Int, theirs: [Observer], k: Int) -> Bool {
  0 <= i < ours.size
    and 0 <= k < theirs.size
    and every j, observer in ours { are_related(observer, theirs[k]) == (j == i) }
    and every j, arrival in theirs { are_related(ours[i], arrival) == (j == k) }
}

// Whether the taps have changed in this copy alone since the two parted.
pub spec fn is_ahead(observer: Observer, other: Observer) -> Bool {
  has_seen(observer, other) and not has_seen(other, observer) and has_seen_latest(observer, other)
}

pub spec fn needs_one_record(ours: Observer, arrival: Observer) -> Bool {
  has_seen(ours, arrival)
    or is_ahead(arrival, ours)
    or ours.record == arrival.record
    or ours.record.taps.is_empty()
    or arrival.record.taps.is_empty()
}

// One of ours who has already seen every change to this observer's taps, if any has.
pub fn seen_by(ours: [Observer], arrival: Observer) -> Int? {
  claim if result is some(i) { 0 <= i < ours.size and has_seen(ours[i], arrival) }
  claim if result is none {
    every observer in ours { not has_seen(observer, arrival) }
  }

  ours.find_where(observer => observer.past.taps.includes(arrival.past.taps))
}

// Whose taps stand, of two relatives. It's none if both have to be kept.
pub fn taps_winner(ours: Observer, arrival: Observer) -> Winner? {
  claim match result {
    some(:ours) => has_been_replaced(arrival, ours)
    some(:theirs) => has_been_replaced(ours, arrival)
    some(:both) => ours.record == arrival.record
    none => not needs_one_record(ours, arrival)
  }

  claim if has_seen(ours, arrival) { result == :ours }
  claim if is_ahead(arrival, ours) { result == :theirs }

  is_same = ours.record == arrival.record
  if later(ours.past.taps, arrival.past.taps, is_same) is some(winner) { return winner }
  if arrival.record.taps.is_empty() { return :ours }
  if ours.record.taps.is_empty() { :theirs } else { none }
}

// A record that has been seen here before goes only with those who have seen it, so that it can't
// change another.
pub spec fn may_pair(ours: [Observer], i: Int, arrival: Observer) -> Bool {
  0 <= i < ours.size
    and are_related(ours[i], arrival)
    and (has_seen(ours[i], arrival) or every observer in ours { not has_seen(observer, arrival) })
}

// Finds which of our observers each of theirs is, if any. Each of ours is found at most once.
pub fn pair_relatives(ours: [Observer], theirs: [Observer]) -> List<Int?> {
  claim result.size == theirs.size
  claim every k, relative in result {
    if relative is some(i) {
      may_pair(ours, i, theirs[k])
        and every other in 0..result.size { other == k or result[other] != relative }
    }
  }

  // No two who could be paired are both left over.
  claim every k in 0..theirs.size {
    every i in 0..ours.size {
      if may_pair(ours, i, theirs[k]) { result[k] is not none or result.has(some(i)) }
    }
  }

  claim every k in 0..theirs.size {
    every i in 0..ours.size {
      if are_only_relatives(ours, i, theirs, k) { result[k] == i }
    }
  }

  // A record that was kept twice has two relatives, so the closest pairs choose first.
  pairs = possible_pairs(ours, theirs).sorted_by(((k, i)) => remoteness(ours[i], theirs[k]))
  var found: List<Int?> = List.filled(theirs.size, none)
  for n, (k, i) in pairs {
    invariant every (a, b) in pairs[..n] { found[a] is not none or found.has(some(b)) }

    if found[k] is none and not found.has(some(i)) { found[k] = i }
  }

  found
}

// The positions in `theirs` and `ours` of each two who may be paired.
fn possible_pairs(ours: [Observer], theirs: [Observer]) -> List<(Int, Int)> {
  claim every (k, i) in result { 0 <= k < theirs.size and may_pair(ours, i, theirs[k]) }
  claim every k in 0..theirs.size {
    every i in 0..ours.size {
      if may_pair(ours, i, theirs[k]) { result.has((k, i)) }
    }
  }

  var pairs = List<(Int, Int)>()
  for k, arrival in theirs {
    is_news = seen_by(ours, arrival) is none
    for i, observer in ours {
      (here, there) = (observer.past.taps, arrival.past.taps)
      if here.is_related(there) and (is_news or here.includes(there)) { pairs.push((k, i)) }
    }
  }

  pairs
}

// How far apart two relatives are. Each field counts only if those before it are tied.
data Remoteness {
  // The closest relative is one that came from the other.
  is_side_branch: Bool,
  // Next is the one that parted from it last, so more shared changes have to sort first.
  minus_shared_changes: Int,
  must_be_kept_apart: Bool,
  unseen_renames: Int,
  // Last is the one that has moved on least.
  our_changes: Int,
}

Remoteness is Ordered

fn remoteness(ours: Observer, arrival: Observer) -> Remoteness {
  (here, there) = (ours.past.taps, arrival.past.taps)
  Remoteness {
    is_side_branch: not (here.follows(there) or there.follows(here)),
    minus_shared_changes: -here.overlap(there),
    must_be_kept_apart: taps_winner(ours, arrival) is none,
    unseen_renames: arrival.past.name.seen.count(it => not has_change(ours.past.name.seen, it)),
    our_changes: here.overlap(here),
  }
}

pub fn nearest_relative(ours: [Observer], arrival: Observer) -> Int? {
  possible_pairs(ours, [arrival]).map(((_, i)) => i).min_by(i => remoteness(ours[i], arrival))
}
