// How far an observer's taps have been shifted since each earlier version of their record.
//
// A decision names the version that it was made for, so this is how it finds its taps again, even
// if it was made on a device that the shift hadn't reached.
import ./history { Change, has_change, union }
import ./session { Observer }

// It's in milliseconds, and negative for earlier. Only a damaged file comes near the bound.
pub type Distance = Int where -(1 << 48) <= it <= 1 << 48

// Each shift begins a sitting, and so does undoing one. So all of a sitting's versions have moved
// equally far, and one that isn't listed hasn't moved.
pub data Move { sitting: Text, by: Distance }

fn distance_in(moves: [Move], sitting: Str) -> Distance {
  moves.first_where(move => move.sitting == sitting)?.by else 0
}

// How far the taps have moved since the version whose latest changes were these.
pub fn moved_since(observer: Observer, version: [Change]) -> Distance {
  change = version.first_where(it => has_change(observer.past.taps.seen, it)) else return 0
  distance_in(observer.moves, change.sitting)
}

// Whether `after` has the versions of `before`, each of them `by` further off, and no others but
// those of this change's sitting.
pub spec fn has_moved_on(after: Observer, before: Observer, by: Distance, change: Change) -> Bool {
  every earlier: Change {
    if has_change(before.past.taps.seen, earlier) {
      has_change(after.past.taps.seen, earlier)
        and distance_in(after.moves, earlier.sitting)
          == distance_in(before.moves, earlier.sitting) + by
    } else {
      earlier.sitting == change.sitting or not has_change(after.past.taps.seen, earlier)
    }
  }
}

pub fn moves_after_shift(observer: Observer, by: Distance) -> List<Move> {
  if by == 0 { return observer.moves }
  observer.past.taps.seen.map(change => Move {
    sitting: change.sitting,
    by: distance_in(observer.moves, change.sitting) + by,
  })
}

// How much later one copy's taps have been put than the other's, since a version that both know.
// It's 0 for two different observers.
pub fn lead_over(one: Observer, other: Observer) -> Int {
  shared = (other.past.taps.latest + other.past.taps.seen).first_where(
    change => one.past.taps.seen.any(it => it.sitting == change.sitting)
  ) else return 0
  distance_in(one.moves, shared.sitting) - distance_in(other.moves, shared.sitting)
}

// The moves of a merged record, which has the taps of `kept` and the versions of both copies.
pub fn merged_moves(kept: Observer, dropped: Observer) -> List<Move> {
  if kept.past.taps.includes(dropped.past.taps) { return kept.moves }

  // Two copies that have the same taps are in step, however they got there. Empty ones needn't be.
  is_same = kept.record == dropped.record and not kept.record.taps.is_empty()
  lead = if is_same { 0 } else { lead_over(kept, dropped) }
  moves = union(kept.past.taps.seen, dropped.past.taps.seen).map(change => {
    here = distance_in(kept.moves, change.sitting)
    there = distance_in(dropped.moves, change.sitting) + lead
    by = if not has_change(kept.past.taps.seen, change) {
      there
    } else if is_same and has_change(dropped.past.taps.seen, change) {
      // These differ if taps were shifted in one copy and made again in the other. Either device
      // has to come to the same answer, so the longer way stands.
      if (there.abs(), there) > (here.abs(), here) { there } else { here }
    } else {
      here
    }

    Move { sitting: change.sitting, by }
  })

  moves.filter(move => move.by != 0)
}
