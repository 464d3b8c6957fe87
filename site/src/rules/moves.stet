// How far an observer's taps have been shifted since each earlier version of their record.
//
// A decision names the version that it was made for, so this is how it finds its taps again, even
// if it was made on a device that the shift hadn't reached.
import ./history { Change, has_change }
import ./session { Observer }

// It's in milliseconds, and negative for earlier. Only a damaged file comes near the bound.
pub type Distance = Int where -(1 << 48) <= it <= 1 << 48

// Each shift begins a sitting, and so does undoing one. So all of a sitting's versions have moved
// equally far, and one that isn't listed hasn't moved.
pub data Move { sitting: Text, by: Distance }

fn distance_in(moves: [Move], sitting: Str) -> Distance {
  moves.first_where(move => move.sitting == sitting)?.by else 0
}

// How far the taps have moved since the version whose latest changes were these.
pub fn moved_since(observer: Observer, version: [Change]) -> Distance {
  change = version.first_where(it => has_change(observer.past.taps.seen, it)) else return 0
  distance_in(observer.moves, change.sitting)
}

pub fn moves_after_shift(observer: Observer, by: Distance) -> List<Move> {
  if by == 0 { return observer.moves }
  observer.past.taps.seen.map(change => Move {
    sitting: change.sitting,
    by: distance_in(observer.moves, change.sitting) + by,
  })
}
