// Tells apart an observer's taps at one instant, even those that have the same label.
import ./taps { Millis, Tap }

part proofs/places

// The place that a deleted tap had. It's left empty, so that no later tap at that instant moves up
// into it, and takes over what was decided about the one that has gone.
pub data Gap { at: Millis, place: Size }

spec fn is_first_free(found: [Size], taps: [Tap], gaps: [Gap], i: Int) -> Bool {
  start = if i > 0 and taps[i - 1].at == taps[i].at { found[i - 1] + 1 } else { 0 }
  start <= found[i]
    and not gaps.has(Gap { at: taps[i].at, place: found[i] })
    and every place: Size {
      not (start <= place < found[i]) or gaps.has(Gap { at: taps[i].at, place })
    }
}

// Each tap's place among the taps at its instant, counting from 0 and skipping the gaps.
pub fn places(taps: [Tap], gaps: [Gap]) -> List<Size> {
  claim result.size == taps.size
  claim every i in 1..taps.size { taps[i - 1].at != taps[i].at or result[i - 1] < result[i] }

  // It's the first place that's free.
  claim every i in 0..taps.size { is_first_free(result, taps, gaps, i) }

  empty = Set.of(gaps)
  var found = List<Size>()
  for i, tap in taps {
    var place: Size = if i > 0 and taps[i - 1].at == tap.at { found[i - 1] + 1 } else { 0 }
    while empty.has(Gap { at: tap.at, place }) { place += 1 }
    found.push(place)
  }

  found
}

// The gap that deleting this tap leaves. The last tap at an instant needs none.
pub fn gap_left_by(taps: [Tap], gaps: [Gap], position: Int) -> Gap? {
  require 0 <= position < taps.size

  at = taps[position].at
  if taps.get(position + 1)?.at == at {
    Gap { at, place: places(taps, gaps)[position] }
  } else {
    none
  }
}

// The gaps of a record that has been shifted. One that falls outside the 24 hours has no taps left
// at its instant, so there's no place for it to keep.
pub fn shifted_gaps(gaps: [Gap], by: Int) -> List<Gap> {
  gaps.filter_map(gap => Gap { ..gap, at: try Millis.of(gap.at + by) })
}

// A shift leaves every tap in its place.
pub proof fn shifts_keep_places(before: [Tap], after: [Tap], gaps: [Gap], by: Int) {
  require after.size == before.size and every i, tap in before { after[i].at == tap.at + by }
  claim if places(before, gaps) returns was
      and shifted_gaps(gaps, by) returns moved
      and places(after, moved) returns now {
    now == was
  }

  if places(before, gaps) returns was
      and shifted_gaps(gaps, by) returns moved
      and places(after, moved) returns now {
    same_places(before, after, gaps, moved, was, now, before.size)
  }
}
