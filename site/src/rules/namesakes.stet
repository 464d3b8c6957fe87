// The older way to merge, by names and taps. It's only for observers whom an earlier page added,
// where no past can show who is who. A record then gives way only to one that carries on from it.
import ./history { Winner }
import ./names { number_of }
import ./session { Observer }

// Whether `whole` has this observer's name and begins with all of their taps.
fn is_kept_in(part: Observer, whole: Observer) -> Bool {
  taps = part.record.taps
  part.name == whole.name
    and taps.size <= whole.record.taps.size
    and whole.record.taps[..taps.size] == taps
}

// This says the same as is_kept_in, but apart from it, so that one slip can't change both.
pub spec fn survives(before: Observer, after: Observer) -> Bool {
  after.name == before.name and before.record.taps.is_prefix_of(after.record.taps)
}

// A record that hasn't been started could become anyone's, so it waits for the observer who has the
// same number too, as in "Ann (2)".
fn could_be_same(ours: Observer, arrival: Observer, has_same_number: Bool) -> Bool {
  is_kept_in(arrival, ours)
    or (is_kept_in(ours, arrival) and (has_same_number or not ours.record.taps.is_empty()))
}

// Pairs those of `theirs` who are `waiting` with those of `ours` who are `candidates`. Both of
// those list positions. Each of ours is found at most once.
pub fn pair_namesakes(
  ours: [Observer],
  theirs: [Observer],
  candidates: [Int],
  waiting: [Int],
) -> List<Int?> {
  require candidates.all(i => 0 <= i < ours.size) and waiting.all(k => 0 <= k < theirs.size)
  claim result.size == theirs.size
  claim every k, namesake in result {
    if namesake is some(i) {
      waiting.has(k)
        and candidates.has(i)
        and (survives(theirs[k], ours[i]) or survives(ours[i], theirs[k]))
        and every other in 0..result.size { other == k or result[other] != namesake }
    }
  }

  our_numbers = List.filled_by(ours.size, i => number_of(ours, i))
  var free: List<Int> = candidates
  var found: List<Int?> = List.filled(theirs.size, none)

  // The longest records choose first, since a short one is the start of many.
  for k in waiting.sorted_by(k => -theirs[k].record.taps.size) {
    invariant every i in free { candidates.has(i) }
    invariant every namesake in found {
      if namesake is some(i) { candidates.has(i) and not free.has(i) }
    }

    (arrival, number) = (theirs[k], number_of(theirs, k))
    nearest = free
      .filter(i => could_be_same(ours[i], arrival, our_numbers[i] == number))
      .min_by(i => {
        missing = max(0, arrival.record.taps.size - ours[i].record.taps.size)
        (missing, not ours[i].past.taps.includes(arrival.past.taps), our_numbers[i] != number)
      })

    chosen = nearest else continue
    found[k] = chosen
    free.retain(i => i != chosen)
  }

  found
}

// Whose taps stand, of two namesakes who have been paired.
pub fn longer_record(ours: Observer, arrival: Observer) -> Winner {
  claim if survives(arrival, ours) or survives(ours, arrival) {
    match result {
      :ours => survives(arrival, ours)
      :theirs => survives(ours, arrival)
      :both => ours.record == arrival.record
    }
  }

  if ours.record == arrival.record { return :both }
  if is_kept_in(arrival, ours) { :ours } else { :theirs }
}
