// Takes in a copy of a session that has come back from another observer's device.
import ./decisions { pooled }
import ./history { Change, Winner, has_change, later, union }
import ./moves { merged_moves }
import ./names { number_of }
import ./notes { has_taken_in, merge_notes }
import ./pasts { with_pasts }
import ./session { Observer, Session, has_distinct_ids }

// Whether `whole` has this observer's name and begins with all of their taps.
fn is_kept_in(part: Observer, whole: Observer) -> Bool {
  taps = part.record.taps
  part.name == whole.name
    and taps.size <= whole.record.taps.size
    and whole.record.taps[..taps.size] == taps
}

// This says the same as is_kept_in, but apart from it, so that one slip can't change both.
spec fn survives(before: Observer, after: Observer) -> Bool {
  after.name == before.name and before.record.taps.is_prefix_of(after.record.taps)
}

spec fn has_seen(observer: Observer, other: Observer) -> Bool {
  every change in other.past.taps.seen { has_change(observer.past.taps.seen, change) }
}

spec fn has_seen_latest(observer: Observer, other: Observer) -> Bool {
  any change in other.past.taps.latest { has_change(observer.past.taps.seen, change) }
}

spec fn has_seen_all(ours: [Observer], theirs: [Observer]) -> Bool {
  every arrival in theirs {
    any observer in ours { has_seen(observer, arrival) }
  }
}

spec fn are_related(a: Observer, b: Observer) -> Bool {
  any ours in a.past.taps.seen {
    any theirs in b.past.taps.seen { ours.sitting == theirs.sitting }
  }
}

// A record may be dropped only if it's empty, or for a copy of it that has seen the change that
// made it. With no past to go by, the other has to have its name and all of its taps.
spec fn may_give_way(dropped: Observer, kept: Observer, is_old_file: Bool) -> Bool {
  if is_old_file or not are_related(dropped, kept) {
    survives(dropped, kept)
  } else {
    dropped.record.taps.is_empty() or has_seen(kept, dropped) or has_seen_latest(kept, dropped)
  }
}

spec fn are_only_relatives(ours: [Observer], i: Int, theirs: [Observer], k: Int) -> Bool {
  0 <= i < ours.size
    and 0 <= k < theirs.size
    and every j, observer in ours { are_related(observer, theirs[k]) == (j == i) }
    and every j, arrival in theirs { are_related(ours[i], arrival) == (j == k) }
}

// Whether the taps have changed in this copy alone since the two parted.
spec fn is_ahead(observer: Observer, other: Observer) -> Bool {
  has_seen(observer, other) and not has_seen(other, observer) and has_seen_latest(observer, other)
}

spec fn needs_one_record(ours: Observer, arrival: Observer) -> Bool {
  has_seen(ours, arrival)
    or is_ahead(arrival, ours)
    or ours.record == arrival.record
    or ours.record.taps.is_empty()
    or arrival.record.taps.is_empty()
}

spec fn stands(merged: Observer, ours: Observer, arrival: Observer) -> Bool {
  (not has_seen(ours, arrival) or merged.record == ours.record)
    and (not is_ahead(arrival, ours) or merged.record == arrival.record)
}

spec fn is_renamed_since(observer: Observer, other: Observer) -> Bool {
  any change in other.past.name.latest { has_change(observer.past.name.seen, change) }
}

// Each observer's later taps and later name stand. If their taps were changed in both copies,
// there's no telling which are right, so both are kept. Returns where each of the file's observers
// now is among ours.
pub fn merge(edit ours: Session, theirs: Session) -> ignorable List<Int> {
  require ours.observers.all(observer => observer.has_past())

  spec before = old ours.observers
  spec file = with_pasts(theirs).observers
  spec is_old = any observer in theirs.observers { not observer.has_past() }

  // No tap is lost from either copy, unless a later change to that record replaced it.
  claim ours.observers.size >= before.size and result.size == file.size
  claim every i, observer in before {
    ours.observers[i].id == observer.id
      and (ours.observers[i].record == observer.record or any k in 0..result.size {
        result[k] == i
          and ours.observers[i].record == file[k].record
          and may_give_way(observer, file[k], is_old)
      })
  }

  claim every k, i in result {
    0 <= i < ours.observers.size
      and (ours.observers[i].record == file[k].record
        or (i < before.size and may_give_way(file[k], before[i], is_old)))
  }

  // A name gives way only to a later one for the same observer.
  claim every i, observer in before {
    ours.observers[i].name == observer.name or any k in 0..result.size {
      result[k] == i
        and ours.observers[i].name == file[k].name
        and is_renamed_since(file[k], observer)
    }
  }

  // Where each copy has one record of an observer, the one that alone has changed stands.
  claim every k, i in result {
    every here, observer in before {
      if not is_old
          and are_only_relatives(before, here, file, k)
          and needs_one_record(observer, file[k]) {
        i == here and stands(ours.observers[i], observer, file[k])
      }
    }
  }

  // No tap is made up. An observer who's added is one of the file's, with their name and taps.
  claim every i in before.size..ours.observers.size {
    any k in 0..result.size {
      result[k] == i
        and ours.observers[i].record == file[k].record
        and ours.observers[i].name == file[k].name
    }
  }

  // Nobody is taken for an observer who was added separately, if their pasts can show that.
  claim every k, i in result {
    if i < before.size and not is_old and not are_related(before[i], file[k]) {
      before[i].past.is_partial and file[k].past.is_partial
    }
  }

  // No two observers become one, unless one of them had been seen here already.
  claim every k in 0..result.size {
    every earlier in 0..k {
      result[earlier] != result[k]
        or (not is_old and any observer in before {
          has_seen(observer, file[k]) or has_seen(observer, file[earlier])
        })
    }
  }

  claim if has_distinct_ids(before) { has_distinct_ids(ours.observers) }

  // Every change of both copies has now been seen here, and a file that has no others changes
  // nobody's taps and adds nobody.
  claim has_seen_all(ours.observers, before) and has_seen_all(ours.observers, file)
  claim if not is_old and has_seen_all(before, file) {
    ours.observers.size == before.size
      and every i, observer in before { ours.observers[i].record == observer.record }
  }

  claim has_taken_in(ours, old ours, theirs.notes)

  // No decision is lost or made up, and a file that has no new one changes none.
  claim ours.decisions == pooled(old ours.decisions, theirs.decisions)

  is_old_file = not theirs.observers.all(observer => observer.has_past())
  arrivals = with_pasts(theirs).observers
  known = arrivals.map(arrival => if is_old_file { none } else { seen_by(ours.observers, arrival) })
  found = counterparts(ours.observers, arrivals, is_old_file)
  var places = List<Int>()
  for k, arrival in arrivals {
    invariant places.size == k and ours.observers.size >= before.size
    invariant every done, i in places {
      0 <= i < ours.observers.size
        and has_seen(ours.observers[i], arrivals[done])
        and (i >= before.size or found[done] == i or known[done] == i)
    }

    invariant every done, i in places {
      (i < before.size and may_give_way(arrivals[done], before[i], is_old))
        or (ours.observers[i].record == arrivals[done].record
          and (i >= before.size or found[done] == i))
    }

    invariant every done, i in places {
      if found[done] is some(here)
          and not is_old
          and are_related(before[here], arrivals[done])
          and needs_one_record(before[here], arrivals[done]) {
        i == here and stands(ours.observers[i], before[here], arrivals[done])
      }
    }

    invariant every done, i in places {
      if i < before.size and not is_old { may_pair(before, i, arrivals[done]) }
    }

    // Those who have yet to be found are as they were.
    invariant every next in k..found.size {
      if found[next] is some(i) { identical(ours.observers[i], before[i]) }
    }

    invariant every i, observer in before { has_seen(ours.observers[i], observer) }
    invariant if not is_old and has_seen_all(before, file) {
      ours.observers.size == before.size
        and every i, observer in before { ours.observers[i].record == observer.record }
    }

    if found[k] is some(i)
        and taps_winner(ours.observers[i], arrival, is_old_file) is some(winner) {
      ours.observers[i] = combined(ours.observers[i], arrival, winner)
      places.push(i)
    } else if known[k] is some(i) {
      places.push(i)
    } else {
      places.push(ours.observers.size)
      ours.admit(arrival)
    }
  }

  merge_notes(edit ours, theirs.notes)
  ours.decisions = pooled(ours.decisions, theirs.decisions)
  ours.recording = (ours.recording else theirs.recording)?.corrected_by(theirs.recording)
  places
}

// Once a file has been opened here, so has in effect any earlier one from its device, and that
// stays true however this copy is then changed. So by merge's claim, opening one changes nobody's
// taps.
pub proof fn earlier_files_stay_seen(
  here_now: [Observer],
  here: [Observer],
  file: [Observer],
  earlier: [Observer],
) {
  require has_seen_all(here_now, here) and has_seen_all(here, file) and has_seen_all(file, earlier)
  claim has_seen_all(here_now, earlier)
}

// One of ours who has already seen every change to this observer's taps, if any has.
fn seen_by(ours: [Observer], arrival: Observer) -> Int? {
  claim if result is some(i) { 0 <= i < ours.size and has_seen(ours[i], arrival) }
  claim if result is none {
    every observer in ours { not has_seen(observer, arrival) }
  }

  ours.find_where(observer => observer.past.taps.includes(arrival.past.taps))
}

// Whose taps stand, of two copies of an observer. It's none if both have to be kept.
fn taps_winner(ours: Observer, arrival: Observer, is_old_file: Bool) -> Winner? {
  claim match result {
    some(:ours) => may_give_way(arrival, ours, is_old_file)
    some(:theirs) => may_give_way(ours, arrival, is_old_file)
    some(:both) => ours.record == arrival.record
    none => true
  }

  claim if not is_old_file and are_related(ours, arrival) and has_seen(ours, arrival) {
    result == :ours
  }

  claim if not is_old_file and are_related(ours, arrival) {
    (result is not none or not needs_one_record(ours, arrival))
      and (result == :theirs or not is_ahead(arrival, ours))
  }

  is_same = ours.record == arrival.record
  if is_old_file or not ours.past.taps.is_related(arrival.past.taps) {
    // With no past to go by, a record gives way only to one that carries on from it.
    if is_kept_in(arrival, ours) {
      return if is_same { :both } else { :ours }
    }

    return if is_kept_in(ours, arrival) { :theirs } else { none }
  }

  if later(ours.past.taps, arrival.past.taps, is_same) is some(winner) { return winner }
  if arrival.record.taps.is_empty() { return :ours }
  if ours.record.taps.is_empty() { :theirs } else { none }
}

fn combined(ours: Observer, arrival: Observer, winner: Winner) -> Observer {
  claim result.id == ours.id
  claim result.name == ours.name
    or (result.name == arrival.name and is_renamed_since(arrival, ours))
  claim result.record == if winner == :theirs { arrival.record } else { ours.record }
  claim every change: Change {
    has_change(result.past.taps.seen, change)
      == (has_change(ours.past.taps.seen, change) or has_change(arrival.past.taps.seen, change))
  }

  claim has_seen(result, ours) and has_seen(result, arrival)

  var one = copy ours
  if winner == :theirs { (one.record, one.gaps) = (arrival.record, arrival.gaps) }
  if winner == :both {
    one.gaps.extend(arrival.gaps.filter(gap => not ours.gaps.has(gap)))
  }

  one.moves = if winner == :theirs {
    merged_moves(arrival, ours)
  } else {
    merged_moves(ours, arrival)
  }

  one.past.taps = ours.past.taps.joined(arrival.past.taps, winner)
  one.past.is_partial = ours.past.is_partial or arrival.past.is_partial

  if later(ours.past.name, arrival.past.name, ours.name == arrival.name) is some(namer) {
    if namer == :theirs { one.name = arrival.name }
    one.past.name = ours.past.name.joined(arrival.past.name, namer)
  } else {
    one.past.rival_names = union(ours.past.rival_names, arrival.past.name.seen)
  }

  one
}

spec fn may_pair(ours: [Observer], i: Int, arrival: Observer) -> Bool {
  0 <= i < ours.size
    and (are_related(ours[i], arrival) or (ours[i].past.is_partial and arrival.past.is_partial))
    and (has_seen(ours[i], arrival) or every observer in ours { not has_seen(observer, arrival) })
}

// Finds which of our observers each of theirs is, if any. Each of ours is found at most once.
fn counterparts(ours: [Observer], theirs: [Observer], is_old_file: Bool) -> List<Int?> {
  claim result.size == theirs.size
  claim every k, counterpart in result {
    if counterpart is some(i) {
      0 <= i < ours.size
        and (is_old_file or may_pair(ours, i, theirs[k]))
        and every other in 0..result.size { other == k or result[other] != counterpart }
    }
  }

  claim every k in 0..theirs.size {
    every i in 0..ours.size {
      if not is_old_file and are_only_relatives(ours, i, theirs, k) { result[k] == i }
    }
  }

  var free = List.filled_by(ours.size, i => i)
  var found: List<Int?> = List.filled(theirs.size, none)

  // A record that was kept twice has two relatives, so the closest pairs choose first.
  if not is_old_file {
    pairs = relatives(ours, theirs).sorted_by(((k, i)) => distance(ours[i], theirs[k]))
    for n, (k, i) in pairs {
      invariant every a in 0..theirs.size {
        every b in 0..ours.size {
          if are_only_relatives(ours, b, theirs, a) {
            found[a] == b or (found[a] is none and free.has(b) and not pairs[..n].has((a, b)))
          }
        }
      }

      if found[k] is not none or not free.has(i) { continue }
      found[k] = i
      free.retain(other => other != i)
    }
  }

  // Those from an earlier page go by their names and taps. The longest records choose first, since
  // a short one is the start of many.
  our_numbers = List.filled_by(ours.size, i => number_of(ours, i))
  for k in List.filled_by(theirs.size, i => i).sorted_by(i => -theirs[i].record.taps.size) {
    invariant every counterpart in found {
      if counterpart is some(i) { not free.has(i) }
    }

    (arrival, number) = (theirs[k], number_of(theirs, k))
    if found[k] is not none or (not is_old_file and seen_by(ours, arrival) is not none) { continue }
    nearest = free
      .filter(i => is_old_file or (ours[i].past.is_partial and arrival.past.is_partial))
      .filter(i => could_be_same(ours[i], arrival, our_numbers[i] == number))
      .min_by(i => {
        missing = max(0, arrival.record.taps.size - ours[i].record.taps.size)
        (missing, not ours[i].past.taps.includes(arrival.past.taps), our_numbers[i] != number)
      })

    chosen = nearest else continue
    found[k] = chosen
    free.retain(i => i != chosen)
  }

  found
}

// The positions in `theirs` and `ours` of each two copies of one observer. A record that has been
// seen here before goes only with those who have seen it, so that it can't change another.
fn relatives(ours: [Observer], theirs: [Observer]) -> List<(Int, Int)> {
  claim every (k, i) in result {
    0 <= k < theirs.size and may_pair(ours, i, theirs[k]) and are_related(ours[i], theirs[k])
  }

  claim every k in 0..theirs.size {
    every i in 0..ours.size {
      if are_only_relatives(ours, i, theirs, k) { result.has((k, i)) }
    }
  }

  var pairs = List<(Int, Int)>()
  for k, arrival in theirs {
    is_news = seen_by(ours, arrival) is none
    for i, observer in ours {
      (here, there) = (observer.past.taps, arrival.past.taps)
      if here.is_related(there) and (is_news or here.includes(there)) { pairs.push((k, i)) }
    }
  }

  pairs
}

// The closest relative is one that came from the other, and then the one that parted from it last.
// A tie goes to one that needn't be kept apart, then to one that it wouldn't rename, and then to
// the one that has moved on least.
fn distance(ours: Observer, arrival: Observer) -> (Bool, Int, Bool, Int, Int) {
  (here, there) = (ours.past.taps, arrival.past.taps)
  (
    not (here.follows(there) or there.follows(here)),
    -here.overlap(there),
    taps_winner(ours, arrival, false) is none,
    arrival.past.name.seen.count(change => not has_change(ours.past.name.seen, change)),
    here.overlap(here),
  )
}

// If a merge added this record because it was changed in both places, gives where the other is.
pub fn twin_of(added: Observer, ours: [Observer]) -> Int? {
  if seen_by(ours, added) is not none { return none }
  relatives(ours, [added]).map(((_, i)) => i).min_by(i => distance(ours[i], added))
}

// A record that hasn't been started could become anyone's, so it waits for the observer who has the
// same number too, as in "Ann (2)".
fn could_be_same(ours: Observer, arrival: Observer, has_same_number: Bool) -> Bool {
  is_kept_in(arrival, ours)
    or (is_kept_in(ours, arrival) and (has_same_number or not ours.record.taps.is_empty()))
}

// Takes in a session that's new to this browser.
pub fn adopt(theirs: Session) -> Session {
  // Every observer arrives, in order, with their own name and exactly their own taps.
  claim result.observers.size == theirs.observers.size
  claim every i, arrival in theirs.observers {
    result.observers[i].name == arrival.name and result.observers[i].record == arrival.record
  }

  // Their ids differ, whatever the file said.
  claim has_distinct_ids(result.observers)
  claim has_taken_in(result, Session { ..theirs, notes: [] }, theirs.notes)
  claim identical(result, Session { ..theirs, observers: result.observers, notes: result.notes })

  var adopted = Session { ..theirs, observers: [], notes: [] }
  for arrival in theirs.observers { adopted.admit(arrival) }

  merge_notes(edit adopted, theirs.notes)
  adopted
}
