// The terms that merging.stet's claims are written in, and a lemma that follows from them.
part of merging

spec fn has_seen_all(ours: [Observer], theirs: [Observer]) -> Bool {
  every arrival in theirs {
    any observer in ours { has_seen(observer, arrival) }
  }
}

// A record may be dropped only if it's empty, or for a copy of it that has seen the change that
// made it. With no past to go by, the other has to have its name and all of its taps.
spec fn may_give_way(dropped: Observer, kept: Observer, is_old_file: Bool) -> Bool {
  if is_old_file or not are_related(dropped, kept) {
    survives(dropped, kept)
  } else {
    has_been_replaced(dropped, kept)
  }
}

spec fn stands(merged: Observer, ours: Observer, arrival: Observer) -> Bool {
  (not has_seen(ours, arrival) or merged.record == ours.record)
    and (not is_ahead(arrival, ours) or merged.record == arrival.record)
}

spec fn is_renamed_since(observer: Observer, other: Observer) -> Bool {
  any change in other.past.name.latest { has_change(observer.past.name.seen, change) }
}

spec fn is_fair(fate: Fate, ours: [Observer], arrival: Observer, is_old_file: Bool) -> Bool {
  match fate {
    :combined(i, winner) => 0 <= i < ours.size
      and may_win(winner, ours[i], arrival, is_old_file)
      and (is_old_file or may_combine(ours, i, arrival, winner))
    :seen(i) => not is_old_file
      and 0 <= i < ours.size
      and has_seen(ours[i], arrival)
      and are_related(ours[i], arrival)
    :added(_) => is_old_file or every observer in ours { not has_seen(observer, arrival) }
  }
}

spec fn may_win(winner: Winner, ours: Observer, arrival: Observer, is_old_file: Bool) -> Bool {
  match winner {
    :ours => may_give_way(arrival, ours, is_old_file)
    :theirs => may_give_way(ours, arrival, is_old_file)
    :both => ours.record == arrival.record
  }
}

// A record that has been seen here changes nobody's taps, and a stranger needs a partial past.
spec fn may_combine(ours: [Observer], i: Int, arrival: Observer, winner: Winner) -> Bool {
  0 <= i < ours.size
    and (are_related(ours[i], arrival) or (ours[i].past.is_partial and arrival.past.is_partial))
    and if has_seen(ours[i], arrival) {
      winner == :ours
    } else {
      every observer in ours { not has_seen(observer, arrival) }
    }
}

// All that merge relies on, whichever rule chose the fates.
spec fn are_fair(fates: [Fate], ours: [Observer], theirs: [Observer], is_old_file: Bool) -> Bool {
  is_each_fair = fates.size == theirs.size
    and every k, fate in fates { is_fair(fate, ours, theirs[k], is_old_file) }
  is_each_combined_once = every k, fate in fates {
    every earlier in 0..k {
      if fate is :combined(i, _) and fates[earlier] is :combined(j, _) { i != j }
    }
  }

  is_each_fair and is_each_combined_once and every k, fate in fates {
    every i, observer in ours {
      if not is_old_file
          and are_only_relatives(ours, i, theirs, k)
          and needs_one_record(observer, theirs[k]) {
        fate is :combined(here, winner)
          and here == i
          and (winner == :theirs or not is_ahead(theirs[k], observer))
      }
    }
  }
}

// Once a file has been opened here, so has in effect any earlier one from its device, and that
// stays true however this copy is then changed. So by merge's claim, opening one changes nobody's
// taps.
pub proof fn earlier_files_stay_seen(
  here_now: [Observer],
  here: [Observer],
  file: [Observer],
  earlier: [Observer],
) {
  require has_seen_all(here_now, here) and has_seen_all(here, file) and has_seen_all(file, earlier)
  claim has_seen_all(here_now, earlier)
}
