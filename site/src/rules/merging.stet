// Takes in a copy of a session that has come back from another observer's device.
//
// A merge first chooses a fate for each of the file's observers, and then carries those out. Who is
// who comes from relatives.stet, or from namesakes.stet for what an earlier page wrote.
import ./decisions { pooled }
import ./history { Change, Winner, has_change, later, union }
import ./moves { merged_moves }
import ./namesakes { longer_record, pair_namesakes, survives }
import ./notes { has_taken_in, merge_notes }
import ./pasts { with_pasts }
import ./recording { merged_recording }
import ./relatives {
  are_only_relatives, are_related, has_been_replaced, has_seen, is_ahead, nearest_relative,
  needs_one_record, pair_relatives, seen_by, taps_winner,
}
import ./session { Observer, Session, has_distinct_ids }

part proofs/merging

// What becomes of one of a file's observers. Each number is the position of one of ours.
pub type Fate =
  | combined(Int, Winner)
  // That one has seen all of their changes already.
  | seen(Int)
  // They have a twin if their record was changed in both places.
  | added(twin: Int?)

// What a merge did with one of the file's observers, and where they now are among ours.
pub data Outcome { fate: Fate, position: Int }

// Today's rule, which goes by the observers' pasts.
fn fates_by_pasts(ours: [Observer], theirs: [Observer]) -> List<Fate> {
  proved require theirs.all(arrival => arrival.has_past())
  claim are_fair(result, ours, theirs, false)

  relatives = pair_relatives(ours, theirs)
  known = theirs.map(arrival => seen_by(ours, arrival))

  // Two who are left over may still be one, if an earlier page added both.
  namesakes = pair_namesakes(
    ours,
    theirs,
    positions(ours).filter(i => ours[i].past.is_partial and not relatives.has(some(i))),
    positions(theirs)
      .filter(k => theirs[k].past.is_partial and relatives[k] is none and known[k] is none),
  )

  // Whoever has seen a record is its relative. Namesakes never are, or they'd have been paired.
  prove every k, i in known {
    if i is some(here) { are_related(ours[here], theirs[k]) }
  }

  prove every k, i in namesakes {
    if i is some(here) { not are_related(ours[here], theirs[k]) }
  }

  List.filled_by(theirs.size, k => {
    if relatives[k] is some(i) and taps_winner(ours[i], theirs[k]) is some(winner) {
      Fate.combined(i, winner)
    } else if known[k] is some(i) {
      :seen(i)
    } else if namesakes[k] is some(i) {
      :combined(i, longer_record(ours[i], theirs[k]))
    } else {
      :added(nearest_relative(ours, theirs[k]))
    }
  })
}

// A file in the first format has no pasts, so everyone in it goes by their name and taps.
fn fates_in_old_file(ours: [Observer], theirs: [Observer]) -> List<Fate> {
  claim are_fair(result, ours, theirs, true)

  namesakes = pair_namesakes(ours, theirs, positions(ours), positions(theirs))
  List.filled_by(theirs.size, k => {
    if namesakes[k] is some(i) {
      Fate.combined(i, longer_record(ours[i], theirs[k]))
    } else {
      :added(none)
    }
  })
}

fn positions(observers: [Observer]) -> List<Int> { List.filled_by(observers.size, i => i) }

// Each observer's later taps and later name stand. If their taps were changed in both copies,
// there's no telling which are right, so both are kept. Returns the outcome for each of the
// file's observers.
pub fn merge(edit ours: Session, theirs: Session) -> ignorable List<Outcome> {
  require ours.observers.all(observer => observer.has_past())

  spec before = old ours.observers
  spec file = with_pasts(theirs).observers
  spec places = result.map(outcome => outcome.position)
  spec is_old = any observer in theirs.observers { not observer.has_past() }

  // No tap is lost from either copy, unless a later change to that record replaced it.
  claim ours.observers.size >= before.size and places.size == file.size
  claim every i, observer in before {
    ours.observers[i].id == observer.id
      and (ours.observers[i].record == observer.record or any k in 0..places.size {
        places[k] == i
          and ours.observers[i].record == file[k].record
          and may_give_way(observer, file[k], is_old)
      })
  }

  claim every k, i in places {
    0 <= i < ours.observers.size
      and (ours.observers[i].record == file[k].record
        or (i < before.size and may_give_way(file[k], before[i], is_old)))
  }

  // A name gives way only to a later one for the same observer.
  claim every i, observer in before {
    ours.observers[i].name == observer.name or any k in 0..places.size {
      places[k] == i
        and ours.observers[i].name == file[k].name
        and is_renamed_since(file[k], observer)
    }
  }

  // Where each copy has one record of an observer, the one that alone has changed stands.
  claim every k, i in places {
    every here, observer in before {
      if not is_old
          and are_only_relatives(before, here, file, k)
          and needs_one_record(observer, file[k]) {
        i == here and stands(ours.observers[i], observer, file[k])
      }
    }
  }

  // No tap is made up. An observer who's added is one of the file's, with their name and taps.
  claim every i in before.size..ours.observers.size {
    any k in 0..places.size {
      places[k] == i
        and ours.observers[i].record == file[k].record
        and ours.observers[i].name == file[k].name
    }
  }

  // Nobody is taken for an observer who was added separately, if their pasts can show that.
  claim every k, i in places {
    if i < before.size and not is_old and not are_related(before[i], file[k]) {
      before[i].past.is_partial and file[k].past.is_partial
    }
  }

  // No two observers become one, unless one of them had been seen here already.
  claim every k in 0..places.size {
    every earlier in 0..k {
      places[earlier] != places[k]
        or (not is_old and any observer in before {
          has_seen(observer, file[k]) or has_seen(observer, file[earlier])
        })
    }
  }

  claim if has_distinct_ids(before) { has_distinct_ids(ours.observers) }

  // Every change of both copies has now been seen here, and a file that has no others changes
  // nobody's taps and adds nobody.
  claim has_seen_all(ours.observers, before) and has_seen_all(ours.observers, file)
  claim if not is_old and has_seen_all(before, file) {
    ours.observers.size == before.size
      and every i, observer in before { ours.observers[i].record == observer.record }
  }

  claim has_taken_in(ours, old ours, theirs.notes)

  // No decision is lost or made up, and a file that has no new one changes none.
  claim ours.decisions == pooled(old ours.decisions, theirs.decisions)

  arrivals = with_pasts(theirs).observers
  fates = if theirs.observers.all(observer => observer.has_past()) {
    fates_by_pasts(ours.observers, arrivals)
  } else {
    fates_in_old_file(ours.observers, arrivals)
  }

  var outcomes = List<Outcome>()
  for k, arrival in arrivals {
    invariant outcomes.size == k and ours.observers.size >= before.size
    invariant every done, i in outcomes.map(it => it.position) {
      0 <= i < ours.observers.size
        and has_seen(ours.observers[i], arrivals[done])
        and match fates[done] {
          :combined(here, winner) => i == here
            and ours.observers[i].record
              == if winner == :theirs { arrivals[done].record } else { before[i].record }
          :seen(here) => i == here
          :added(_) => i >= before.size and ours.observers[i].record == arrivals[done].record
        }
    }

    // Those who have yet to be combined are as they were.
    invariant every next in k..fates.size {
      if fates[next] is :combined(i, _) { identical(ours.observers[i], before[i]) }
    }

    invariant every i, observer in before { has_seen(ours.observers[i], observer) }

    position = match fates[k] {
      :combined(i, winner) => {
        ours.observers[i] = combined(ours.observers[i], arrival, winner)
        i
      }
      :seen(i) => i
      :added(_) => {
        ours.admit(arrival)
        ours.observers.size - 1
      }
    }

    outcomes.push(Outcome { fate: fates[k], position })
  }

  merge_notes(edit ours, theirs.notes)
  ours.decisions = pooled(ours.decisions, theirs.decisions)
  ours.recording = merged_recording(ours.recording, theirs.recording)
  outcomes
}

fn combined(ours: Observer, arrival: Observer, winner: Winner) -> Observer {
  claim result.id == ours.id
  claim result.name == ours.name
    or (result.name == arrival.name and is_renamed_since(arrival, ours))
  claim result.record == if winner == :theirs { arrival.record } else { ours.record }
  claim every change: Change {
    has_change(result.past.taps.seen, change)
      == (has_change(ours.past.taps.seen, change) or has_change(arrival.past.taps.seen, change))
  }

  claim has_seen(result, ours) and has_seen(result, arrival)

  var one = copy ours
  if winner == :theirs { (one.record, one.gaps) = (arrival.record, arrival.gaps) }
  if winner == :both {
    one.gaps.extend(arrival.gaps.filter(gap => not ours.gaps.has(gap)))
  }

  one.moves = if winner == :theirs {
    merged_moves(arrival, ours)
  } else {
    merged_moves(ours, arrival)
  }

  one.past.taps = ours.past.taps.joined(arrival.past.taps, winner)
  one.past.is_partial = ours.past.is_partial or arrival.past.is_partial

  if later(ours.past.name, arrival.past.name, ours.name == arrival.name) is some(namer) {
    if namer == :theirs { one.name = arrival.name }
    one.past.name = ours.past.name.joined(arrival.past.name, namer)
  } else {
    one.past.rival_names = union(ours.past.rival_names, arrival.past.name.seen)
  }

  one
}

// Takes in a session that's new to this browser.
pub fn adopt(theirs: Session) -> Session {
  // Every observer arrives, in order, with their own name and exactly their own taps.
  claim result.observers.size == theirs.observers.size
  claim every i, arrival in theirs.observers {
    result.observers[i].name == arrival.name and result.observers[i].record == arrival.record
  }

  // Their ids differ, whatever the file said.
  claim has_distinct_ids(result.observers)
  claim has_taken_in(result, Session { ..theirs, notes: [] }, theirs.notes)
  claim identical(result, Session { ..theirs, observers: result.observers, notes: result.notes })

  var adopted = Session { ..theirs, observers: [], notes: [] }
  for arrival in theirs.observers { adopted.admit(arrival) }
  merge_notes(edit adopted, theirs.notes)
  adopted
}
