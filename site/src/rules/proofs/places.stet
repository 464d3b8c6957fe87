// The lemma behind places.stet's claim about shifts.
part of places

spec fn are_places(found: [Size], taps: [Tap], gaps: [Gap]) -> Bool {
  found.size == taps.size and every i in 0..taps.size { is_first_free(found, taps, gaps, i) }
}

proof fn same_places(
  before: [Tap],
  after: [Tap],
  gaps: [Gap],
  moved: [Gap],
  was: [Size],
  now: [Size],
  count: Size,
) {
  require count <= before.size and after.size == before.size
  require are_places(was, before, gaps) and are_places(now, after, moved)
  require every i in 1..before.size {
    (after[i - 1].at == after[i].at) == (before[i - 1].at == before[i].at)
  }

  require every i in 0..before.size {
    every place: Size {
      moved.has(Gap { at: after[i].at, place }) == gaps.has(Gap { at: before[i].at, place })
    }
  }

  claim every i in 0..count { now[i] == was[i] }

  if count > 0 { same_places(before, after, gaps, moved, was, now, count - 1) }
}
