// The lemmas behind decisions.stet's claims.
part of decisions

// Only the decisions about a target have any bearing on it.
proof fn same_choices(
  ours: [Decision],
  theirs: [Decision],
  first: Observer,
  second: Observer,
  target: Target,
) {
  require every decision in ours {
    theirs.has(decision) or not is_for(decision, first, second, target)
  }

  require every decision in theirs {
    ours.has(decision) or not is_for(decision, first, second, target)
  }

  claim choices_for(ours, first, second, target) == choices_for(theirs, first, second, target)

  filter_same(
    ways_to_settle,
    it => stands(it, ours, first, second, target),
    it => stands(it, theirs, first, second, target),
  )
}

// The latest of a target's own decisions are the ones that stand among them all.
proof fn latest_stand(
  made: [Decision],
  decisions: [Decision],
  first: Observer,
  second: Observer,
  target: Target,
) {
  require every decision: Decision {
    made.has(decision) == (decisions.has(decision) and is_for(decision, first, second, target))
  }

  claim ways_to_settle.filter(choice => is_latest(choice, made))
    == choices_for(decisions, first, second, target)

  filter_same(
    ways_to_settle,
    it => is_latest(it, made),
    it => stands(it, decisions, first, second, target),
  )
}

// A shift adds its distance to each version that the record came from, and to no other.
proof fn version_moves(
  version: [Change],
  before: Observer,
  after: Observer,
  by: Distance,
  change: Change,
) {
  require has_moved_on(after, before, by, change)
  require every named in version { named.sitting != change.sitting }
  claim comes_from(after, version) == comes_from(before, version)
  claim if comes_from(before, version) {
    moved_since(after, version) == moved_since(before, version) + by
  }
}
