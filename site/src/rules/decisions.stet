// What two observers decided about their disagreements.
//
// A decision is never changed or removed. A later one names those that it replaces, so two copies
// of a session merge by pooling their decisions, and no clock is needed.
import json { Json }
import ./history { Change, has_change }
import ./moves { Distance, has_moved_on, moved_since }
import ./session { Observer, Session }
import ./subjects { Mark, Subject, Target }
import ./taps { Code }

part proofs/decisions

pub type Choice = label(Code) | not_counted | taken_back

pub const ways_to_settle: List<Choice> = [
  :label(:open), :label(:closed), :label(:reflection), :label(:advice), :not_counted,
]

pub data Decision {
  id: Text,
  // An observer's id differs from one device to another, and a name can change. So each is known by
  // the latest changes to their taps, which every later copy of their record has seen.
  first: List<Change>,
  second: List<Change>,
  // Its times are as they were then.
  subject: Subject,
  choice: Choice,
  replaces: List<Text>,
} where subject.is_disagreement(), "must be about a disagreement"

Decision is Json

spec fn comes_from(observer: Observer, changes: [Change]) -> Bool {
  any change in changes { has_change(observer.past.taps.seen, change) }
}

// Where its taps are now, in these copies of the two records that it was made for.
pub fn Decision.target_in(self, first: Observer, second: Observer) -> Target {
  @subject.moved(moved_since(first, @first), moved_since(second, @second))
}

// Whether a decision was made for these two observers, in either order, and for these very taps.
spec fn is_for(decision: Decision, first: Observer, second: Observer, target: Target) -> Bool {
  (decision.target_in(first, second) == target
      and comes_from(first, decision.first)
      and comes_from(second, decision.second))
    or (decision.target_in(second, first).swapped() == target
      and comes_from(second, decision.first)
      and comes_from(first, decision.second))
}

// Whether this was chosen for a target, and hasn't been replaced by another decision about it.
pub spec fn stands(
  choice: Choice,
  decisions: [Decision],
  first: Observer,
  second: Observer,
  target: Target,
) -> Bool {
  any decision in decisions {
    decision.choice == choice
      and is_for(decision, first, second, target)
      and every later in decisions {
        not (is_for(later, first, second, target) and later.replaces.has(decision.id))
      }
  }
}

pub spec fn choices_for(
  decisions: [Decision],
  first: Observer,
  second: Observer,
  target: Target,
) -> [Choice] {
  ways_to_settle.filter(choice => stands(choice, decisions, first, second, target))
}

// Swapping the observers changes no choice.
pub proof fn order_never_matters(
  decisions: [Decision],
  first: Observer,
  second: Observer,
  target: Target,
) {
  claim choices_for(decisions, first, second, target)
    == choices_for(decisions, second, first, target.swapped())

  filter_same(
    ways_to_settle,
    it => stands(it, decisions, first, second, target),
    it => stands(it, decisions, second, first, target.swapped()),
  )
}

spec fn is_later_by(after: Mark?, before: Mark?, by: Int) -> Bool {
  mark = before else return after is none
  after?.at == mark.at + by and after?.code == mark.code and after?.place == mark.place
}

// After a shift, any taps have just the choices that they had at their old times. So none is lost,
// and none passes to a tap that has moved into another's time.
pub proof fn shifts_keep_choices(
  decisions: [Decision],
  before: Observer,
  after: Observer,
  other: Observer,
  by: Distance,
  change: Change,
  was: Target,
  now: Target,
) {
  // This is how set_record leaves an observer, in a sitting that's new.
  require has_moved_on(after, before, by, change)
  require every decision in decisions {
    every named in decision.first + decision.second { named.sitting != change.sitting }
  }

  require is_later_by(now.first, was.first, by) and now.second == was.second
  claim choices_for(decisions, after, other, now) == choices_for(decisions, before, other, was)

  prove every decision in decisions {
    is_for(decision, after, other, now) == is_for(decision, before, other, was)
  } by {
    // The shifted observer may have been on either side when it was made.
    version_moves(decision.first, before, after, by, change)
    version_moves(decision.second, before, after, by, change)
  }

  filter_same(
    ways_to_settle,
    it => stands(it, decisions, after, other, now),
    it => stands(it, decisions, before, other, was),
  )
}

fn Decision.is_by(self, first: Observer, second: Observer) -> Bool {
  @first.any(change => has_change(first.past.taps.seen, change))
    and @second.any(change => has_change(second.past.taps.seen, change))
}

// Two observers' decisions, whichever way round they were compared when each was made.
fn by_target(
  decisions: [Decision],
  first: Observer,
  second: Observer,
) -> Map<Target, List<Decision>> {
  claim every target: Target, decision: Decision {
    (result.get(target) else []).has(decision)
      == (decisions.has(decision) and is_for(decision, first, second, target))
  }

  var found = Map<Target, List<Decision>>()
  for decision in decisions {
    if decision.is_by(first, second) {
      found.get_or_insert(decision.target_in(first, second), []).push(decision)
    }

    if decision.is_by(second, first) {
      found.get_or_insert(decision.target_in(second, first).swapped(), []).push(decision)
    }
  }

  found
}

// What stands, of the decisions about one target. Two or more choices are a clash.
fn choices_in(decisions: [Decision]) -> List<Choice> {
  claim result == ways_to_settle.filter(choice => is_latest(choice, decisions))

  latest = decisions.filter(it => not decisions.any(later => later.replaces.has(it.id)))
  proof filter_same(
    ways_to_settle,
    choice => latest.any(it => it.choice == choice),
    choice => is_latest(choice, decisions),
  )
  ways_to_settle.filter(choice => latest.any(it => it.choice == choice))
}

spec fn is_latest(choice: Choice, made: [Decision]) -> Bool {
  any decision in made {
    decision.choice == choice and every later in made { not later.replaces.has(decision.id) }
  }
}

// The choices that stand between two observers, for each target that they've ever settled.
pub fn standing_choices(
  decisions: [Decision],
  first: Observer,
  second: Observer,
) -> Map<Target, List<Choice>> {
  claim every target: Target {
    (result.get(target) else []) == choices_for(decisions, first, second, target)
  }

  var standing = Map<Target, List<Choice>>()
  grouped = by_target(decisions, first, second)
  for target, made in grouped {
    invariant every done: Target {
      if grouped.has(done) and not _rest.has(done) {
        standing.get(done) == choices_for(decisions, first, second, done)
      } else {
        not standing.has(done)
      }
    }

    proof latest_stand(made, decisions, first, second, target)
    standing[target] = choices_in(made)
  }

  prove every target: Target {
    grouped.has(target) or choices_for(decisions, first, second, target).is_empty()
  } by {
    if not grouped.has(target) { latest_stand([], decisions, first, second, target) }
  }

  standing
}

// A record has seen its own latest change, and hasn't moved since.
spec fn is_undamaged(observer: Observer) -> Bool {
  comes_from(observer, observer.past.taps.latest)
    and moved_since(observer, observer.past.taps.latest) == 0
}

// Where a subject's taps are in `one` and `other`, if those are later copies of the two records.
spec fn followed(
  subject: Subject,
  first: Observer,
  second: Observer,
  one: Observer,
  other: Observer,
) -> Target {
  subject.moved(
    moved_since(one, first.past.taps.latest),
    moved_since(other, second.past.taps.latest),
  )
}

// `id` has to be one that no other decision has, on any device.
pub fn settle(
  edit session: Session,
  first: Observer,
  second: Observer,
  subject: Subject,
  choice: Choice,
  id: Str,
) {
  require subject.is_disagreement()

  // No tap, name, note or tolerance changes, and those are all that a comparison is made from.
  claim identical(session, Session { ..old session, decisions: session.decisions })

  // The choice then stands alone, even after a clash, and taking it back leaves none.
  spec is_new = every other in old session.decisions {
    other.id != id and not other.replaces.has(id)
  }

  claim if is_new and is_undamaged(first) and is_undamaged(second) {
    choices_for(session.decisions, first, second, subject.target())
      == ways_to_settle.filter(it => it == choice)
  }

  // Nothing changes for any other taps, whoever is compared.
  claim every one: Observer, other: Observer, elsewhere: Target, it: Choice {
    if elsewhere != followed(subject, first, second, one, other)
        and elsewhere != followed(subject, first, second, other, one).swapped() {
      stands(it, session.decisions, one, other, elsewhere)
        == stands(it, old session.decisions, one, other, elsewhere)
    }
  }

  // Choosing what already stands is no change, so it can't clash with one that's made elsewhere.
  earlier = by_target(session.decisions, first, second).get(subject.target()) else []
  proof latest_stand(earlier, session.decisions, first, second, subject.target())
  if choices_in(earlier) == ways_to_settle.filter(it => it == choice) { return }
  session.decisions.push(Decision {
    id,
    first: first.past.taps.latest,
    second: second.past.taps.latest,
    subject,
    choice,
    replaces: earlier.map(it => it.id),
  })

  proof if is_new and is_undamaged(first) and is_undamaged(second) {
    spec made = session.decisions[session.decisions.size - 1]
    prove is_for(made, first, second, subject.target())
    prove every other in old session.decisions {
      made.replaces.has(other.id) or not is_for(other, first, second, subject.target())
    }

    prove not made.replaces.has(id)
    filter_same(
      ways_to_settle,
      it => stands(it, session.decisions, first, second, subject.target()),
      it => it == choice,
    )
  }
}

// The decisions of two copies of a session.
pub fn pooled(ours: [Decision], theirs: [Decision]) -> List<Decision> {
  claim every decision: Decision {
    result.has(decision) == (ours.has(decision) or theirs.has(decision))
  }

  claim if every decision in theirs { ours.has(decision) } { result == ours }

  known = Set.of(ours)
  ours + theirs.filter(decision => not known.has(decision))
}

// Two devices that swap files come to the same choices. If every decision here about a target is
// in the file too, then only that copy can have changed it, and its choices stand.
pub proof fn pooling_keeps_changes(
  ours: [Decision],
  theirs: [Decision],
  first: Observer,
  second: Observer,
  target: Target,
) {
  spec merged = choices_for(pooled(ours, theirs), first, second, target)
  claim merged == choices_for(pooled(theirs, ours), first, second, target)
  claim if every decision in ours {
    theirs.has(decision) or not is_for(decision, first, second, target)
  } {
    merged == choices_for(theirs, first, second, target)
  }

  same_choices(pooled(ours, theirs), pooled(theirs, ours), first, second, target)
  if every decision in ours {
    theirs.has(decision) or not is_for(decision, first, second, target)
  } {
    same_choices(pooled(ours, theirs), theirs, first, second, target)
  }
}

pub data News { updated: Int = 0, clashing: Int = 0 }

// How many subjects stand differently in a session than they would with its earlier decisions.
pub fn news_since(earlier: [Decision], session: Session) -> News {
  var news = News {}
  if earlier == session.decisions { return news }
  for i, second in session.observers {
    for first in session.observers[..i] {
      before = standing_choices(earlier, first, second)
      for target, choices in standing_choices(session.decisions, first, second) {
        if choices == (before.get(target) else []) { continue }
        if choices.size > 1 { news.clashing += 1 } else { news.updated += 1 }
      }
    }
  }

  news
}
