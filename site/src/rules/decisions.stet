// What two observers decided about their disagreements.
//
// A decision is never changed or removed. A later one names those that it replaces, so two copies
// of a session merge by pooling their decisions, and no clock is needed.
import json { Json }
import ./history { Change, has_change }
import ./session { Observer, Session }
import ./subjects { Subject }
import ./taps { Code }

pub type Choice = label(Code) | not_counted | taken_back

pub const ways_to_settle: List<Choice> = [
  :label(:open), :label(:closed), :label(:reflection), :label(:advice), :not_counted,
]

pub data Decision {
  id: Text,
  // An observer's id differs from one device to another, and a name can change. So each is known by
  // the latest changes to their taps, which every later copy of their record has seen.
  first: List<Change>,
  second: List<Change>,
  subject: Subject,
  choice: Choice,
  replaces: List<Text>,
} where subject.is_disagreement(), "must be about a disagreement"

Decision is Json

fn Decision.is_by(self, first: Observer, second: Observer) -> Bool {
  @first.any(change => has_change(first.past.taps.seen, change))
    and @second.any(change => has_change(second.past.taps.seen, change))
}

// Two observers' decisions, whichever way round they were compared when each was made.
fn by_subject(
  decisions: [Decision],
  first: Observer,
  second: Observer,
) -> Map<Subject, List<Decision>> {
  var found = Map<Subject, List<Decision>>()
  for decision in decisions {
    if decision.is_by(first, second) { found.get_or_insert(decision.subject, []).push(decision) }
    if decision.is_by(second, first) {
      found.get_or_insert(decision.subject.swapped(), []).push(decision)
    }
  }

  found
}

// What stands, of the decisions about one subject. Two or more choices are a clash.
fn choices_in(decisions: [Decision]) -> List<Choice> {
  latest = decisions.filter(it => not decisions.any(later => later.replaces.has(it.id)))
  ways_to_settle.filter(choice => latest.any(it => it.choice == choice))
}

// The choices that stand between two observers, for each subject that they've ever settled.
pub fn standing_choices(
  decisions: [Decision],
  first: Observer,
  second: Observer,
) -> Map<Subject, List<Choice>> {
  var standing = Map<Subject, List<Choice>>()
  for subject, made in by_subject(decisions, first, second) { standing[subject] = choices_in(made) }
  standing
}

// `id` has to be one that no other decision has, on any device.
pub fn settle(
  edit session: Session,
  first: Observer,
  second: Observer,
  subject: Subject,
  choice: Choice,
  id: Str,
) {
  require subject.is_disagreement()

  // No tap, name, note or tolerance changes, and those are all that a comparison is made from.
  claim identical(session, Session { ..old session, decisions: session.decisions })

  // Choosing what already stands is no change, so it can't clash with one that's made elsewhere.
  earlier = by_subject(session.decisions, first, second).get(subject) else []
  if choices_in(earlier) == ways_to_settle.filter(it => it == choice) { return }
  session.decisions.push(Decision {
    id,
    first: first.past.taps.latest,
    second: second.past.taps.latest,
    subject,
    choice,
    replaces: earlier.map(it => it.id),
  })
}

// The decisions of two copies of a session.
pub fn pooled(ours: [Decision], theirs: [Decision]) -> List<Decision> {
  claim every decision: Decision {
    result.has(decision) == (ours.has(decision) or theirs.has(decision))
  }

  claim if every decision in theirs { ours.has(decision) } { result == ours }

  known = Set.of(ours)
  ours + theirs.filter(decision => not known.has(decision))
}

pub data News { updated: Int = 0, clashing: Int = 0 }

// How many subjects stand differently in a session than they would with its earlier decisions.
pub fn news_since(earlier: [Decision], session: Session) -> News {
  var news = News {}
  if earlier == session.decisions { return news }
  for i, second in session.observers {
    for first in session.observers[..i] {
      before = standing_choices(earlier, first, second)
      for subject, choices in standing_choices(session.decisions, first, second) {
        if choices == (before.get(subject) else []) { continue }
        if choices.size > 1 { news.clashing += 1 } else { news.updated += 1 }
      }
    }
  }

  news
}
