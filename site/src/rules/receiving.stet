// Takes in a session file that has been opened, and says what it brought.
import ./decisions { news_since }
import ./merging { Outcome, adopt, merge }
import ./names { named_observers }
import ./notes { count_reworded, shown_notes }
import ./session { Session }

pub data Received { session: Session, message: Text }

// `saved` is this browser's copy of the session, if it has one.
pub fn take_in(saved: Session?, theirs: Session) -> Received {
  claim result.session.id == (saved?.id else theirs.id)

  ours = saved else {
    adopted = adopt(theirs)
    bare = Session { ..theirs, notes: [], decisions: [] }
    sentences =
      ["Opened “{theirs.title}”."] + about_decisions(bare, adopted) + about_notes(bare, adopted)
    return Received { session: adopted, message: sentences.join(" ") }
  }

  var merged = copy ours
  outcomes = merge(edit merged, theirs)
  message = describe_merge(ours, merged, outcomes)
  Received { session: merged, message }
}

fn describe_merge(before: Session, after: Session, outcomes: [Outcome]) -> Text {
  decided = about_decisions(before, after)
  has_news = not decided.is_empty()
    or outcomes.any(outcome => shows(outcome, before, after))
    or shown_notes(before) != shown_notes(after)
    or before.recording != after.recording
  if not has_news { return "Everything in that file was here already." }

  sentences = about_observers(before, after, outcomes) + decided + about_notes(before, after)
  if sentences.is_empty() { "Merged the file, which had no new taps." } else { sentences.join(" ") }
}

// A file may add to an observer's past without changing anything that a person sees.
fn shows(outcome: Outcome, before: Session, after: Session) -> Bool {
  match outcome.fate {
    :combined(i, _) => {
      (was, now) = (before.observers[i], after.observers[outcome.position])
      was.name != now.name or was.record != now.record or was.gaps != now.gaps
    }
    :seen(_) => false
    :added(_) => true
  }
}

// One sentence has all the taps that were added, and then the rest go in the observers' order.
fn about_observers(before: Session, after: Session, outcomes: [Outcome]) -> List<Text> {
  (old_names, new_names) = (named_observers(before), named_observers(after))
  var additions = List<(Int, Text)>(), sentences = List<Text>()
  for outcome in outcomes.sorted_by(it => it.position) {
    (name, taps) = (new_names[outcome.position].name, new_names[outcome.position].record.taps)
    match outcome.fate {
      :combined(i, _) => {
        earlier = before.observers[i].record.taps
        if taps.size < earlier.size or taps[..earlier.size] != earlier {
          sentences.push("Updated {name}’s taps.")
        } else {
          additions.push((taps.size - earlier.size, name))
        }

        if before.observers[i].name != after.observers[outcome.position].name {
          sentences.push("{old_names[i].name} is now called {name}.")
        }
      }
      :seen(_) => {}
      :added(none) => additions.push((taps.size, name))
      :added(some(twin)) => sentences.push(kept_twice(new_names[twin].name, name))
    }
  }

  added = additions
    .filter(((count, _)) => count > 0)
    .map(((count, name)) => "{count.with_noun("tap", "taps")} for {name}")
  if not added.is_empty() { sentences.insert(0, "Added {added.join(" and ")}.") }
  sentences
}

fn kept_twice(first: Str, second: Str) -> Text {
  "{first}’s record was changed in both places, so it’s kept twice, as “{first}” and “{second}”."
}

fn about_decisions(before: Session, after: Session) -> List<Text> {
  news = news_since(before.decisions, after)
  var sentences = List<Text>()
  if news.updated > 0 {
    sentences.push("{news.updated.with_noun("decision was", "decisions were")} updated.")
  }

  if news.clashing > 0 {
    clash = news.clashing.with_noun("decision clashes, and needs", "decisions clash, and need")
    sentences.push("{clash} settling again.")
  }

  sentences
}

fn about_notes(before: Session, after: Session) -> List<Text> {
  updated = count_reworded(before, after)
  if updated == 0 { [] } else { ["{updated.with_noun("note was", "notes were")} updated."] }
}
