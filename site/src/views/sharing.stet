// Passes a session between observers on different devices, as a file.
import icons { Icon }
import router
import uploads { FileButton }
import widgets/dialog
import widgets/toasts
import ../rules/decisions { News, news_since }
import ../rules/exports { read_session, write_session }
import ../rules/history { no_history }
import ../rules/merging { adopt, merge }
import ../rules/names { named_observers }
import ../rules/notes { Note, count_reworded }
import ../rules/pasts { no_past }
import ../rules/relatives { twin_of }
import ../rules/session { Observer, Session }
import ../state/library

// No session comes near this size, so a larger file is most likely the recording.
const largest_file = 20_000_000

pub fn download(session: Session) {
  Files.download(
    Files.from_bytes("{session.title}.json", "application/json", write_session(session))
  )
}

pub view OpenFileButton() {
  <FileButton accept=".json,application/json" on.files={for file in value { open(file) }}>
    <Icon name={icons.folder_open}/>"Open a session file"
  </FileButton>
}

action open(file: File) {
  queue if running

  text = if Files.size(file) <= largest_file { await Files.read_text(file) } else { none }
  theirs = read_session(text else "") else return toasts.show(
    "“{Files.name(file)}” isn’t a session file, or is damaged. Nothing was changed.",
    kind: :error,
  )

  await until not library.is_loading
  if library.may_be_unread(theirs.id) {
    question = "Open “{theirs.title}” in place of any saved copy?"
    detail = "This browser may have a copy that couldn’t be read. Any taps and notes that are only "
      + "in that copy will be gone for good."
    is_sure =
      await dialog.confirm(question, detail: detail, accept: "Open anyway", is_destructive: true)
    if not is_sure { return }
  }

  toasts.show(take_in(theirs))
  router.push("?session={theirs.id}")
}

// Returns what to tell the person.
fn take_in(theirs: Session) -> Text {
  ours = library.find(theirs.id) else {
    adopted = adopt(theirs)
    library.save(adopted)
    sentences = ["Opened “{theirs.title}”."]
      + describe_decisions(news_since([], theirs))
      + describe_notes(count_reworded(Session { ..theirs, notes: [] }, adopted))
    return sentences.join(" ")
  }

  var merged = copy ours
  merge(edit merged, theirs)
  library.save(merged)
  describe_merge(ours, merged)
}

fn describe_merge(before: Session, after: Session) -> Text {
  decided = describe_decisions(news_since(before.decisions, after))
  if as_shown(before) == as_shown(after) and decided.is_empty() {
    return "Everything in that file was here already."
  }

  (old_names, new_names) = (named_observers(before), named_observers(after))
  var additions = List<Text>(), news = List<Text>()

  // A merge leaves our observers in their places, and adds any others after them.
  for i, observer in new_names {
    (name, taps) = (observer.name, observer.record.taps)
    if i >= old_names.size and twin_of(observer, before.observers) is some(twin) {
      first = new_names[twin].name
      news.push(
        "{first}’s record was changed in both places, so it’s kept twice, as “{first}” and “{name}”."
      )
      continue
    }

    earlier = old_names.get(i)?.record.taps else []
    if taps.size < earlier.size or taps[..earlier.size] != earlier {
      news.push("Updated {name}’s taps.")
    } else if taps.size > earlier.size {
      additions.push("{(taps.size - earlier.size).with_noun("tap", "taps")} for {name}")
    }

    if i < old_names.size and before.observers[i].name != after.observers[i].name {
      news.push("{old_names[i].name} is now called {name}.")
    }
  }

  if not additions.is_empty() { news.insert(0, "Added {additions.join(" and ")}.") }
  news.extend(decided + describe_notes(count_reworded(before, after)))
  if news.is_empty() { "Merged the file, which had no new taps." } else { news.join(" ") }
}

fn describe_decisions(news: News) -> List<Text> {
  var sentences = List<Text>()
  if news.updated > 0 {
    sentences.push("{news.updated.with_noun("decision was", "decisions were")} updated.")
  }

  if news.clashing > 0 {
    clash = news.clashing.with_noun("decision clashes, and needs", "decisions clash, and need")
    sentences.push("{clash} settling again.")
  }

  sentences
}

fn describe_notes(updated: Int) -> List<Text> {
  if updated == 0 { [] } else { ["{updated.with_noun("note was", "notes were")} updated."] }
}

// A file may add to a past, or to the decisions, without changing anything that a person sees.
fn as_shown(session: Session) -> Session {
  Session {
    ..session,
    observers: session.observers.map(it => Observer { ..it, past: no_past, moves: [] }),
    notes: session.notes
      .filter(it => it.is_talked_over or not it.text.is_empty())
      .map(it => Note { ..it, past: no_history }),
    decisions: [],
  }
}

pub view Sharing(session: Session) {
  <section class="panel sharing">
    <hgroup>
      <h2>"On another device?"</h2>
      <p class="muted">
        "Send the other observer this session’s file. They open it, code, and send it back. "
        "Opening theirs adds their taps to yours. The recording isn’t in the file."
      </p>
    </hgroup>
    <div class="row">
      <button on.click={download(session)}>
        <Icon name={icons.download}/>"Save a session file"
      </button>
      <OpenFileButton/>
    </div>
  </section>
}
