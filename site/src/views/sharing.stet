// Passes a session between observers on different devices, as a file.
import icons { Icon }
import router
import uploads { FileButton }
import widgets/dialog
import widgets/toasts
import ../rules/exports { read_session, write_session }
import ../rules/merging { adopt, merge }
import ../rules/session { Session }
import ../state/library

// No session comes near this size, so a larger file is most likely the recording.
const largest_file = 20_000_000

pub fn download(session: Session) {
  Files.download(
    Files.from_bytes("{session.title}.json", "application/json", write_session(session))
  )
}

pub view OpenFileButton() {
  <FileButton accept=".json,application/json" on.files={for file in value { open(file) }}>
    <Icon name={icons.folder_open}/>"Open a session file"
  </FileButton>
}

action open(file: File) {
  queue if running

  text = if Files.size(file) <= largest_file { await Files.read_text(file) } else { none }
  theirs = read_session(text else "") else return toasts.show(
    "“{Files.name(file)}” isn’t a session file, or is damaged. Nothing was changed.",
    kind: :error,
  )

  await until not library.is_loading
  if library.may_be_unread(theirs.id) {
    question = "Open “{theirs.title}” in place of any saved copy?"
    detail = "This browser may have a copy that couldn’t be read. Any taps and notes that are only "
      + "in that copy will be gone for good."
    is_sure =
      await dialog.confirm(question, detail: detail, accept: "Open anyway", is_destructive: true)
    if not is_sure { return }
  }

  toasts.show(take_in(theirs))
  router.push("?session={theirs.id}")
}

// Returns what to tell the person.
fn take_in(theirs: Session) -> Text {
  ours = library.find(theirs.id) else {
    library.save(adopt(theirs))
    return "Opened “{theirs.title}”."
  }

  var merged = copy ours
  merge(edit merged, theirs)
  library.save(merged)
  describe_merge(ours, merged)
}

fn describe_merge(before: Session, after: Session) -> Text {
  if before == after { return "Everything in that file was here already." }
  var news = List<Text>()
  for observer in after.named_observers() {
    added = observer.record.taps.size - (before.observer(observer.id)?.record.taps.size else 0)
    if added > 0 {
      news.push("{added.with_noun("tap", "taps")} for {observer.name}")
    }
  }

  if news.is_empty() {
    "Merged the file, which had no new taps."
  } else {
    "Added {news.join(" and ")}."
  }
}

pub view Sharing(session: Session) {
  <section class="panel sharing">
    <hgroup>
      <h2>"On another device?"</h2>
      <p class="muted">
        "Send the other observer this session’s file. They open it, code, and send it back. "
        "Opening theirs adds their taps to yours. The recording isn’t in the file."
      </p>
    </hgroup>
    <div class="row">
      <button on.click={download(session)}>
        <Icon name={icons.download}/>"Save a session file"
      </button>
      <OpenFileButton/>
    </div>
  </section>
}
