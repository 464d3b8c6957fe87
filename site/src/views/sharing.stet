// Passes a session between observers on different devices, as a file.
import icons { Icon }
import router
import uploads { FileButton }
import widgets/dialog
import widgets/toasts
import ../rules/exports { read_session, write_session }
import ../rules/receiving { take_in }
import ../rules/session { Session }
import ../state/library

// No session comes near this size, so a larger file is most likely the recording.
const largest_file = 20_000_000

pub fn download(session: Session) {
  Files.download(
    Files.from_bytes("{session.title}.json", "application/json", write_session(session))
  )
}

pub view OpenFileButton() {
  <FileButton accept=".json,application/json" on.files={for file in value { open(file) }}>
    <Icon name={icons.folder_open}/>"Open a session file"
  </FileButton>
}

action open(file: File) {
  queue if running

  text = if Files.size(file) <= largest_file { await Files.read_text(file) } else { none }
  theirs = read_session(text else "") else return toasts.show(
    "“{Files.name(file)}” isn’t a session file, or is damaged. Nothing was changed.",
    kind: :error,
  )

  await until not library.is_loading
  if library.may_be_unread(theirs.id) {
    question = "Open “{theirs.title}” in place of any saved copy?"
    detail = "This browser may have a copy that couldn’t be read. Any taps and notes that are only "
      + "in that copy will be gone for good."
    is_sure =
      await dialog.confirm(question, detail: detail, accept: "Open anyway", is_destructive: true)
    if not is_sure { return }
  }

  received = take_in(library.find(theirs.id), theirs)
  library.save(received.session)
  toasts.show(received.message)
  router.push("?session={theirs.id}")
}

pub view Sharing(session: Session) {
  <section class="panel sharing">
    <hgroup>
      <h2>"On another device?"</h2>
      <p class="muted">
        "Send the other observer this session’s file. They open it, code, and send it back. "
        "Opening theirs adds their taps to yours. The recording isn’t in the file."
      </p>
    </hgroup>
    <div class="row">
      <button on.click={download(session)}>
        <Icon name={icons.download}/>"Save a session file"
      </button>
      <OpenFileButton/>
    </div>
  </section>
}
