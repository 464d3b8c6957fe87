// The frame around an open session.
import icons { Icon }
import router
import widgets/dialog
import widgets/menus
import ../rules/sample
import ../rules/session { Session }
import ../state/library
import ./session_form { Details, SessionForm }
import ./sharing { download }

pub type Section = code(observer: Int?) | compare

// It's the page's outermost element, so a key handler on it hears keys wherever the focus is.
pub view Frame(session: Session, section: Section, children: view(), ...main) {
  <main class="screen" ...>
    <title>"{session.title} · Counseling Practice Coder"</title>
    <header class="bar">
      <a class="button ghost icon" href="./" aria-label="All sessions">
        <Icon name={icons.arrow_left}/>
      </a>
      <img class="wide-only" src="logo.svg" alt="" width="28" height="28"/>
      <h1>{session.title}</h1>
      <Sections session_id={session.id} current={section}/>
      <SessionMenu session={session}/>
    </header>
    children()
  </main>
}

view Sections(session_id: Str, current: Section) {
  <nav aria-label="Session">
    <a href="?session={session_id}" aria-current={if current is :code(_) { "page" }}>
      "Code"
    </a>
    if current is :code(some(observer)) {
      <a href="?session={session_id}&view=compare&first={observer}">"Compare"</a>
    } else {
      <a href="?session={session_id}&view=compare" aria-current={if current is :compare { "page" }}>
        "Compare"
      </a>
    }
  </nav>
}

view SessionMenu(session: Session) {
  var is_renaming = false

  fn rename(details: Details) {
    library.change(session.id, (edit it) => details.apply(edit it))
    @is_renaming = false
  }

  <menus.Menu class="ghost icon" aria-label="Session menu">
    view label() { <Icon name={icons.ellipsis}/> }
    <menus.MenuItem on.click={@is_renaming = true}>"Rename…"</menus.MenuItem>
    <menus.MenuItem on.click={download(session)}>"Save a session file"</menus.MenuItem>
    <menus.MenuItem on.click={delete(session.id)}>
      if session.id == sample.id { "Reset the sample…" } else { "Delete session…" }
    </menus.MenuItem>
  </menus.Menu>
  if @is_renaming {
    <SessionForm
      session={session}
      heading="Rename"
      accept="Save"
      on.save={rename(value)}
      on.close={@is_renaming = false}
    />
  }
}

action delete(id: Text) {
  skip if running

  (question, accept) = if id == sample.id {
    ("Reset the sample?", "Reset")
  } else {
    ("Delete this session?", "Delete")
  }

  detail = "The taps and notes that were made here will be gone for good."
  if await dialog.confirm(question, detail: detail, accept: accept, is_destructive: true) {
    library.delete(id)
    router.push("./")
  }
}
