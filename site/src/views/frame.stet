// The frame around an open session.
import icons { Icon }
import router
import widgets/dialog
import widgets/menus
import ../rules/sample
import ../rules/session { Session }
import ../state/library
import ./session_form { Details, SessionForm }
import ./sharing { download }

// A pair has the ids of the two observers who are being compared.
pub type Section = code(observer: Int?) | compare(pair: (Int, Int)?) | feedback(pair: (Int, Int)?)

// It's the page's outermost element, so a key handler on it hears keys wherever the focus is.
pub view Frame(session: Session, section: Section, children: view(), ...main) {
  <main class="screen" class.handout={section is :feedback(_)} ...>
    <title>"{session.title} · Counseling Practice Coder"</title>
    <header class="bar">
      <a class="button ghost icon" href="./" aria-label="All sessions">
        <Icon name={icons.arrow_left}/>
      </a>
      <img class="wide-only" src="logo.svg" alt="" width="28" height="28"/>
      <h1>{session.title}</h1>
      <Sections session_id={session.id} current={section}/>
      <SessionMenu session={session}/>
    </header>
    children()
  </main>
}

view Sections(session_id: Str, current: Section) {
  <nav aria-label="Session">
    <a href="?session={session_id}" aria-current={if current is :code(_) { "page" }}>
      "Code"
    </a>
    if current is :compare(_) {
      <a href="?session={session_id}&view=compare" aria-current="page">"Compare"</a>
    } else {
      <PairLink session_id={session_id} to="compare" from={current}>"Compare"</PairLink>
    }
    <PairLink
      session_id={session_id}
      to="feedback"
      from={current}
      is_current={current is :feedback(_)}
    >
      "Feedback"
    </PairLink>
  </nav>
}

// Leads to a screen for two observers, and takes along whoever is on this one.
view PairLink(session_id: Str, to: Str, from: Section, is_current: Bool = false, children: view()) {
  if from is :code(some(first)) {
    <a href="?session={session_id}&view={to}&first={first}">children()</a>
  } else if from is :compare(some((first, second))) | :feedback(some((first, second))) {
    <a
      href="?session={session_id}&view={to}&first={first}&second={second}"
      aria-current={if is_current { "page" }}
    >
      children()
    </a>
  } else {
    <a href="?session={session_id}&view={to}" aria-current={if is_current { "page" }}>
      children()
    </a>
  }
}

view SessionMenu(session: Session) {
  var is_renaming = false

  fn rename(details: Details) {
    library.change(session.id, (edit it) => details.apply(edit it))
    @is_renaming = false
  }

  <menus.Menu class="ghost icon" aria-label="Session menu">
    view label() { <Icon name={icons.ellipsis}/> }
    <menus.MenuItem on.click={@is_renaming = true}>"Rename…"</menus.MenuItem>
    <menus.MenuItem on.click={download(session)}>"Save a session file"</menus.MenuItem>
    <menus.MenuItem on.click={delete(session.id)}>
      if session.id == sample.id { "Reset the sample…" } else { "Delete session…" }
    </menus.MenuItem>
  </menus.Menu>
  if @is_renaming {
    <SessionForm
      session={session}
      heading="Rename"
      accept="Save"
      on.save={rename(value)}
      on.close={@is_renaming = false}
    />
  }
}

action delete(id: Text) {
  skip if running

  (question, accept) = if id == sample.id {
    ("Reset the sample?", "Reset")
  } else {
    ("Delete this session?", "Delete")
  }

  detail = "The taps and notes that were made here will be gone for good."
  if await dialog.confirm(question, detail: detail, accept: accept, is_destructive: true) {
    library.delete(id)
    router.push("./")
  }
}
