import page
import router
import site
import widgets/dialog
import widgets/toasts
import ./rules/names { named_observers }
import ./rules/sample
import ./rules/session { Session }
import ./state/library
import ./views/coding { Coding }
import ./views/comparing { Comparing }
import ./views/feedback { Feedback }
import ./views/frame { Frame }
import ./views/home { Home }
import ./views/observers { Observers }
import ./views/sharing { Sharing }

// The screen is chosen by the address's query, so the page works in any folder of any static host.
const config = site.Config { base: "./" }

// A session is deleted only after the person has said yes.
claim before library.delete(_) { dialog.confirm returned true }

// Nor is one that couldn't be read saved over without a yes. A new id can't be that of one.
claim before library.save(session) {
  library.may_be_unread(session.id) returned false
    or dialog.confirm returned true
    or any page.uuid() returned id { id == session.id }
}

view Page() {
  if router.query("session") is some(id) { <SavedSession id={id}/> } else { <Home/> }
  <dialog.ConfirmDialog/>
  <toasts.ToastList/>
}

view SavedSession(id: Str) {
  if library.is_loading { return }
  if library.find(id) is some(session) {
    <OpenSession session={session} key={session.id}/>
  } else if library.may_be_unread(id) {
    <UnreadSession id={id}/>
  } else {
    <MissingSession/>
  }
}

view OpenSession(session: Session) {
  live coder = named_observers(session).first_where(observer => observer.id == id_in("observer"))

  if router.query("view") == "compare" {
    <Comparing session={session} first_id={id_in("first")} second_id={id_in("second")}/>
  } else if router.query("view") == "feedback" {
    <Feedback session={session} first_id={id_in("first")} second_id={id_in("second")}/>
  } else if @coder is some(observer) {
    <Coding session={session} observer={observer} key={observer.id}/>
  } else {
    <Frame session={session} section={:code(none)}>
      <div class="narrow-column">
        <Observers session={session}/>
        <Sharing session={session}/>
      </div>
    </Frame>
  }
}

// The observer's id that's in this part of the address.
fn id_in(part: Str) -> Int? { router.query(part)?.to_int() }

view UnreadSession(id: Str) {
  <main class="screen">
    <div class="empty">
      <h1>"That session couldn’t be read"</h1>
      <p>"Whatever this browser has of it has been left as it was. Try reloading."</p>
      <a class="button primary" href="./">"All sessions"</a>
      if id == sample.id {
        <button on.click={replace_sample()}>"Reset the sample…"</button>
      }
    </div>
  </main>
}

action replace_sample() {
  skip if running

  detail = "Any taps and notes that were made on it here will be gone for good."
  if await dialog.confirm(
    "Reset the sample?",
    detail: detail,
    accept: "Reset",
    is_destructive: true,
  ) {
    library.save(sample.session())
  }
}

view MissingSession() {
  <main class="screen">
    <div class="empty">
      <h1>"That session isn’t in this browser"</h1>
      <p>"It may have been deleted, or made on another device. A link doesn’t carry any taps."</p>
      <a class="button primary" href="./">"All sessions"</a>
    </div>
  </main>
}
