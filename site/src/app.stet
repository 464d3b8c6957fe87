import router
import site
import widgets/dialog
import widgets/toasts
import ./rules/session { Observer, Session }
import ./state/library
import ./views/coding { Coding }
import ./views/frame { Frame }
import ./views/home { Home }
import ./views/observers { Observers }

// The screen is chosen by the address's query, so the page works in any folder of any static host.
const config = site.Config { base: "./" }

view Page() {
  if router.query("session") is some(id) { <SavedSession id={id}/> } else { <Home/> }
  <dialog.ConfirmDialog/>
  <toasts.ToastList/>
}

view SavedSession(id: Str) {
  if library.is_loading { return }
  if library.find(id) is some(session) {
    <OpenSession session={session} key={session.id}/>
  } else {
    <MissingSession/>
  }
}

view OpenSession(session: Session) {
  if chosen(session, "observer") is some(observer) {
    <Coding session={session} observer={observer} key={observer.id}/>
  } else {
    <Frame session={session}><Observers session={session}/></Frame>
  }
}

// The observer whose id is in this part of the address.
fn chosen(session: Session, part: Str) -> Observer? {
  id = try router.query(part)?.to_int()
  session.named_observers().first_where(observer => observer.id == id)
}

view MissingSession() {
  <main class="screen">
    <div class="empty">
      <h1>"That session isn’t in this browser"</h1>
      <p>"It may have been deleted, or made on another device. A link doesn’t carry any taps."</p>
      <a class="button primary" href="./">"All sessions"</a>
    </div>
  </main>
}
