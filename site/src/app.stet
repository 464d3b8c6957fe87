import router
import site
import widgets/dialog
import widgets/toasts
import ./state/library
import ./views/home { Home }
import ./views/workspace { MissingSession, Workspace }

// The screen is chosen by the address's query, so the page works in any folder of any static host.
const config = site.Config { base: "./" }

view Page() {
  if router.query("session") is some(id) { <SavedSession id={id}/> } else { <Home/> }
  <dialog.ConfirmDialog/>
  <toasts.ToastList/>
}

view SavedSession(id: Str) {
  if library.is_loading { return }
  if library.find(id) is some(session) {
    <Workspace session={session} key={session.id}/>
  } else {
    <MissingSession/>
  }
}
