// Asks who is about to code, so that nobody opens on another observer's taps.
import icons { Icon }
import widgets/dialog
import widgets/toasts
import ../rules/history { Change }
import ../rules/names { as_name, named_observers }
import ../rules/pasts { Past }
import ../rules/session { Observer, Session }
import ../state/library

pub view Observers(session: Session) {
  var name = ""

  fn add() {
    taken = as_name(@name) else return
    library.change(session.id, (edit it) => it.add_observer(taken, Past(Change.random())))
    @name = ""
  }

  <section class="panel">
    <hgroup>
      <h2>"Who’s coding?"</h2>
      <p class="muted">
        "Take turns, and don’t confer. While you code, you see only your own taps."
      </p>
    </hgroup>
    <ul tabindex="-1">
      for observer in named_observers(session) {
        <ObserverRow session_id={session.id} observer={observer}/>
      }
    </ul>
    <form on.submit={add()}>
      <input
        aria-label="Another observer’s name"
        placeholder="Another observer’s name"
        maxlength="40"
        value={edit @name}
      />
      <button disabled={as_name(@name) is none}><Icon name={icons.plus}/>"Add"</button>
    </form>
  </section>
}

view ObserverRow(session_id: Str, observer: Observer) {
  live count = observer.record.taps.size

  <li>
    <div>
      <b>{observer.name}</b>
      <small>
        if @count == 0 { "Not started" } else { {@count.with_noun("tap", "taps")} }
      </small>
    </div>
    <a
      class="button"
      class.primary={@count == 0}
      href="?session={session_id}&observer={observer.id}"
    >
      "Code as {observer.name}"
    </a>
    <button
      class="ghost icon"
      aria-label="Remove {observer.name}"
      on.click={remove(session_id, observer)}
    >
      <Icon name={icons.trash_2}/>
    </button>
  </li>
}

action remove(session_id: Text, observer: Observer) {
  skip if running

  detail = "Their record, with {observer.record.taps.size.with_noun("tap", "taps")}, will be gone for good."
  if await dialog.confirm(
    "Remove {observer.name}?",
    detail: detail,
    accept: "Remove",
    is_destructive: true,
  ) {
    var is_removed = false
    library.change(session_id, (edit it) => is_removed = it.remove_observer(observer))
    if not is_removed {
      toasts.show("Nobody was removed, since that record has just changed.")
    }
  }
}
