// Asks for a session's title and its observers' names.
import widgets/dialog
import ../rules/history { Change }
import ../rules/names { as_name }
import ../rules/session { Observer, Session }

pub view SessionForm(session: Session, heading: Str, accept: Str, on.save: Details, on.close) {
  var title = session.title
  var shown = session.observers
  var names = session.observers.map(observer => observer.name)

  live details = details_of(@title, @shown, @names)

  <dialog.Dialog aria-label={heading} on.close={on.close()}>
    <form on.submit={if @details is some(details) { on.save(details) }}>
      <h2>{heading}</h2>
      <label>
        "Title"
        <input value={edit @title} maxlength="80" placeholder="Sam, week 3" autofocus/>
      </label>
      for i, observer in @shown key observer.id {
        <label>"Observer {i + 1}" <input value={edit @names[i]} maxlength="40"/></label>
      }
      <footer>
        <button type="button" on.click={on.close()}>"Cancel"</button>
        <button class="primary" disabled={@details is none}>{accept}</button>
      </footer>
    </form>
  </dialog.Dialog>
}

// `shown` has the observers as they were when the form opened, and `names` has a name for each.
pub type Details { title: Text, shown: List<Observer>, names: List<Text> }

// Gives none while the title or any name counts as empty.
fn details_of(title: Str, shown: [Observer], typed_names: [Text]) -> Details? {
  names = typed_names.filter_map(typed => as_name(typed))
  if names.size < typed_names.size { return none }
  Details { title: try as_name(title), shown, names }
}

// Changes only the title and the names, since taps may have come in while the form was open.
pub fn Details.apply(self, edit session: Session) {
  session.title = @title
  for i, observer in @shown {
    session.rename_observer(observer, @names[i], Change.random())
  }
}
