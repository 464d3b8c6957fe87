// Asks for a session's title and its observers' names.
import unicode
import widgets/dialog
import ../rules/history { Change }
import ../rules/session { Observer, Session }

pub view SessionForm(session: Session, heading: Str, accept: Str, on.save: Details, on.close) {
  var title = session.title
  var shown = session.observers
  var names = session.observers.map(observer => observer.name)

  live is_complete = not is_blank(@title) and @names.all(name => not is_blank(name))

  <dialog.Dialog aria-label={heading} on.close={on.close()}>
    <form on.submit={on.save(Details { title: @title, shown: @shown, names: @names })}>
      <h2>{heading}</h2>
      <label>
        "Title"
        <input value={edit @title} maxlength="80" placeholder="Sam, week 3" autofocus/>
      </label>
      for i, observer in @shown key observer.id {
        <label>"Observer {i + 1}" <input value={edit @names[i]} maxlength="40"/></label>
      }
      <footer>
        <button type="button" on.click={on.close()}>"Cancel"</button>
        <button class="primary" disabled={not @is_complete}>{accept}</button>
      </footer>
    </form>
  </dialog.Dialog>
}

fn is_blank(text: Str) -> Bool { unicode.trim(text).is_empty() }

// `shown` has the observers as they were when the form opened, and `names` has a name for each.
pub type Details { title: Text, shown: List<Observer>, names: List<Text> }

// Changes only the title and the names, since taps may have come in while the form was open.
pub fn Details.apply(self, edit session: Session) {
  session.title = unicode.trim(@title)
  for i, observer in @shown {
    session.rename_observer(observer, unicode.trim(@names[i]), Change.random())
  }
}
