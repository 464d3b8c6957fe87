// Asks for a session's title and its observers' names.
import unicode
import widgets/dialog
import ../rules/session { Observer, Session }

pub view SessionForm(session: Session, heading: Str, accept: Str, on.save: Details, on.close) {
  var title = session.title
  var observers = session.observers

  live is_complete =
    not is_blank(@title) and @observers.all(observer => not is_blank(observer.name))

  <dialog.Dialog aria-label={heading} on.close={on.close()}>
    <form on.submit={on.save(Details { title: @title, observers: @observers })}>
      <h2>{heading}</h2>
      <label>
        "Title"
        <input value={edit @title} maxlength="80" placeholder="Sam, week 3" autofocus/>
      </label>
      for i, observer in @observers key observer.id {
        <label>"Observer {i + 1}" <input value={edit @observers[i].name} maxlength="40"/></label>
      }
      <footer>
        <button type="button" on.click={on.close()}>"Cancel"</button>
        <button class="primary" disabled={not @is_complete}>{accept}</button>
      </footer>
    </form>
  </dialog.Dialog>
}

fn is_blank(text: Str) -> Bool { unicode.trim(text).is_empty() }

pub type Details { title: Text, observers: List<Observer> }

// Changes only the title and the names, since taps may have come in while the form was open.
pub fn Details.apply(self, edit session: Session) {
  session.title = unicode.trim(@title)
  for edit observer in session.observers {
    renamed = @observers.first_where(other => other.id == observer.id) else continue
    observer.name = unicode.trim(renamed.name)
  }
}
