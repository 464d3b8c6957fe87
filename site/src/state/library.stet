// The sessions that are kept in this browser.
import storage
import ../rules/sample
import ../rules/session { Session }

live saved = storage.records<Session>("sessions")

pub live is_loading = @saved.is_loading
pub live is_unavailable = @saved.is_unavailable
pub live unreadable_count = @saved.unreadable.size

// The newest comes first. The sample is saved only once someone changes it. Until then it's made
// afresh, unless that would stand in for a saved one that couldn't be read.
pub live sessions: List<Session> = {
  var all = @saved.all.values()
  if is_surely_absent(sample.id) { all.push(sample.session()) }
  all.sorted_by(session => -session.created.ms())
}

// An earlier page's session is upgraded here, before anything can change it.
pub fn find(id: Str) -> Session? {
  @sessions.first_where(session => session.id == id)?.upgraded()
}

fn is_surely_absent(id: Str) -> Bool {
  is_listed = @saved.all.has(id) or @saved.unreadable.has(id)
  not (is_listed or @saved.is_loading or @saved.is_unavailable)
}

// Whether the browser may be keeping a session with this id that the page couldn't read.
pub fn may_be_unread(id: Str) -> Bool { not @saved.all.has(id) and not is_surely_absent(id) }

pub fn save(session: Session) { @saved.set(session.id, session) }

// Does nothing if the session has been deleted meanwhile, as it may have been in another tab.
pub fn change(id: Str, make_change: fn(edit Session)) {
  var session = find(id) else return
  make_change(edit session)
  @saved.set(id, session)
}

// Deleting the sample puts it back as it first was.
pub fn delete(id: Str) { @saved.remove(id) }
