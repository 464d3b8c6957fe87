// The sessions that are kept in this browser.
import storage
import ../rules/sample
import ../rules/session { Session }

live saved = storage.records<Session>("sessions")

pub live is_loading = @saved.is_loading
pub live unreadable_count = @saved.unreadable.size

// The newest comes first. The sample is always there, and is saved only once someone changes it.
pub live sessions: List<Session> = {
  var all = @saved.all.values()
  if not @saved.all.has(sample.id) { all.push(sample.session()) }
  all.sorted_by(session => -session.created.ms())
}

pub fn find(id: Str) -> Session? { @sessions.first_where(session => session.id == id) }

// Whether the browser may be keeping a session with this id that the page couldn't read.
pub fn may_be_unread(id: Str) -> Bool {
  not @saved.all.has(id)
    and (@saved.is_loading or @saved.is_unavailable or @saved.unreadable.has(id))
}

pub fn save(session: Session) { @saved.set(session.id, session) }

// Does nothing if the session has been deleted meanwhile, as it may have been in another tab.
pub fn change(id: Str, make_change: fn(edit Session)) {
  var session = find(id) else return
  make_change(edit session)
  @saved.set(id, session)
}

// Deleting the sample puts it back as it first was.
pub fn delete(id: Str) { @saved.remove(id) }
