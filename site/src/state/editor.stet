// Changes one observer's record, with Undo.
import extra/undo
import ../rules/history { Change }
import ../rules/taps { Record, Tap }
import ./library

pub helper editor(session_id: Str, observer_id: Int) {
  var history = undo.History<Record>.new(max_steps: 200)
  var last_saved = Record()
  var last_change: Change? = none

  live record = library.find(session_id)?.observer(observer_id)?.record else Record()

  // If another tab has changed the record since, Undo would erase its work too.
  live is_history_current = @record == @last_saved

  pub live can_undo = @is_history_current and @history.can_undo()
  pub live can_redo = @is_history_current and @history.can_redo()

  pub fn add(tap: Tap) {
    var changed = copy @record
    changed.add(tap)
    save_step(changed)
  }

  pub fn change(make_change: fn(edit Record)) {
    var changed = copy @record
    make_change(edit changed)
    if changed != @record { save_step(changed) }
  }

  pub fn undo() {
    var restored = copy @record
    if @can_undo and @history.undo(edit restored) { save(restored) }
  }

  pub fn redo() {
    var restored = copy @record
    if @can_redo and @history.redo(edit restored) { save(restored) }
  }

  fn save_step(changed: Record) {
    if not @is_history_current { @history.clear() }
    @history.record(@record)
    save(changed)
  }

  fn save(changed: Record) {
    @last_saved = changed
    library.change(session_id, (edit session) => {
      observer = session.observer(observer_id) else return
      step = observer.past.taps.next_change(@last_change, Change.random())
      session.set_record(observer_id, changed, step)
      @last_change = step
    })
  }
}
