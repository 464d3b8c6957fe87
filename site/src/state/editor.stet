// Changes one observer's record, with Undo.
import extra/undo
import ../rules/history { Change }
import ../rules/places { Gap, gap_left_by }
import ../rules/taps { Code, Record, Tap }
import ./library

data Version { record: Record = Record(), gaps: List<Gap> = [] }

pub helper editor(session_id: Str, observer_id: Int) {
  var history = undo.History<Version>.new(max_steps: 200)
  var last_saved = Version {}
  var last_change: Change? = none

  live version = library.find(session_id)
      ?.observer(observer_id)
      .map(it => Version { record: it.record, gaps: it.gaps })
    else Version {}

  // If another tab has changed the record since, Undo would erase its work too.
  live is_history_current = @version == @last_saved

  pub live can_undo = @is_history_current and @history.can_undo()
  pub live can_redo = @is_history_current and @history.can_redo()

  pub fn add(tap: Tap) {
    var changed = copy @version
    changed.record.add(tap)
    save_step(changed)
  }

  pub fn relabel(position: Int, code: Code) {
    var changed = copy @version
    changed.record.relabel(position, code)
    if changed != @version { save_step(changed) }
  }

  pub fn remove(position: Int) {
    var changed = copy @version
    if gap_left_by(changed.record.taps, changed.gaps, position) is some(gap) {
      changed.gaps.push(gap)
    }

    changed.record.remove(position)
    save_step(changed)
  }

  pub fn undo() {
    var restored = copy @version
    if @can_undo and @history.undo(edit restored) { save(restored) }
  }

  pub fn redo() {
    var restored = copy @version
    if @can_redo and @history.redo(edit restored) { save(restored) }
  }

  fn save_step(changed: Version) {
    if not @is_history_current { @history.clear() }
    @history.record(@version)
    save(changed)
  }

  fn save(changed: Version) {
    @last_saved = changed
    library.change(session_id, (edit session) => {
      observer = session.observer(observer_id) else return
      step = observer.past.taps.next_change(@last_change, Change.random())
      session.set_record(observer_id, changed.record, step, gaps: changed.gaps)
      @last_change = step
    })
  }
}
