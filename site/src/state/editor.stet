// Changes one observer's record, with Undo.
import extra/undo
import ../rules/history { Change }
import ../rules/moves { Distance }
import ../rules/places { Gap, gap_left_by, shifted_gaps }
import ../rules/taps { Code, Record, Tap }
import ./library
import ./recordings

// `shift` is the sum of this editor's shifts, from which Undo and Redo know how far they move the
// taps.
data Version { record: Record = Record(), gaps: List<Gap> = [], shift: Distance = 0 }

pub helper editor(session_id: Str, observer_id: Int) {
  var history = undo.History<Version>.new(max_steps: 200)
  var last_saved = Version {}
  var last_change: Change? = none

  live version = library.find(session_id)
      ?.observer(observer_id)
      .map(it => Version { record: it.record, gaps: it.gaps, shift: @last_saved.shift })
    else Version {}

  // If another tab has changed the record since, Undo would erase its work too.
  live is_history_current = @version == @last_saved

  pub live can_undo = @is_history_current and @history.can_undo()
  pub live can_redo = @is_history_current and @history.can_redo()

  pub fn add(tap: Tap) {
    var changed = copy @version
    changed.record.add(tap)
    recordings.note_tap(session_id)
    save_step(changed)
  }

  pub fn relabel(position: Int, code: Code) {
    var changed = copy @version
    changed.record.relabel(position, code)
    if changed != @version { save_step(changed) }
  }

  pub fn remove(position: Int) {
    var changed = copy @version
    if gap_left_by(changed.record.taps, changed.gaps, position) is some(gap) {
      changed.gaps.push(gap)
    }

    changed.record.remove(position)
    save_step(changed)
  }

  pub fn shift(by: Distance) {
    var changed = copy @version
    changed.record.shift(by)
    changed.gaps = shifted_gaps(changed.gaps, by)
    changed.shift += by
    save_step(changed)
  }

  pub fn undo() {
    var restored = copy @version
    if @can_undo and @history.undo(edit restored) { save(restored) }
  }

  pub fn redo() {
    var restored = copy @version
    if @can_redo and @history.redo(edit restored) { save(restored) }
  }

  fn save_step(changed: Version) {
    if not @is_history_current { @history.clear() }
    @history.record(@version)
    save(changed)
  }

  fn save(changed: Version) {
    by = changed.shift - @last_saved.shift
    @last_saved = changed

    // A shift begins a new sitting, since the decisions from before it have further to follow.
    if by != 0 { @last_change = none }
    library.change(session_id, (edit session) => {
      observer = session.observer(observer_id) else return
      step = observer.past.taps.next_change(@last_change, Change.random())
      session.set_record(observer_id, changed.record, step, gaps: changed.gaps, shifted_by: by)
      @last_change = step
    })
  }
}
