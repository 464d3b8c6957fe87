// Asks how far to shift an observer's taps.
import widgets/dialog
import ../rules/amounts { read_amount }
import ../rules/session { Observer }

table Direction | label: Str | sign: Int {
  earlier       | "Earlier"  | -1
  later         | "Later"    | 1
}

// It sends only a shift that the record can take, in milliseconds, and negative for earlier.
pub view ShiftForm(observer: Observer, on.shift: Int, on.close) {
  var direction = Direction.earlier
  var typed = ""
  var refusal: Text? = none

  fn submit() {
    amount = read_amount(@typed) catch bad { return refuse(bad.reason) }

    // Another tab may have deleted them all since this opened.
    if observer.record.taps.is_empty() { return refuse("There are no taps to shift.") }
    by = amount * @direction.sign
    var tried = copy observer.record
    tried.shift(by) catch e {
      return refuse(match e {
        :before_start => "That would put the first tap before 0:00."
        :past_a_day => "That would put the last tap past 24 hours."
      })
    }

    on.shift(by)
  }

  fn refuse(reason: Str) { @refusal = "{reason} Nothing was changed." }

  <dialog.Dialog aria-label="Shift taps" on.close={on.close()}>
    <form on.submit={submit()} on.input={@refusal = none}>
      <h2>"Shift {observer.name}’s taps"</h2>
      <p>
        "If the clock started early, before the recording, move the taps earlier. If it started late, move them later."
      </p>
      <fieldset class="row">
        <legend>"Move every tap"</legend>
        for way in Direction.all {
          <label>
            <input
              type="radio"
              name="direction"
              checked={@direction == way}
              on.change={@direction = way}
            />
            {way.label}
          </label>
        }
      </fieldset>
      <label>
        "Seconds"
        <input
          aria-label="Seconds"
          aria-describedby="shift-range"
          inputmode="decimal"
          autocomplete="off"
          value={edit @typed}
          autofocus
        />
        <small id="shift-range">"From 0.1 to 600, in tenths."</small>
      </label>
      if @refusal is some(refusal) { <p class="alert danger" role="alert">{refusal}</p> }
      <footer>
        <button type="button" on.click={on.close()}>"Cancel"</button>
        <button class="primary">"Shift"</button>
      </footer>
    </form>
  </dialog.Dialog>
}
