// Who is compared and how strictly, the ladder that comes of it, and the count of each kind of row.
import router
import ../rules/agreement { tally }
import ../rules/comparison { Comparison }
import ../rules/matching { Tolerance, max_tolerance }
import ../rules/names { named_observers }
import ../rules/session { Session, min_tolerance }
import ../rules/wording { seconds }
import ../state/library
import ./ladder { Ladder, Legend }

// A recording that's longer than this doesn't fit the page at the ladder's usual scale.
const longest_that_fits = 180_000

pub view Alignment(session: Session, comparison: Comparison, on.pick: Int) {
  var is_zoomed_in = false

  live is_long = session.length() > longest_that_fits

  <section class="panel" aria-label="The two records">
    <header>
      <PairChoice session={session} first={comparison.first.id} second={comparison.second.id}/>
      <ToleranceChoice session={session}/>
    </header>
    <Ladder
      comparison={comparison}
      length={session.length()}
      is_overview={@is_long and not @is_zoomed_in}
      on.pick={on.pick(value)}
    />
    <header>
      <Legend/>
      if @is_long {
        <button class="small" on.click={@is_zoomed_in = not @is_zoomed_in}>
          if @is_zoomed_in { "Show it all" } else { "Zoom in" }
        </button>
      }
    </header>
    <Counts comparison={comparison}/>
  </section>
}

view PairChoice(session: Session, first: Int, second: Int) {
  // Choosing the observer who's on the other side swaps the two.
  fn show(new_first: Int, new_second: Int) {
    (top, bottom) = if new_first == new_second { (second, first) } else { (new_first, new_second) }
    router.replace("?session={session.id}&view=compare&first={top}&second={bottom}")
  }

  <div class="pair">
    <select aria-label="First observer" value={first} on.change={show(value, second)}>
      for observer in named_observers(session) {
        <option value={observer.id}>{observer.name}</option>
      }
    </select>
    "and"
    <select aria-label="Second observer" value={second} on.change={show(first, value)}>
      for observer in named_observers(session) {
        <option value={observer.id}>{observer.name}</option>
      }
    </select>
  </div>
}

view ToleranceChoice(session: Session) {
  fn choose(millis: Int) {
    tolerance = Tolerance.of(millis) else return
    library.change(session.id, (edit it) => it.tolerance = tolerance)
  }

  <div class="tolerance">
    <span>"Match taps within " <b>{seconds(session.tolerance)}</b></span>
    <input
      type="range"
      aria-label="Time tolerance"
      aria-valuetext={seconds(session.tolerance)}
      min={min_tolerance}
      max={max_tolerance}
      step="500"
      value={Int(session.tolerance)}
      on.input={choose(value)}
    />
  </div>
}

view Counts(comparison: Comparison) {
  live counts = tally(comparison.rows)

  <dl class="counts">
    <div><dt>"Same label"</dt><dd>{@counts.same_label}</dd></div>
    <div class="disputed"><dt>"Different labels"</dt><dd>{@counts.different_labels}</dd></div>
    <div><dt>"Only {comparison.first.name} tapped"</dt><dd>{@counts.only_first}</dd></div>
    <div><dt>"Only {comparison.second.name} tapped"</dt><dd>{@counts.only_second}</dd></div>
  </dl>
  <p class="lag muted">
    if @counts.matched() > 0 { "{describe_lag(comparison)} " }
    "Taps are matched by time alone, one to one and in order. Their labels play no part."
  </p>
}

fn describe_lag(comparison: Comparison) -> Text {
  (first, second) = (comparison.first.name, comparison.second.name)
  if comparison.lag.abs() < 100 { return "Neither observer was usually the slower." }
  (slower, quicker) = if comparison.lag > 0 { (second, first) } else { (first, second) }
  "{slower} typically tapped {seconds(comparison.lag)} after {quicker}."
}
