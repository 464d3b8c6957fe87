// What each observer's record says about the trainee.
import ../rules/comparison { Comparison }
import ../rules/habits { Balance, balance, count_of, question_runs, shortest_run }
import ../rules/highlights { span_of_run }
import ../rules/session { Observer }
import ../rules/taps { Code }
import ../rules/wording { clock }

// How far the scales tip when everything is on one side, in degrees.
const full_tilt = 16.0

pub view BalancePanel(comparison: Comparison) {
  <section class="panel">
    <hgroup>
      <h2>"Listening and advising"</h2>
      <p class="muted">"Reflections weighed against advice, as each of you heard it."</p>
    </hgroup>
    <div class="halves">
      for observer in [comparison.first, comparison.second] { <Weighing observer={observer}/> }
    </div>
  </section>
}

view Weighing(observer: Observer) {
  live weighed = balance(observer.record.taps)

  <article class="weighing">
    <h3>{observer.name}</h3>
    <Scales weighed={@weighed}/>
    <p class="weights">
      <b class="label-reflection">{@weighed.listening.with_noun("reflection", "reflections")}</b>
      " to "
      <b class="label-advice">
        {@weighed.advising.with_noun("piece of advice", "pieces of advice")}
      </b>
    </p>
    <div class="mix">
      for code in Code.all {
        count = count_of(observer.record.taps, code)
        if count > 0 {
          <span class="label-{code.name}" style.flex-grow={count}>"{code.letter} {count}"</span>
        }
      }
    </div>
    if @weighed.questions > 0 {
      ratio = F64(@weighed.listening) / F64(@weighed.questions)
      <small class="muted">"{ratio.to_fixed(1)} reflections for each question"</small>
    }
  </article>
}

// Listening is on the left, so the more of it there is, the more the beam turns counterclockwise.
view Scales(weighed: Balance) {
  live tilt = 0.0 - full_tilt * weighed.lean()

  <svg viewBox="-120 -78 240 120" aria-hidden="true">
    <path class="pivot" d="M0 0 L-15 38 H15 Z"/>
    <g class="beam" transform="rotate({@tilt.to_fixed(1)})">
      <line x1="-106" x2="106"/>
      <Weight
        code={:reflection}
        count={weighed.listening}
        total={weighed.listening + weighed.advising}
        x={-76}
      />
      <Weight
        code={:advice}
        count={weighed.advising}
        total={weighed.listening + weighed.advising}
        x={76}
      />
    </g>
  </svg>
}

// A weight's area is its share of the two.
view Weight(code: Code, count: Int, total: Int, x: Int) {
  if count == 0 { return }

  radius = 30.0 * (F64(count) / F64(total)).sqrt()

  <circle class="label-{code.name}" cx={x} cy={-3.0 - radius} r={radius}/>
  if radius > 11.0 { <text x={x} y={-3.0 - radius}>{count}</text> }
}

pub view RunsPanel(comparison: Comparison) {
  <section class="panel">
    <hgroup>
      <h2>"Runs of questions"</h2>
      <p class="muted">"{shortest_run} or more in a row, which can feel like an interrogation."</p>
    </hgroup>
    for observer in [comparison.first, comparison.second] { <Runs observer={observer}/> }
  </section>
}

view Runs(observer: Observer) {
  live taps = observer.record.taps
  live runs = question_runs(@taps)

  <article class="runs">
    <h3>{observer.name}</h3>
    if @runs.is_empty() { <p class="muted">"No runs."</p> }
    for run in @runs key run.start {
      span = span_of_run(@taps, run)
      <p class="run">
        <span class="beads">
          for i in run.start..run.end {
            <i class="label-{@taps[i].code.name}">{@taps[i].code.letter}</i>
          }
        </span>
        <span>"{run.size()} questions, {clock(span.from)} to {clock(span.to)}"</span>
      </p>
    }
  </article>
}
