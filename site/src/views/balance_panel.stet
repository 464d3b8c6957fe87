// The balance of listening to advising, in each observer's record.
import ../rules/comparison { Comparison }
import ../rules/habits { Balance, balance, count_of }
import ../rules/session { Observer }
import ../rules/taps { Code }

// How far the scales tip when everything is on one side, in degrees.
const full_tilt = 16.0

pub view BalancePanel(comparison: Comparison) {
  <section class="panel">
    <hgroup>
      <h2>"Listening and advising"</h2>
      <p class="muted">"Reflections weighed against advice, as each of you heard it."</p>
    </hgroup>
    <div class="halves">
      for observer in [comparison.first, comparison.second] { <Weighing observer={observer}/> }
    </div>
  </section>
}

view Weighing(observer: Observer) {
  live weighed = balance(observer.record.taps)

  <article class="weighing">
    <h3>{observer.name}</h3>
    <Scales weighed={@weighed}/>
    <p class="weights">
      <b class="label-reflection">{@weighed.listening.with_noun("reflection", "reflections")}</b>
      " to "
      <b class="label-advice">
        {@weighed.advising.with_noun("piece of advice", "pieces of advice")}
      </b>
    </p>
    <div class="mix">
      for code in Code.all {
        count = count_of(observer.record.taps, code)
        if count > 0 {
          <span class="label-{code.name}" style.flex-grow={count}>"{code.letter} {count}"</span>
        }
      }
    </div>
    if @weighed.questions > 0 {
      ratio = @weighed.reflections_per_question()
      <small class="muted">"{ratio.to_fixed(1)} reflections for each question"</small>
    }
  </article>
}

// Listening is on the left, so the more of it there is, the more the beam turns counterclockwise.
view Scales(weighed: Balance) {
  live tilt = 0.0 - full_tilt * weighed.lean()

  <svg viewBox="-120 -78 240 120" aria-hidden="true">
    <path class="pivot" d="M0 0 L-15 38 H15 Z"/>
    <g class="beam" transform="rotate({@tilt.to_fixed(1)})">
      <line x1="-106" x2="106"/>
      <Weight
        code={:reflection}
        count={weighed.listening}
        total={weighed.listening + weighed.advising}
        x={-76}
      />
      <Weight
        code={:advice}
        count={weighed.advising}
        total={weighed.listening + weighed.advising}
        x={76}
      />
    </g>
  </svg>
}

// A weight's area is its share of the two.
view Weight(code: Code, count: Int, total: Int, x: Int) {
  if count == 0 { return }

  radius = 30.0 * (F64(count) / F64(total)).sqrt()

  <circle class="label-{code.name}" cx={x} cy={-3.0 - radius} r={radius}/>
  if radius > 11.0 { <text x={x} y={-3.0 - radius}>{count}</text> }
}
