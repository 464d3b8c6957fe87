// The runs of questions in each observer's record.
import ../rules/comparison { Comparison }
import ../rules/habits { question_runs, shortest_run }
import ../rules/highlights { Reason, span_of_run }
import ../rules/session { Observer }
import ../rules/wording { clock }
import ./replay { Playlist, Scene }

pub view RunsPanel(comparison: Comparison, on.watch: Playlist) {
  <section class="panel">
    <hgroup>
      <h2>"Runs of questions"</h2>
      <p class="muted">"{shortest_run} or more in a row, which can feel like an interrogation."</p>
    </hgroup>
    <div class="halves">
      for observer in [comparison.first, comparison.second] {
        <Runs observer={observer} on.watch={on.watch(value)}/>
      }
    </div>
  </section>
}

view Runs(observer: Observer, on.watch: Playlist) {
  live taps = observer.record.taps
  live runs = question_runs(@taps)
  live scenes = @runs.map(run => Scene {
    span: span_of_run(@taps, run),
    title: "{run.size()} questions in a row",
    prompt: Reason.run_of_questions.prompt,
  })

  <article class="runs">
    <h3>{observer.name}</h3>
    if @runs.map(run => run.size()).max() is some(longest) {
      <p class="muted">
        if @runs.size == 1 {
          "1 run, of {longest} questions."
        } else {
          "{@runs.size} runs. The longest has {longest} questions."
        }
      </p>
    } else {
      <p class="muted">"No runs."</p>
    }
    <div class="scroller">
      for k, run in @runs key k {
        span = span_of_run(@taps, run)
        <button class="plain run" on.click={on.watch(Playlist { scenes: @scenes, current: k })}>
          <span class="beads">
            for i in run.start..run.end {
              <i class="label-{@taps[i].code.name}">{@taps[i].code.letter}</i>
            }
          </span>
          <span class="when">"{clock(span.from)} to {clock(span.to)}"</span>
        </button>
      }
    </div>
  </article>
}
