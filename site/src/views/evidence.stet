// What each observer made of one moment.
import ../rules/comparison { Comparison }
import ../rules/highlights { Evidence }
import ./labels { LabelOrGap }

pub view Testimony(comparison: Comparison, evidence: Evidence) {
  <dl class="testimony">
    match evidence {
      :row(row) => {
        <div><dt>{comparison.first.name}</dt><dd><LabelOrGap code={row.first()?.code}/></dd></div>
        <div><dt>{comparison.second.name}</dt><dd><LabelOrGap code={row.second()?.code}/></dd></div>
      }
      :run(first, second) => {
        <div><dt>{comparison.first.name}</dt><dd>{describe_run(first)}</dd></div>
        <div><dt>{comparison.second.name}</dt><dd>{describe_run(second)}</dd></div>
      }
    }
  </dl>
}

fn describe_run(questions: Int) -> Text {
  if questions == 0 { "No run" } else { "{questions} in a row" }
}
