// Agreement beyond chance, and a table of which labels were taken for which.
import fields
import extra/data_table
import ../rules/agreement { Kappa, kappa, percent, strength, tally }
import ../rules/comparison { Comparison }
import ../rules/label_table { count_labeled, headings }
import ../rules/taps { Code }
import ../rules/wording { hundredths }
import ./labels { LabelOrGap }

// With fewer pairs than this, a single tap can move kappa a long way.
const enough_pairs = 20

pub view AgreementPanel(comparison: Comparison) {
  live counts = tally(comparison.rows)

  <section class="panel agreement">
    <h2>"Agreement beyond chance"</h2>
    if kappa(comparison.rows) is some(found) {
      <KappaFigure found={found}/>
      <p>
        "Cohen’s kappa, for the {@counts.matched().with_noun("matched pair", "matched pairs")}. "
        if @counts.matched() < enough_pairs { "With so few, take it as a rough guide." }
      </p>
    } else if @counts.matched() == 0 {
      <p>"There’s no kappa, because no taps match."</p>
    } else {
      <p>
        "There’s no kappa, because every matched tap has the same label. Chance alone would give that."
      </p>
    }
    if @counts.unmatched() > 0 and @counts.matched() > 0 {
      <p>
        "Kappa leaves out the {@counts.unmatched().with_noun("unmatched tap", "unmatched taps")}. "
        "If each counts as a disagreement, you agreed on {@counts.same_label} of "
        "{comparison.rows.size}, or {percent(@counts.same_label, comparison.rows.size)}%."
      </p>
    }
    <Matrix comparison={comparison}/>
  </section>
}

// Kappa is how much of the way from chance to perfect agreement the observers got.
view KappaFigure(found: Kappa) {
  <div class="kappa">
    <b>"κ {hundredths(found.hundredths)}"</b> <span>{strength(found.hundredths)}</span>
  </div>
  <div class="bars">
    <Bar label="You agreed on" share={found.observed_percent} is_chance={false}/>
    <Bar label="Chance would give" share={found.chance_percent} is_chance={true}/>
  </div>
}

view Bar(label: Str, share: Int, is_chance: Bool) {
  <span>{label}</span>
  <span class="meter"><i class.chance={is_chance} style.width="{share}%"></i></span>
  <b>"{share}%"</b>
}

// A row of the table is one of the first observer's labels, or none for their missing taps.
data MatrixRow { first: Code? }
MatrixRow is fields.Fields

view Matrix(comparison: Comparison) {
  live rows = headings.map(first => MatrixRow { first })
  live columns = [heading("first", "{comparison.first.name} ↓ {comparison.second.name} →")]
    + headings.map(second => heading(second?.name else "gap", second?.letter else "No tap"))
  live table = data_table.table(@rows, row => row.first?.name else "gap", @columns)

  <data_table.Table
    table={@table}
    label="How often each pair of labels was given"
    cards={false}
    class="matrix"
  >
    view cell(row, field) {
      if field == "first" {
        <LabelOrGap code={row.first}/>
      } else {
        <Cell comparison={comparison} first={row.first} second={Code.from_name(field)}/>
      }
    }
  </data_table.Table>
}

fn heading(field: Str, label: Str) -> data_table.Column {
  data_table.column(field, label, sortable: false, has_data: false)
}

view Cell(comparison: Comparison, first: Code?, second: Code?) {
  // Nobody can count the remarks that both observers missed.
  if first is none and second is none { return }

  count = count_labeled(comparison.rows, first, second)
  is_lone = first is none or second is none

  <span class="cell" class.zero={count == 0} class.agreed={first == second} class.lone={is_lone}>
    {count}
  </span>
}
