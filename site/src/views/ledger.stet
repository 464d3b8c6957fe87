// Every tap of both observers, with the unmatched ones in a list of their own.
import fields
import icons { Icon }
import extra/data_table
import widgets/tabs
import ../rules/agreement { verdict }
import ../rules/comparison { Comparison }
import ../rules/exports { write_csv }
import ../rules/ledger { Part, listed_in }
import ../rules/lineup { Row }
import ../rules/taps { Tap }
import ../rules/wording { exact_clock, seconds }
import ./labels { LabelOrGap }

// `position` is the row's place in the comparison.
data Entry { position: Int }
Entry is fields.Fields

fn entries(rows: [Row], part: Part) -> List<Entry> {
  listed_in(part, rows).map(position => Entry { position })
}

pub view Ledger(title: Str, comparison: Comparison, on.pick: Int) {
  var part = Part.unmatched

  <section class="panel ledger">
    <header>
      <h2>"Every tap"</h2>
      <button
        on.click={Files.download(
          Files.from_bytes("{title}.csv", "text/csv", write_csv(comparison))
        )}
      >
        <Icon name={icons.download}/>"Download as CSV"
      </button>
    </header>
    <tabs.Tabs
      id="ledger"
      aria-label="Every tap"
      items={Part.all}
      selected={@part}
      on.select={@part = value}
    >
      view label(part) { "{part.title} ({entries(comparison.rows, part).size})" }
    </tabs.Tabs>
    <tabs.Panel id="ledger">
      <Entries comparison={comparison} part={@part} key={@part} on.pick={on.pick(value)}/>
    </tabs.Panel>
  </section>
}

view Entries(comparison: Comparison, part: Part, on.pick: Int) {
  live columns = [
    ("result", Text("Result")),
    ("first", comparison.first.name),
    ("second", comparison.second.name),
  ].map(((field, label)) => data_table.column(field, label, sortable: false, has_data: false))
    + [data_table.actions_column("Watch", width: 88)]
  live table =
    data_table.table(entries(comparison.rows, part), entry => "{entry.position}", @columns)

  <data_table.Table table={@table} label={part.title} empty={part.when_empty}>
    view cell(entry, field) {
      row = comparison.rows.get(entry.position) else return
      match field {
        "first" => <TimedLabel tap={row.first()}/>
        "second" => <TimedLabel tap={row.second()}/>
        "result" => <span class.disputed={verdict(row) == :different_labels}>{describe(row)}</span>
        else => <button
          class="small"
          aria-label="Watch {exact_clock(row.times().0)}"
          on.click={on.pick(entry.position)}
        >
          "Watch"
        </button>
      }
    }
  </data_table.Table>
  if @table.page_count > 1 { <data_table.Footer table={@table}/> }
}

view TimedLabel(tap: Tap?) {
  <span class="timed">
    <time>
      if tap is some(made) { {exact_clock(made.at)} }
    </time>
    <LabelOrGap code={tap?.code}/>
  </span>
}

fn describe(row: Row) -> Text {
  (from, to) = row.times()
  if row is :matched(_, _) {
    "{verdict(row).label}, {seconds(to - from)} apart"
  } else {
    verdict(row).label
  }
}
