// An observer's taps, latest first, to check and to correct.
import fields
import icons { Icon }
import extra/data_table
import ../rules/taps { Code, Tap }
import ../rules/wording { exact_clock }
import ../state/player

// Going back to a tap goes far enough to hear its remark.
const remark_time = 6000

data Entry { position: Int, at: Int, code: Code }
Entry is fields.Fields

pub view TapList(taps: [Tap], on.relabel: (Int, Code), on.remove: Int) {
  live entries = List
    .filled_by(taps.size, i => Entry { position: i, at: taps[i].at, code: taps[i].code })
    .reversed()
  live columns = [
    data_table.column("time", "Time", sortable: false, width: 88, has_data: false),
    data_table.column("code", "Label", sortable: false),
    data_table.actions_column("Delete"),
  ]
  live table = data_table.table(@entries, entry => "{entry.position}", @columns, is_paged: false)

  <data_table.Table
    table={@table}
    label="Your taps"
    empty="No taps yet."
    cards={false}
    class="taps"
  >
    view cell(entry, field) {
      time = exact_clock(entry.at)
      match field {
        "time" => <button
          class="link"
          aria-label="Go back to {time}"
          on.click={player.seek(entry.at - remark_time)}
        >
          {time}
        </button>
        "code" => <LabelChoice
          chosen={entry.code}
          time={time}
          on.choose={on.relabel((entry.position, value))}
        />
        else => <button
          class="ghost icon small"
          aria-label="Delete the tap at {time}"
          on.click={on.remove(entry.position)}
        >
          <Icon name={icons.x}/>
        </button>
      }
    }
  </data_table.Table>
}

// These are buttons, since a select would keep the keypad's keys for itself.
view LabelChoice(chosen: Code, time: Str, on.choose: Code) {
  <div class="choice">
    for code in Code.all {
      <button
        class="plain label-{code.name}"
        aria-label="{code.label} at {time}"
        aria-pressed={code == chosen}
        on.click={on.choose(code)}
      >
        {code.letter}
      </button>
    }
    <span class="label-{chosen.name}">{chosen.label}</span>
  </div>
}
