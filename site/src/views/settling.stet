// Settles a disagreement, and shows how it has been settled.
import ../rules/agreed { Item, review }
import ../rules/comparison { Comparison }
import ../rules/decisions { Choice, settle, ways_to_settle }
import ../rules/history { random_id }
import ../rules/session { Session }
import ../state/library
import ./labels { Label }

// It draws nothing if the row at this position is a pair that agrees.
pub view Settling(session: Session, comparison: Comparison, position: Int) {
  live decisions = session.decisions
  live item = review(comparison, @decisions).items[position]

  fn choose(choice: Choice) {
    library.change(session.id, (edit it) => {
      settle(edit it, comparison.first, comparison.second, @item.subject, choice, random_id())
    })
  }

  if not @item.subject.is_disagreement() { return }

  <div class="settling" role="group" aria-label="Settle it">
    <div class="standing">
      <div role="status"><Standing item={@item}/></div>
      <button
        class="ghost small"
        disabled={@item.outcome() == :unsettled}
        on.click={choose(:taken_back)}
      >
        "Take back"
      </button>
    </div>
    <div class="ways">
      for i, choice in ways_to_settle key i {
        <button aria-pressed={@item.choices == [choice]} on.click={choose(choice)}>
          <ChoiceName choice={choice}/>
        </button>
      }
    </div>
  </div>
}

pub view Standing(item: Item) {
  <p class="decision">
    match item.choices.size {
      0 => <span class="muted">"Not settled yet"</span>
      1 => "Settled: "
      else => <span class="clash">"Not settled, since these choices clash: "</span>
    }
    for i, choice in item.choices key i {
      if i > 0 { " or " }
      <ChoiceName choice={choice}/>
    }
  </p>
}

view ChoiceName(choice: Choice) {
  if choice is :label(code) { <Label code={code}/> } else { <b>"Don’t count it"</b> }
}
