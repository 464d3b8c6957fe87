// The one record that two observers' taps and decisions come to.
import ./comparison { Comparison }
import ./decisions { Choice, Decision, choices_for, standing_choices }
import ./habits { Run, question_runs }
import ./highlights { Span, span_of_run }
import ./subjects { Subject, subjects }
import ./taps { Code, Millis, Tap }

// A row of a comparison, with the choices that stand for it.
pub data Item { subject: Subject, choices: List<Choice> }

pub fn Item.at(self) -> Millis {
  spec times = [@subject.row.first()?.at, @subject.row.second()?.at]
  claim times.has(result) and every time in times { result <= (time else result) }

  @subject.row.times().0
}

pub type Outcome = remark(Code) | not_counted | unsettled

pub fn Item.outcome(self) -> Outcome {
  // A pair that agrees has its own label, and a disagreement is settled just if it has one choice.
  spec ours = @subject.row.first()?.code
  spec theirs = @subject.row.second()?.code
  claim every code: Code {
    (result == :remark(code))
      == if ours == theirs { ours == code } else { @choices == [:label(code)] }
  }

  claim (result == :not_counted) == (ours != theirs and @choices == [:not_counted])

  if @subject.row is :matched(first, second) and first.code == second.code {
    return :remark(first.code)
  }

  match @choices {
    [:label(code)] => :remark(code)
    [:not_counted] => :not_counted
    else => :unsettled
  }
}

fn Item.remark(self) -> Tap? {
  claim match @outcome() {
    :remark(code) => result == Tap { at: @at(), code }
    else => result is none
  }

  :remark(code) = @outcome() else return none
  Tap { at: @at(), code }
}

// `items` has one for each row. A decision is set aside if none of them has its subject.
pub data Review { items: List<Item>, set_aside: Int }

pub fn review(comparison: Comparison, decisions: [Decision]) -> Review {
  claim result.items.map(item => item.subject) == subjects(comparison)
  claim every item in result.items {
    item.choices
      == choices_for(decisions, comparison.first, comparison.second, item.subject.target())
  }

  // No row gets a choice that was made for taps with other labels or places, or with other times
  // once the shifts since are allowed for.
  claim every item in result.items {
    every choice in item.choices {
      any made in decisions {
        made.choice == choice
          and (made.target_in(comparison.first, comparison.second) == item.subject.target()
            or made.target_in(comparison.second, comparison.first).swapped()
              == item.subject.target())
      }
    }
  }

  standing = standing_choices(decisions, comparison.first, comparison.second)
  listed = subjects(comparison)
  present = Set.of(listed.map(subject => subject.target()))
  Review {
    items: listed.map(subject => Item { subject, choices: standing.get(subject.target()) else [] }),
    set_aside: standing.count((target, choices) => not (choices.is_empty() or present.has(target))),
  }
}

pub fn Review.disagreements(self) -> Int { @items.count(item => item.subject.is_disagreement()) }

pub fn Review.settled(self) -> Int {
  @items.count(item => item.subject.is_disagreement() and item.outcome() != :unsettled)
}

pub data AgreedRun { span: Span, questions: Int }

pub data AgreedRecord {
  remarks: List<Tap>,
  runs: List<AgreedRun>,
  not_counted: Int,
  unsettled: List<Millis>,
}

pub fn agreed_record(items: [Item]) -> AgreedRecord {
  // Every row is exactly one of a remark, not counted, or unsettled.
  claim every tap: Tap {
    result.remarks.count_of(tap) == items.count(item => item.remark() == tap)
  }

  claim result.not_counted == items.count(item => item.outcome() is :not_counted)
  claim every at: Millis {
    result.unsettled.count_of(at)
      == items.count(item => item.outcome() is :unsettled and item.at() == at)
  }

  claim result.unsettled.is_empty() == every item in items { item.outcome() != :unsettled }
  claim result.remarks.size + result.not_counted + result.unsettled.size == items.size

  claim every i in 1..result.remarks.size { result.remarks[i - 1].at <= result.remarks[i].at }

  in_order = items.sorted_by(item => item.at())
  var remarks = List<Tap>(), not_counted = 0, unsettled = List<Millis>()
  for k, item in in_order {
    invariant every tap: Tap {
      remarks.count_of(tap) == in_order[..k].count(it => it.remark() == tap)
    }

    invariant not_counted == in_order[..k].count(it => it.outcome() is :not_counted)
    invariant every at: Millis {
      unsettled.count_of(at)
        == in_order[..k].count(it => it.outcome() is :unsettled and it.at() == at)
    }

    invariant unsettled.is_empty() == every done in in_order[..k] { done.outcome() != :unsettled }
    invariant remarks.is_empty() or (k > 0 and remarks[remarks.size - 1].at <= in_order[k - 1].at())

    match item.outcome() {
      :remark(code) => remarks.push(Tap { at: item.at(), code })
      :not_counted => not_counted += 1
      :unsettled => unsettled.push(item.at())
    }
  }

  runs = runs_in(in_order.filter(item => item.outcome() != :not_counted))
  AgreedRecord { remarks, runs, not_counted, unsettled }
}

spec fn is_question(items: [Item], i: Int) -> Bool {
  0 <= i < items.size and items[i].outcome() is :remark(:open) | :remark(:closed)
}

// Whether these are three or more agreed questions, with no other just before or after them.
spec fn is_run(items: [Item], start: Int, end: Int) -> Bool {
  end - start >= 3
    and every i in start..end { is_question(items, i) }
    and not is_question(items, start - 1)
    and not is_question(items, end)
}

spec fn describes(run: AgreedRun, items: [Item], start: Int, end: Int) -> Bool {
  is_run(items, start, end)
    and run.questions == end - start
    and run.span.from == items[start].at()
    and run.span.to == items[end - 1].at()
}

fn runs_in(items: [Item]) -> List<AgreedRun> {
  claim every run in result {
    any start in 0..items.size { describes(run, items, start, start + run.questions) }
  }

  claim every start: Size, end: Size {
    if is_run(items, start, end) {
      any run in result { describes(run, items, start, end) }
    }
  }

  // An unsettled disagreement ends a run, just as a reflection does.
  taps = items.map(item => item.remark() else Tap { at: item.at(), code: :reflection })
  prove every i in 0..items.size {
    taps[i].at == items[i].at() and (taps[i].code is :open | :closed) == is_question(items, i)
  }

  runs = question_runs(taps)
  prove every start: Size, end: Size {
    if is_run(items, start, end) { runs.has(Run { start, end }) }
  }

  found = runs.map(run => AgreedRun { span: span_of_run(taps, run), questions: run.size() })
  prove every k, run in runs { describes(found[k], items, run.start, run.end) }
  found
}
