// The one record that two observers' taps and decisions come to.
import ./comparison { Comparison }
import ./decisions { Choice, Decision, standing_choices }
import ./habits { question_runs }
import ./highlights { Span, span_of_run }
import ./subjects { Subject, subjects }
import ./taps { Code, Millis, Tap }

// A row of a comparison, with the choices that stand for it.
pub data Item { subject: Subject, choices: List<Choice> }

pub fn Item.at(self) -> Millis { @subject.row.times().0 }

pub type Outcome = remark(Code) | not_counted | unsettled

pub fn Item.outcome(self) -> Outcome {
  if @subject.row is :matched(first, second) and first.code == second.code {
    return :remark(first.code)
  }

  match @choices {
    [:label(code)] => :remark(code)
    [:not_counted] => :not_counted
    else => :unsettled
  }
}

fn Item.remark(self) -> Tap? {
  :remark(code) = @outcome() else return none
  Tap { at: @at(), code }
}

// `items` has one for each row. A decision is set aside if none of them has its subject.
pub data Review { items: List<Item>, set_aside: Int }

pub fn review(comparison: Comparison, decisions: [Decision]) -> Review {
  standing = standing_choices(decisions, comparison.first, comparison.second)
  listed = subjects(comparison)
  present = Set.of(listed)
  Review {
    items: listed.map(subject => Item { subject, choices: standing.get(subject) else [] }),
    set_aside: standing.count(
      (subject, choices) => not (choices.is_empty() or present.has(subject))
    ),
  }
}

pub fn Review.disagreements(self) -> Int { @items.count(item => item.subject.is_disagreement()) }

pub fn Review.settled(self) -> Int {
  @items.count(item => item.subject.is_disagreement() and item.outcome() != :unsettled)
}

pub data AgreedRun { span: Span, questions: Int }

pub data AgreedRecord {
  remarks: List<Tap>,
  runs: List<AgreedRun>,
  not_counted: Int,
  unsettled: List<Millis>,
}

pub fn agreed_record(items: [Item]) -> AgreedRecord {
  in_order = items.sorted_by(item => item.at())
  AgreedRecord {
    remarks: in_order.filter_map(item => item.remark()),
    runs: runs_in(in_order.filter(item => item.outcome() != :not_counted)),
    not_counted: items.count(item => item.outcome() == :not_counted),
    unsettled: in_order.filter(item => item.outcome() == :unsettled).map(item => item.at()),
  }
}

fn runs_in(items: [Item]) -> List<AgreedRun> {
  // An unsettled disagreement ends a run, just as a reflection does.
  taps = items.map(item => item.remark() else Tap { at: item.at(), code: :reflection })
  question_runs(taps).map(run => AgreedRun { span: span_of_run(taps, run), questions: run.size() })
}
