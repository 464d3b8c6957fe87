// Picks the moments that two observers should watch again together.
import json { Json }
import ./habits { Run, question_runs }
import ./lineup { Row }
import ./taps { Millis, Tap, longest_recording }

// From the first tap of a moment to its last.
pub data Span { from: Millis, to: Millis } where from <= to
Span is Json

// A tap comes after its remark, and the remark answers something that the client said before that.
const lead_in = 12_000
const lead_out = 1500

// What to play, to see a moment in its context.
pub fn Span.clip(self) -> Span {
  Span { from: max(0, @from - lead_in), to: min(@to + lead_out, longest_recording) }
}

pub fn span_of_row(row: Row) -> Span {
  (from, to) = row.times()
  Span { from, to }
}

pub fn span_of_run(taps: [Tap], run: Run) -> Span {
  Span { from: taps[run.start].at, to: taps[run.end - 1].at }
}

// The most telling reasons come first.
pub table Reason        | title: Str                   | prompt: Str {
  listening_or_advising | "Listening or advising?"     | "Did it restate the client’s idea, or bring in the trainee’s?"
  asking_or_telling     | "A question or a statement?" | "Listen to the end of it. Did the voice go up, and wait for an answer?"
  one_observer          | "Only one of you tapped"     | "Was it a remark of its own, or was the other tap missed or late?"
  open_or_closed        | "Open or closed?"            | "Could the client have answered it in one word?"
  run_of_questions      | "A run of questions"         | "Where could a reflection have gone in place of a question?"
}

// For a run, the numbers are how many questions in a row each observer heard, or 0 for no run.
pub type Evidence = row(Row) | run(first: Int, second: Int)

pub data Highlight { span: Span, reason: Reason, evidence: Evidence }

pub fn reason_to_watch(row: Row) -> Reason? {
  :matched(first, second) = row else return :one_observer
  if first.code == second.code { return none }
  match (first.code.is_question(), second.code.is_question()) {
    (false, false) => :listening_or_advising
    (true, true) => :open_or_closed
    else => :asking_or_telling
  }
}

// Every disagreement and unmatched tap, and then the runs of questions.
pub fn highlights(rows: [Row]) -> List<Highlight> {
  claim every row in rows {
    if row.first()?.code != row.second()?.code {
      any highlight in result { highlight.evidence == :row(row) }
    }
  }

  var found = disagreements(rows)
  found.extend(runs(rows))
  found.sort_by(highlight => (Int(highlight.reason), highlight.span.from))
  found
}

fn disagreements(rows: [Row]) -> List<Highlight> {
  claim result.map(highlight => highlight.evidence)
    == rows.filter(row => row.first()?.code != row.second()?.code).map(row => Evidence.row(row))

  var found = List<Highlight>()
  for row in rows {
    reason = reason_to_watch(row) else continue
    found.push(Highlight { span: span_of_row(row), reason, evidence: :row(row) })
  }

  found
}

data HeardRun { span: Span, first: Int = 0, second: Int = 0 }

// Where both observers heard a run at the same time, it's one moment.
fn runs(rows: [Row]) -> List<Highlight> {
  first = rows.filter_map(row => row.first())
  second = rows.filter_map(row => row.second())
  heard = question_runs(first)
      .map(run => HeardRun { span: span_of_run(first, run), first: run.size() })
    + question_runs(second)
      .map(run => HeardRun { span: span_of_run(second, run), second: run.size() })

  var joined = List<HeardRun>()
  for run in heard.sorted_by(run => run.span.from) {
    if edit joined.last() is some(last) and run.span.from <= last.span.to {
      last.span.to = max(last.span.to, run.span.to)
      last.first = max(last.first, run.first)
      last.second = max(last.second, run.second)
    } else {
      joined.push(run)
    }
  }

  joined.map(run => Highlight {
    span: run.span,
    reason: :run_of_questions,
    evidence: :run(run.first, run.second),
  })
}
