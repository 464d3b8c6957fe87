// Picks the moments that two observers should watch again together.
import json { Json }
import ./habits { Run, question_runs }
import ./lineup { Row }
import ./taps { Millis, Tap, is_in_order, longest_recording }

// From the first tap of a moment to its last.
pub data Span { from: Millis, to: Millis } where from <= to
Span is Json

pub spec fn Span.covers(self, tap: Tap) -> Bool { @from <= tap.at <= @to }

pub spec fn Span.covers_row(self, row: Row) -> Bool {
  match row {
    :matched(first, second) => @covers(first) and @covers(second)
    :only_first(tap) | :only_second(tap) => @covers(tap)
  }
}

pub spec fn Span.covers_run(self, taps: [Tap], run: Run) -> Bool {
  run.end <= taps.size and every i in run.start..run.end { @covers(taps[i]) }
}

// A tap comes after its remark, and the remark answers something that the client said before that.
const lead_in = 12_000
const lead_out = 1500

// What to play, to see a moment in its context.
pub fn Span.clip(self) -> Span {
  Span { from: max(0, @from - lead_in), to: min(@to + lead_out, longest_recording) }
}

// The part of a clip that a file has, if any. A file that hasn't given its length may have it all.
pub fn Span.part_within(self, length: Millis?) -> Span? {
  spec end = length else longest_recording
  claim (result is none) == (@from >= end or @from == @to)
  claim if result is some(part) { part.from == @from and part.to == min(@to, end) }

  to = min(@to, length else @to)
  if @from < to { Span { from: @from, to } } else { none }
}

pub fn span_of_row(row: Row) -> Span {
  claim result.covers_row(row)

  (from, to) = row.times()
  Span { from, to }
}

pub fn span_of_run(taps: [Tap], run: Run) -> Span {
  claim if is_in_order(taps) { result.covers_run(taps, run) }

  Span { from: taps[run.start].at, to: taps[run.end - 1].at }
}

// The most telling reasons come first.
pub table Reason        | title: Str                   | prompt: Str {
  listening_or_advising | "Listening or advising?"     | "Did it restate the client’s idea, or bring in the trainee’s?"
  asking_or_telling     | "A question or a statement?" | "Listen to the end of it. Did the voice go up, and wait for an answer?"
  one_observer          | "Only one of you tapped"     | "Was it a remark of its own, or was the other tap missed or late?"
  open_or_closed        | "Open or closed?"            | "Could the client have answered it in one word?"
  run_of_questions      | "A run of questions"         | "Where could a reflection have gone in place of a question?"
}

// For a run, the numbers are how many questions in a row each observer heard, or 0 for no run.
pub type Evidence = row(Row) | run(first: Int, second: Int)

// `position` says which row it is, since two can be alike. A run has none.
pub data Highlight { span: Span, reason: Reason, evidence: Evidence, position: Int? = none }

pub fn reason_to_watch(row: Row) -> Reason? {
  :matched(first, second) = row else return :one_observer
  if first.code == second.code { return none }
  match (first.code.is_question(), second.code.is_question()) {
    (false, false) => :listening_or_advising
    (true, true) => :open_or_closed
    else => :asking_or_telling
  }
}

// Whether this moment is a run of questions that lasts from the first of these to the last.
spec fn takes_in(highlight: Highlight, taps: [Tap], run: Run) -> Bool {
  highlight.reason == :run_of_questions
    and run.end <= taps.size
    and highlight.span.from <= taps[run.start].at
    and taps[run.end - 1].at <= highlight.span.to
}

spec fn has_every_run(moments: [Highlight], taps: [Tap]) -> Bool {
  every run in question_runs(taps) {
    any highlight in moments { takes_in(highlight, taps, run) }
  }
}

// Every disagreement and unmatched tap, and then the runs of questions.
pub fn highlights(rows: [Row]) -> List<Highlight> {
  require is_in_order(rows.filter_map(row => row.first()))
  require is_in_order(rows.filter_map(row => row.second()))
  claim never panics
  claim every row in rows {
    if row.first()?.code != row.second()?.code {
      any highlight in result { highlight.evidence == :row(row) }
    }
  }

  // A row is offered only if there's something to settle, and its moment has its taps.
  claim every highlight in result {
    if highlight.evidence is :row(row) {
      rows.has(row) and row.first()?.code != row.second()?.code and highlight.span.covers_row(row)
    }
  }

  // Each disagreement has a moment that's for its own row, even if another row is just like it.
  claim every position, row in rows {
    if row.first()?.code != row.second()?.code {
      any highlight in result {
        highlight.evidence == :row(row) and highlight.position == position
      }
    }
  }

  claim has_every_run(result, rows.filter_map(row => row.first()))
  claim has_every_run(result, rows.filter_map(row => row.second()))

  // The most telling come first, and then the earliest.
  claim every k in 1..result.size {
    (Int(result[k - 1].reason), result[k - 1].span.from)
      <= (Int(result[k].reason), result[k].span.from)
  }

  var found = disagreements(rows)
  found.extend(runs(rows))
  found.sort_by(highlight => (Int(highlight.reason), highlight.span.from))
  found
}

fn disagreements(rows: [Row]) -> List<Highlight> {
  claim result.map(highlight => highlight.evidence)
    == rows.filter(row => row.first()?.code != row.second()?.code).map(row => Evidence.row(row))

  claim every highlight in result {
    if highlight.evidence is :row(row) { highlight.span.covers_row(row) }
  }

  claim every position, row in rows {
    if row.first()?.code != row.second()?.code {
      any highlight in result {
        highlight.evidence == :row(row) and highlight.position == position
      }
    }
  }

  var found = List<Highlight>()
  for position, row in rows {
    reason = reason_to_watch(row) else continue
    found.push(Highlight { span: span_of_row(row), reason, evidence: :row(row), position })
  }

  found
}

data HeardRun { span: Span, first: Int = 0, second: Int = 0 }

// Where both observers heard a run at the same time, it's one moment.
fn runs(rows: [Row]) -> List<Highlight> {
  proved require is_in_order(rows.filter_map(row => row.first()))
  proved require is_in_order(rows.filter_map(row => row.second()))
  claim has_every_run(result, rows.filter_map(row => row.first()))
  claim has_every_run(result, rows.filter_map(row => row.second()))
  claim every highlight in result { highlight.evidence is :run(_, _) }

  heard = heard_in(rows.filter_map(row => row.first()), is_first: true)
    + heard_in(rows.filter_map(row => row.second()), is_first: false)

  join_overlaps(heard).map(run => Highlight {
    span: run.span,
    reason: :run_of_questions,
    evidence: :run(run.first, run.second),
  })
}

fn heard_in(taps: [Tap], is_first: Bool) -> List<HeardRun> {
  proved require is_in_order(taps)
  claim every run in question_runs(taps) {
    any heard in result {
      heard.span.from == taps[run.start].at and heard.span.to == taps[run.end - 1].at
    }
  }

  question_runs(taps).map(run => {
    span = span_of_run(taps, run)
    if is_first {
      HeardRun { span, first: run.size() }
    } else {
      HeardRun { span, second: run.size() }
    }
  })
}

spec fn is_within(run: HeardRun, whole: HeardRun) -> Bool {
  whole.span.from <= run.span.from
    and run.span.to <= whole.span.to
    and run.first <= whole.first
    and run.second <= whole.second
}

fn join_overlaps(heard: [HeardRun]) -> List<HeardRun> {
  claim every run in heard {
    any whole in result { is_within(run, whole) }
  }

  // No stretch is offered twice.
  claim every k in 1..result.size { result[k - 1].span.to < result[k].span.from }

  in_order = heard.sorted_by(run => run.span.from)
  var joined = List<HeardRun>()
  for k, run in in_order {
    invariant every done in in_order[..k] {
      any whole in joined { is_within(done, whole) }
    }

    invariant joined.is_empty()
      or (k > 0 and joined[joined.size - 1].span.from <= in_order[k - 1].span.from)

    if edit joined.last() is some(last) and run.span.from <= last.span.to {
      last.span.to = max(last.span.to, run.span.to)
      last.first = max(last.first, run.first)
      last.second = max(last.second, run.second)
    } else {
      joined.push(run)
    }
  }

  joined
}
