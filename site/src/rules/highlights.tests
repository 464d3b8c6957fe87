import ./helpers { Second, crowded, record }
import ./lineup { line_up }
import ./taps { Code }

fn found(first: Str, second: Str) -> List<Highlight> {
  highlights(line_up(record(first), record(second), 3000).rows)
}

test "the most telling disagreements come first, and then the earliest" {
  expect found("OR.RRCA", "CRAAOR.").map(it => (it.reason, it.span.from / 1000)) == [
    (:listening_or_advising, 40),
    (:asking_or_telling, 50),
    (:asking_or_telling, 60),
    (:one_observer, 30),
    (:one_observer, 70),
    (:open_or_closed, 10),
  ]
}

test "observers who agree have nothing to watch" { expect found("ORCA", "ORCA") == [] }

fn runs_in(first: Str, second: Str) -> List<(Int, Int, Evidence)> {
  found(first, second)
    .filter(it => it.reason == :run_of_questions)
    .map(it => (it.span.from / 1000, it.span.to / 1000, it.evidence))
}

test "a run that both heard is one moment, and a run that one heard is still a moment" {
  expect runs_in("CCCRRROOO", "CCCCRRORO") == [(10, 40, :run(3, 4)), (70, 90, :run(3, 0))]
}

test "a long run takes in the shorter ones that the other observer heard" {
  expect runs_in("CCCCCCCCC", "CCCCRCCCR") == [(10, 90, :run(9, 4))]
}

test "a run's length is given for the observer who heard it" {
  expect runs_in("RRRR", "OOOO") == [(10, 40, :run(0, 4))]
}

test "swapping the observers leaves the same moments, in the same order" (
  a: [(Second, Code)],
  b: [(Second, Code)],
) {
  forward = highlights(line_up(crowded(a), crowded(b), 3000).rows)
  backward = highlights(line_up(crowded(b), crowded(a), 3000).rows)
  expect forward.map(it => (it.span, it.reason)) == backward.map(it => (it.span, it.reason))
}

test "a clip starts before its moment, but not before the recording" {
  expect Span { from: 30_000, to: 31_000 }.clip() == Span { from: 18_000, to: 32_500 }
  expect Span { from: 2000, to: 2000 }.clip() == Span { from: 0, to: 3500 }
}
