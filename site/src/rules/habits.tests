import ./helpers { record }

fn runs(letters: Str) -> List<(Int, Int)> {
  question_runs(record(letters).taps).map(run => (run.start, run.end))
}

test "three questions of either kind are a run, and two aren't" {
  expect runs("OCO") == [(0, 3)]
  expect runs("OCROC") == []
  expect runs("") == []
}

test "a reflection or a piece of advice ends a run" {
  expect runs("RCCCCAOOORCC") == [(1, 5), (6, 9)]
}

test "questions weigh on neither side of the balance" {
  weighed = balance(record("ORRCRAC").taps)
  expect weighed == Balance { listening: 3, advising: 1, questions: 3 }
  expect weighed.lean() == 0.5
  expect balance(record("AO").taps).lean() == -1.0
  expect balance(record("OC").taps).lean() == 0.0
}
