// What one observer's record says about the trainee: runs of questions, and listening or advising.
import ./taps { Code, Tap, max_taps }

// Trainees are commonly taught not to ask three questions in a row.
pub const shortest_run = 3

// The taps from position `start` up to, but not including, `end`.
pub data Run { start: Size, end: Size } where start < end

pub fn Run.size(self) -> Int { @end - @start }

spec fn are_questions(taps: [Tap], start: Int, end: Int) -> Bool {
  0 <= start and end <= taps.size and every i in start..end { taps[i].code is :open | :closed }
}

// A run is long enough, has only questions, and has no question just before or after it.
spec fn is_run(taps: [Tap], start: Int, end: Int) -> Bool {
  end - start >= 3
    and are_questions(taps, start, end)
    and (start == 0 or taps[start - 1].code is :reflection | :advice)
    and (end == taps.size or taps[end].code is :reflection | :advice)
}

pub fn question_runs(taps: [Tap]) -> List<Run> {
  claim every run in result { is_run(taps, run.start, run.end) }
  claim every start: Size, end: Size {
    if is_run(taps, start, end) { result.has(Run { start, end }) }
  }

  claim every k in 1..result.size { result[k - 1].end < result[k].start }

  var runs = List<Run>(), start = 0
  for end in 0..=taps.size {
    // The taps from `start` to here are the questions since the last remark of another kind.
    invariant 0 <= start <= end and are_questions(taps, start, end) or start == end == taps.size + 1
    invariant start == 0 or start > taps.size or not taps[start - 1].code.is_question()

    if end < taps.size and taps[end].code.is_question() { continue }
    if end - start >= shortest_run { runs.push(Run { start, end }) }
    start = end + 1
  }

  runs
}

pub fn count_of(taps: [Tap], code: Code) -> Int { taps.count(tap => tap.code == code) }

// Listening is counted in reflections. A question is neither listening nor advising.
pub data Balance { listening: Int, advising: Int, questions: Int }

pub fn balance(taps: [Tap]) -> Balance {
  claim result.listening == taps.count(tap => tap.code is :reflection)
  claim result.advising == taps.count(tap => tap.code is :advice)
  claim result.questions == taps.count(tap => tap.code is :open | :closed)
  claim result.listening + result.advising + result.questions == taps.size

  Balance {
    listening: count_of(taps, :reflection),
    advising: count_of(taps, :advice),
    questions: taps.count(tap => tap.code.is_question()),
  }
}

// From -1, for all advice, to 1, for all listening. It's 0 if there's neither.
pub fn Balance.lean(self) -> F64 {
  // The scales never tip toward the side that has less.
  claim if 0 <= @advising <= @listening <= max_taps { result >= 0.0 }
  claim if 0 <= @listening <= @advising <= max_taps { result <= 0.0 }

  total = @listening + @advising
  if total == 0 { 0.0 } else { F64(@listening - @advising) / F64(total) }
}

pub fn Balance.reflections_per_question(self) -> F64 {
  require @questions > 0

  F64(@listening) / F64(@questions)
}
