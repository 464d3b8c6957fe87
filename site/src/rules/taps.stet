// What an observer records: a time and a label for each of the trainee's remarks.
import json { Json }

pub const longest_recording = 24 * 60 * 60 * 1000

// Matching takes time in proportion to the product of two records' sizes, so they have a limit.
// This one allows a remark every five seconds for more than two and a half hours.
pub const max_taps = 2000

// A place in the recording, in milliseconds from its start.
pub type Millis = Int where 0 <= it <= longest_recording, "must be within 24 hours"

pub table Code | label: Str        | letter: Str | meaning: Str {
  open         | "Open question"   | "O"         | "Invites the client to say more"
  closed       | "Closed question" | "C"         | "Asks for a yes, a no or a fact"
  reflection   | "Reflection"      | "R"         | "Restates what the client said"
  advice       | "Advice"          | "A"         | "Suggests what the client should do"
}

pub fn Code.is_question(self) -> Bool { self is :open | :closed }

pub data Tap { at: Millis, code: Code }
Tap is Json

pub fn is_in_order(taps: [Tap]) -> Bool {
  claim result == every i in 1..taps.size { taps[i - 1].at <= taps[i].at }

  taps.is_sorted_by(tap => tap.at)
}

// One observer's taps, in order of time. Taps at the same instant stay in the order that they were
// made in, so a label never decides a tap's place.
pub type Record { pub readonly taps: List<Tap> } where taps.size <= max_taps, "has too many taps"
  claim every i in 1..@taps.size { @taps[i - 1].at <= @taps[i].at }

pub Record is Json

pub data RecordFull {}

pub fn Record.new() -> Record { Record { taps: [] } }

// Makes a record from taps that may be in any order.
pub fn Record.of(taps: [Tap]) -> Record {
  var record = Record()
  for tap in taps { record.add(tap) }
  record
}

// Puts a tap after every tap that isn't later than it, and returns its position.
pub fn Record.add(edit self, tap: Tap) -> ignorable Int {
  claim fails == (old @taps.size == max_taps)
  claim if fails { @taps == old @taps }
  claim if succeeds {
    0 <= result < @taps.size and @taps[result] == tap and @taps.without(result) == old @taps
  }

  claim if succeeds and result + 1 < @taps.size { tap.at < @taps[result + 1].at }

  if @taps.size == max_taps { fail RecordFull {} }
  position = @taps.find_where(other => other.at > tap.at) else @taps.size
  @taps.insert(position, tap)
  position
}

pub fn Record.remove(edit self, position: Int) {
  require 0 <= position < @taps.size
  claim @taps == (old @taps).without(position)

  @taps.remove(position)
}

pub fn Record.relabel(edit self, position: Int, code: Code) {
  require 0 <= position < @taps.size
  claim @taps == (old @taps).with_item_at(position, Tap { at: old @taps[position].at, code })

  @taps[position].code = code
}

pub type OutOfTime = before_start | past_a_day

// Moves every tap later by this many milliseconds, or earlier if it's negative.
pub fn Record.shift(edit self, by: Int) {
  claim fails == any tap in old @taps { not (0 <= tap.at + by <= 24 * 3_600_000) }
  claim if fails { @taps == old @taps }
  claim @taps.size == old @taps.size
  claim if succeeds {
    every i, tap in old @taps { @taps[i].at == tap.at + by and @taps[i].code == tap.code }
  }

  if @taps.any(tap => by < -tap.at) { fail OutOfTime.before_start }
  if @taps.any(tap => by > longest_recording - tap.at) { fail OutOfTime.past_a_day }
  @taps = @taps.map(tap => Tap { ..tap, at: tap.at + by })
}

// The time of the last tap, or 0 if there are none.
pub fn Record.end(self) -> Millis { @taps.last()?.at else 0 }
