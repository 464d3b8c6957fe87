// How times and figures are written.

// A place in the recording, such as 4:05 or 1:02:09.
pub fn clock(millis: Int) -> Text {
  (minutes, seconds) = (millis / 60_000, millis / 1000 % 60)
  if minutes < 60 { return "{minutes}:{seconds.zero_pad(2)}" }
  "{minutes / 60}:{(minutes % 60).zero_pad(2)}:{seconds.zero_pad(2)}"
}

// The same with tenths of a second, such as 4:05.3.
pub fn exact_clock(millis: Int) -> Text { "{clock(millis)}.{millis / 100 % 10}" }

// A short time, to the nearest tenth of a second, such as 1.5 s.
pub fn seconds(millis: Int) -> Text {
  tenths = (millis.abs() + 50) / 100
  "{tenths / 10}.{tenths % 10} s"
}

pub fn hundredths(count: Int) -> Text {
  sign = if count < 0 { "−" } else { "" }
  "{sign}{count.abs() / 100}.{(count.abs() % 100).zero_pad(2)}"
}

expect [clock(0), clock(59_999), clock(245_000), clock(3_729_000)]
  == ["0:00", "0:59", "4:05", "1:02:09"]

expect exact_clock(245_399) == "4:05.3"
expect [seconds(3000), seconds(-1249), seconds(950)] == ["3.0 s", "1.2 s", "1.0 s"]
expect [hundredths(100), hundredths(7), hundredths(-45)] == ["1.00", "0.07", "−0.45"]
