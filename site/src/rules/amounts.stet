// Reads the number of seconds that a record is to be shifted by.
import unicode

type Seconds = Decimal(1)

// It's in milliseconds.
pub type Amount = Int where 100 <= it <= 600_000 and it % 100 == 0

pub table BadAmount | reason: Str {
  not_a_number      | "Enter a number of seconds, such as 4 or 1.5."
  out_of_range      | "A shift has to be from 0.1 to 600 seconds."
  not_in_tenths     | "A shift has to be in tenths of a second, such as 0.2 or 0.3."
}

pub fn read_amount(typed: Str) -> Amount {
  text = with_point(unicode.trim(typed))
  number = text.to_float() else fail BadAmount.not_a_number
  if not (0.1 <= number <= 600.0) { fail BadAmount.out_of_range }
  seconds = Seconds.read(text) else fail BadAmount.not_in_tenths
  Amount.of(seconds.units * 100) else fail BadAmount.out_of_range
}

// Some phones' keypads have only a comma for the tenths. One as in 1,000 is left, and so refused.
fn with_point(text: Str) -> Text {
  (whole, some(tenths)) = text.cut(',') else return text
  if tenths.size == 1 { "{whole}.{tenths}" } else { text }
}
