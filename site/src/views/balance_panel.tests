import test_tabs { css }
import ./steps { compare_letters, compare_sample }

with test_tabs

test "each observer's balance counts all of their taps, matched or not" {
  tab = compare_sample()
  expect tab.texts(css(".weights"))
    == ["7 reflections to 3 pieces of advice", "7 reflections to 2 pieces of advice"]
  expect tab.texts(css(".mix span")) == ["O 5", "C 4", "R 7", "A 3", "O 4", "C 6", "R 7", "A 2"]
  expect tab.texts(css(".weighing small"))
    == ["0.8 reflections for each question", "0.7 reflections for each question"]
}

test "the scales tip toward the heavier side" {
  tab = compare_letters("RRRA", "AO")
  expect tab.count(css(`.weighing:first-child .beam[transform="rotate(-8.0)"]`)) == 1
  expect tab.count(css(`.weighing:last-child .beam[transform="rotate(16.0)"]`)) == 1
  expect tab.texts(css(`.beam text[x="-76"]`)) == ["3"]
}

test "each label's part of the bar is in proportion to its count" {
  parts = compare_letters("ORRR", "").bounding_boxes(css(".mix span"))

  // Each part also has four pixels of padding on either side.
  expect parts.size == 2 and ((parts[1].width - 8.0) / (parts[0].width - 8.0) - 3.0).abs() < 0.1
}
