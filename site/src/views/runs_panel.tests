import test_tabs { css, role, wait }
import ./steps { compare_letters, compare_sample }

with test_tabs

test "each observer's runs are listed with their times, and can be watched" {
  tab = compare_letters("OCORCCCC", "OCRRCCAC")
  expect tab.texts(css(".runs h3, .runs .muted, .when")) == [
    "Ann",
    "2 runs. The longest has 4 questions.",
    "0:05 to 0:15",
    "0:25 to 0:40",
    "Bo",
    "No runs.",
  ]
  expect tab.texts(css(".beads i")).join("") == "OCOCCCC"
  tab.click(css(".when", text: "0:25 to 0:40"))
  expect tab.texts(css("dialog h2")) == ["0:25 · 4 questions in a row"]
}

test "a run plays from before its first question to after its last, from either list" {
  tab = compare_letters("RRROOOOR", "RRROOOOR")
  for button in [css(".runs:first-child .run"), css(".highlights li button")] {
    tab.click(button)
    expect tab.texts(role(:timer)) == ["0:08"]
    wait(40s)
    expect tab.texts(role(:timer)) == ["0:36"]
    tab.click("Close")
  }
}

test "a long list of runs scrolls, and its rows don't overlap" {
  set_time_limit(60s)
  beads = compare_letters("OOOR".repeat(9), "").bounding_boxes(css(".beads"))
  expect beads.size == 9 and not beads[0].overlaps(beads[1])
}

test "a single run isn't called the longest" {
  expect compare_sample().texts(css(".runs .muted"))
    == ["1 run, of 4 questions.", "1 run, of 4 questions."]
}
