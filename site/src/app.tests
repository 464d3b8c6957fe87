import test_tabs { css, open_tab }
import ./views/steps { new_session, progress, sheet }

with test_tabs

test "the example in README.md gives just what the page shows" {
  set_time_limit(120s)
  tab = open_tab("/")
  tab.click("See the sample compared")
  expect tab.texts(css(".counts div"))
    == ["Same label 14", "Different labels 3", "Only Dana tapped 2", "Only Marcus tapped 2"]
  expect tab.texts(css(".kappa > *")) == ["κ 0.75", "substantial"]
  expect progress(tab) == "0 of 7 disagreements settled."
  tab.click("Watch together")
  expect tab.texts(css("dialog header"))
    == ["1:27 · Listening or advising? Dana Advice Marcus Reflection"]
  for button in ["Reflection", "Close"] { tab.click(button) }
  expect progress(tab) == "1 of 7 disagreements settled."
  expect sheet(tab, ".draft").size == 1
}

test "every screen fits a small phone, even with long names" {
  set_time_limit(120s)
  tab = new_session("A very long title for the third week of the second term")
  tab.resize(360, 640)
  tab.type("Another observer’s name", "Dr. Wolfeschlegelsteinhausenbergerdorff")
  tab.click("Add")
  for step in [
    "Code as Dr. Wolfeschlegelsteinhausenbergerdorff",
    "Forward 5 seconds",
    "Advice",
    "Shift taps…",
    "Shift",
    "Cancel",
    "Compare",
    "Feedback",
    "All sessions",
    "See the sample compared",
  ] {
    expect not tab.overflows_horizontally(css("html"))
    tab.click(step)
  }

  expect not tab.overflows_horizontally(css("html"))
}

test "on a small phone, the whole keypad is on the screen with the role play" {
  tab = open_tab("/?session=sample&observer=3")
  tab.resize(360, 640)
  keypad = tab.bounding_box(css(".keypad"))
  expect keypad.y + keypad.height <= 640.0
    and not keypad.overlaps(tab.bounding_box(css(".transport")))
}

test "random use doesn't break the page" {
  set_time_limit(120s)
  for address in ["/?session=sample&observer=1", "/?session=sample&view=compare"] {
    open_tab(address).run_random_steps(40)
  }
}
