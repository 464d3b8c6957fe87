import test_tabs { BrowserTab, css, open_tab }
import ./steps { new_session }

with test_tabs

test "an observer can be added, and removed after a question" {
  tab = new_session("Week 1")
  expect tab.is_disabled("Add")
  tab.type("Another observer’s name", " Cy ")
  tab.click("Add")
  tab.click("Remove Ann")
  tab.click("Remove")
  expect tab.texts(css("li b")) == ["Bo", "Cy"]
  tab.click("Code as Cy")
  expect tab.is_visible("Coding as Cy")
}

// In a second tab, Bo is removed, and Cy is added and taps once. Cy gets the id that Bo had.
fn replace_bo_elsewhere(tab: BrowserTab) {
  other = open_tab(tab.address())
  other.click("Remove Bo")
  other.click("Remove")
  other.type("Another observer’s name", "Cy")
  other.click("Add")
  other.click("Code as Cy")
  for key in ["right", "o"] { other.press(key) }
}

test "a yes doesn't remove taps that the question didn't mention" {
  tab = new_session("Week 1")
  tab.click("Remove Bo")
  expect tab.has_text(css("dialog"), "with 0 taps")
  other = open_tab("{tab.address()}&observer=2")
  for key in ["right", "o"] { other.press(key) }
  tab.click("Remove")
  expect tab.texts(css("li b, li small")) == ["Ann", "Not started", "Bo", "1 tap"]
  expect tab.has_text(css(".toast"), "Nobody was removed")
}

test "a form that was left open doesn't put one observer's name on another's taps" {
  tab = new_session("Week 1")
  tab.click("Session menu")
  tab.click("Rename…")
  replace_bo_elsewhere(tab)
  tab.type("Observer 1", "Anna")
  tab.type("Observer 2", "Bob")
  tab.click("Save")
  expect tab.texts(css("li b, li small")) == ["Anna", "Not started", "Cy", "1 tap"]
}
