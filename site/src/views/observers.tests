import test_tabs { css }
import ./steps { new_session }

with test_tabs

test "an observer can be added, and removed after a question" {
  tab = new_session("Week 1")
  expect tab.is_disabled("Add")
  tab.type("Another observer’s name", " Cy ")
  tab.click("Add")
  tab.click("Remove Ann")
  tab.click("Remove")
  expect tab.texts(css("li b")) == ["Bo", "Cy"]
  tab.click("Code as Cy")
  expect tab.is_visible("Coding as Cy")
}
