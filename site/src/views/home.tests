import test_tabs { BrowserTab, css, open_tab }
import ./steps { device_with, new_session, save }

with test_tabs

test "a new session opens, is listed first, and is still there after a reload" {
  tab = new_session("  Week 1 ")
  expect tab.texts(css("h1")) == ["Week 1"]
  tab.reload()
  tab.click("All sessions")
  expect tab.texts(css(".sessions a")) == ["Week 1", "Sample: Jo can’t sleep"]
  expect tab.texts(css(".sessions small"))
    == ["Ann: 0 taps · Bo: 0 taps", "Dana: 19 taps · Marcus: 19 taps · Guest: 0 taps"]
}

test "a session needs a title and names, and a form that's canceled leaves nothing behind" {
  tab = open_tab("/")
  tab.click("New session")
  expect tab.is_disabled("Create")
  tab.type("Title", "Week 1")
  expect tab.is_enabled("Create")
  tab.type("Observer 2", " ")
  expect tab.is_disabled("Create")
  tab.click("Cancel")
  expect tab.count(css(".sessions li")) == 1
  tab.click("New session")
  expect tab.value("Title") == ""
}

test "a session and its observers can be renamed" {
  tab = new_session("Week 1")
  tab.click("Session menu")
  tab.click("Rename…")
  tab.type("Title", "Week 2")
  tab.type("Observer 2", "Ann")
  tab.click("Save")
  tab.click("All sessions")
  expect tab.texts(css(".sessions a"))[0] == "Week 2"
  expect tab.texts(css(".sessions small"))[0] == "Ann: 0 taps · Ann (2): 0 taps"
}

// Whether the button, which takes a visible word in this field, is disabled for the text.
fn is_turned_down(tab: BrowserTab, field: Str, text: Str, button: Str) -> Bool {
  tab.type(field, text)
  was_disabled = tab.is_disabled(button)
  tab.type(field, "Word")
  expect tab.is_enabled(button)
  was_disabled
}

test "a title or a name that can't be seen counts as empty, wherever it's typed" {
  unseen = each("\u{200b}", " \u{200b} ")
  fields = ["Title", "Observer 1", "Observer 2"]
  tab = open_tab("/")
  tab.click("New session")
  for field in fields { expect is_turned_down(tab, field, unseen, "Create") }
  tab.click("Create")
  expect is_turned_down(tab, "Another observer’s name", unseen, "Add")
  tab.click("Session menu")
  tab.click("Rename…")
  for field in fields { expect is_turned_down(tab, field, unseen, "Save") }
}

test "a title with a zero-width space among its words is taken, and opens on another device" {
  other = device_with("laptop", save(new_session("Week\u{200b} 1")))
  expect other.texts(css("h1")) == ["Week\u{200b} 1"]
}

test "deleting a session asks first, and its address then says that it's gone" {
  tab = new_session("Week 1")
  for answer in ["Cancel", "Delete"] {
    tab.click("Session menu")
    tab.click("Delete session…")
    tab.click(answer)
  }

  expect tab.texts(css(".sessions a")) == ["Sample: Jo can’t sleep"]
  tab.back()
  expect tab.is_visible("That session isn’t in this browser")
}

test "a saved session that's damaged is reported, and the others still open" {
  tab = new_session("Week 1")
  tab.click("All sessions")
  tab.store_file("sessions/broken", "not a session".bytes)
  tab.reload()
  expect tab.is_visible("1 saved session couldn’t be read.") and tab.count(css(".sessions li")) == 2
}

test "resetting the sample brings back its first state" {
  tab = open_tab("/?session=sample")
  tab.click("Remove Dana")
  tab.click("Remove")
  tab.click("Session menu")
  tab.click("Reset the sample…")
  tab.click("Reset")
  expect tab.texts(css(".sessions small")) == ["Dana: 19 taps · Marcus: 19 taps · Guest: 0 taps"]
}

test "a saved sample that can't be read is replaced only by resetting it" {
  tab = open_tab("/")
  tab.store_file("sessions/sample", "from a later version".bytes)
  tab.reload()
  tab.click("Try coding the sample")
  for key in ["right", "o"] { tab.press(key) }
  expect tab.stored_file("sessions/sample")?.text() == "from a later version"
  tab.click("Reset the sample…")
  tab.click("Reset")
  expect tab.is_visible("Coding as Guest") and tab.is_visible("0 taps")
}
