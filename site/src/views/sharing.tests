import test_tabs { BrowserTab, css, open_tab }
import ./steps { compare_sample, new_session }

with test_tabs

fn open_file(tab: BrowserTab, contents: [u8]) {
  tab.add_file("session.json", "application/json", contents)
  tab.type(css("input[type=file]"), "session.json")
}

fn code_and_save(tab: BrowserTab, name: Str, keys: [Str]) -> List<u8> {
  tab.click("Code as {name}")
  for key in keys { tab.press(key) }
  tab.click("Code")
  tab.click("Save a session file")
  tab.downloads()[0].body
}

test "a session goes to another device, and comes back with the second observer's taps" {
  ann = new_session("Week 1")
  sent = code_and_save(ann, "Ann", ["right", "o", "right", "r"])
  expect ann.downloads()[0].name == "Week 1.json"
  bo = open_tab("/", browser: "laptop")
  open_file(bo, sent)
  returned = code_and_save(bo, "Bo", ["right", "o", "right", "a", "right", "c"])
  open_file(ann, returned)
  expect ann.has_text(css(".toast"), "Added 3 taps for Bo.")
  open_file(ann, returned)
  expect ann.has_text(css(".toast"), "Everything in that file was here already.")
  ann.click("Compare")
  expect ann.texts(css(".counts dd")) == ["1", "1", "0", "1"]
}

test "two observers with one name both arrive on another device, and their taps come back" {
  here = new_session("Week 1")
  here.type("Another observer’s name", "Ann")
  here.click("Add")
  sent = code_and_save(here, "Ann", ["right", "o", "right", "c", "right", "r"])
  there = open_tab("/", browser: "laptop")
  open_file(there, sent)
  expect there.texts(css("li b, li small"))
    == ["Ann", "3 taps", "Bo", "Not started", "Ann (2)", "Not started"]
  open_file(here, code_and_save(there, "Ann (2)", ["right", "a"]))
  expect here.has_text(css(".toast"), "Added 1 tap for Ann (2).")
  expect here.texts(css("li b, li small"))
    == ["Ann", "3 taps", "Bo", "Not started", "Ann (2)", "1 tap"]
}

test "an observer who corrected a tap meanwhile is compared with their partner, and not their copy" {
  ann = new_session("Week 1")
  sent = code_and_save(ann, "Ann", ["right", "o", "right", "r"])
  ann.click("Code as Ann")
  ann.click("Advice at 0:10.0")
  ann.click("Code")
  cy = open_tab("/", browser: "laptop")
  open_file(cy, sent)
  cy.type("Another observer’s name", "Cy")
  cy.click("Add")
  open_file(ann, code_and_save(cy, "Cy", ["right", "right", "c", "right", "c"]))
  expect ann.texts(css("li b")) == ["Ann", "Bo", "Ann (2)", "Cy"]
  ann.click("Compare")
  expect ann.texts(css(".names b")) == ["Ann", "Cy"]
}

test "a file replaces a saved session that can't be read only after a yes" {
  tab = new_session("Week 1")
  key = "sessions/{tab.address().cut('=').1 else ""}"
  file = code_and_save(tab, "Ann", ["right", "o"])
  tab.store_file(key, "from a later version".bytes)
  tab.reload()
  expect tab.is_visible("That session couldn’t be read")
  tab.click("All sessions")
  open_file(tab, file)
  tab.click("Cancel")
  expect tab.stored_file(key)?.text() == "from a later version"
  open_file(tab, file)
  tab.click("Open anyway")
  tab.reload()
  expect tab.texts(css("li small")) == ["1 tap", "Not started"]
}

test "a file that isn't a session is refused" {
  tab = open_tab("/")
  open_file(tab, `{"format":"something else"}`)
  expect tab.has_text(css(".toast"), "isn’t a session file") and tab.count(css(".sessions li")) == 1
}

test "the comparison downloads as a spreadsheet" {
  tab = compare_sample()
  tab.click("Download as CSV")
  lines = tab.downloads()[0].text().lines()
  expect lines.size == 22
    and lines[3] == "19.500,Open question,21.200,Closed question,Different labels"
}
