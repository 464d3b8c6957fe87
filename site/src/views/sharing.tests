import test_tabs { BrowserTab, css, open_tab }
import ../rules/helpers { nothing_new }
import ./steps {
  code_at, compare_sample, correct, counts_and_kappa, device_with, new_session, open_file, receive,
  rename_second, save, second_format_file,
}

with test_tabs

fn code_by_keys(tab: BrowserTab, name: Str, keys: [Str]) {
  tab.click("Code as {name}")
  for key in keys { tab.press(key) }
  tab.click("Code")
}

test "a session goes to another device, and comes back with the second observer's taps" {
  ann = new_session("Week 1")
  code_by_keys(ann, "Ann", ["right", "o", "right", "r"])
  sent = save(ann)
  expect ann.downloads()[0].name == "Week 1.json"
  bo = open_tab("/", browser: "laptop")
  open_file(bo, sent)
  code_by_keys(bo, "Bo", ["right", "o", "right", "a", "right", "c"])
  returned = save(bo)
  open_file(ann, returned)
  expect ann.has_text(css(".toast"), "Added 3 taps for Bo.")
  open_file(ann, returned)
  expect ann.has_text(css(".toast"), "Everything in that file was here already.")
  ann.click("Compare")
  expect ann.texts(css(".counts dd")) == ["1", "1", "0", "1"]
}

test "two observers with one name both arrive on another device, and their taps come back" {
  here = new_session("Week 1")
  here.type("Another observer’s name", "Ann")
  here.click("Add")
  code_by_keys(here, "Ann", ["right", "o", "right", "c", "right", "r"])
  sent = save(here)
  there = open_tab("/", browser: "laptop")
  open_file(there, sent)
  expect there.texts(css("li b, li small"))
    == ["Ann", "3 taps", "Bo", "Not started", "Ann (2)", "Not started"]
  code_by_keys(there, "Ann (2)", ["right", "a"])
  open_file(here, save(there))
  expect here.has_text(css(".toast"), "Added 1 tap for Ann (2).")
  expect here.texts(css("li b, li small"))
    == ["Ann", "3 taps", "Bo", "Not started", "Ann (2)", "1 tap"]
}

test "an observer whose record is kept twice is compared with their partner, and not their copy" {
  ann = new_session("Week 1")
  code_by_keys(ann, "Ann", ["right", "o", "right", "r"])
  sent = save(ann)
  ann.click("Code as Ann")
  ann.click("Advice at 0:10.0")
  ann.click("Code")
  cy = open_tab("/", browser: "laptop")
  open_file(cy, sent)
  correct(cy, "Ann", ["Closed question at 0:10.0"])
  cy.type("Another observer’s name", "Cy")
  cy.click("Add")
  code_by_keys(cy, "Cy", ["right", "right", "c", "right", "c"])
  open_file(ann, save(cy))
  expect ann.texts(css("li b")) == ["Ann", "Bo", "Ann (2)", "Cy"]
  ann.click("Compare")
  expect ann.texts(css(".names b")) == ["Ann", "Cy"]
}

test "a file replaces a saved session that can't be read only after a yes" {
  tab = new_session("Week 1")
  key = "sessions/{tab.address().cut('=').1 else ""}"
  code_by_keys(tab, "Ann", ["right", "o"])
  file = save(tab)
  tab.store_file(key, "from a later version".bytes)
  tab.reload()
  expect tab.is_visible("That session couldn’t be read")
  tab.click("All sessions")
  open_file(tab, file)
  tab.click("Cancel")
  expect tab.stored_file(key)?.text() == "from a later version"
  open_file(tab, file)
  tab.click("Open anyway")
  tab.reload()
  expect tab.texts(css("li small")) == ["1 tap", "Not started"]
}

test "a file that isn't a session is refused" {
  tab = open_tab("/")
  open_file(tab, `{"format":"something else"}`)
  expect tab.has_text(css(".toast"), "isn’t a session file") and tab.count(css(".sessions li")) == 1
}

test "the comparison downloads as a spreadsheet" {
  tab = compare_sample()
  tab.click("Download as CSV")
  lines = tab.downloads()[0].text().lines()
  expect lines.size == 22
    and lines[3] == "19.500,Open question,21.200,Closed question,Different labels"
}

fn records(tab: BrowserTab) -> List<Text> {
  tab.texts(css("li b")).map(name => {
    tab.click("Code as {name}")
    letters = tab.texts(css(`.choice [aria-pressed="true"]`)).reversed().join("")
    tab.click("Code")
    "{name}:{letters}"
  })
}

// Visits Compare for its counts and kappa.
fn compared(tab: BrowserTab) -> Text {
  tab.click("Compare")
  found = counts_and_kappa(tab)
  tab.click("Code")
  found
}

// Gives Ann's device and Bo's, the file that she sent, and the one that he sends back.
fn coded_apart() -> (BrowserTab, BrowserTab, List<u8>, List<u8>) {
  ann = new_session("Week 1")
  code_at(ann, "Ann", [(5, "Open question"), (10, "Reflection"), (15, "Closed question")])
  sent = save(ann)
  bo = device_with("laptop", sent)
  code_at(bo, "Bo", [(6, "Open question"), (11, "Advice"), (16, "Closed question")])
  first = save(bo)
  (ann, bo, sent, first)
}

test "a relabeled tap replaces the old one" {
  set_time_limit(120s)
  (ann, bo, _, first) = coded_apart()
  expect receive(ann, first) == "Added 3 taps for Bo." and compared(ann) == "2 1 0 0 κ 0.57"
  correct(bo, "Bo", ["Reflection at 0:11.0"])
  second = save(bo)
  expect receive(ann, second) == "Updated Bo’s taps."
  expect receive(ann, first) == nothing_new and receive(ann, second) == nothing_new
  expect records(ann) == ["Ann:ORC", "Bo:ORC"] and compared(ann) == "3 0 0 0 κ 1.00"
}

test "a deleted last tap goes, and an older file doesn't bring it back" {
  set_time_limit(120s)
  (ann, bo, _, first) = coded_apart()
  _ = receive(ann, first)
  correct(bo, "Bo", ["Delete the tap at 0:16.0"])
  expect receive(ann, save(bo)) == "Updated Bo’s taps."
  expect compared(ann) == "1 1 1 0 κ 0.33"
  ann.reload()
  expect receive(ann, first) == nothing_new and records(ann) == ["Ann:ORC", "Bo:OA"]
}

test "a file that was saved here doesn't bring back taps that were deleted since" {
  set_time_limit(120s)
  ann = device_with("desk", second_format_file())
  file = save(ann)
  correct(ann, "Bo", ["Delete the tap at 0:52.0", "Delete the tap at 1:00.0"])
  expect receive(ann, file) == nothing_new and records(ann) == ["Ann:OCRCRR", "Bo:OOCR"]
  for button in ["Remove Bo", "Remove"] { ann.click(button) }
  expect receive(ann, file) == "Added 6 taps for Bo."
}

test "a correction and a new name that were made here meanwhile both stand" {
  set_time_limit(120s)
  (ann, bo, _, first) = coded_apart()
  correct(ann, "Ann", ["Closed question at 0:05.0"])
  rename_second(ann, "Bo Lind")
  expect receive(ann, first) == "Added 3 taps for Bo Lind."
  expect records(ann) == ["Ann:CRC", "Bo Lind:OAC"]
  expect receive(bo, save(ann)) == "Updated Ann’s taps. Bo is now called Bo Lind."
  expect records(bo) == ["Ann:CRC", "Bo Lind:OAC"]
}

test "a record that was changed in both places is kept twice, and each copy then goes its own way" {
  set_time_limit(120s)
  (ann, bo, _, first) = coded_apart()
  _ = receive(ann, first)
  correct(ann, "Bo", ["Reflection at 0:11.0"])
  correct(bo, "Bo", ["Closed question at 0:06.0", "Delete the tap at 0:16.0"])
  expect receive(ann, save(bo))
    == "Bo’s record was changed in both places, so it’s kept twice, as “Bo” and “Bo (2)”."
  expect records(ann) == ["Ann:ORC", "Bo:ORC", "Bo (2):CA"]
  code_at(bo, "Bo", [(21, "Reflection")])
  expect receive(ann, save(bo)) == "Added 1 tap for Bo (2)."
  expect records(ann) == ["Ann:ORC", "Bo:ORC", "Bo (2):CAR"]
}

test "two people who code in one empty place both arrive, whichever file is opened first" {
  set_time_limit(120s)
  (ann, _, sent, from_bo) = coded_apart()
  cy = device_with("phone", sent)
  rename_second(cy, "Cy")
  code_at(cy, "Cy", [(7, "Advice")])
  from_cy = save(cy)
  for file in if each(true, false) { [from_cy, from_bo] } else { [from_bo, from_cy] } {
    _ = receive(ann, file)
  }

  expect records(ann).sorted() == ["Ann:ORC", "Bo:OAC", "Cy:A"]
}

test "Undo and Redo travel, and a change that was undone is still a change" {
  set_time_limit(120s)
  (ann, bo, _, _) = coded_apart()
  bo.click("Code as Bo")
  bo.click("Reflection at 0:11.0")
  for (button, letters) in [("Undo", "OAC"), ("Redo", "ORC"), ("Undo", "OAC")] {
    bo.click(button)
    _ = receive(ann, save(bo))
    expect records(ann) == ["Ann:ORC", "Bo:{letters}"]
  }

  bo.click("Code")
  correct(bo, "Bo", ["Delete the tap at 0:16.0"])
  correct(ann, "Bo", ["Advice at 0:06.0", "Undo"])
  _ = receive(ann, save(bo))
  expect records(ann) == ["Ann:ORC", "Bo:OAC", "Bo (2):OA"]
}

test "observers who were added separately stay separate, even with one name" {
  set_time_limit(120s)
  (ann, bo, _, _) = coded_apart()
  for tab in [ann, bo] {
    tab.type("Another observer’s name", "Cy")
    tab.click("Add")
  }

  code_at(bo, "Cy", [(7, "Advice")])
  _ = receive(ann, save(bo))
  expect records(ann) == ["Ann:ORC", "Bo:OAC", "Cy:", "Cy (2):A"]
}

// This is how the page saved a session before it kept pasts.
const old_session = `{"id":"week-1","title":"Week 1","created":"2027-01-04T09:00:00.000Z",`
  + `"observers":[{"id":1,"name":"Ann","record":{"taps":[{"at":5000,"code":"open"},`
  + `{"at":10000,"code":"reflection"},{"at":15000,"code":"closed"}]}},`
  + `{"id":2,"name":"Bo","record":{"taps":[{"at":6000,"code":"open"},`
  + `{"at":11000,"code":"advice"},{"at":16000,"code":"closed"}]}}],"tolerance":3000,`
  + `"notes":[{"span":{"from":10000,"to":11000},"text":"Ask Sam.","is_talked_over":false}]}`

const old_file = `{"format":"counseling-practice-coder/1","session":` + old_session + "}"

fn device_that_kept_it(browser: Str) -> BrowserTab {
  tab = open_tab("/", browser: browser)
  tab.store_file("sessions/week-1", old_session.bytes)
  tab.visit("/?session=week-1")
  tab
}

test "an old file or saved session opens whole, and corrections travel from then on" {
  set_time_limit(120s)
  ann = if each(true, false) { device_with("desk", old_file) } else { device_that_kept_it("desk") }
  expect receive(ann, old_file) == nothing_new and records(ann) == ["Ann:ORC", "Bo:OAC"]
  bo = if each(true, false) {
    device_with("laptop", save(ann))
  } else {
    device_that_kept_it("laptop")
  }

  correct(bo, "Bo", ["Reflection at 0:11.0"])
  ann.reload()
  expect receive(ann, save(bo)) == "Updated Bo’s taps."
  expect records(ann) == ["Ann:ORC", "Bo:ORC"] and compared(ann) == "3 0 0 0 κ 1.00"
  ann.click("Compare")
  expect ann.texts(css(".written")) == ["Ask Sam."]
}

test "a file is refused if its tolerance isn't from 0.5 to 10 seconds" {
  (tolerance, is_good) =
    each((0, false), (499, false), (10_001, false), (500, true), (10_000, true))
  tab = open_tab("/")
  message = receive(tab, old_file.replace(`"tolerance":3000`, "\"tolerance\":{tolerance}"))
  expect message.contains("is damaged") != is_good
  expect (tab.stored_file("sessions/week-1") is not none) == is_good
}

test "a session that was saved with a tolerance of 0 opens with 0.5, and so does its file" {
  tab = open_tab("/")
  tab.store_file("sessions/week-1", old_session.replace(`"tolerance":3000`, `"tolerance":0`).bytes)
  tab.visit("/?session=week-1")
  for device in [tab, device_with("laptop", save(tab))] {
    device.click("Compare")
    expect device.texts(css(".tolerance b")) == ["0.5 s"]
  }
}
