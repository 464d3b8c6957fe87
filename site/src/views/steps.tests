// Steps that several page tests take.
import json
import test_tabs { BrowserTab, css, open_tab, wait }

// Opens the page, and creates a session that Ann and Bo observe.
pub fn new_session(title: Str) -> BrowserTab {
  tab = open_tab("/")
  tab.click("New session")
  tab.type("Title", title)
  tab.type("Observer 1", "Ann")
  tab.type("Observer 2", "Bo")
  tab.click("Create")
  tab
}

pub fn open_file(tab: BrowserTab, contents: [u8]) {
  tab.add_file("session.json", "application/json", contents)
  tab.type(css("input[type=file]"), "session.json")
}

// Dana's and Marcus's records of the sample.
pub fn compare_sample() -> BrowserTab { open_tab("/?session=sample&view=compare") }

// Has Ann and Bo press a key every five seconds, or none for a dot, and then compares them.
pub fn compare_letters(ann: Str, bo: Str) -> BrowserTab {
  tab = new_session("Week 1")
  for (name, letters) in [("Ann", ann), ("Bo", bo)] {
    tab.click("Code as {name}")
    for letter in letters.lower_ascii().chars {
      tab.press("right")
      if letter != '.' { tab.press("{letter}") }
    }

    tab.click("Code")
  }

  tab.click("Compare")
  tab
}

// The time and letter of each tap on the coding screen, with the latest first.
pub fn listed_taps(tab: BrowserTab) -> List<Text> {
  labels = tab.texts(css(`.choice [aria-pressed="true"]`))
  times = tab.texts(css(".taps button.link"))
  List.filled_by(times.size, i => "{times[i]} {labels[i]}")
}

// Each of these helpers starts and ends on the session's first screen.
pub fn correct(tab: BrowserTab, name: Str, buttons: [Str]) {
  tab.click("Code as {name}")
  for button in buttons { tab.click(button) }
  tab.click("Code")
}

pub fn code_at(tab: BrowserTab, name: Str, taps: [(Int, Str)]) {
  tab.click("Code as {name}")
  for (second, label) in taps {
    tab.type("Position", "{second}")
    tab.click(label)
  }

  tab.click("Code")
}

pub fn rename_second(tab: BrowserTab, name: Str) {
  tab.click("Session menu")
  tab.click("Rename…")
  tab.type("Observer 2", name)
  tab.click("Save")
}

// Saves a session file, from any of a session's screens. Only the first has a button for that.
pub fn save(tab: BrowserTab) -> List<u8> {
  if not tab.is_visible("Save a session file") { tab.click("Session menu") }
  tab.click("Save a session file")
  tab.downloads().last()?.body else panic("nothing was saved")
}

// Presses a button that downloads some text, and gives it.
pub fn download(tab: BrowserTab, button: Str) -> Text {
  tab.click(button)
  tab.downloads().last()?.text() else panic("nothing was saved")
}

// Opens a file, and gives the message.
pub fn receive(tab: BrowserTab, file: [u8]) -> Text {
  open_file(tab, file)
  message = tab.texts(css(".toast")).join(" ").replace(" ×", "")
  wait(20s)
  message
}

pub fn device_with(browser: Str, file: [u8]) -> BrowserTab {
  tab = open_tab("/", browser: browser)
  _ = receive(tab, file)
  tab
}

fn observer_in_file(id: Int, name: Str, taps: [(Int, Str)]) -> Text {
  written = taps.map(((second, code)) => json.fill(`{"at":?,"code":?}`, second * 1000, code))
  history =
    json.fill(`{"seen":[{"sitting":?,"count":1}],"latest":[{"sitting":?,"count":1}]}`, name, name)
  `{"id":ID,"name":"NAME","record":{"taps":[TAPS]},"past":PAST}`
    .replace("PAST", `{"taps":HISTORY,"name":HISTORY,"rival_names":[],"is_partial":false}`)
    .replace("ID", "{id}")
    .replace("NAME", name)
    .replace("TAPS", written.join(","))
    .replace("HISTORY", history)
}

// A file from before the page kept decisions. Ann and Bo disagree at 0:20, 0:30, 0:50 and 1:00.
// Bo's taps are `late_by` seconds later than that.
pub fn second_format_file(notes: Str = "", late_by: Int = 0) -> Text {
  ann = observer_in_file(1, "Ann", [
    (10, "open"), (20, "closed"), (30, "reflection"), (40, "closed"), (50, "reflection"),
    (70, "reflection"),
  ])
  bo = observer_in_file(
    2,
    "Bo",
    [
      (11, "open"), (21, "open"), (41, "closed"), (52, "advice"), (60, "advice"),
      (71, "reflection"),
    ].map(((second, code)) => (second + late_by, code)),
  )
  `{"format":"counseling-practice-coder/2","session":{"id":"week-1","title":"Week 1",`
    + `"created":"2027-01-04T09:00:00.000Z","tolerance":3000,`
    + "\"observers\":[{ann},{bo}],\"notes\":[{notes}]}}"
}

// These helpers start and end on Compare.
pub fn ann_and_bo(browser: Str = "desk") -> BrowserTab {
  tab = device_with(browser, second_format_file())
  tab.click("Compare")
  tab
}

// Opens a file, and gives the message.
pub fn receive_and_compare(tab: BrowserTab, file: [u8]) -> ignorable Text {
  tab.click("Code")
  message = receive(tab, file)
  tab.click("Compare")
  message
}

// How many pairs have the same label and different labels, how many taps are only the first
// observer's and only the second's, and kappa.
pub fn counts_and_kappa(tab: BrowserTab) -> Text {
  tab.texts(css(".counts dd, .kappa b")).join(" ")
}

pub fn settle_at(tab: BrowserTab, time: Str, button: Str) {
  tab.click(css(".highlights li:has(.decision) button", text: time))
  tab.click(button)
  tab.click("Close")
}

pub fn settle_fully(tab: BrowserTab) {
  settle_at(tab, "0:20", "Closed question")
  settle_at(tab, "0:30", "Don’t count it")
  settle_at(tab, "0:50", "Reflection")
  settle_at(tab, "1:00", "Advice")
}

pub fn fully_settled() -> BrowserTab {
  tab = ann_and_bo()
  settle_fully(tab)
  tab
}

pub fn progress(tab: BrowserTab) -> Text { tab.texts(css(".progress")).join("") }

// Visits the feedback sheet, and reads what the selector finds in it.
pub fn sheet(tab: BrowserTab, selector: Str) -> List<Text> {
  tab.click("Feedback")
  found = tab.texts(css(".sheet {selector}"))
  tab.click("Compare")
  found
}

pub fn remarks(tab: BrowserTab) -> Text { sheet(tab, ".topic-remarks li").join(", ") }
