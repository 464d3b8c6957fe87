// Steps that several page tests take.
import test_tabs { BrowserTab, css, open_tab }

// Opens the page, and creates a session that Ann and Bo observe.
pub fn new_session(title: Str) -> BrowserTab {
  tab = open_tab("/")
  tab.click("New session")
  tab.type("Title", title)
  tab.type("Observer 1", "Ann")
  tab.type("Observer 2", "Bo")
  tab.click("Create")
  tab
}

pub fn open_file(tab: BrowserTab, contents: [u8]) {
  tab.add_file("session.json", "application/json", contents)
  tab.type(css("input[type=file]"), "session.json")
}

// Dana's and Marcus's records of the sample.
pub fn compare_sample() -> BrowserTab { open_tab("/?session=sample&view=compare") }

// Has Ann and Bo press a key every five seconds, or none for a dot, and then compares them.
pub fn compare_letters(ann: Str, bo: Str) -> BrowserTab {
  tab = new_session("Week 1")
  for (name, letters) in [("Ann", ann), ("Bo", bo)] {
    tab.click("Code as {name}")
    for letter in letters.lower_ascii().chars {
      tab.press("right")
      if letter != '.' { tab.press("{letter}") }
    }

    tab.click("Code")
  }

  tab.click("Compare")
  tab
}
