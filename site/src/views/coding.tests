import test_tabs { BrowserTab, css, open_tab, wait }
import ./steps { listed_taps, new_session }

with test_tabs

fn coding_as_ann() -> BrowserTab {
  tab = new_session("Week 1")
  tab.click("Code as Ann")
  tab
}

fn counts(tab: BrowserTab) -> Text { tab.texts(css(".keypad .count")).join(" ") }

test "each label has a number, a letter and a button" {
  tab = coding_as_ann()
  tab.press("space")
  wait(1s)
  for key in ["1", "o", "2", "c", "c", "3", "r", "r", "r", "4", "a"] { tab.press(key) }
  expect counts(tab) == "2 3 4 2"
  tab.click("Open question")
  tab.click("Advice")
  tab.click("Advice")
  tab.click("Advice")
  tab.reload()
  expect counts(tab) == "3 3 4 5"
}

test "the keys work when nothing has the focus" {
  tab = coding_as_ann()
  tab.click(css("h1"))
  tab.press("right")
  tab.press("r")
  expect counts(tab) == "0 0 1 0"
}

test "a tap before the recording has started is refused, with the reason" {
  tab = coding_as_ann()
  tab.press("1")
  expect counts(tab) == "0 0 0 0"
  expect tab.has_text(css(".toast"), "Press Play first")
}

test "a key that's held down, or pressed with Ctrl, makes no extra taps" {
  tab = coding_as_ann()
  tab.press("right")
  tab.key_down("r")
  tab.key_repeat("r")
  tab.key_up("r")
  tab.press("ctrl+c")
  expect counts(tab) == "0 0 1 0"
}

test "Space pauses, and doesn't press the key that was last clicked" {
  tab = coding_as_ann()
  tab.click("Play")
  wait(1s)
  tab.click("Advice")
  tab.press("space")
  expect counts(tab) == "0 0 0 1" and tab.is_visible("Play")
}

test "typing a title makes no taps" {
  tab = coding_as_ann()
  tab.press("right")
  tab.click("Session menu")
  tab.press("r")
  tab.click("Rename…")
  tab.type("Title", "a car 1234")
  tab.click("Save")
  expect counts(tab) == "0 0 0 0"
}

test "two tabs can code one session at once, and each sees only its own taps" {
  ann = coding_as_ann()
  bo = open_tab(ann.address().replace("observer=1", "observer=2"))
  for _ in 0..3 {
    for (tab, key) in [(ann, "o"), (bo, "a")] {
      tab.press("right")
      tab.press(key)
    }
  }

  ann.reload()
  expect counts(ann) == "3 0 0 0" and counts(bo) == "0 0 0 3"
}

// Taps Open at 5 s, Closed at 10 s and Reflection at 15 s.
fn with_three_taps() -> BrowserTab {
  tab = coding_as_ann()
  for key in ["right", "o", "right", "c", "right", "r"] { tab.press(key) }
  tab
}

test "a tap has the recording's time, at any speed and after going back" {
  tab = coding_as_ann()
  tab.click("Speed: 1×")
  tab.press("space")
  wait(8010ms)
  tab.press("a")
  tab.press("left")
  wait(2s)
  tab.press("o")
  expect listed_taps(tab) == ["0:10.0 A", "0:07.5 O"]
}

test "a tap can be relabeled or deleted, and each change undone and redone" {
  tab = with_three_taps()
  tab.click("Advice at 0:05.0")
  tab.click("Delete the tap at 0:10.0")
  expect listed_taps(tab) == ["0:15.0 R", "0:05.0 A"]
  tab.click("Undo")
  expect listed_taps(tab) == ["0:15.0 R", "0:10.0 C", "0:05.0 A"]
  tab.press("backspace")
  tab.press("backspace")
  expect listed_taps(tab) == ["0:10.0 C", "0:05.0 O"]
  tab.click("Redo")
  expect listed_taps(tab) == ["0:15.0 R", "0:10.0 C", "0:05.0 O"]
}

test "Undo never takes back another tab's taps" {
  tab = with_three_taps()
  other = open_tab(tab.address())
  other.press("right")
  other.press("a")
  expect tab.is_disabled("Undo")
  for key in ["backspace", "c", "backspace", "backspace"] { tab.press(key) }
  expect listed_taps(tab) == ["0:20.0 A", "0:15.0 R", "0:10.0 C", "0:05.0 O"]
}

test "coding resumes at the last tap, and a tap's time goes back to its remark" {
  tab = with_three_taps()
  tab.reload()
  expect tab.texts(css(".clock")) == ["0:15"]
  tab.click("Go back to 0:10.0")
  expect tab.texts(css(".clock")) == ["0:04"]
}

test "the tape shows the last 45 seconds, with the playhead three quarters along" {
  tab = with_three_taps()
  expect tab.texts(css(`.tape text[x="75.00%"]`)) == ["R"]
  tab.type("Position", "52")
  expect tab.texts(css(".tape text")) == ["C", "R"]
  expect tab.texts(css(`.tape text[x="5.00%"]`)) == ["C"]
}

test "at the end of the recording, it offers what to do next" {
  tab = open_tab("/?session=sample&observer=3")
  tab.type("Position", "150")
  tab.press("r")
  expect tab.count(css(".finished")) == 0
  tab.press("right")
  tab.click("See how you compare")
  expect tab.texts(css(".names b")) == ["Guest", "Dana"]
}
