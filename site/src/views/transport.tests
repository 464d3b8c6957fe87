import test_tabs { BrowserTab, css, open_tab, role, wait }
import ./steps { new_session }

with test_tabs

fn open_sample() -> BrowserTab { open_tab("/?session=sample&observer=3") }

fn time(tab: BrowserTab) -> Text { tab.texts(role(:timer))[0] }

test "the sample's words appear as they're spoken, and wait while it's paused" {
  tab = open_sample()
  tab.click("Play")
  wait(4500ms)
  tab.click("Pause")
  wait(10s)
  expect time(tab) == "0:04"
  expect tab.texts(css(".said")) == ["What brings you in today, Jo?", "I’m not sleeping."]
}

test "skipping and sliding stay inside the recording" {
  tab = open_sample()
  tab.click("Back 5 seconds")
  tab.click("Forward 5 seconds")
  expect time(tab) == "0:05"
  tab.type("Position", "149")
  tab.click("Forward 5 seconds")
  expect time(tab) == "2:31"
}

test "it stops at the end, and Play then starts it over" {
  tab = open_sample()
  tab.type("Position", "149")
  tab.click("Play")
  wait(5s)
  expect time(tab) == "2:31"
  tab.click("Play")
  wait(1500ms)
  expect time(tab) == "0:01"
}

test "a change of speed counts only from then on" {
  tab = open_sample()
  tab.click("Play")
  wait(10s)
  tab.click("Speed: 1×")
  tab.click("Speed: 1.25×")
  wait(10_500ms)
  expect time(tab) == "0:25"
}

test "the clock keeps time in the background, and stops when its screen is left" {
  tab = new_session("Week 1")
  tab.click("Code as Ann")
  tab.click("Play")
  tab.hide()
  wait(65_500ms)
  tab.show()
  expect time(tab) == "1:05"
  tab.click("All sessions")
  tab.back()
  expect time(tab) == "0:00" and tab.is_visible("Play")
}

fn speed_up(tab: BrowserTab) {
  tab.click("Speed: 1×")
  tab.click("Speed: 1.25×")
}

test "a speed that was chosen for a moment, or by another observer, doesn't hurry the clock" {
  tab = open_tab("/?session=sample&view=compare")
  tab.click("Watch together")
  speed_up(tab)
  for button in ["Close", "All sessions", "New session"] { tab.click(button) }
  tab.type("Title", "Week 1")
  for button in ["Create", "Code as Supervisor", "Play"] { tab.click(button) }
  wait(10s)
  tab.press("r")
  expect tab.texts(css(".taps button.link")) == ["0:10.0"]
  speed_up(tab)
  wait(10s)
  tab.press("r")
  expect tab.texts(css(".taps button.link")) == ["0:25.0", "0:10.0"]
  tab.click("Code")
  tab.click("Code as Second observer")
  expect tab.texts(css(".speed")) == ["1×"]
}

test "however a coding screen is reached, and whatever the speed was, its clock keeps true time" {
  set_time_limit(120s)
  tab = open_sample()
  way = each("its own link", "Back", "another observer's link")
  for _ in 0..each(1, 2, 3) { tab.click(css(".speed")) }
  tab.click("Play")
  wait(2s)
  tab.click("Code")
  match way {
    "Back" => tab.back()
    "its own link" => tab.click("Code as Guest")
    else => {
      tab.type("Another observer’s name", "Cy")
      tab.click("Add")
      tab.click("Code as Cy")
    }
  }

  tab.click("Play")
  wait(10_500ms)
  expect time(tab) == "0:10" and tab.texts(css(".speed")) == ["1×"]
}
