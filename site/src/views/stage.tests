import test_tabs { BrowserTab, css, role, wait }
import ./steps { new_session, save }

with test_tabs

// A file plays in real time, which these tests don't have. So playing one is in test/playback.mjs.

// A WAV file of silence, with 8,000 samples of one byte for each second.
fn silence(seconds: u32) -> List<u8> {
  var wav = concat(["RIFF"])
  wav.put_le32(36 + seconds * 8000)
  wav.extend("WAVEfmt ")
  for field in [u32(16), 0x1_0001, 8000, 8000, 0x8_0001] { wav.put_le32(field) }
  wav.extend("data")
  wav.put_le32(seconds * 8000)
  wav.grow_by(Int(seconds) * 8000, 128)
  wav
}

fn drop_recording(tab: BrowserTab, name: Str, contents: [u8], content_type: Str = "audio/wav") {
  tab.add_file(name, content_type, contents)
  tab.drop_files(css(".stopwatch"), [name])
}

// Chromium reads a file in real time, but a test's clock skips ahead, so becomes_true would look
// only twice. Each of these many looks takes some real time.
fn once_read(condition: fn() -> Bool) -> Bool {
  for _ in 0..1000 {
    if condition() { return true }
    wait(10ms)
  }

  false
}

fn coding_a_recording() -> BrowserTab {
  tab = new_session("Week 1")
  tab.click("Code as Ann")
  drop_recording(tab, "week1.wav", silence(12))
  expect once_read(() => tab.texts(css(".total")) == ["/ 0:12"])
  tab
}

test "a recording is asked for again by name, and one of another length is questioned" {
  tab = coding_a_recording()
  tab.press("right")
  tab.press("r")
  tab.reload()
  expect tab.has_text(css(".stopwatch"), "“week1.wav”")
  drop_recording(tab, "week2.wav", silence(20))
  expect once_read(() => tab.count(role(:alert), showing: "doesn’t seem to be “week1.wav”") == 1)
  expect tab.texts(css(".total")) == ["/ 0:20"]

  // The session keeps its own length, unless the file is used anyway.
  is_used = each(false, true)
  if is_used {
    tab.click("Use it anyway")
    expect tab.count(css(".alert")) == 0
  }

  tab.reload()
  expect tab.texts(css(".total")) == [if is_used { "/ 0:20" } else { "/ 0:12" }]
}

fn is_refused(tab: BrowserTab, name: Str) -> Bool {
  once_read(() => tab.count(css(".toast"), showing: "can’t play “{name}”") == 1)
}

test "a file that can't be played is refused, and the clock comes back" {
  tab = new_session("Week 1")
  tab.click("Code as Ann")
  drop_recording(tab, "notes.txt", "These are only notes.")
  expect is_refused(tab, "notes.txt") and tab.is_visible("Open the recording")
}

test "after an AVI is refused, the clock runs on from where it was" {
  tab = new_session("Week 1")
  tab.click("Code as Ann")
  for key in ["right", "r"] { tab.press(key) }
  tab.add_file("role play.avi", "video/x-msvideo", "not a recording")
  tab.type(css("input[type=file]"), "role play.avi")
  expect is_refused(tab, "role play.avi") and tab.texts(css(".stopwatch b")) == ["0:05"]
  tab.click("Play")
  wait(2s)
  tab.click("Advice")
  expect tab.texts(css(".taps button.link")) == ["0:07.0", "0:05.0"]
  expect tab.texts(css(".choice span")) == ["Advice", "Reflection"]
}

test "a text file or a session file that's dropped on the clock is refused by name" {
  tab = new_session("Week 1")
  session_file = save(tab)
  tab.click("Code as Ann")
  drop_recording(tab, "notes.txt", "These are only notes.", content_type: "text/plain")
  expect is_refused(tab, "notes.txt") and tab.is_visible("Open the recording")
  drop_recording(tab, "Week 1.json", session_file, content_type: "application/json")
  expect is_refused(tab, "Week 1.json") and tab.is_visible("Open the recording")
}

test "going back to the clock forgets the recording and its length" {
  tab = coding_a_recording()
  tab.click("Use a clock instead")
  tab.type("Position", "300")
  expect tab.texts(role(:timer)) == ["5:00"] and tab.has_text(css(".stopwatch"), "Choose or drop")
}

test "the clock stops at the length of the session's recording" {
  tab = new_session("Week 1")
  tab.click("Code as Ann")
  drop_recording(tab, "week1.wav", silence(20))
  expect once_read(() => tab.texts(css(".total")) == ["/ 0:20"])
  tab.reload()
  tab.click("Play")
  for _ in 0..2 {
    wait(22s)
    tab.press("r")
  }

  expect tab.texts(css(".taps button.link")) == ["0:20.0", "0:20.0"]
}

test "after going back to the clock, the next file is taken for the session's" {
  tab = new_session("Week 1")
  tab.click("Code as Ann")
  drop_recording(tab, "right.wav", silence(40))
  expect once_read(() => tab.texts(css(".total")) == ["/ 0:40"])
  for key in ["right", "r"] { tab.press(key) }
  tab.click("Use a clock instead")
  drop_recording(tab, "wrong.wav", silence(60))
  expect once_read(() => tab.texts(css(".total")) == ["/ 1:00"]) and tab.count(css(".alert")) == 0
  tab.reload()
  drop_recording(tab, "right.wav", silence(40))
  expect once_read(() => tab.count(role(:alert), showing: "doesn’t seem to be “wrong.wav”") == 1)
}

test "a recording that's shorter than the clock had run brings it back" {
  tab = new_session("Week 1")
  tab.click("Code as Ann")
  tab.type("Position", "300")
  drop_recording(tab, "week1.wav", silence(12))
  expect once_read(() => tab.texts(role(:timer)) == ["0:12"])
  tab.click("Hand over to the next observer")
  expect tab.is_visible("Who’s coding?")
}

test "a file that ends long before taps that were made by the clock is questioned" {
  tab = new_session("Week 1")
  tab.click("Code as Ann")
  tab.type("Position", "60")
  tab.press("r")
  drop_recording(tab, "other.wav", silence(12))
  expect once_read(() => tab.count(role(:alert), showing: "ends well before the last tap") == 1)
  tab.reload()
  expect tab.has_text(css(".stopwatch"), "Choose or drop")
  drop_recording(tab, "week1.wav", silence(58))
  expect once_read(() => tab.texts(css(".total")) == ["/ 1:00"])
  expect tab.count(css(".alert")) == 0
}

test "a moment past the end of the file says so, until another file or the clock takes its place" {
  tab = new_session("Week 1")
  tab.click("Code as Ann")
  for second in ["25", "60"] {
    tab.type("Position", second)
    tab.press("r")
  }

  tab.click("Compare")
  tab.click("Watch 1:00, Only one of you tapped")
  drop_recording(tab, "short.wav", silence(20))
  expect once_read(() => tab.is_visible("The recording ends before this moment."))
  expect tab.count(css(".play")) == 0
  tab.click("Previous")
  expect tab.texts(css(".total")) == ["/ 0:20"]
  tab.click("Next")
  tab.click("Use a clock instead")
  expect tab.texts(css(".clock, .total")) == ["0:48", "/ 1:01"] and tab.is_visible("Play")
}
