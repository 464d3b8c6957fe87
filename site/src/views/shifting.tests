import test_tabs { BrowserTab, css, open_tab }
import ../rules/helpers { nothing_new }
import ./steps {
  counts_and_kappa, device_with, download, listed_taps, progress, receive, receive_and_compare,
  remarks, save, second_format_file, settle_at, settle_fully, sheet,
}

with test_tabs

// Bo's clock started four seconds early, so nothing matches.
fn early_start() -> BrowserTab { device_with("desk", second_format_file(late_by: 4)) }

const bos_taps = "0:15.0 O, 0:25.0 O, 0:45.0 C, 0:56.0 A, 1:04.0 A, 1:15.0 R"
const lined_up_taps = "0:11.0 O, 0:21.0 O, 0:41.0 C, 0:52.0 A, 1:00.0 A, 1:11.0 R"

fn code_as(tab: BrowserTab, name: Str) {
  tab.click("Code")
  tab.click("Code as {name}")
}

fn listed(tab: BrowserTab) -> Text { listed_taps(tab).reversed().join(", ") }

fn ask_for(tab: BrowserTab, seconds: Str, direction: Str) {
  tab.click("Shift taps…")
  tab.click(direction)
  tab.type("Seconds", seconds)
  tab.click("Shift")
}

// It ends on Compare.
fn shift(tab: BrowserTab, name: Str, seconds: Str, direction: Str) {
  code_as(tab, name)
  ask_for(tab, seconds, direction)
  tab.click("Code")
  tab.click("Compare")
}

fn csv(tab: BrowserTab) -> Text { download(tab, "Download as CSV") }

test "shifting either observer lines the two up, and is saved" {
  set_time_limit(120s)
  (name, direction, first_pair) = each(
    ("Bo", "Earlier", "10.000,Open question,11.000,"),
    ("Ann", "Later", "14.000,Open question,15.000,"),
  )
  tab = early_start()
  tab.click("Compare")
  expect counts_and_kappa(tab).starts_with("0 0 6 6")
  shift(tab, name, "4", direction)
  for _ in 0..2 {
    expect counts_and_kappa(tab) == "3 2 1 1 κ 0.47" and csv(tab).lines()[1].starts_with(first_pair)
    tab.reload()
  }
}

test "a shift is one step for Undo and Redo, and moves neither a later tap nor anyone else's" {
  set_time_limit(120s)
  tab = early_start()
  code_as(tab, "Bo")
  ask_for(tab, "4", "Earlier")
  expect listed(tab) == lined_up_taps and tab.count(css("dialog")) == 0
  tab.type("Position", "90")
  tab.click("Advice")
  expect listed(tab) == "{lined_up_taps}, 1:30.0 A"
  for (button, expected) in [("Undo", lined_up_taps), ("Undo", bos_taps), ("Redo", lined_up_taps)] {
    tab.click(button)
    expect listed(tab) == expected
  }

  code_as(tab, "Ann")
  expect listed(tab) == "0:10.0 O, 0:20.0 C, 0:30.0 R, 0:40.0 C, 0:50.0 R, 1:10.0 R"
}

fn refusal(tab: BrowserTab, seconds: Str, direction: Str) -> Text {
  before = listed(tab)
  ask_for(tab, seconds, direction)
  reason = tab.texts(css("dialog .alert")).join("")
  tab.click("Cancel")
  expect listed(tab) == before and tab.is_disabled("Undo")
  reason
}

test "a shift that can't be made is refused with the reason, and changes nothing" {
  set_time_limit(120s)
  tab = early_start()
  code_as(tab, "Bo")
  expect refusal(tab, "15.1", "Earlier")
    == "That would put the first tap before 0:00. Nothing was changed."
  for direction in ["Earlier", "Later"] {
    for (seconds, reason) in [
      ("0", "from 0.1 to 600"), ("0.25", "in tenths"), ("600.1", "from 0.1 to 600"),
      ("", "Enter a number"),
    ] {
      expect refusal(tab, seconds, direction).contains(reason)
    }
  }

  ask_for(tab, "15", "Earlier")
  expect listed(tab).starts_with("0:00.0 O, 0:10.0 O")
  tab.click("Code")
  tab.type("Another observer’s name", "Cy")
  tab.click("Add")
  tab.click("Code as Cy")
  expect tab.is_disabled("Shift taps…")
}

test "taps may move past the recording's end, but not past 24 hours" {
  set_time_limit(120s)
  file = second_format_file(late_by: 86_000)
    .replace(`"tolerance"`, `"recording":{"name":"a.mp4","length":80000},"tolerance"`)
  tab = device_with("desk", file)
  code_as(tab, "Bo")
  expect refusal(tab, "329.1", "Later").starts_with("That would put the last tap past 24 hours.")
  ask_for(tab, "329", "Later")
  expect listed(tab).ends_with("24:00:00.0 R")
}

test "a shift can be made by keyboard, and no key in its form reaches the keypad" {
  set_time_limit(120s)
  tab = early_start()
  code_as(tab, "Bo")
  tab.press_in("Shift taps…", "enter")
  expect tab.is_focused("Seconds") and tab.is_checked("Earlier")
  for key in ["1", "2", "backspace", ".", "4", "shift+tab", "1", "a", "right", "tab"] {
    tab.press(key)
  }

  expect tab.value("Seconds") == "1.4" and tab.is_checked("Later") and listed(tab) == bos_taps
  tab.press("enter")
  expect listed(tab) == "0:16.4 O, 0:26.4 O, 0:46.4 C, 0:57.4 A, 1:05.4 A, 1:16.4 R"
  expect tab.is_focused("Shift taps…")
  tab.press("backspace")
  expect listed(tab) == bos_taps
}

test "a form that's left open shifts the taps as another tab has left them" {
  set_time_limit(120s)
  tab = early_start()
  code_as(tab, "Bo")
  other = open_tab(tab.address(), browser: "desk")
  tab.click("Shift taps…")
  tab.type("Seconds", "12")
  ask_for(other, "4", "Earlier")
  tab.click("Shift")
  expect tab.has_text(css("dialog .alert"), "before 0:00")
  tab.type("Seconds", "1")
  tab.click("Shift")
  expect listed(other).starts_with("0:10.0 O, 0:20.0 O") and other.is_disabled("Undo")
}

fn lined_up_and_settled() -> BrowserTab {
  tab = early_start()
  shift(tab, "Bo", "4", "Earlier")
  settle_fully(tab)
  tab
}

const all_settled = "4 of 4 disagreements settled."

const shifted_remarks = "0:09 Open question, 0:19 Closed question, 0:39 Closed question, "
  + "0:50 Reflection, 0:58 Advice, 1:09 Reflection"

test "what's settled stays settled through a shift, and a note keeps its time" {
  set_time_limit(120s)
  tab = lined_up_and_settled()
  tab.click("Watch 0:50, Listening or advising?")
  tab.type("Note", "You stayed with her feeling.")
  tab.click("Close")
  shift(tab, "Bo", "1.5", "Earlier")
  tab.reload()
  expect progress(tab) == all_settled and sheet(tab, ".draft") == []
  expect remarks(tab) == shifted_remarks
  expect sheet(tab, ".topic-runs li") == ["3 questions in a row, from 0:09 to 0:39"]
  expect sheet(tab, ".topic-notes li") == ["0:50 You stayed with her feeling."]

  // A clip starts twelve seconds before its tap, which is now at 0:58.5.
  tab.click("Watch 0:58, Only one of you tapped")
  expect tab.attribute("Position", "min") == "46"
}

test "a decision is set aside while a shift parts its pair, and shifting back restores everything" {
  set_time_limit(120s)
  tab = lined_up_and_settled()
  before = (tab.screen(), csv(tab), sheet(tab, ""))
  shift(tab, "Bo", "1.5", "Later")
  expect progress(tab).starts_with("3 of 5 disagreements settled. 1 decision is set aside")
  shift(tab, "Bo", "1.5", "Earlier")
  expect progress(tab) == all_settled and (tab.screen(), csv(tab), sheet(tab, "")) == before
}

test "decisions follow each shift, Undo and Redo, even while another tab is making them" {
  set_time_limit(120s)
  tab = early_start()
  other = open_tab("/?session=week-1&view=compare", browser: "desk")
  code_as(tab, "Bo")
  ask_for(tab, "4", "Earlier")
  settle_at(other, "0:20", "Closed question")
  settle_at(other, "0:30", "Don’t count it")
  other.click("Watch 0:50, Listening or advising?")
  ask_for(tab, "1.5", "Earlier")
  other.click("Reflection")
  other.click("Close")
  settle_at(other, "0:58", "Advice")
  for button in ["Undo", "Redo", "Undo"] {
    tab.click(button)
    expect progress(other) == all_settled
  }

  // Ann's tap at 0:30 and Bo's last advice are unmatched here too.
  tab.click("Undo")
  expect progress(other).starts_with("2 of 12 disagreements settled. 2 decisions are set aside")
}

test "a shift travels in the session file, and opening either file again changes nothing" {
  set_time_limit(120s)
  ann = early_start()
  first = save(ann)
  bo = device_with("laptop", first)
  shift(bo, "Bo", "4", "Earlier")
  bo.click("Code")
  second = save(bo)
  expect receive(ann, second) == "Updated Bo’s taps."
  expect receive(ann, first) == nothing_new and receive(ann, second) == nothing_new
  expect ann.texts(css(".panel li b")) == ["Ann", "Bo"]
  ann.click("Compare")
  expect counts_and_kappa(ann) == "3 2 1 1 κ 0.47"
}

test "removing one of two kept records takes its own decisions out of use" {
  set_time_limit(120s)
  ann = lined_up_and_settled()
  bo = device_with("laptop", second_format_file(late_by: 4))
  shift(bo, "Bo", "4.1", "Earlier")
  expect receive_and_compare(ann, save(bo))
    == "Bo’s record was changed in both places, so it’s kept twice, as “Bo” and “Bo (2)”."
  expect progress(ann) == all_settled
  for button in ["Code", "Remove Bo", "Remove", "Compare"] { ann.click(button) }
  expect progress(ann) == "0 of 4 disagreements settled."
}

// This is what the page wrote before it could shift a record, once all four were settled.
fn third_format_file() -> Text {
  decisions = [
    (`"matched":[{"at":20000,"code":"closed"},{"at":21000,"code":"open"}]`, `{"label":"closed"}`),
    (`"only_first":{"at":30000,"code":"reflection"}`, `"not_counted"`),
    (
      `"matched":[{"at":50000,"code":"reflection"},{"at":52000,"code":"advice"}]`,
      `{"label":"reflection"}`,
    ),
    (`"only_second":{"at":60000,"code":"advice"}`, `{"label":"advice"}`),
  ]
  layout = `{"id":"ID","first":[{"sitting":"Ann","count":1}],"second":[{"sitting":"Bo","count":1}],`
    + `"subject":{"row":{ROW},"first_place":0,"second_place":0},"choice":CHOICE,"replaces":[]}`
  written = List.filled_by(4, i => {
    layout.replace("ID", "{i}").replace("ROW", decisions[i].0).replace("CHOICE", decisions[i].1)
  })

  second_format_file()
    .replace("coder/2", "coder/3")
    .replace(`"is_partial":false}`, `"is_partial":false},"gaps":[]`)
    .replace(`"notes":[]`, "\"notes\":[],\"decisions\":[{written.join(",")}]")
}

test "decisions from a file or a session that the earlier page wrote follow a shift too" {
  set_time_limit(120s)
  file = third_format_file()
  tab = open_tab("/")
  if each(true, false) {
    _ = receive(tab, file)
  } else {
    saved = file.cut_text(`"session":`).1?.strip_suffix("}") else panic("the file has no session")
    tab.store_file("sessions/week-1", saved.bytes)
    tab.visit("/?session=week-1")
  }

  tab.click("Compare")
  expect progress(tab) == all_settled
  shift(tab, "Bo", "1.5", "Earlier")
  expect remarks(tab) == shifted_remarks
  tab.click("Code")
  expect receive(tab, file) == nothing_new
  tab.click("Compare")
  expect progress(tab) == all_settled and remarks(tab) == shifted_remarks
}
