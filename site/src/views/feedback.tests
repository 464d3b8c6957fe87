import test_tabs { BrowserTab, css }
import ./steps {
  ann_and_bo, code_at, correct, device_with, download, fully_settled, new_session, progress,
  remarks, rename_second, second_format_file, settle_at, sheet,
}

with test_tabs

const settled_remarks = "0:10 Open question, 0:20 Closed question, 0:40 Closed question, "
  + "0:50 Reflection, 1:00 Advice, 1:10 Reflection"

fn is_draft(tab: BrowserTab) -> Bool { sheet(tab, "> :first-child")[0].contains("draft") }

fn downloaded(tab: BrowserTab) -> Text {
  tab.click("Feedback")
  text = download(tab, "Download as text")
  tab.click("Compare")
  text
}

test "with nothing settled, the sheet is a draft with just the pairs that agree" {
  tab = ann_and_bo()
  expect is_draft(tab)
    and sheet(tab, "hgroup > *") == ["Feedback on “Week 1”", "Observed by Ann and Bo"]
  expect remarks(tab) == "0:10 Open question, 0:40 Closed question, 1:10 Reflection"
  expect sheet(tab, ".topic-left_out p") == [
    "Disagreements that your observers decided not to count: 0.",
    "4 disagreements are still unsettled, and left out for now: 0:20, 0:30, 0:50, 1:00.",
  ]
  expect sheet(tab, ".topic-runs :is(p, li)")
    == ["There was no run of 3 or more questions in a row."]
}

test "the sheet is a draft until the last disagreement is settled, and follows a change" {
  set_time_limit(120s)
  tab = ann_and_bo()
  settle_at(tab, "0:20", "Closed question")
  settle_at(tab, "0:50", "Reflection")
  settle_at(tab, "1:00", "Advice")
  expect is_draft(tab) and remarks(tab) == settled_remarks and sheet(tab, ".topic-runs li") == []
  settle_at(tab, "0:30", "Don’t count it")
  expect not is_draft(tab) and remarks(tab) == settled_remarks
  expect sheet(tab, ".topic-counts li, .topic-balance p, .topic-runs li, .topic-left_out p") == [
    "1 open question",
    "2 closed questions",
    "2 reflections",
    "1 piece of advice",
    "You offered 2 reflections to 1 piece of advice.",
    "You made 0.7 reflections for each question.",
    "3 questions in a row, from 0:10 to 0:40",
    "Disagreements that your observers decided not to count: 1.",
    "Nothing is left to settle.",
  ]

  settle_at(tab, "0:30", "Open question")
  before = sheet(tab, "")
  tab.reload()
  expect sheet(tab, ".topic-runs li") == ["4 questions in a row, from 0:10 to 0:40"]
  expect sheet(tab, "") == before and tab.texts(css(".kappa b")) == ["κ 0.47"]
}

test "a note stays on the sheet when its moment has gone, and the text has all that the page has" {
  set_time_limit(120s)
  tab = fully_settled()
  tab.click("Watch 0:50, Listening or advising?")
  tab.type("Note", "You stayed with her feeling.")
  tab.click("Close")
  tab.type("Time tolerance", "1500")
  expect is_draft(tab) and sheet(tab, ".topic-notes li") == ["0:50 You stayed with her feeling."]
  expect sheet(tab, ".topic-balance p")[0] == "You offered 1 reflection to 1 piece of advice."
  expect sheet(tab, ".topic-left_out p")[1].ends_with(": 0:50, 0:52.")
  text = downloaded(tab)
  expect tab.downloads()[0].name == "Week 1 feedback.txt"
  expect text.lines()
      .filter(line => not line.is_empty())
      .map(line => line.strip_prefix("- ") else line)
      .join("|")
    == sheet(tab, ":is(h2, h3, p, li)").join("|")

  // The observers are named once, at the top.
  expect text.split_text("Ann").list().size == 2 and text.split_text("Bo").list().size == 2
  expect not text.contains("κ") and not text.lower_ascii().contains("kappa")
}

test "a pair that comes to agree is counted by its own label, until it's changed back" {
  set_time_limit(120s)
  tab = fully_settled()
  for label in ["Open question", "Closed question"] {
    tab.click("Code")
    correct(tab, "Ann", ["{label} at 0:20.0"])
    expect remarks(tab) == settled_remarks.replace("0:20 Closed question", "0:20 {label}")
  }
}

test "the sheet is for the two who are compared, in either order and under any names" {
  set_time_limit(120s)
  tab = fully_settled()
  before = sheet(tab, "section")
  tab.type("First observer", "Bo")
  expect sheet(tab, "section") == before and sheet(tab, "hgroup p") == ["Observed by Bo and Ann"]
  rename_second(tab, "Bo Lind")
  expect sheet(tab, "section") == before
  tab.click("Code")
  tab.type("Another observer’s name", "Cy")
  tab.click("Add")
  code_at(tab, "Cy", [(12, "Open question")])
  tab.click("Compare")
  tab.type("Second observer", "Cy")
  expect remarks(tab) == "0:10 Open question"
  expect sheet(tab, ".topic-left_out p")[1].ends_with(": 0:20, 0:30, 0:40, 0:50, 1:10.")
  expect progress(tab) == "0 of 5 disagreements settled."
  tab.type("Second observer", "Bo Lind")
  expect progress(tab) == "4 of 4 disagreements settled."
}

test "until two observers have taps, it says what's missing" {
  tab = new_session("Week 1")
  tab.click("Feedback")
  expect tab.texts(css(".empty p")) == ["There are no taps from Ann or Bo yet."]
  code_at(tab, "Ann", [(5, "Advice")])
  tab.click("Feedback")
  expect tab.texts(css(".empty p")) == ["There are no taps from Bo yet."]
  tab.click("Code")
  tab.click("Remove Bo")
  tab.click("Remove")
  tab.click("Feedback")
  expect tab.texts(css(".empty p")) == ["This session has 1 observer."]
    and tab.count(css(".sheet")) == 0
}

test "long words fit a small phone, and the sheet prints without controls" {
  set_time_limit(120s)
  long = "Wolfeschlegelsteinhausenbergerdorff".repeat(2)
  note =
    `{"span":{"from":30000,"to":30000},"text":"LONG","is_talked_over":false}`.replace("LONG", long)
  tab = device_with(
    "phone",
    second_format_file(notes: note).replace("Week 1", long).replace("Bo", long),
  )
  tab.resize(320, 640)
  tab.click("Feedback")
  expect not tab.overflows_horizontally(css("html"))
    and not tab.overflows_horizontally(css(".sheet"))
  controls = ["Print", "Download as text", "Compare", "Session menu", "All sessions"]
  expect controls.all(control => tab.is_visible(control))
  tab.set_printing(true)
  expect not controls.any(control => tab.is_visible(control))
    and tab.is_visible("Feedback on “{long}”")
}
