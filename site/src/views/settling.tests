import test_tabs { BrowserTab, css, open_tab }
import ../rules/helpers { nothing_new }
import ./steps {
  ann_and_bo, code_at, correct, device_with, download, fully_settled, progress, receive,
  receive_and_compare, remarks, save, second_format_file, settle_at, settle_fully, sheet,
}

with test_tabs

fn decisions(tab: BrowserTab) -> List<Text> { tab.texts(css(".highlights .decision")) }

// Everything on Compare that's worked out from the taps, and the CSV.
fn worked_out_from_taps(tab: BrowserTab) -> List<Text> {
  tab.texts(css(".counts dd, .kappa, .matrix, .weighing, .runs, .ledger"))
    + [download(tab, "Download as CSV")]
}

test "decisions are shown and saved, and change none of the figures" {
  set_time_limit(120s)
  tab = ann_and_bo()
  before = worked_out_from_taps(tab)
  expect before[..4] == ["3", "2", "1", "1"] and tab.texts(css(".kappa b")) == ["κ 0.47"]
  expect progress(tab) == "0 of 4 disagreements settled."
  settle_at(tab, "0:20", "Closed question")
  settle_at(tab, "0:30", "Don’t count it")
  settle_at(tab, "0:50", "Advice")
  settle_at(tab, "0:50", "Reflection")
  settle_at(tab, "1:00", "Advice")
  settle_at(tab, "1:00", "Take back")
  tab.reload()
  expect progress(tab) == "3 of 4 disagreements settled." and worked_out_from_taps(tab) == before

  // These are at 0:50, 0:30, 1:00 and 0:20.
  expect decisions(tab) == [
    "Settled: Reflection",
    "Settled: Don’t count it",
    "Not settled yet",
    "Settled: Closed question",
  ]
}

test "a moment is settled from the list of every tap too, apart from its note" {
  tab = ann_and_bo()
  tab.click("Watch 0:30.0")
  tab.click("Talked over")
  expect tab.is_disabled("Take back") and tab.texts(css("dialog .decision")) == ["Not settled yet"]
  tab.type("Note", "Too quiet to hear.")
  tab.click("Don’t count it")
  expect tab.texts(css(`.ways [aria-pressed="true"]`)) == ["Don’t count it"]
  tab.click("Take back")
  expect tab.value("Note") == "Too quiet to hear." and tab.is_checked("Talked over")
  tab.click("Previous")
  tab.click("Advice")
  expect tab.texts(css("dialog .decision")) == ["Settled: Advice"]
    and not tab.is_checked("Talked over")
  expect decisions(tab)[3] == "Settled: Advice"
}

test "a pair that agrees can't be settled, and nor can a run" {
  tab = ann_and_bo()
  tab.click("Watch 0:30.0")
  expect tab.count(css(".settling")) == 1
  tab.click("Next")
  expect tab.texts(css("dialog h2")) == ["0:40 · You agreed"] and tab.count(css(".settling")) == 0
  tab.click("Close")
  tab.click("Watch 0:11, A run of questions")
  expect tab.count(css(".settling")) == 0
}

test "a decision is set aside while another tolerance parts its pair" {
  set_time_limit(120s)
  tab = fully_settled()
  tab.type("Time tolerance", "1500")
  expect progress(tab).starts_with("3 of 5 disagreements settled. 1 decision is set aside")
  tab.type("Time tolerance", "3000")
  expect progress(tab) == "4 of 4 disagreements settled."
}

test "a decision is set aside while one of its taps has another label" {
  set_time_limit(120s)
  tab = fully_settled()
  for (label, expected) in [
    ("Open question", "3 of 3 disagreements settled. 1 decision is set aside"),
    ("Advice", "3 of 4 disagreements settled. 1 decision is set aside"),
    ("Closed question", "4 of 4 disagreements settled."),
  ] {
    tab.click("Code")
    correct(tab, "Ann", ["{label} at 0:20.0"])
    tab.click("Compare")
    expect progress(tab).cut(',').0 == expected
  }
}

test "two tabs settle one session, and a moment that's left open settles only the taps it shows" {
  set_time_limit(120s)
  tab = ann_and_bo()
  other = open_tab(tab.address(), browser: "desk")
  tab.click("Watch 0:20, Open or closed?")
  settle_at(other, "1:00", "Advice")
  other.click("Code")
  correct(other, "Ann", ["Reflection at 0:20.0"])
  other.click("Compare")
  tab.click("Closed question")
  expect progress(other).starts_with("1 of 4 disagreements settled. 1 decision is set aside")
}

test "a decision that was changed or taken back in one copy stands" {
  set_time_limit(120s)
  ann = fully_settled()
  first = save(ann)
  bo = open_tab("/", browser: "laptop")
  expect receive(bo, first) == "Opened “Week 1”. 4 decisions were updated."
  expect sheet(bo, "") == sheet(ann, "")
  settle_at(bo, "0:50", "Advice")
  settle_at(bo, "1:00", "Take back")
  second = save(bo)
  settle_at(ann, "0:20", "Open question")
  expect receive_and_compare(ann, second) == "2 decisions were updated."
  expected: List<Text> = [
    "Settled: Advice",
    "Settled: Don’t count it",
    "Not settled yet",
    "Settled: Open question",
  ]
  expect decisions(ann) == expected
  expect receive_and_compare(ann, first) == nothing_new
    and receive_and_compare(ann, second) == nothing_new
  expect decisions(ann) == expected
}

test "decisions that clash are both shown, until a new one replaces them everywhere" {
  set_time_limit(120s)
  (ann, bo) = (ann_and_bo(), ann_and_bo(browser: "laptop"))
  for (tab, label) in [(ann, "Reflection"), (bo, "Advice")] {
    settle_at(tab, "0:50", label)
    settle_at(tab, "0:20", "Closed question")
  }

  file = save(bo)
  expect receive_and_compare(ann, file) == "1 decision clashes, and needs settling again."
  expect remarks(ann)
    == "0:10 Open question, 0:20 Closed question, 0:40 Closed question, 1:10 Reflection"
  expect progress(ann) == "1 of 4 disagreements settled."
  ann.click("Watch 0:50, Listening or advising?")
  both = "Not settled, since these choices clash: Reflection or Advice"
  expect decisions(ann)[0] == both and ann.texts(css("dialog .decision")) == [both]
  ann.click("Reflection")
  ann.click("Close")
  expect receive_and_compare(ann, file) == nothing_new
    and decisions(ann)[0] == "Settled: Reflection"
  expect receive_and_compare(bo, save(ann)) == "1 decision was updated."
    and decisions(bo) == decisions(ann)
}

test "a file from before decisions were kept opens whole, and removes none" {
  set_time_limit(120s)
  note =
    `{"span":{"from":30000,"to":30000},"text":"Hard to hear.\nSpeak up.","is_talked_over":true}`
  file = second_format_file(notes: note)
  tab = device_with("desk", file)
  expect sheet(tab, ".topic-notes li") == ["0:30 Hard to hear. Speak up."]
  expect progress(tab) == "0 of 4 disagreements settled."
  settle_fully(tab)
  expect receive_and_compare(tab, file) == nothing_new
    and progress(tab) == "4 of 4 disagreements settled."
  expect sheet(tab, ".topic-notes li") == ["0:30 Hard to hear. Speak up."]
}

test "deleting one of two taps that are alike leaves the other with its own decision, on any device" {
  set_time_limit(120s)
  ann = ann_and_bo()
  ann.click("Code")
  code_at(ann, "Ann", [(30, "Reflection")])
  ann.click("Compare")
  ann.click("Watch together")
  for button in ["Next", "Advice", "Next", "Open question", "Close"] { ann.click(button) }
  expect remarks(ann).contains("0:30 Advice, 0:30 Open question")
  bo = device_with("laptop", save(ann))
  ann.click("Code")
  ann.click("Code as Ann")

  // The latest is listed first, so this is the earlier of the two.
  ann.click(css(`tr:has([aria-label$="0:30.0"]) + tr [aria-label="Delete the tap at 0:30.0"]`))
  receive_and_compare(bo, save(ann))
  expect remarks(bo).contains("0:10 Open question, 0:30 Open question, 0:40")
  expect progress(bo).starts_with("1 of 4 disagreements settled. 1 decision is set aside")
  ann.click("Undo")
  receive_and_compare(bo, save(ann))
  expect remarks(bo).contains("0:30 Advice, 0:30 Open question")
}

test "a file brings decisions but not its tolerance, so some may be set aside" {
  set_time_limit(120s)
  (ann, bo) = (ann_and_bo(), ann_and_bo(browser: "laptop"))
  ann.type("Time tolerance", "1500")
  for time in ["0:20", "0:30", "0:50", "0:52", "1:00"] { settle_at(ann, time, "Advice") }
  expect progress(ann) == "5 of 5 disagreements settled."
  expect receive_and_compare(bo, save(ann)) == "5 decisions were updated."
  expect bo.texts(css(".tolerance b")) == ["3.0 s"]
  expect progress(bo)
    == "3 of 4 disagreements settled. "
      + "2 decisions are set aside, since the taps or their matching have changed."
}
