import test_tabs { BrowserTab, css, open_tab }
import ./steps { ann_and_bo, correct, fully_settled, progress, settle_at }

with test_tabs

fn decisions(tab: BrowserTab) -> List<Text> { tab.texts(css(".highlights .decision")) }

// Everything on Compare that's worked out from the taps, and the CSV.
fn figures(tab: BrowserTab) -> List<Text> {
  tab.click("Download as CSV")
  tab.texts(css(".counts dd, .kappa, .matrix, .weighing, .runs, .ledger"))
    + [tab.downloads().last()?.text() else panic("nothing was saved")]
}

test "decisions are shown and saved, and change none of the figures" {
  set_time_limit(120s)
  tab = ann_and_bo()
  before = figures(tab)
  expect before[..4] == ["3", "2", "1", "1"] and tab.texts(css(".kappa b")) == ["κ 0.47"]
  expect progress(tab) == "0 of 4 disagreements settled."
  settle_at(tab, "0:20", "Closed question")
  settle_at(tab, "0:30", "Don’t count it")
  settle_at(tab, "0:50", "Advice")
  settle_at(tab, "0:50", "Reflection")
  settle_at(tab, "1:00", "Advice")
  settle_at(tab, "1:00", "Take back")
  tab.reload()
  expect progress(tab) == "3 of 4 disagreements settled." and figures(tab) == before

  // These are at 0:50, 0:30, 1:00 and 0:20.
  expect decisions(tab) == [
    "Settled: Reflection",
    "Settled: Don’t count it",
    "Not settled yet",
    "Settled: Closed question",
  ]
}

test "a moment is settled from the list of every tap too, apart from its note" {
  tab = ann_and_bo()
  tab.click("Watch 0:30.0")
  tab.click("Talked over")
  expect tab.is_disabled("Take back") and tab.texts(css("dialog .decision")) == ["Not settled yet"]
  tab.type("Note", "Too quiet to hear.")
  tab.click("Don’t count it")
  expect tab.texts(css(`.ways [aria-pressed="true"]`)) == ["Don’t count it"]
  tab.click("Take back")
  expect tab.value("Note") == "Too quiet to hear." and tab.is_checked("Talked over")
  tab.click("Previous")
  tab.click("Advice")
  expect tab.texts(css("dialog .decision")) == ["Settled: Advice"]
    and not tab.is_checked("Talked over")
  expect decisions(tab)[3] == "Settled: Advice"
}

test "a pair that agrees can't be settled, and nor can a run" {
  tab = ann_and_bo()
  tab.click("Watch 0:30.0")
  expect tab.count(css(".settling")) == 1
  tab.click("Next")
  expect tab.texts(css("dialog h2")) == ["0:40 · You agreed"] and tab.count(css(".settling")) == 0
  tab.click("Close")
  tab.click("Watch 0:11, A run of questions")
  expect tab.count(css(".settling")) == 0
}

test "a decision is set aside while another tolerance parts its pair" {
  set_time_limit(120s)
  tab = fully_settled()
  tab.type("Time tolerance", "1500")
  expect progress(tab).starts_with("3 of 5 disagreements settled. 1 decision is set aside")
  tab.type("Time tolerance", "3000")
  expect progress(tab) == "4 of 4 disagreements settled."
}

test "a decision is set aside while one of its taps has another label" {
  set_time_limit(120s)
  tab = fully_settled()
  for (label, expected) in [
    ("Open question", "3 of 3 disagreements settled. 1 decision is set aside"),
    ("Advice", "3 of 4 disagreements settled. 1 decision is set aside"),
    ("Closed question", "4 of 4 disagreements settled."),
  ] {
    tab.click("Code")
    correct(tab, "Ann", ["{label} at 0:20.0"])
    tab.click("Compare")
    expect progress(tab).cut(',').0 == expected
  }
}

test "two tabs settle one session, and a moment that's left open settles only the taps it shows" {
  set_time_limit(120s)
  tab = ann_and_bo()
  other = open_tab(tab.address(), browser: "desk")
  tab.click("Watch 0:20, Open or closed?")
  settle_at(other, "1:00", "Advice")
  other.click("Code")
  correct(other, "Ann", ["Reflection at 0:20.0"])
  other.click("Compare")
  tab.click("Closed question")
  expect progress(other).starts_with("1 of 4 disagreements settled. 1 decision is set aside")
}
