import test_tabs { BrowserTab, css, open_tab }

with test_tabs

fn letters(tab: BrowserTab, selector: Str) -> Text { tab.texts(css(selector)).join("") }

test "the ladder draws each observer's taps in their own lane" {
  tab = open_tab("/")
  expect tab.texts(css(".ladder .names b")) == ["Dana", "Marcus"]
  expect letters(tab, `.letter[y="36"]`) == "OROCCCARRRRAOORAOCR"
  expect letters(tab, `.letter[y="116"]`) == "ORCCCCARCRROORAROCR"
  expect letters(tab, `[data-verdict="different_labels"] .letter`) == "OCRCAR"
  expect letters(tab, `[data-verdict="only_first"] .letter`) == "RA"
  expect letters(tab, `[data-verdict="only_second"] .letter`) == "AR"
}

// The sample lasts 151.2 s. The first taps are at 3.2 s and 4.3 s, and Dana's run is from 19.5 s to
// 39.2 s.
test "rungs, runs and times are drawn at their places in the recording" {
  tab = open_tab("/")
  expect tab.count(css(`.link[x1="2.116%"][y1="36"][x2="2.844%"][y2="116"]`)) == 1
  expect tab.count(css(`.run[x1="12.897%"][x2="25.926%"][y1="36"]`)) == 1
  expect tab.count(css(`.run[x1="14.021%"][x2="26.720%"][y1="116"]`)) == 1
  expect tab.count(css(".run")) == 2
  expect tab.texts(css(`.time[x="39.683%"]`)) == ["1:00"]
}
