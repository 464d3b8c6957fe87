import test_tabs { css }
import ./steps { compare_letters, compare_sample }

with test_tabs

test "unmatched taps are listed apart from the pairs" {
  tab = compare_sample()
  expect tab.texts(css(".ledger tbody tr")) == [
    "Unmatched 1:00.8 Reflection No tap Watch",
    "Unmatched 1:58.5 Advice No tap Watch",
    "Unmatched No tap 2:02.4 Advice Watch",
    "Unmatched No tap 2:07.8 Reflection Watch",
  ]
  expect tab.is_visible("Unmatched taps (4)")
  tab.click("Matched pairs (17)")
  pairs = tab.texts(css(".ledger tbody tr"))
  expect pairs.size == 17
    and pairs[1..3] == [
      "Same label, 1.4 s apart 0:12.0 Reflection 0:13.4 Reflection Watch",
      "Different labels, 1.7 s apart 0:19.5 Open question 0:21.2 Closed question Watch",
    ]
}

test "a list that's longer than a page can be read to its end" {
  tab = compare_sample()
  tab.type("Time tolerance", "500")
  expect tab.is_visible("Unmatched taps (38)")
  first_page = tab.count(css(".ledger tbody tr"))
  tab.click("Next page")
  expect first_page + tab.count(css(".ledger tbody tr")) == 38
  tab.type("Time tolerance", "3000")
  expect tab.count(css(".ledger tbody tr")) == 4
}

test "any row can be watched, from the table or from the ladder" {
  tab = compare_sample()
  tab.click("Watch 1:00.8")
  expect tab.texts(css("dialog h2")) == ["1:00 · Only one of you tapped"]
  tab.click("Close")
  tab.click(css(`.rung:has([cx="2.116%"])`))
  expect tab.texts(css("dialog h2")) == ["0:03 · You agreed"] and tab.is_visible("1 of 21")
}

test "it says so when no tap is unmatched" {
  expect compare_letters("O", "C").is_visible("No tap is unmatched.")
}
