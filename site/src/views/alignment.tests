import test_tabs { BrowserTab, css, open_tab, role }
import ./steps { compare_sample, new_session }

with test_tabs

fn counts(tab: BrowserTab) -> Text { tab.texts(css(".counts dd")).join(" ") }

test "the sample's taps are all accounted for, and its lag is given" {
  tab = compare_sample()
  expect counts(tab) == "14 3 2 2"
  expect tab.has_text(css(".lag"), "Marcus typically tapped 1.2 s after Dana.")
}

// Marcus's tap for the caregivers' group is 3.9 s after Dana's. Only two others are within 1 s.
test "the tolerance decides what matches, and is remembered" {
  tab = compare_sample()
  tab.type("Time tolerance", "4000")
  expect counts(tab) == "15 3 1 1"
  tab.type("Time tolerance", "1000")
  tab.reload()
  expect counts(tab) == "2 0 17 17" and tab.is_visible("Match taps within 1.0 s")
}

test "choosing the observer on the other side swaps the two" {
  tab = compare_sample()
  tab.type("First observer", "Marcus")
  expect tab.texts(css(".names b")) == ["Marcus", "Dana"]
  expect tab.has_text(css(".lag"), "Marcus typically tapped 1.2 s after Dana.")
}

test "a tap with two equally near partners is counted the same way after a swap" {
  tab = new_session("Week 1")
  for (name, taps) in [("Ann", [("6", "c"), ("6", "o")]), ("Bo", [("1", "c"), ("7", "o")])] {
    tab.click("Code as {name}")
    for (second, key) in taps {
      tab.type("Position", second)
      tab.press(key)
    }

    tab.click("Code")
  }

  tab.click("Compare")
  expect counts(tab) == "0 1 1 1"
  tab.type("First observer", "Bo")
  expect tab.texts(css(".names b")) == ["Bo", "Ann"] and counts(tab) == "0 1 1 1"
}

test "someone who has coded the sample is compared with Dana" {
  tab = open_tab("/")
  tab.click("Try coding the sample")
  for key in ["right", "o", "right", "a"] { tab.press(key) }
  tab.click("Compare")
  expect tab.texts(css(".counts div"))
    == ["Same label 1", "Different labels 1", "Only Guest tapped 0", "Only Dana tapped 17"]
}

test "it says who hasn't coded yet, or that there's nobody to compare with" {
  tab = new_session("Week 1")
  tab.click("Compare")
  expect counts(tab) == "0 0 0 0" and tab.count(css(".alert")) == 2
  tab.click("Code")
  tab.click("Remove Bo")
  tab.click("Remove")
  tab.click("Compare")
  expect tab.is_visible(role(:heading, "It takes two observers to compare"))
}

test "a long recording is shown whole until it's zoomed" {
  tab = new_session("Week 1")
  tab.click("Code as Ann")
  tab.type("Position", "590")
  tab.press("r")
  tab.click("Compare")
  expect tab.texts(css(".time")) == ["0:00", "2:00", "4:00", "6:00", "8:00"]
  expect not tab.overflows_horizontally(css(".scroller"))
  tab.click("Zoom in")
  expect tab.overflows_horizontally(css(".scroller")) and tab.texts(css(".letter")) == ["R"]
}

test "either side can be changed to another observer" {
  tab = compare_sample()
  tab.type("Second observer", "Guest")
  expect tab.texts(css(".names b")) == ["Dana", "Guest"] and counts(tab) == "0 0 19 0"
  tab.type("First observer", "Marcus")
  expect tab.texts(css(".names b")) == ["Marcus", "Guest"]
}
