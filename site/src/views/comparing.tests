import test_tabs { css, open_tab }

with test_tabs

test "going back with a moment open doesn't give one observer the other's label" {
  tab = open_tab("/?session=sample&view=compare&first=2&second=1")
  tab.click("Compare")
  tab.click("Watch together")
  tab.back()
  expect tab.texts(css(".names b")) == ["Marcus", "Dana"]
  expect tab.texts(css("dialog .testimony")) == ["Dana Advice Marcus Reflection"]
}

type Upset = swap | other_observer | removal

test "whatever happens behind an open moment, it says who tapped what" {
  set_time_limit(120s)
  upset = each(Upset.swap, Upset.other_observer, Upset.removal)
  before = if upset == :swap { "first=2&second=1" } else { "first=3&second=2" }
  tab = open_tab("/?session=sample&view=compare&{before}")
  tab.click("Compare")
  tab.click(each("Watch together", "Watch 1:00.8"))
  shown = tab.texts(css("dialog .testimony"))
  expect shown[0].starts_with("Dana ") and shown[0].contains(" Marcus ")
  if upset == :removal {
    other = open_tab("/?session=sample")
    other.click("Remove Dana")
    other.click("Remove")
  } else {
    tab.back()
  }

  expect tab.texts(css(".names b")) != ["Dana", "Marcus"]
  expect tab.texts(css("dialog .testimony")) == shown
}
