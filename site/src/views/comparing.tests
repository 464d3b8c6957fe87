import test_tabs { css, open_tab }

with test_tabs

test "going back with a moment open doesn't give one observer the other's label" {
  tab = open_tab("/?session=sample&view=compare&first=2&second=1")
  tab.click("Compare")
  tab.click("Watch together")
  tab.back()
  expect tab.texts(css(".names b")) == ["Marcus", "Dana"]
  expect tab.texts(css("dialog .testimony")) == ["Dana Advice Marcus Reflection"]
}
