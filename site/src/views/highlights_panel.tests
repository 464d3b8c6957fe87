import test_tabs { css, role, wait }
import ./steps { compare_letters, compare_sample }

with test_tabs

test "the sample's moments are listed with what each observer tapped" {
  tab = compare_sample()
  expect tab.texts(css(".highlights li button"))
    == ["1:27", "1:08", "1:00", "1:58", "2:02", "2:07", "0:19", "0:19"]
  expect tab.texts(css(".highlights li"))[0]
    == "1:27 Listening or advising? It sounds like it’s time to have that talk. Dana Advice Marcus Reflection Not settled yet"
  expect tab.texts(css(".highlights .testimony"))[5..] == [
    "Dana No tap Marcus Reflection",
    "Dana Open question Marcus Closed question",
    "Dana 4 in a row Marcus 4 in a row",
  ]
}

test "a moment plays from twelve seconds before it, and stops just after it" {
  tab = compare_sample()
  tab.click("Watch together")
  expect tab.texts(role(:timer)) == ["1:15"] and tab.is_focused("Pause")
  wait(20s)
  expect tab.texts(role(:timer)) == ["1:30"]
  expect tab.texts(css(".said"))[0] == "It sounds like it’s time to have that talk."
  tab.click("Next")
  expect tab.texts(css("dialog h2")) == ["1:08 · A question or a statement?"]
  expect tab.texts(role(:timer)) == ["0:56"] and tab.is_visible("Pause")
}

test "a note stays with its own moment, and watching resumes at what hasn't been talked over" {
  tab = compare_sample()
  tab.click("Watch together")
  expect tab.is_disabled("Previous")
  tab.type("Note", "This was advice.")
  tab.click("Talked over")
  tab.click("Next")
  expect tab.value("Note") == "" and not tab.is_checked("Talked over")
  tab.press("escape")
  tab.reload()
  expect tab.texts(css(".talked-over .written")) == ["This was advice."]
  expect tab.is_visible("8 moments, the most telling first. 1 talked over.")
  tab.click("Watch together")
  expect tab.is_visible("2 of 8")
}

test "a note is still shown when its moment is no longer listed" {
  tab = compare_sample()
  tab.click("Watch 2:02, Only one of you tapped")
  tab.type("Note", "Marcus was late.")
  tab.click("Close")
  tab.type("Time tolerance", "4000")
  expect tab.texts(css(".highlights li")).last() == "2:02 A moment with a note Marcus was late."
}

test "a long list is cut short until it's asked for, and an empty one says so" {
  tab = compare_letters("RRRRRRRRR", "AAAAAAAAA")
  expect tab.count(css(".highlights li")) == 8
  tab.click("Show all 9")
  expect tab.count(css(".highlights li")) == 9
  expect compare_letters("OR", "OR").has_text(css(".highlights"), "There are no disagreements")
}

test "a run that only one observer heard says so, and Previous goes back a moment" {
  tab = compare_letters("OOO", "OOR")
  tab.click("Watch 0:05, A run of questions")
  expect tab.texts(css("dialog .testimony")) == ["Ann 3 in a row Bo No run"]
  expect tab.is_disabled("Next")
  tab.click("Previous")
  expect tab.texts(css("dialog .testimony")) == ["Ann Open question Bo Reflection"]
}
