// Notes travel between Ann's device and Bo's. Each helper starts and ends on Compare.
import test_tabs { BrowserTab, css }
import ../rules/helpers { nothing_new }
import ./steps {
  ann_and_bo, code_at, correct, device_with, download, progress, receive_and_compare, save,
  second_format_file, settle_at,
}

with test_tabs

fn watch(tab: BrowserTab) {
  tab.click(css(".highlights li:has(.decision) button", text: "0:50"))
}

fn toggle_talked_over(tab: BrowserTab) {
  watch(tab)
  tab.click("Talked over")
  tab.click("Close")
}

fn write(tab: BrowserTab, text: Str) {
  watch(tab)
  tab.type("Note", text)
  tab.click("Close")
}

// The lines of the note on the sheet, which its text download has to have too.
fn noted(tab: BrowserTab) -> List<Text> {
  tab.click("Feedback")
  text = download(tab, "Download as text")
  section = (text.cut_text("Notes for you\n").1 else "").cut_text("\n\nYour remarks").0
  shown = tab.texts(css(".topic-notes p, .topic-notes li")).join(" ")
  expect shown.words().list() == section.replace("- 0:50", "0:50").words().list()
  tab.click("Compare")
  section.replace("- 0:50 ", "").lines().map(line => Text(line))
}

const hers = "You stayed with her feeling."
const his = "It came close to advice."

test "two notes on one moment have each line once, however often files are swapped" {
  set_time_limit(120s)
  (ann, bo) = (ann_and_bo(), ann_and_bo("laptop"))
  write(ann, hers)
  write(bo, his)
  for _ in 0..each(1, 4) {
    (from_ann, from_bo) = (save(ann), save(bo))
    receive_and_compare(ann, from_bo)
    receive_and_compare(bo, from_ann)
    expect noted(ann) == [hers, his] and noted(bo) == [his, hers]
  }

  write(ann, hers)
  receive_and_compare(bo, save(ann))
  expect noted(bo) == [hers]
}

fn earlier_file(text: Str) -> Text {
  note = `{"span":{"from":50000,"to":52000},"text":"TEXT","is_talked_over":false}`
  second_format_file(notes: note.replace("TEXT", text.replace("\n", `\n`)))
}

test "the files that an earlier page swapped leave each line once too" {
  set_time_limit(120s)
  ann = device_with("desk", earlier_file(hers))
  ann.click("Compare")
  for text in [his, "{his}\n{hers}", "{hers}\n{his}", his] {
    receive_and_compare(ann, earlier_file(text))
    expect noted(ann) == [hers, his]
  }
}

test "a line that was carried on takes the place of the shorter one" {
  set_time_limit(120s)
  (ann, bo) = (ann_and_bo(), ann_and_bo("laptop"))
  write(ann, "Good reflection.\nSlow down.")
  receive_and_compare(bo, save(ann))
  write(bo, "Good reflection. She opened up.\nSlow down.")
  var expected: List<Text> = ["Good reflection. She opened up.", "Slow down."]
  if each(false, true) {
    write(ann, "Good reflection.\nSlow down.\nAsk less.")
    expected.push("Ask less.")
  }

  receive_and_compare(ann, save(bo))
  expect noted(ann) == expected
}

const no_notes = "There are no notes."

test "a deleted note stays deleted, and goes from the other device too" {
  set_time_limit(120s)
  (ann, bo) = (ann_and_bo(), ann_and_bo("laptop"))
  write(ann, "This was careless.")
  first = save(ann)
  receive_and_compare(bo, first)
  settle_at(bo, "0:20", "Closed question")
  toggle_talked_over(bo)
  second = save(bo)

  write(ann, "")
  ann.reload()
  expect receive_and_compare(ann, second) == "1 decision was updated." and noted(ann) == [no_notes]
  expect progress(ann) == "1 of 4 disagreements settled."
  expect ann.texts(css(".talked-over button")) == ["0:50"]

  third = save(ann)
  expect second.contains("careless") and not third.contains("careless")
  expect receive_and_compare(bo, third) == "1 note was updated."
  for tab in [ann, bo] {
    expect receive_and_compare(tab, first) == nothing_new
      and receive_and_compare(tab, second) == nothing_new
    expect noted(tab) == [no_notes]
  }
}

test "a mended note has just its new wording, but a deleted one gives way to a change" {
  set_time_limit(120s)
  (ann, bo) = (ann_and_bo(), ann_and_bo("laptop"))
  write(ann, "Good refelction.")
  receive_and_compare(bo, save(ann))
  write(ann, "Good reflection.")
  expect receive_and_compare(ann, save(bo)) == nothing_new and noted(ann) == ["Good reflection."]
  write(ann, "")
  write(bo, "Good refelction.\nSlow down.")
  receive_and_compare(ann, save(bo))
  expect noted(ann) == ["Good refelction.", "Slow down."]

  // Her note is now his, so it follows his next change, though he has had no file from her.
  write(bo, "Slow down.")
  receive_and_compare(ann, save(bo))
  expect noted(ann) == ["Slow down."]
}

test "changes travel to a note that both devices had from an earlier page" {
  set_time_limit(120s)
  (ann, bo) = (device_with("desk", earlier_file(hers)), device_with("laptop", earlier_file(hers)))
  for tab in [ann, bo] { tab.click("Compare") }
  write(ann, his)
  receive_and_compare(ann, save(bo))
  receive_and_compare(bo, save(ann))
  expect noted(ann) == [his] and noted(bo) == [his]
  receive_and_compare(ann, earlier_file("Slow down."))
  expect noted(ann) == [his, "Slow down."]
}

test "a file that marks a moment as talked over brings the mark back after it's taken off" {
  set_time_limit(120s)
  (ann, bo) = (ann_and_bo(), ann_and_bo("laptop"))
  toggle_talked_over(bo)
  file = save(bo)
  for _ in 0..2 {
    expect ann.texts(css(".talked-over button")) == []
    expect receive_and_compare(ann, file) == "Merged the file, which had no new taps."
    expect ann.texts(css(".talked-over button")) == ["0:50"]
    toggle_talked_over(ann)
  }
}

test "a line that's mended after it was joined with another's is there in both wordings" {
  set_time_limit(120s)
  (ann, bo) = (ann_and_bo(), ann_and_bo("laptop"))
  write(ann, "Good.")
  write(bo, "Warm.")
  receive_and_compare(ann, save(bo))
  write(bo, "Very warm.")
  expect receive_and_compare(ann, save(bo)) == "1 note was updated."
  expect noted(ann) == ["Good.", "Warm.", "Very warm."]
}

test "one message tells of a file's taps, names, decisions and notes, and the title here stays" {
  set_time_limit(120s)
  (ann, bo) = (ann_and_bo(), ann_and_bo("laptop"))
  settle_at(ann, "0:50", "Reflection")
  settle_at(bo, "0:50", "Advice")
  settle_at(bo, "0:20", "Closed question")
  write(bo, his)
  bo.click("Code")
  code_at(bo, "Bo", [(80, "Reflection")])
  correct(bo, "Ann", ["Closed question at 0:10.0"])
  for button in ["Session menu", "Rename…"] { bo.click(button) }
  bo.type("Title", "Week one")
  bo.type("Observer 2", "Bo Lind")
  bo.click("Save")
  expect receive_and_compare(ann, save(bo))
    == "Added 1 tap for Bo Lind. Updated Ann’s taps. Bo is now called Bo Lind. "
      + "1 decision was updated. 1 decision clashes, and needs settling again. 1 note was updated."
  expect ann.texts(css("h1")) == ["Week 1"]
}
