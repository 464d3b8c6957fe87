import ./helpers { session_of }
import ./highlights { Span }
import ./merging { merge }
import ./notes { Note, note_on, set_note }

// Two notes that have no pasts come to the same text, however often the file is opened.
fn joined_text(our_text: Str, their_text: Str) -> Text {
  text = joined(our_text, their_text)
  span = Span { from: 5, to: 6 }
  var ours = session_of([]), theirs = session_of([])
  set_note(edit ours, Note { span, text: our_text })
  set_note(edit theirs, Note { span, text: their_text })
  for _ in 0..2 {
    merge(edit ours, theirs)
    expect note_on(ours, span).text == text
  }

  text
}

test "a note isn't swallowed by another that happens to have its letters" {
  expect joined_text("helpful", "unhelpful") == "helpful\nunhelpful"
  expect joined_text("not advice", "advice") == "not advice\nadvice"
  expect joined_text("No", "Nothing to add") == "No\nNothing to add"
}

test "a note that was carried on in one copy isn't repeated" {
  expect joined_text("Advice.", "Advice. Too soon.") == "Advice. Too soon."
  expect joined_text("Ask more.\nAdvice.\nToo soon.", "Advice.") == "Ask more.\nAdvice.\nToo soon."
  expect joined_text("", "Advice.") == "Advice." and joined_text("Advice.", "") == "Advice."
}

table Line  | text: Str {
  short     | "Ask"
  longer    | "Ask less"
  longest   | "Ask less often"
  branch    | "Ask more"
  lookalike | "Asking"
  other     | "Très bien"
}

test "two notes give the lines of both, apart from those that only the other carries on" (
  ours: [Line],
  theirs: [Line],
) {
  (here, there) = (ours.map(line => line.text), theirs.map(line => line.text))
  text = joined_text(here.join("\n"), there.join("\n"))
  for line in Line.all.map(it => it.text) {
    is_left_out = [here, there].any(lines => {
      not lines.has(line) and lines.any(it => it.starts_with("{line} "))
    })

    most = max(here.count(it => it == line), there.count(it => it == line))
    expect text.lines().count(it => it == line) == if is_left_out { 0 } else { most }
  }
}
