import ./comparison { compare }
import ./helpers { session_of, settle_row }
import ./highlights { Span }
import ./pasts { with_pasts }

fn text_of(session: Session) -> Text {
  feedback_sheet(session, compare(session.observers[0], session.observers[1], 3000)).plain_text()
}

test "a sheet reads as plain text" {
  var session = with_pasts(session_of([("Ann", "OCRCRRAO"), ("Bo", "OO.CRR.O")]))
  settle_row(edit session, 1, :label(:closed))
  settle_row(edit session, 2, :not_counted)
  session.notes = [
    Note { span: Span { from: 61_000, to: 61_000 }, text: "Warm.\n\n  Well timed." },
    Note { span: Span { from: 10_000, to: 10_000 }, text: " \u{a0}\n", is_talked_over: true },
    Note { span: Span { from: 9000, to: 70_000 }, text: "Slow down." },
  ]
  expect text_of(session).lines() == [
    "This is a draft. Your observers have 1 disagreement left to settle, so it may change.",
    "",
    "Feedback on “Week 1”",
    "Observed by Ann and Bo",
    "",
    "What your observers heard",
    "An open question invites the client to say more, and a closed one asks for a yes, a no or a fact. A reflection restates what they said, and advice suggests what they should do.",
    "- 2 open questions",
    "- 2 closed questions",
    "- 2 reflections",
    "- 0 pieces of advice",
    "",
    "Listening and advising",
    "You offered 2 reflections to 0 pieces of advice.",
    "You made 0.5 reflections for each question.",
    "",
    "Runs of questions",
    "A run is 3 or more questions in a row, which can feel like an interrogation.",
    "- 3 questions in a row, from 0:10 to 0:40",
    "",
    "Notes for you",
    "- 0:09 Slow down.",
    "- 1:01 Warm.",
    "",
    "  Well timed.",
    "",
    "Your remarks, in order",
    "Your observers agreed on 6 remarks.",
    "- 0:10 Open question",
    "- 0:20 Closed question",
    "- 0:40 Closed question",
    "- 0:50 Reflection",
    "- 1:00 Reflection",
    "- 1:20 Open question",
    "",
    "What wasn’t counted",
    "Disagreements that your observers decided not to count: 1.",
    "1 disagreement is still unsettled, and left out for now: 1:10.",
  ]
}

test "a note of only a zero-width space has no words, and isn't on the sheet" {
  var session = session_of([("Ann", "O"), ("Bo", "O")])
  session.notes = [Note { span: Span { from: 10_000, to: 10_000 }, text: "\u{200b}" }]
  expect text_of(session).lines().has("There are no notes.")
}

test "a sheet with nothing in it says so, and is no draft" {
  var session = with_pasts(session_of([("Ann", "O"), ("Bo", "C")]))
  settle_row(edit session, 0, :not_counted)
  lines = text_of(session).lines()
  expect lines[0] == "Feedback on “Week 1”"
  for sentence in [
    "No questions were counted.",
    "There was no run of 3 or more questions in a row.",
    "There are no notes.",
    "Your observers agreed on 0 remarks.",
    "Nothing is left to settle.",
  ] {
    expect lines.has(sentence)
  }
}
