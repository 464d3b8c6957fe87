// The words of the trainee's feedback sheet. The page and the text file both show just these.
import ./agreed { AgreedRecord, agreed_record, review }
import ./comparison { Comparison }
import ./habits { balance, count_of, shortest_run }
import ./notes { Note }
import ./session { Session }
import ./taps { Code, Tap }
import ./wording { clock }

// `lead` is a time or a count.
pub data Line { lead: Text, text: Text }

pub type Topic = counts | balance | runs | notes | remarks | left_out

pub data Part {
  key topic: Topic,
  heading: Text,
  sentences: List<Text> = [],
  lines: List<Line> = [],
}

pub data Sheet { draft: Text?, title: Text, byline: Text, parts: List<Part> }

pub fn feedback_sheet(session: Session, comparison: Comparison) -> Sheet {
  claim (result.draft is not none)
    == any item in review(comparison, session.decisions).items { item.outcome() == :unsettled }

  // The part for notes has each one whole, with its time.
  claim result.parts.size == 6
    and result.parts[3].lines == notes_with_words(session.notes)
      .map(note => Line { lead: clock(note.span.from), text: note.text })

  record = agreed_record(review(comparison, session.decisions).items)
  waiting = record.unsettled.size.with_noun("disagreement", "disagreements")
  Sheet {
    draft: if not record.unsettled.is_empty() {
      "This is a draft. Your observers have {waiting} left to settle, so it may change."
    } else {
      none
    },
    title: "Feedback on “{session.title}”",
    byline: "Observed by {comparison.first.name} and {comparison.second.name}",
    parts: [
      counts_part(record.remarks),
      balance_part(record.remarks),
      runs_part(record),
      notes_part(session.notes),
      remarks_part(record.remarks),
      left_out_part(record),
    ],
  }
}

table nouns(code: Code) -> (Str, Str) {
  :open       => ("open question", "open questions")
  :closed     => ("closed question", "closed questions")
  :reflection => ("reflection", "reflections")
  :advice     => ("piece of advice", "pieces of advice")
}

fn counts_part(remarks: [Tap]) -> Part {
  lines = Code.all.map(code => {
    (count, (one, many)) = (count_of(remarks, code), nouns(code))
    Line { lead: "{count}", text: if count == 1 { one } else { many } }
  })

  meanings =
    "An open question invites the client to say more, and a closed one asks for a yes, a no "
      + "or a fact. A reflection restates what they said, and advice suggests what they should do."
  Part { topic: :counts, heading: "What your observers heard", sentences: [meanings], lines }
}

fn balance_part(remarks: [Tap]) -> Part {
  weighed = balance(remarks)
  listening = weighed.listening.with_noun("reflection", "reflections")
  advising = weighed.advising.with_noun("piece of advice", "pieces of advice")
  for_each_question = if weighed.questions == 0 {
    "No questions were counted."
  } else {
    "You made {weighed.reflections_per_question().to_fixed(1)} reflections for each question."
  }

  Part {
    topic: :balance,
    heading: "Listening and advising",
    sentences: ["You offered {listening} to {advising}.", for_each_question],
  }
}

fn runs_part(record: AgreedRecord) -> Part {
  sentence = if record.runs.is_empty() {
    "There was no run of {shortest_run} or more questions in a row."
  } else {
    "A run is {shortest_run} or more questions in a row, which can feel like an interrogation."
  }

  lines = record.runs.map(run => Line {
    lead: "{run.questions}",
    text: "questions in a row, from {clock(run.span.from)} to {clock(run.span.to)}",
  })

  Part { topic: :runs, heading: "Runs of questions", sentences: [sentence], lines }
}

fn notes_with_words(notes: [Note]) -> List<Note> {
  claim is_permutation(result, notes.filter(note => not note.text.is_blank()))
  claim every i in 1..result.size { result[i - 1].span.from <= result[i].span.from }

  notes.filter(note => not note.text.is_blank()).sorted_by(note => note.span.from)
}

fn notes_part(notes: [Note]) -> Part {
  lines = notes_with_words(notes).map(note => Line { lead: clock(note.span.from), text: note.text })
  sentences: List<Text> = if lines.is_empty() { ["There are no notes."] } else { [] }
  Part { topic: :notes, heading: "Notes for you", sentences, lines }
}

fn remarks_part(remarks: [Tap]) -> Part {
  Part {
    topic: :remarks,
    heading: "Your remarks, in order",
    sentences: ["Your observers agreed on {remarks.size.with_noun("remark", "remarks")}."],
    lines: remarks.map(remark => Line { lead: clock(remark.at), text: remark.code.label }),
  }
}

fn left_out_part(record: AgreedRecord) -> Part {
  not_counted = "Disagreements that your observers decided not to count: {record.not_counted}."
  times = record.unsettled.map(at => clock(at)).join(", ")
  unsettled = if record.unsettled.is_empty() {
    "Nothing is left to settle."
  } else {
    "{record.unsettled.size.with_noun("disagreement is", "disagreements are")} still unsettled, and left out for now: {times}."
  }

  Part { topic: :left_out, heading: "What wasn’t counted", sentences: [not_counted, unsettled] }
}

// The sheet as plain text, for an email.
pub fn Sheet.plain_text(self) -> Text {
  var text = if @draft is some(draft) { "{draft}\n\n" } else { "" }
  text.add("{@title}\n{@byline}\n")
  for part in @parts {
    text.add("\n{part.heading}\n")
    for sentence in part.sentences { text.add("{sentence}\n") }
    for line in part.lines { text.add("- {line.lead} {line.text}\n") }
  }

  text
}
