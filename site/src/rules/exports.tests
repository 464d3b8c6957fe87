import ./comparison { compare }
import ./helpers { record, session_of, settle_row, shift }
import ./history { Change }
import ./notes { rewritten, set_note }
import ./pasts { with_pasts }
import ./sample

fn noted_sample() -> Session {
  var session = with_pasts(sample.session())
  set_note(edit session, Note { span: Span { from: 7, to: 8 }, text: "“Quoted”,\nand \"more\"" })
  settle_row(edit session, 2, :not_counted)
  shift(edit session, 1, -1500)
  session
}

expect read_session(write_session(noted_sample())) == noted_sample()

// One session, as the page has written it in each format. These files must never be edited.
const first_file: Str = embed "formats/1.json"
const second_file: Str = embed "formats/2.json"
const third_file: Str = embed "formats/3.json"
const fourth_file: Str = embed "formats/4.json"
const fifth_file: Str = embed "formats/5.json"

// That session, with as much as the format of this number holds.
fn example(format: Int) -> Session {
  var session = session_of([("Ann", "O"), ("Bo", "C")])
  session.recording = Recording { name: "a.mp4", length: 20_000 }
  set_note(edit session, Note { span: Span { from: 7, to: 8 }, text: "Hm.", is_talked_over: true })
  if format >= 2 {
    (session.observers[0].past, session.observers[1].past) = (Past(Change("a")), Past(Change("c")))
    session.set_record(1, record("O"), Change("b"))
  }

  if format >= 3 {
    session.observers[0].gaps = [Gap { at: 5, place: 0 }]
    settle_row(edit session, 0, :label(:advice))
    settle_row(edit session, 0, :taken_back)
  }

  if format >= 4 {
    session.observers[0].moves = [Move { sitting: "a", by: -4000 }]
  }

  if format >= 5 {
    session.recording = Recording { name: "a.mp4", length: 20_000, size: 900 }
    session.notes[0].past = History(Change("a"))
  }

  session
}

// The page writes no spaces or line breaks between a file's strings.
fn on_one_line(file: Str) -> Text {
  parts = file.split('"').list()
  squeezed = List.filled_by(parts.size, i => {
    if i % 2 == 0 { parts[i].words().list().join("") } else { Text(parts[i]) }
  })

  squeezed.join(`"`)
}

test "a file's layout stays as it is" {
  expect write_session(example(5)) == on_one_line(fifth_file)
}

test "a file in each format still opens, and is refused under any other format's name" {
  for i, file in [first_file, second_file, third_file, fourth_file, fifth_file] {
    format = i + 1
    expect read_session(on_one_line(file)) == example(format)
    for other in 0..=6 {
      is_refused = read_session(file.replace("coder/{format}", "coder/{other}")) is none
      expect is_refused == (other != format)
    }
  }
}

test "a file with anything wrong in it isn't read" {
  good = write_session(noted_sample())
  for (part, damaged) in [
    ("coder/5", "coder/6"),
    ("coder/5", "coder/4"),
    ("coder/5", "coder/3"),
    ("coder/5", "coder/2"),
    ("coder/5", "coder/1"),
    (`"by":-1500`, `"by":-9000000000000000000`),
    (`"at":3200`, `"at":-1`),
    (`"at":3200`, `"at":99000`),
    (`"code":"advice"`, `"code":"praise"`),
    (`"tolerance":3000`, `"tolerance":99000`),
    (`"from":7`, `"from":99000`),
    (`"name":"Dana"`, `"name":" "`),
    (`"id":"sample"`, `"id":""`),
    (`"observers"`, `"observerz"`),
    (`"notes"`, `"nodes"`),
    (`"decisions"`, `"derisions"`),
    (`"not_counted"`, `"praised"`),
    (`"first_place":0`, `"first_place":-1`),
    (`"closed"}]},"first_place"`, `"open"}]},"first_place"`),
  ] {
    expect read_session(good.replace(part, damaged)) is none
  }
}

test "a file isn't opened with a damaged note left blank" {
  good = write_session(noted_sample())
  expect read_session(good.replace(`"text"`, `"txet"`)) is none
  expect read_session(good.replace(`"text":`, `"text":null,"was":`)) is none
}

// This has no recording, since a good file may lack one. It's measured again when it's next opened.
test "whichever field's name is damaged, the file is never read as a different session" {
  var session = with_pasts(session_of([("Ann", "O"), ("Bo", "C")]))
  session.tolerance = 1500
  session.observers[0].gaps = [Gap { at: 10_000, place: 0 }]
  settle_row(edit session, 0, :label(:open))
  settle_row(edit session, 0, :not_counted)
  shift(edit session, 1, 500)
  set_note(edit session, Note {
    span: Span { from: 7, to: 8 },
    text: "Advice.",
    is_talked_over: true,
  })

  set_note(edit session, rewritten(session.notes[0], "Too soon.", Change("a")))
  good = write_session(session)
  var misread = List<Text>()
  for end in 1..good.size {
    if not good[end..].starts_with(`":`) { continue }
    if read_session("{good[..end]}x{good[end..]}") is some(found) and found != session {
      misread.push(good[..end].cut_last('"').1 else "")
    }
  }

  expect misread == []
}

test "the spreadsheet has unmatched taps too, and a name can't be a formula" {
  observers = session_of([("=Ann", "OR."), ("Bo, Jr", "C.A")]).observers
  expect write_csv(compare(observers[0], observers[1], 3000)).split_text("\r\n").list() == [
    "\u{feff}" + `"'=Ann seconds","'=Ann label","Bo, Jr seconds","Bo, Jr label","Result"`,
    "10.000,Open question,10.000,Closed question,Different labels",
    "20.000,Reflection,,,Unmatched",
    ",,30.000,Advice,Unmatched",
    "",
  ]
}
