import ./comparison { compare }
import ./helpers { record, session_of, settle_row, shift }
import ./history { Change }
import ./notes { rewritten }
import ./sample
import ./session { Note }

fn noted_sample() -> Session {
  var session = sample.session().with_pasts()
  session.set_note(Note { span: Span { from: 7, to: 8 }, text: "“Quoted”,\nand \"more\"" })
  settle_row(edit session, 2, :not_counted)
  shift(edit session, 1, -1500)
  session
}

expect read_session(write_session(noted_sample())) == noted_sample()

test "a file in the first layout still opens" {
  var session = session_of([("Ann", "O")])
  session.recording = Recording { name: "a.mp4", length: 20_000 }
  file = `{"format":"counseling-practice-coder/1","session":{"id":"week-1","title":"Week 1",`
    + `"created":"1970-01-01T00:00:00.000Z","recording":{"name":"a.mp4","length":20000},`
    + `"observers":[{"id":1,"name":"Ann","record":{"taps":[{"at":10000,"code":"open"}]}}],`
    + `"tolerance":3000,"notes":[]}}`
  expect read_session(file) == session
}

test "a file in the second layout still opens" {
  var session = session_of([])
  session.recording = Recording { name: "a.mp4", length: 20_000 }
  session.add_observer("Ann", Past(Change("a")))
  session.set_record(1, record("O"), Change("b"))
  (a, b) = (`{"sitting":"a","count":1}`, `{"sitting":"b","count":1}`)
  file = `{"format":"counseling-practice-coder/2","session":{"id":"week-1","title":"Week 1",`
    + `"created":"1970-01-01T00:00:00.000Z","recording":{"name":"a.mp4","length":20000},`
    + `"observers":[{"id":1,"name":"Ann","record":{"taps":[{"at":10000,"code":"open"}]},`
    + `"past":{"taps":{"seen":[`
    + a
    + ","
    + b
    + `],"latest":[`
    + b
    + `]},`
    + `"name":{"seen":[`
    + a
    + `],"latest":[`
    + a
    + `]},"rival_names":[],"is_partial":false}}],`
    + `"tolerance":3000,"notes":[]}}`
  expect read_session(file) == session
}

test "a file's layout stays as it is, so that earlier files still open" {
  var session = session_of([])
  session.recording = Recording { name: "a.mp4", length: 20_000 }
  session.add_observer("Ann", Past(Change("a")))
  session.add_observer("Bo", Past(Change("c")), record: record("C"))
  session.set_record(1, record("O"), Change("b"), gaps: [Gap { at: 5, place: 0 }])
  settle_row(edit session, 0, :label(:advice))
  settle_row(edit session, 0, :taken_back)
  (a, b, c) =
    (`{"sitting":"a","count":1}`, `{"sitting":"b","count":1}`, `{"sitting":"c","count":1}`)
  file = [
    `{"format":"counseling-practice-coder/3","session":{"id":"week-1","title":"Week 1",`,
    `"created":"1970-01-01T00:00:00.000Z","recording":{"name":"a.mp4","length":20000},`,
    `"observers":[{"id":1,"name":"Ann","record":{"taps":[{"at":10000,"code":"open"}]},`,
    `"past":{"taps":{"seen":[A1,B1],"latest":[B1]},"name":{"seen":[A1],"latest":[A1]},`,
    `"rival_names":[],"is_partial":false},"gaps":[{"at":5,"place":0}]},`,
    `{"id":2,"name":"Bo","record":{"taps":[{"at":10000,"code":"closed"}]},`,
    `"past":{"taps":{"seen":[C1],"latest":[C1]},"name":{"seen":[C1],"latest":[C1]},`,
    `"rival_names":[],"is_partial":false},"gaps":[]}],"tolerance":3000,"notes":[],"decisions":[`,
    `{"id":"here 0","first":[B1],"second":[C1],"subject":{"row":{"matched":[`,
    `{"at":10000,"code":"open"},{"at":10000,"code":"closed"}]},"first_place":0,"second_place":0},`,
    `"choice":{"label":"advice"},"replaces":[]},`,
    `{"id":"here 1","first":[B1],"second":[C1],"subject":{"row":{"matched":[`,
    `{"at":10000,"code":"open"},{"at":10000,"code":"closed"}]},"first_place":0,"second_place":0},`,
    `"choice":"taken_back","replaces":["here 0"]}]}}`,
  ].join("")
    .replace("A1", a)
    .replace("B1", b)
    .replace("C1", c)
  expect read_session(file) == session

  // The fourth layout adds just the moves.
  session.observers[0].moves = [Move { sitting: "a", by: -4000 }]
  session.set_note(Note { span: Span { from: 7, to: 8 }, text: "Hm.", is_talked_over: true })
  fourth = file
    .replace("coder/3", "coder/4")
    .replace(`"place":0}]`, `"place":0}],"moves":[{"sitting":"a","by":-4000}]`)
    .replace(`"gaps":[]`, `"gaps":[],"moves":[]`)
    .replace(
      `"notes":[]`,
      `"notes":[{"span":{"from":7,"to":8},"text":"Hm.","is_talked_over":true}]`,
    )
  expect read_session(fourth) == session

  // The fifth adds a past to each note, and the recording's size.
  session.recording = Recording { name: "a.mp4", length: 20_000, size: 900 }
  session.notes[0].past = History(Change("a"))
  fifth = fourth
    .replace("coder/4", "coder/5")
    .replace(`"length":20000`, `"length":20000,"size":900`)
    .replace(`"is_talked_over":true`, `"is_talked_over":true,"past":{"seen":[A1],"latest":[A1]}`)
    .replace("A1", a)
  expect write_session(session) == fifth and read_session(fifth) == session
}

test "a file with anything wrong in it isn't read" {
  good = write_session(noted_sample())
  for (part, damaged) in [
    ("coder/5", "coder/6"),
    ("coder/5", "coder/4"),
    ("coder/5", "coder/3"),
    ("coder/5", "coder/2"),
    ("coder/5", "coder/1"),
    (`"by":-1500`, `"by":-9000000000000000000`),
    (`"at":3200`, `"at":-1`),
    (`"at":3200`, `"at":99000`),
    (`"code":"advice"`, `"code":"praise"`),
    (`"tolerance":3000`, `"tolerance":99000`),
    (`"from":7`, `"from":99000`),
    (`"name":"Dana"`, `"name":" "`),
    (`"id":"sample"`, `"id":""`),
    (`"observers"`, `"observerz"`),
    (`"notes"`, `"nodes"`),
    (`"decisions"`, `"derisions"`),
    (`"not_counted"`, `"praised"`),
    (`"first_place":0`, `"first_place":-1`),
    (`"closed"}]},"first_place"`, `"open"}]},"first_place"`),
  ] {
    expect read_session(good.replace(part, damaged)) is none
  }
}

test "a file isn't opened with a damaged note left blank" {
  good = write_session(noted_sample())
  expect read_session(good.replace(`"text"`, `"txet"`)) is none
  expect read_session(good.replace(`"text":`, `"text":null,"was":`)) is none
}

// This has no recording, since a good file may lack one. It's measured again when it's next opened.
test "whichever field's name is damaged, the file is never read as a different session" {
  var session = session_of([("Ann", "O"), ("Bo", "C")]).with_pasts()
  session.tolerance = 1500
  session.observers[0].gaps = [Gap { at: 10_000, place: 0 }]
  settle_row(edit session, 0, :label(:open))
  settle_row(edit session, 0, :not_counted)
  shift(edit session, 1, 500)
  session.set_note(Note { span: Span { from: 7, to: 8 }, text: "Advice.", is_talked_over: true })
  session.set_note(rewritten(session.notes[0], "Too soon.", Change("a")))
  good = write_session(session)
  var misread = List<Text>()
  for end in 1..good.size {
    if not good[end..].starts_with(`":`) { continue }
    if read_session("{good[..end]}x{good[end..]}") is some(found) and found != session {
      misread.push(good[..end].cut_last('"').1 else "")
    }
  }

  expect misread == []
}

test "the spreadsheet has unmatched taps too, and a name can't be a formula" {
  observers = session_of([("=Ann", "OR."), ("Bo, Jr", "C.A")]).observers
  expect write_csv(compare(observers[0], observers[1], 3000)).split_text("\r\n").list() == [
    "\u{feff}" + `"'=Ann seconds","'=Ann label","Bo, Jr seconds","Bo, Jr label","Result"`,
    "10.000,Open question,10.000,Closed question,Different labels",
    "20.000,Reflection,,,Unmatched",
    ",,30.000,Advice,Unmatched",
    "",
  ]
}
