import ./helpers { record, session_of }
import ./history { Change }

test "a clip stops where the recording does" {
  var session = session_of([("Ann", "OO")])
  last_tap = Span { from: 20_000, to: 20_000 }
  expect clip_of(session, last_tap) == Span { from: 8000, to: 21_500 }
  session.recording = Recording { name: "a.mp4", length: 20_400 }
  expect clip_of(session, last_tap) == Span { from: 8000, to: 20_400 }
}

test "a clip reaches a tap that's later than the recording's length" {
  var session = session_of([("Ann", "O"), ("Bo", "OO")])
  session.recording = Recording { name: "a.mp4", length: 19_000 }
  expect clip_of(session, Span { from: 20_000, to: 20_000 }) == Span { from: 8000, to: 20_000 }
}

test "only a file of another length is doubted, and only once there are taps" {
  var session = session_of([("Ann", "")])
  session.recording = Recording { name: "a.mp4", length: 60_000 }
  expect Recording { name: "b.mp4", length: 90_000 }.fits(session)
  session.set_record(1, record("O"), Change("a"))
  expect not Recording { name: "a.mp4", length: 57_999 }.fits(session)
  expect Recording { name: "copy.mp4", length: 62_000 }.fits(session)
}

test "a file that doesn't give its length goes by its name, and leaves a known length alone" {
  var session = session_of([("Ann", "O")])
  set_recording(edit session, Recording { name: "a.webm", length: 60_000 })
  expect not Recording { name: "b.webm", length: none }.fits(session)
  expect Recording { name: "a.webm", length: none }.fits(session)
  set_recording(edit session, Recording { name: "a.webm", length: none })
  expect session.length() == 60_000
}

const guessed = Recording { name: "a.mp3", length: 21_000, size: 900 }

test "a file is known by its size, and keeps the length that it was found to have" {
  var session = session_of([("Ann", "O")])
  set_recording(edit session, Recording { ..guessed, length: 40_000 })
  other = Recording { ..guessed, size: 901 }
  expect guessed.fits(session) and not other.fits(session)
  expect guessed.corrected_by(session.recording).length == 40_000
  expect Recording { ..guessed, length: none }.corrected_by(session.recording).length == 40_000
  expect Recording { ..guessed, length: 38_000 }.corrected_by(session.recording).length == 38_000
  expect other.corrected_by(session.recording) == other
}

test "a file that's well longer than the browser's guess can be started only at its top" {
  expect guessed.can_start_at(0, 40_000) and not guessed.can_start_at(1, 23_001)
  expect guessed.can_start_at(20_999, 23_000) and not guessed.can_start_at(21_000, 23_000)
  expect Recording { ..guessed, length: none }.can_start_at(30_000, 40_000)
}

// A session that's coded to 0:10 of a minute's recording.
fn coded() -> Session {
  Session {
    ..session_of([("Ann", "O")]),
    recording: Recording { name: "a.wav", length: 60_000, size: 7 },
  }
}

// The file of `guessed`, opened at 0:30, once the browser has given it these lengths.
fn opened(session: Session, lengths: [Millis]) -> OpenFile {
  var file = OpenFile("a.mp3", 900, session, 30_000)
  for length in lengths { file.note_length(length) }
  file
}

test "an open file has the greatest length so far, and the session learns each new second of its own" {
  expect opened(coded(), []).measured(coded()).length is none
  expect opened(coded(), [21_000, 25_000, 23_000]).measured(coded()).length == 25_000
  own = Session { ..coded(), recording: guessed }
  expect [21_999, 22_000].map(it => opened(own, [it]).measured(own).has_outgrown(own))
    == [false, true]
  expect not opened(coded(), [70_000]).measured(coded()).has_outgrown(coded())
}

test "a refused file gives the session its recording back, unless a tap was made for it" {
  var session = coded()
  var file = opened(session, [21_000])
  set_recording(edit session, file.measured(session))
  is_tapped = each(false, true)
  if is_tapped { file.note_tap(session.recording) }
  file.give_back_recording(edit session)
  expect session.recording?.name == if is_tapped { "a.mp3" } else { "a.wav" }
}

test "a refused file gives back the clock's time only if it ended before that" {
  expect opened(coded(), [29_999]).time_to_give_back() == 30_000
  expect opened(coded(), [30_000]).time_to_give_back() is none
  expect opened(coded(), []).time_to_give_back() is none
}

test "coding stops at the recording's length by the clock, but not while a file plays" {
  by_clock = stretch_to_code(coded(), none)
  by_file = stretch_to_code(coded(), opened(coded(), [21_000]))
  expect by_clock.span.to == 60_000 and by_clock.stop_at(false) == 60_000
  expect by_file.span.to == 21_000 and by_file.stop_at(true) == 24 * 3_600_000
}

test "a clip plays as far as the file has it, if the browser can find it" {
  (clip, session) = (Span { from: 13_000, to: 26_500 }, coded())
  :part(stretch) = playable(clip, session, opened(session, [20_000])) else panic("it has no part")
  expect stretch.span == Span { from: 13_000, to: 20_000 } and stretch.stop_at(true) == 20_000
  expect playable(clip, session, none) == :part(Stretch { span: clip, is_clip: true })
  expect playable(clip, session, opened(session, [13_000])) == :past_the_end
  expect playable(clip, session, opened(session, [21_000, 40_000])) == :out_of_reach
}
