// Two made-up observers' records of the scripted role play.
import ./pasts { no_past }
import ./recording { Recording }
import ./script
import ./session { Session }
import ./taps { Code, Millis, Record, Tap }

pub const id = "sample"

// For each remark, the label that was tapped and how many milliseconds after the remark ended.
type Reactions = List<(Code, Int)?>

const dana: Reactions = [
  (:open, 400), (:reflection, 600), (:open, 700), (:closed, 300), (:closed, 200),
  (:closed, 300), (:advice, 400), (:reflection, 600), (:reflection, 900), (:reflection, 800),
  (:reflection, 500), (:advice, 1000), (:open, 400), (:open, 300), (:reflection, 500),
  (:advice, 200), none, (:open, 400), (:closed, 300), (:reflection, 600),
]

// Marcus is the slower one, and his tap for the caregivers' group is outside the usual tolerance.
const marcus: Reactions = [
  (:open, 1500), (:reflection, 2000), (:closed, 2400), (:closed, 1400), (:closed, 1300),
  (:closed, 1500), (:advice, 1600), (:reflection, 2100), none, (:closed, 1900),
  (:reflection, 1700), (:reflection, 2600), (:open, 1600), (:open, 1200), (:reflection, 1900),
  (:advice, 4100), (:reflection, 1800), (:open, 1700), (:closed, 1300), (:reflection, 2000),
]

pub fn session() -> Session {
  var sample = Session {
    id,
    title: "Sample: Jo can’t sleep",
    created: Moment.from_ms(0),
    recording: Recording { name: "A scripted role play", length: script.length },
  }

  // The library gives them pasts, which are the same on every device.
  sample.add_observer("Dana", no_past, record: record_of(dana))
  sample.add_observer("Marcus", no_past, record: record_of(marcus))
  sample.add_observer("Guest", no_past)
  sample
}

fn record_of(reactions: Reactions) -> Record {
  var taps = List<Tap>()
  for i, reaction in reactions {
    (code, delay) = reaction else continue
    taps.push(Tap { at: script.remarks[i].to + delay, code })
  }

  Record.of(taps) catch _ { panic("the sample is far too short to fill a record") }
}

// The words that a tap at this time was for. Only the sample has a script to look them up in.
pub fn quote(session: Session, at: Millis) -> Text? {
  if session.id != id { return none }
  script.latest_line(:trainee, at)?.text
}
