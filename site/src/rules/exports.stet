// The files that the page writes and reads.
import csv
import json { Json }
import ./agreement { verdict }
import ./comparison { Comparison }
import ./decisions { Decision }
import ./highlights { Span }
import ./history { History, no_history }
import ./lineup { Row }
import ./matching { Tolerance }
import ./moves { Move }
import ./notes { Note }
import ./pasts { Past, no_past }
import ./places { Gap }
import ./recording { Recording }
import ./session { Observer, Session, min_tolerance }
import ./taps { Record, Tap }

// What session files have gained since the first format.
type Part = pasts | decisions | gaps | moves | note_pasts

// A file has each of its format's parts, and no other. A new format needs a row here, a line in
// Contents.fits for its new part, and an example in formats/.
table Format | label: Str                    | parts: [Part] {
  first      | "counseling-practice-coder/1" | []
  second     | "counseling-practice-coder/2" | [:pasts]
  third      | "counseling-practice-coder/3" | [:pasts, :decisions, :gaps]
  fourth     | "counseling-practice-coder/4" | [:pasts, :decisions, :gaps, :moves]
  fifth      | "counseling-practice-coder/5" | [:pasts, :decisions, :gaps, :moves, :note_pasts]
}

const current_format = Format.fifth

// These are a Session, an Observer and a Note without their defaults, so that a damaged field isn't
// read as one.
data Contents {
  id: Text,
  title: Text,
  created: Moment,
  recording: Recording? = none,
  observers: List<FileObserver>,
  tolerance: Tolerance,
  notes: List<FileNote>,
  decisions: List<Decision>? = none,
}

data FileObserver {
  id: Int,
  name: Text,
  record: Record,
  past: Past = no_past,
  gaps: List<Gap>? = none,
  moves: List<Move>? = none,
}

data FileNote { span: Span, text: Text, is_talked_over: Bool, past: History? = none }

data SessionFile { format: Text, session: Contents }
SessionFile is Json

fn Contents.fits(self, format: Format) -> Bool {
  @observers.all(observer => (observer.past.taps.seen.size > 0) == format.parts.has(:pasts))
    and (@decisions is not none) == format.parts.has(:decisions)
    and @observers.all(observer => (observer.gaps is not none) == format.parts.has(:gaps))
    and @observers.all(observer => (observer.moves is not none) == format.parts.has(:moves))
    and @notes.all(note => (note.past is not none) == format.parts.has(:note_pasts))
}

fn Contents.is_named(self) -> Bool {
  not @id.is_blank()
    and not @title.is_blank()
    and @observers.all(observer => not observer.name.is_blank())
}

fn Contents.of(session: Session) -> Contents {
  Session { id, title, created, recording, observers, tolerance, notes, decisions } = session
  Contents {
    id,
    title,
    created,
    recording,
    observers: observers.map(it => FileObserver {
      id: it.id,
      name: it.name,
      record: it.record,
      past: it.past,
      gaps: it.gaps,
      moves: it.moves,
    }),
    tolerance,
    notes: notes.map(it => FileNote {
      span: it.span,
      text: it.text,
      is_talked_over: it.is_talked_over,
      past: it.past,
    }),
    decisions,
  }
}

fn Contents.session(self) -> Session {
  Contents { id, title, created, recording, observers, tolerance, notes, decisions } = self
  Session {
    id,
    title,
    created,
    recording,
    observers: observers.map(it => Observer {
      id: it.id,
      name: it.name,
      record: it.record,
      past: it.past,
      gaps: it.gaps else [],
      moves: it.moves else [],
    }),
    tolerance,
    notes: notes.map(it => Note {
      span: it.span,
      text: it.text,
      is_talked_over: it.is_talked_over,
      past: it.past else no_history,
    }),
    decisions: decisions else [],
  }
}

pub fn write_session(session: Session) -> Text {
  contents = Contents.of(session.upgraded())
  json.encode(SessionFile { format: current_format.label, session: contents })
}

// A file is taken whole or not at all, so that a damaged one can't lose some of its taps unnoticed.
pub fn read_session(text: Str) -> Session? {
  claim if result is some(opened) { 500 <= opened.tolerance <= 10_000 }

  file = try json.try_decode<SessionFile>(text)
  format = try Format.all.first_where(it => it.label == file.format)
  contents = file.session
  is_whole = contents.fits(format) and contents.is_named() and contents.tolerance >= min_tolerance
  if is_whole { contents.session() } else { none }
}

// A file that the page wrote gives back the whole session, unless something in it has no name.
pub proof fn files_read_back(session: Session) {
  require not session.id.is_blank() and not session.title.is_blank()
  require every observer in session.observers { not observer.name.is_blank() }
  claim read_session(write_session(session)) == session.upgraded()
}

// A spreadsheet with a line for each matched pair and each unmatched tap.
pub fn write_csv(comparison: Comparison) -> Text {
  // A CSV reader finds just those lines, each with the cells that were meant.
  spec meant = lines_of(comparison)
  spec found = csv.rows(result, ',')
  claim found.size == meant.size and every k, line in meant {
    found[k].size == line.size
      and every j, cell in line { csv.reads_back_as(found[k][j], cell, true) }
  }

  lines = lines_of(comparison)
  var sheet = csv.Writer.for_people(',')
  for k, line in lines {
    invariant csv.is_written_table(sheet.pending_text(), lines[..k], ',', true)

    spec before = sheet.pending_text()
    sheet.write_row(line)
    proof csv.written_table_grows(sheet.pending_text(), before, lines, k, sheet)
  }

  text = sheet.take_text()
  proof csv.written_table_reads_back(text, lines, ',', true)

  // Excel needs this mark to read names as UTF-8.
  "\u{feff}{text}"
}

// A tap's two cells are its time, in seconds to three places, and its label. No tap leaves both
// empty.
spec fn shows_tap(seconds: Str, label: Str, tap: Tap?) -> Bool {
  made = tap else return seconds == "" and label == ""
  seconds == "{made.at / 1000}.{made.at / 100 % 10}{made.at / 10 % 10}{made.at % 10}"
    and label == made.code.label
}

spec fn shows_row(line: [Text], row: Row) -> Bool {
  line.size == 5
    and shows_tap(line[0], line[1], row.first())
    and shows_tap(line[2], line[3], row.second())
    and line[4] == match row {
      :matched(a, b) => if a.code == b.code { "Same label" } else { "Different labels" }
      else => "Unmatched"
    }
}

fn lines_of(comparison: Comparison) -> List<List<Text>> {
  // After the headings, every row has its own line, in order.
  claim result.size == 1 + comparison.rows.size and result[0].size == 5
  claim every k, row in comparison.rows { shows_row(result[k + 1], row) }

  (first, second) = (comparison.first.name, comparison.second.name)
  var lines: List<List<Text>> = [
    ["{first} seconds", "{first} label", "{second} seconds", "{second} label", "Result"],
  ]
  for row in comparison.rows {
    lines.push(cells(row.first()) + cells(row.second()) + [Text(verdict(row).label)])
  }

  lines
}

fn cells(tap: Tap?) -> List<Text> {
  claim result.size == 2 and shows_tap(result[0], result[1], tap)

  made = tap else return ["", ""]
  ["{made.at / 1000}.{(made.at % 1000).zero_pad(3)}", made.code.label]
}
