// The files that the page writes and reads.
import csv
import json { Json }
import ./agreement { verdict }
import ./comparison { Comparison }
import ./session { Session }
import ./taps { Tap }

const format_name = "counseling-practice-coder/1"

data SessionFile { format: Text, session: Session }
SessionFile is Json

pub fn write_session(session: Session) -> Text {
  json.encode(SessionFile { format: format_name, session })
}

// A file is taken whole or not at all, so that a damaged one can't lose some of its taps unnoticed.
// The reader is strict, since it would otherwise skip a damaged field and take its default.
pub fn read_session(text: Str) -> Session? {
  file = json.decode_strict<SessionFile>(text) catch _ { return none }
  session = file.session
  is_named = not session.id.is_blank()
    and not session.title.is_blank()
    and session.observers.all(observer => not observer.name.is_blank())
  if file.format == format_name and is_named { session } else { none }
}

// A file that the page wrote gives back the whole session, unless something in it has no name.
pub proof fn files_read_back(session: Session) {
  require not session.id.is_blank() and not session.title.is_blank()
  require every observer in session.observers { not observer.name.is_blank() }
  claim read_session(write_session(session)) == session
}

// A spreadsheet with a line for each matched pair and each unmatched tap.
pub fn write_csv(comparison: Comparison) -> Text {
  (first, second) = (comparison.first.name, comparison.second.name)
  var sheet = csv.Writer.for_people(',')
  sheet.write_row([
    "{first} seconds",
    "{first} label",
    "{second} seconds",
    "{second} label",
    "Result",
  ])
  for row in comparison.rows {
    sheet.write_row(cells(row.first()) + cells(row.second()) + [Text(verdict(row).label)])
  }

  // Excel needs this mark to read names as UTF-8.
  "\u{feff}{sheet.take_text()}"
}

fn cells(tap: Tap?) -> List<Text> {
  made = tap else return ["", ""]
  ["{made.at / 1000}.{(made.at % 1000).zero_pad(3)}", made.code.label]
}
