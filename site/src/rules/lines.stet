// Makes one text of two that were written apart.

part proofs/lines

// Whether `whole` is this line, or carries it on after a space. So "helpful" isn't kept by
// "unhelpful" or by "not helpful".
spec fn keeps_line(whole: [u8], line: [u8]) -> Bool { (line + [' ']).is_prefix_of(whole + [' ']) }

pub spec fn keeps_lines(kept: Str, text: Str) -> Bool {
  text.is_blank() or every line in text.bytes.parts('\n') {
    any whole in kept.bytes.parts('\n') { keeps_line(whole, line) }
  }
}

// No line is there more often than one of the copies had it, so none is made up either.
pub spec fn repeats_nothing(kept: Str, ours: Str, theirs: Str) -> Bool {
  every line in kept.bytes.parts('\n') {
    kept.bytes.parts('\n').count_of(line)
      <= max(ours.bytes.parts('\n').count_of(line), theirs.bytes.parts('\n').count_of(line))
  }
}

fn carries_on(whole: Str, line: Str) -> Bool {
  whole.size > line.size and whole[line.size] == ' ' and whole.starts_with(line)
}

// Whether `whole` has each line of `part` as it is, or carried on.
pub fn already_says(whole: Str, part: Str) -> Bool {
  claim result == keeps_lines(whole, part)

  lines = whole.split('\n').list()
  part.is_blank() or part.split('\n')
    .list()
    .all(line => { lines.any(other => other == line or carries_on(other, line)) })
}

// Whether this copy has carried the line on, and doesn't also have it as it was.
fn has_outgrown(lines: [Str], line: Str) -> Bool {
  not line.is_empty() and not lines.has(line) and lines.any(whole => carries_on(whole, line))
}

spec fn is_pool(lines: [Str], ours: [Str], theirs: [Str]) -> Bool {
  every line: Str {
    lines.has(line)
      == ((ours.has(line) or theirs.has(line))
        and not has_outgrown(ours, line)
        and not has_outgrown(theirs, line))
  }
}

// Our lines, and then those of theirs that are new. One that carries on a line takes its place.
fn pooled_lines(ours: [Str], theirs: [Str]) -> List<Str> {
  claim every line: Str {
    result.count_of(line) <= max(ours.count_of(line), theirs.count_of(line))
  }

  claim is_pool(result, ours, theirs)

  var lines: List<Str> = ours
  for k, line in theirs {
    invariant every it: Str {
      lines.count_of(it) <= max(ours.count_of(it), theirs.count_of(it))
    }

    invariant every it: Str { lines.has(it) == (ours.has(it) or theirs[..k].has(it)) }

    if lines.count(it => it == line) >= theirs.count(it => it == line) { continue }
    place = lines.find_where(it => carries_on(line, it) and has_outgrown(theirs, it))
    lines.insert(place else lines.size, line)
  }

  lines.filter(line => not has_outgrown(ours, line) and not has_outgrown(theirs, line))
}

pub fn joined(ours: Str, theirs: Str) -> Text {
  claim keeps_lines(result, ours) and keeps_lines(result, theirs)
  claim repeats_nothing(result, ours, theirs)
  claim if theirs.is_blank() { result == ours } else if ours.is_blank() { result == theirs }

  if theirs.is_blank() { return ours }
  if ours.is_blank() { return theirs }
  (here, there) = (ours.split('\n').list(), theirs.split('\n').list())
  lines = pooled_lines(here, there)
  proof pooled_text(ours, theirs, here, there, lines)
  lines.join("\n")
}
