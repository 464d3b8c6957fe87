// The lemmas behind lines.stet's claims.
part of lines

spec fn are_bytes_of(parts: [[u8]], lines: [Str]) -> Bool {
  parts.size == lines.size and every i in 0..lines.size { parts[i] == lines[i].bytes }
}

proof fn same_counts(parts: [[u8]], lines: [Str], line: Str) {
  require are_bytes_of(parts, lines)
  claim parts.count_of(line.bytes) == lines.count_of(line)

  if lines.size > 0 {
    same_counts(parts[..parts.size - 1], lines[..lines.size - 1], line)
  }
}

proof fn splits_back(lines: [Str]) {
  require lines.size > 0 and every line in lines { not line.bytes.has('\n') }
  claim are_bytes_of(lines.join("\n").bytes.parts('\n'), lines)

  if lines.size > 1 { splits_back(lines[..lines.size - 1]) }
}

// The line that carries one on may itself be carried on, but lines can't get longer forever.
proof fn line_is_kept(lines: [Str], ours: [Str], theirs: [Str], line: Str, longest: Int) {
  require is_pool(lines, ours, theirs) and (ours.has(line) or theirs.has(line))
  require every it in ours { it.size <= longest }
  require every it in theirs { it.size <= longest }
  decreases longest - line.size
  claim any whole in lines { keeps_line(whole.bytes, line.bytes) }

  if ours.first_where(whole => carries_on(whole, line)) is some(longer) {
    line_is_kept(lines, ours, theirs, longer, longest)
  } else if theirs.first_where(whole => carries_on(whole, line)) is some(longer) {
    line_is_kept(lines, ours, theirs, longer, longest)
  }
}

proof fn pooled_text(ours: Str, theirs: Str, here: [Str], there: [Str], lines: [Str]) {
  require are_bytes_of(ours.bytes.parts('\n'), here)
    and are_bytes_of(theirs.bytes.parts('\n'), there)
  require is_pool(lines, here, there)
  require every line: Str {
    lines.count_of(line) <= max(here.count_of(line), there.count_of(line))
  }

  spec text = lines.join("\n")
  claim keeps_lines(text, ours) and keeps_lines(text, theirs)
  claim repeats_nothing(text, ours, theirs)

  // Each copy's lines are kept for the same reason.
  prove every line in here {
    any whole in lines { keeps_line(whole.bytes, line.bytes) }
  } by {
    line_is_kept(lines, here, there, line, ours.size + theirs.size)
  }

  prove every line in there {
    any whole in lines { keeps_line(whole.bytes, line.bytes) }
  } by {
    line_is_kept(lines, here, there, line, ours.size + theirs.size)
  }

  splits_back(lines)
  prove every line in lines {
    text.bytes.parts('\n').count_of(line.bytes) <= max(
      ours.bytes.parts('\n').count_of(line.bytes),
      theirs.bytes.parts('\n').count_of(line.bytes),
    )
  } by {
    // The claims count lines as bytes, in all three texts, and the code counts them as text.
    same_counts(text.bytes.parts('\n'), lines, line)
    same_counts(ours.bytes.parts('\n'), here, line)
    same_counts(theirs.bytes.parts('\n'), there, line)
  }
}
