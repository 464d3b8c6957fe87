// What a form takes as a session's title or an observer's name.
import unicode

// Gives what to save for the text that was typed, or none if that counts as empty.
pub fn as_name(typed: Str) -> Text? {
  // This is all that exports.files_read_back asks of a title or a name.
  claim if result is some(name) { not name.is_blank() }

  trimmed = unicode.trim(typed)
  if trimmed.chars.all(c => c.is_space() or unicode.is_default_ignorable(c)) {
    none
  } else {
    trimmed
  }
}
