// What a form takes as a title or a name, and how observers who share a name are told apart.
import unicode
import ./session { Observer, Session }

// Gives what to save for the text that was typed, or none if that counts as empty.
pub fn as_name(typed: Str) -> Text? {
  // This is all that exports.files_read_back asks of a title or a name.
  claim if result is some(name) { not name.is_blank() }

  trimmed = unicode.trim(typed)
  if trimmed.chars.all(c => c.is_space() or unicode.is_default_ignorable(c)) {
    none
  } else {
    trimmed
  }
}

// Which of the observers with their name this one is, counting from 1.
pub fn number_of(observers: [Observer], position: Int) -> Int {
  require 0 <= position < observers.size

  1 + observers[..position].count(other => other.name == observers[position].name)
}

// The observers as the page names them. Those who share a name are numbered, as in "Ann (2)".
pub fn named_observers(session: Session) -> List<Observer> {
  // The page compares these, so each has to have its own observer's taps.
  claim result.size == session.observers.size
  claim every i, observer in session.observers {
    result[i].id == observer.id and result[i].record == observer.record
  }

  claim every i in 0..result.size {
    every earlier in 0..i { result[earlier].name != result[i].name }
  }

  var named = List<Observer>()
  for i, observer in session.observers {
    var number = number_of(session.observers, i)
    var name = if number == 1 { observer.name } else { "{observer.name} ({number})" }

    // Someone may really have been given a name such as "Ann (2)".
    while named.any(other => other.name == name) {
      number += 1
      name = "{observer.name} ({number})"
    }

    named.push(Observer { ..observer, name })
  }

  named
}
