import ./helpers { Device, session_of }
import ./merging { merge }

const moment = Span { from: 5, to: 6 }

test "a moment has one note, which goes when it's emptied if it has no past" {
  (early, late) = (Span { from: 1, to: 2 }, Span { from: 5, to: 5 })
  var session = session_of([])
  set_note(edit session, Note { span: late, text: "Draft" })
  set_note(edit session, Note { span: late, text: "Final" })
  set_note(edit session, Note { span: early, is_talked_over: true })
  expect session.notes.map(note => note.text) == ["", "Final"]
  set_note(edit session, Note { span: late })
  expect session.notes == [Note { span: early, is_talked_over: true }]
}

type Edit = add_a_line | reword(u8) | carry_on(u8) | delete_a_line(u8) | delete_it_all

type Step =
  | write(Device, Edit)
  | mark(Device, Bool)
  | send(from: Device, to: Device)
  | open_again(Device, u8)

// Nobody writes the same line twice, since each has its step's number.
fn edited(text: Str, change: Edit, n: Int) -> Text {
  var lines = text.lines().map(line => Text(line))
  match change {
    :delete_it_all => lines.clear()
    :reword(i) if not lines.is_empty() => lines[i % lines.size] = "Line{n}"
    :carry_on(i) if not lines.is_empty() => lines[i % lines.size] += " and{n}"
    :delete_a_line(i) if not lines.is_empty() => _ = lines.remove(i % lines.size)
    else => lines.push("Line{n}")
  }

  lines.join("\n")
}

// `known` is the model's past. It has the number of each edit that has reached this copy.
data Copy { session: Session, known: Set<Int> = Set() }

fn Copy.text(self) -> Text { note_on(@session, moment).text }

fn Copy.knows_all(self, other: Copy) -> Bool { other.known.all(n => @known.has(n)) }

fn has_words(text: Str, line: Str) -> Bool {
  text.lines().any(it => it == line or it.starts_with("{line} "))
}

test "among three devices, a note has the later words, and loses and repeats none" (
  steps: List<Step>,
) {
  var copies = List.filled(3, Copy { session: session_of([]) })
  var files = List<Copy>(), opened = List<(Device, Int)>(), replaced = List<(Int, Text)>()
  for n, step in steps {
    (device, pick) = match step {
      :write(device, change) => {
        before = copies[device].text()
        text = edited(before, change, n)
        if text == before { continue }
        set_note(
          edit copies[device].session,
          rewritten(note_on(copies[device].session, moment), text, Change("{n}")),
        )
        copies[device].known.add(n)
        for line in before.lines() {
          if not text.lines().has(line) { replaced.push((n, line)) }
        }

        continue
      }
      :mark(device, is_talked_over) => {
        edit session = copies[device].session
        set_note(edit session, Note { ..note_on(session, moment), is_talked_over })
        continue
      }
      :send(from, to) => {
        files.push(copies[from])
        (to, files.size - 1)
      }
      :open_again(device, i) => {
        if files.is_empty() { continue }
        (device, i % files.size)
      }
    }

    (ours, theirs) = (copy copies[device], files[pick])
    edit here = copies[device]
    merge(edit here.session, theirs.session)
    for number in theirs.known { here.known.add(number) }
    text = here.text()

    if opened.has((device, pick)) { expect text == ours.text() }
    opened.push((device, pick))
    if ours.knows_all(theirs) and not theirs.knows_all(ours) { expect text == ours.text() }
    if theirs.knows_all(ours) and not ours.knows_all(theirs) { expect text == theirs.text() }
    expect Set.of(text.lines()).size == text.lines().size
    for before in [ours.text(), theirs.text()] {
      for line in before.lines() {
        expect has_words(text, line)
          or replaced.any(((number, gone)) => gone == line and here.known.has(number))
      }
    }

    expect note_on(here.session, moment).is_talked_over
      == [ours, theirs].any(it => note_on(it.session, moment).is_talked_over)

    // The two would come to the same lines if they swapped files.
    var there = copy theirs
    merge(edit there.session, ours.session)
    their_text = there.text()
    expect their_text.lines().sorted() == text.lines().sorted()
  }
}

fn written(text: Str, change: Str, over: Note = Note { span: moment }) -> Note {
  rewritten(over, text, Change(change))
}

test "words that were written here outlast a deletion by someone who never saw them" {
  (anns, bos) = (written("Slow down.", "a"), written("Slow down.", "b"))
  expect merged_note(merged_note(anns, bos), written("", "b2", over: bos)).text == "Slow down."
}

test "two copies that had the same changes in different orders come to the same lines" {
  (anns, bos) = (written("Hers.", "a"), written("His.", "b"))
  deleted = written("", "a2", over: anns)
  (ann, bo) = (merged_note(deleted, bos), merged_note(merged_note(bos, anns), deleted))
  expect merged_note(ann, bo).text == "His.\nHers." and merged_note(bo, ann).text == "His.\nHers."
}

test "a note that's left with only spaces counts as deleted" {
  first = written("Hm.", "a")
  (blank, changed) = (written(" \n", "a2", over: first), written("Warm.", "b", over: first))
  expect merged_note(blank, changed).text == "Warm." and merged_note(changed, blank).text == "Warm."
}

test "a file that was edited by hand to have two notes on one moment loses neither" {
  var session = session_of([])
  merge_notes(edit session, [
    Note { span: moment, text: "Warm.", is_talked_over: true },
    Note { span: moment, text: "Slow." },
  ])
  expect session.notes.map(it => (it.text, it.is_talked_over)) == [("Warm.\nSlow.", true)]
}

test "a note counts as updated if its words came, changed or went, and not for its mark" {
  var before = session_of([]), after = session_of([])
  for i, (was, now) in [("", "New."), ("Old.", "New."), ("Old.", ""), ("Old.", "Old."), ("", " ")] {
    span = Span { from: i, to: i }
    set_note(edit before, Note { span, text: was })
    set_note(edit after, Note { span, text: now, is_talked_over: true })
  }

  expect count_reworded(before, after) == 3
}
