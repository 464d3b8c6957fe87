import ./helpers { session_of }
import ./highlights { Span }
import ./merging { merge }
import ./session { Note, Session }

const moment = Span { from: 5, to: 6 }

type Device = Int where 0 <= it <= 2

type Edit = add_a_line | reword(u8) | carry_on(u8) | delete_a_line(u8) | delete_it_all

type Step =
  | write(Device, Edit)
  | mark(Device, Bool)
  | send(from: Device, to: Device)
  | open_again(Device, u8)

// Nobody writes the same line twice, since each has its step's number.
fn edited(text: Str, change: Edit, n: Int) -> Text {
  var lines = text.lines().map(line => Text(line))
  match change {
    :delete_it_all => lines.clear()
    :reword(i) if not lines.is_empty() => lines[i % lines.size] = "Line{n}"
    :carry_on(i) if not lines.is_empty() => lines[i % lines.size] += " and{n}"
    :delete_a_line(i) if not lines.is_empty() => _ = lines.remove(i % lines.size)
    else => lines.push("Line{n}")
  }

  lines.join("\n")
}

// `known` is the model's past. It has the number of each edit that has reached this copy.
data Copy { session: Session, known: Set<Int> = Set() }

fn Copy.text(self) -> Text { @session.note(moment).text }

fn Copy.knows_all(self, other: Copy) -> Bool { other.known.all(n => @known.has(n)) }

fn has_words(text: Str, line: Str) -> Bool {
  text.lines().any(it => it == line or it.starts_with("{line} "))
}

test "among three devices, a note has the later words, and loses and repeats none" (
  steps: List<Step>,
) {
  var copies = List.filled(3, Copy { session: session_of([]) })
  var files = List<Copy>(), opened = List<(Device, Int)>(), replaced = List<(Int, Text)>()
  for n, step in steps {
    (device, pick) = match step {
      :write(device, change) => {
        before = copies[device].text()
        text = edited(before, change, n)
        if text == before { continue }
        copies[device].session.set_note(Note { ..copies[device].session.note(moment), text })
        copies[device].known.add(n)
        for line in before.lines() {
          if not text.lines().has(line) { replaced.push((n, line)) }
        }

        continue
      }
      :mark(device, is_talked_over) => {
        edit session = copies[device].session
        session.set_note(Note { ..session.note(moment), is_talked_over })
        continue
      }
      :send(from, to) => {
        files.push(copies[from])
        (to, files.size - 1)
      }
      :open_again(device, i) => {
        if files.is_empty() { continue }
        (device, i % files.size)
      }
    }

    (ours, theirs) = (copy copies[device], files[pick])
    edit here = copies[device]
    merge(edit here.session, theirs.session)
    for number in theirs.known { here.known.add(number) }
    text = here.text()

    if opened.has((device, pick)) { expect text == ours.text() }
    opened.push((device, pick))
    if ours.knows_all(theirs) and not theirs.knows_all(ours) { expect text == ours.text() }
    if theirs.knows_all(ours) and not ours.knows_all(theirs) { expect text == theirs.text() }
    expect Set.of(text.lines()).size == text.lines().size
    for before in [ours.text(), theirs.text()] {
      for line in before.lines() {
        expect has_words(text, line)
          or replaced.any(((number, gone)) => gone == line and here.known.has(number))
      }
    }

    expect here.session.note(moment).is_talked_over
      == [ours, theirs].any(it => it.session.note(moment).is_talked_over)

    // The two would come to the same lines if they swapped files.
    var there = copy theirs
    merge(edit there.session, ours.session)
    their_text = there.text()
    expect their_text.lines().sorted() == text.lines().sorted()
  }
}
