import ./agreed { Item, review }
import ./comparison { compare }
import ./decisions { Choice }
import ./helpers { Device, record, send, session_of, settle_row, shift, tap }
import ./merging { adopt }
import ./pasts { with_pasts }
import ./session { Session }
import ./taps { Record }

test "each version of a record has moved by the shifts that came after it" {
  var session = with_pasts(session_of([("Ann", "O"), ("Bo", "OC")]))
  ann = copy session.observers[0]
  var versions: List<List<Change>> = [session.observers[1].past.taps.latest]
  for by in [-4000, 1500] {
    shift(edit session, 1, by)
    versions.push(session.observers[1].past.taps.latest)
  }

  session.set_record(2, record("R"), Change("a correction"))
  expect versions.map(version => moved_since(session.observers[1], version)) == [-2500, 1500, 0]
  expect session.observers[0] == ann and adopt(session) == session
}

// Ann has no taps, so each of Bo's is a disagreement.
fn only_bo(letters: Str) -> Session { with_pasts(session_of([("Ann", ""), ("Bo", letters)])) }

fn items(session: Session, position: Int = 1) -> List<Item> {
  comparison = compare(session.observers[0], session.observers[position], session.tolerance)
  review(comparison, session.decisions).items
}

fn choices(session: Session, position: Int = 1) -> List<List<Choice>> {
  items(session, position: position).map(item => item.choices)
}

fn swap_files(edit ann: Session, edit bo: Session) {
  before = copy ann
  send(bo, edit ann)
  send(before, edit bo)
}

test "a decision that was made before a shift got there follows its tap, and can clash" {
  var ann = only_bo("OO"), bo = only_bo("OO")
  settle_row(edit ann, 0, :not_counted, device: "Ann’s")
  settle_row(edit ann, 1, :label(:open), device: "Ann’s")
  shift(edit bo, 1, 10_000)
  settle_row(edit bo, 1, :label(:advice), device: "Bo’s")
  swap_files(edit ann, edit bo)
  expect choices(ann) == [[:not_counted], [:label(:open), :label(:advice)]]
  expect items(bo) == items(ann)
}

test "the same shift on two devices counts once, and two others keep the record twice" {
  var ann = only_bo("OO")
  settle_row(edit ann, 0, :not_counted)
  var bo = copy ann
  by = each(10_000, -10_000)
  shift(edit ann, 1, 10_000, device: "Ann’s")
  shift(edit bo, 1, by, device: "Bo’s")
  send(bo, edit ann)
  expect ann.observers.size == if by > 0 { 2 } else { 3 }
  for position in 1..ann.observers.size {
    expect choices(ann, position: position) == [[:not_counted], []]
  }
}

test "taps that were shifted in one copy and made again in the other keep the decisions of both" {
  var ann = only_bo("OOO")
  settle_row(edit ann, 0, :not_counted)
  var bo = copy ann
  shift(edit ann, 1, 10_000)
  settle_row(edit ann, 1, :label(:closed), device: "Ann’s")
  bo.set_record(2, record(".OOO"), Change("made again"))
  settle_row(edit bo, 2, :label(:advice), device: "Bo’s")
  swap_files(edit ann, edit bo)
  expect ann.observers.size == 2 and items(bo) == items(ann)
  expect choices(ann) == [[:not_counted], [:label(:closed)], [:label(:advice)]]
}

test "a copy that was shifted and then emptied leaves its decisions with the other's taps" {
  var ann = only_bo("OO"), bo = only_bo("OO")
  shift(edit ann, 1, 10_000)
  settle_row(edit ann, 0, :not_counted)
  ann.set_record(2, Record(), Change("emptied"))
  shift(edit bo, 1, -3000, device: "Bo’s")
  swap_files(edit ann, edit bo)
  expect choices(ann) == [[:not_counted], []] and items(bo) == items(ann)
}

test "two copies that were emptied after different shifts aren't taken to be in step" {
  var ann = only_bo("OO"), bo = only_bo("OO"), third = only_bo("OO")
  shift(edit ann, 1, 10_000)
  settle_row(edit ann, 1, :not_counted)
  ann.set_record(2, Record(), Change("emptied by Ann"))
  bo.set_record(2, Record(), Change("emptied by Bo"))
  third.set_record(2, record("RO"), Change("a correction"))
  send(ann, edit bo)
  send(bo, edit third)
  expect choices(third) == [[], [:not_counted]]
}

type Pick = Int where 0 <= it <= 3

type Step =
  | move(Device, Pick, is_earlier: Bool)
  | decide(Device, Pick, Pick)
  | empty(Device, Pick)
  | send(from: Device, to: Device)
  | open_again(Device, u8)

// A record here has four taps or none, so the model knows a tap by its position. They're as far
// apart as a shift is long, so a decision that's left behind lands on another.
const own_choices: List<Choice> = [:label(:open), :label(:closed), :label(:advice), :not_counted]

fn keeps_choices(before: [List<Choice>], after: [List<Choice>]) -> Bool {
  before.is_empty()
    or after.is_empty()
    or [0, 1, 2, 3].all(i => before[i].is_empty() or after[i] == before[i])
}

test "however shifts and files cross, no tap loses its decision or gets another's" (
  steps: List<Step>,
) {
  var start = only_bo("")
  start.set_record(2, Record.of([0, 1, 2, 3].map(i => tap(5000 + 10 * i, :open))), Change("coded"))
  var copies = List.filled(3, start), files: List<Session> = [start]
  for n, step in steps {
    (device, pick) = match step {
      :move(device, pick, _) | :decide(device, pick, _) | :empty(device, pick) => (device, pick)
      :send(_, device) | :open_again(device, _) => (device, 0)
    }

    before = copy copies[device]
    position = 1 + pick % (before.observers.size - 1)
    if before.observers[position].record.taps.is_empty() and step is :move(..) | :decide(..) {
      continue
    }

    match step {
      :move(_, _, is_earlier) => shift(
        edit copies[device],
        position,
        if is_earlier { -10_000 } else { 10_000 },
        device: "{n}",
      )
      :decide(_, _, row) =>
        settle_row(edit copies[device], row, own_choices[row], second: position, device: "{n}")
      :empty(..) =>
        copies[device].set_record(before.observers[position].id, Record(), Change("{n}"))
      :send(from, _) => {
        file = copy copies[from]
        for k, outcome in send(file, edit copies[device]) {
          if k > 0 {
            merged = choices(copies[device], position: outcome.position)
            expect keeps_choices(choices(file, position: k), merged)
          }
        }

        files.push(file)
      }
      :open_again(_, file) => send(files[file % files.size], edit copies[device])
    }

    for i in 1..copies[device].observers.size {
      found = choices(copies[device], position: i)
      for row, standing in found { expect standing.is_empty() or standing == [own_choices[row]] }
      if i < before.observers.size { expect keeps_choices(choices(before, position: i), found) }
    }
  }
}
