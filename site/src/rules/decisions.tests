import ./comparison { compare }
import ./helpers { Device, record, send, session_of, settle_row, tap }
import ./merging { adopt }
import ./names { named_observers }
import ./pasts { Past, with_pasts }
import ./places { Gap }
import ./subjects { subjects }
import ./taps { Record }

fn ann_and_bo() -> Session { with_pasts(session_of([("Ann", "OCR"), ("Bo", "OO.")])) }

// The choices that stand for each row, when the observers at these positions are compared.
fn choices(session: Session, first: Int = 0, second: Int = 1) -> List<List<Choice>> {
  (one, other) = (session.observers[first], session.observers[second])
  standing = standing_choices(session.decisions, one, other)
  subjects(compare(one, other, 3000)).map(subject => standing.get(subject.target()) else [])
}

test "a decision can be changed and taken back, with the observers either way round" {
  var session = ann_and_bo()
  settle_row(edit session, 1, :label(:closed))
  settle_row(edit session, 2, :not_counted)
  expect choices(session, first: 1, second: 0) == [[], [:label(:closed)], [:not_counted]]
  settle_row(edit session, 1, :label(:advice), first: 1, second: 0)
  settle_row(edit session, 2, :taken_back, first: 1, second: 0)
  expect choices(session) == [[], [:label(:advice)], []]
}

test "choosing what already stands, or taking back nothing, is no change" {
  var session = ann_and_bo()
  settle_row(edit session, 1, :label(:closed))
  before = copy session
  settle_row(edit session, 1, :label(:closed))
  settle_row(edit session, 2, :taken_back)
  expect session == before
}

test "someone who takes a removed observer's id, name and taps doesn't get their decisions" {
  var session = ann_and_bo()
  settle_row(edit session, 2, :not_counted)
  expect session.remove_observer(named_observers(session)[1])
  expect session.add_observer("Bo", Past(Change("another Bo")), record: record("OO.")) == 2
  expect choices(session) == [[], [], []]
}

test "a decision about one observer's tap doesn't pass to the other's at the same time" {
  var session = ann_and_bo()
  settle_row(edit session, 2, :not_counted)
  session.set_record(1, record("OO."), Change("a"))
  session.set_record(2, record("OCR"), Change("b"))
  expect choices(session) == [[], [], []]
}

fn news_of_sending(from: Session, edit to: Session) -> News {
  before = copy to.decisions
  send(from, edit to)
  news_since(before, to)
}

test "two copies of a decision merge as the rules say, in both directions" {
  (open, advice) = (Choice.label(:open), Choice.label(:advice))
  start = each(Choice.taken_back, open)
  here = each(start, Choice.taken_back, advice, Choice.not_counted)
  there = each(start, Choice.taken_back, advice, Choice.not_counted)
  var ann = ann_and_bo()
  settle_row(edit ann, 1, start)
  var bo = copy ann
  settle_row(edit ann, 1, here, device: "Ann’s")
  settle_row(edit bo, 1, there, device: "Bo’s")
  changed = [here, there].filter(choice => choice != start)
  expected =
    ways_to_settle.filter(it => if changed.is_empty() { it == start } else { changed.has(it) })
  before = copy ann
  news = news_of_sending(bo, edit ann)
  send(before, edit bo)
  expect choices(ann)[1] == expected and choices(bo)[1] == expected
  expect news.clashing == if expected.size == 2 { 1 } else { 0 }
  expect news.updated == if expected.size < 2 and expected != choices(before)[1] { 1 } else { 0 }
}

test "decisions reach observers who have other ids here, and come back with one who was removed" {
  var ann = ann_and_bo()
  var bo = copy ann
  ann.add_observer("Di", Past(Change("Di")), record: record("OO."))
  bo.add_observer("Cy", Past(Change("Cy")), record: record("OO."))
  before_settling = copy bo
  settle_row(edit bo, 2, :not_counted, second: 2)
  expect news_of_sending(bo, edit ann) == News { updated: 1 }
  expect [1, 2, 3].map(second => choices(ann, second: second)[2].size) == [0, 0, 1]
  expect ann.remove_observer(named_observers(ann)[3])
  send(before_settling, edit ann)
  expect choices(ann, second: 3)[2] == [:not_counted]
}

test "a record that's kept twice has its earlier decisions in both, and later ones in just one" {
  var ann = ann_and_bo()
  settle_row(edit ann, 1, :label(:closed))
  var bo = copy ann
  earlier_file = copy bo
  ann.set_record(2, record("RO."), Change("by Ann"))
  bo.set_record(2, record("AO."), Change("by Bo"))
  settle_row(edit bo, 2, :not_counted, device: "Bo’s")
  send(bo, edit ann)
  expect choices(ann, second: 2) == [[], [:label(:closed)], [:not_counted]]
  settle_row(edit ann, 1, :label(:open), second: 2)
  for file in [earlier_file, bo] { expect news_of_sending(file, edit ann) == News {} }
  expect choices(ann) == [[], [:label(:closed)], []]
  expect choices(ann, second: 2) == [[], [:label(:open)], [:not_counted]]
}

test "a tap keeps its decision in a copy that came to the same taps another way" {
  var ann = ann_and_bo()
  var bo = copy ann
  ann.set_record(1, record("OCA"), Change("by Ann"), gaps: [Gap { at: 30_000, place: 0 }])
  bo.set_record(1, record("OCA"), Change("by Bo"))
  settle_row(edit ann, 2, :not_counted)
  send(ann, edit bo)
  expect choices(bo)[2] == [:not_counted] and choices(adopt(bo))[2] == [:not_counted]
}

test "if two copies each delete a different one of two like taps, the second's decision survives" {
  var ann = with_pasts(session_of([("Ann", ""), ("Bo", "")]))
  ann.set_record(1, Record.of([tap(10, :open), tap(10, :open)]), Change("coded"))
  settle_row(edit ann, 0, :label(:open))
  settle_row(edit ann, 1, :not_counted)
  var bo = copy ann
  ann.set_record(1, record("O"), Change("first deleted"), gaps: [Gap { at: 10_000, place: 0 }])
  bo.set_record(1, record("O"), Change("second deleted"))
  expect choices(bo) == [[:label(:open)]]
  send(ann, edit bo)
  expect choices(bo) == [[:not_counted]]
}

type Step =
  | decide(Device, Choice, is_swapped: Bool)
  | correct_a_tap
  | send(from: Device, to: Device)
  | open_again(Device, u8)

// In the model, a version of a decision counts the changes on each device that led to it.
data Version { choice: Choice, counts: List<Int> }

fn model_choices(versions: [Version]) -> List<Choice> {
  newest = versions.filter(it => not versions.any(other => {
    other != it and [0, 1, 2].all(device => other.counts[device] >= it.counts[device])
  }))

  ways_to_settle.filter(choice => newest.any(it => it.choice == choice))
}

test "a device has just the choices that no decision that has reached it replaced" (
  steps: List<Step>,
) {
  var copies = List.filled(3, ann_and_bo())
  var model = List.filled(3, List<Version>())
  var files = List<(Session, List<Version>)>()
  for n, step in steps {
    match step {
      :decide(device, choice, is_swapped) => {
        (first, second) = if is_swapped { (1, 0) } else { (0, 1) }
        settle_row(edit copies[device], 1, choice, first: first, second: second, device: "{device}")
        if model_choices(model[device]) != ways_to_settle.filter(it => it == choice) {
          var counts = List.filled_by(3, i => model[device].map(it => it.counts[i]).max() else 0)
          counts[device] += 1
          model[device].push(Version { choice, counts })
        }
      }
      :correct_a_tap =>
        copies[0].set_record(1, record(if n % 2 == 0 { "ACR" } else { "OC" }), Change("{n}"))
      :send(from, to) => {
        files.push((copies[from], model[from]))
        send(copy copies[from], edit copies[to])
        model[to] = model[to] + model[from].filter(it => not model[to].has(it))
      }
      :open_again(device, pick) => if not files.is_empty() {
        (file, versions) = files[pick % files.size]
        send(file, edit copies[device])
        model[device] = model[device] + versions.filter(it => not model[device].has(it))
      }
    }

    for device in 0..3 {
      expect choices(copies[device])[1] == model_choices(model[device])
    }
  }
}
