// Passes files among devices in any order, and checks each merge against the rules in README.md.
import ./helpers { Device, record, session_of, tap, through_a_file }
import ./history { Change }
import ./merging { merge }
import ./names { named_observers }
import ./pasts { Past, with_pasts }
import ./session { Session }
import ./taps { Record, Tap }

// Three devices that start with one copy of a session, in which only Bo observes.
data Devices {
  copies: List<Session>,
  last_changes: List<Change?> = [none, none, none],
  changes_made: Int = 0,
}

type Pick = Int where 0 <= it <= 5

fn devices(is_from_old_page: Bool) -> Devices {
  var session = with_pasts(session_of([("Bo", "")]))
  if not is_from_old_page { session.observers[0].past = Past(Change("added")) }
  Devices { copies: List.filled(3, session) }
}

fn Devices.set_taps(edit self, device: Device, position: Int, taps: [Tap]) {
  @changes_made += 1
  observer = copy @copies[device].observers[position]
  change = observer.past.taps.next_change(@last_changes[device], Change("sitting {@changes_made}"))
  @copies[device].set_record(observer.id, Record.of(taps), change)
  @last_changes[device] = change
}

fn Devices.rename(edit self, device: Device, position: Int, name: Str) {
  @changes_made += 1
  observer = copy @copies[device].observers[position]
  @copies[device].rename_observer(observer, name, Change("rename {@changes_made}"))
}

fn Devices.save(self, device: Device) -> Session { through_a_file(@copies[device]) }

fn Devices.open(edit self, device: Device, file: Session) { merge(edit @copies[device], file) }

fn all_taps(session: Session) -> List<List<Tap>> {
  session.observers.map(observer => observer.record.taps)
}

type Edit = add | relabel | delete_last | delete_all

fn edited(taps: [Tap], how: Edit) -> List<Tap> {
  var result = List.filled_by(taps.size, i => taps[i])
  match how {
    :add => result.push(tap(taps.size + 1, :open))
    :relabel => if not taps.is_empty() {
      result[0].code = if taps[0].code == :open { :advice } else { :open }
    }
    :delete_last => _ = result.pop()
    :delete_all => result.clear()
  }

  result
}

// Returns whether anything was changed, even if it was changed back.
fn Devices.edit_taps(edit self, device: Device, position: Int, edits: [Edit]) -> ignorable Bool {
  before = @changes_made
  for how in edits {
    taps = copy @copies[device].observers[position].record.taps
    if edited(taps, how) != taps { @set_taps(device, position, edited(taps, how)) }
  }

  @changes_made > before
}

type Edits = List<Edit> where it.size <= 3

test "two copies of a record merge as the rules say, and a later file updates the one it brought" (
  shared: Edits,
  here: Edits,
  there: Edits,
  later: Edits,
  is_from_old_page: Bool,
  is_passed_on: Bool,
) {
  var world = devices(is_from_old_page)
  world.edit_taps(0, 0, shared)
  world.open(1, world.save(0))
  is_changed_here = world.edit_taps(0, 0, here)
  is_changed_there = world.edit_taps(1, 0, there)
  (ours, theirs) = (all_taps(world.copies[0])[0], all_taps(world.copies[1])[0])
  var expected: List<List<Tap>> = if not is_changed_there {
    [ours]
  } else if not is_changed_here or ours == theirs or ours.is_empty() {
    [theirs]
  } else if theirs.is_empty() {
    [ours]
  } else {
    [ours, theirs]
  }

  world.open(2, world.save(1))
  world.open(0, world.save(if is_passed_on { 2 } else { 1 }))
  expect all_taps(world.copies[0]) == expected

  came_from_there = expected.last() == theirs and (is_changed_there or not is_changed_here)
  if came_from_there and world.edit_taps(1, 0, later) {
    expected[expected.size - 1] = all_taps(world.copies[1])[0]
    world.open(0, world.save(1))
    expect all_taps(world.copies[0]) == expected
  }
}

type Step =
  | change(Device, Pick, Edit)
  | rename(Device, Pick)
  | send(from: Device, to: Device)
  | open_again(Device, Pick)

// In the model, a version of a record lists every change that led to it.
data Version { taps: List<Tap>, changes: List<Int> }

fn newest(versions: [Version]) -> List<Version> {
  var kept = List<Version>()
  for version in versions {
    is_replaced =
      versions.any(other => other != version and version.changes.all(n => other.changes.has(n)))
    if not is_replaced and not kept.has(version) { kept.push(version) }
  }

  kept
}

fn times(taps: [Tap]) -> List<Int> { taps.map(tap => Int(tap.at)) }

// Here each change also adds a tap of its own, so no two versions are alike, and none is empty.
test "a device has just the versions that no change that has reached it replaced" (
  steps: List<Step>,
  is_from_old_page: Bool,
) {
  var world = devices(is_from_old_page)
  var model: List<List<Version>> = List.filled(3, [Version { taps: [], changes: [] }])
  var files = List<(Session, List<Version>)>()
  for n, step in steps {
    match step {
      :change(device, pick, how) => {
        position = pick % model[device].size
        before = all_taps(world.copies[device])[position]
        taps = Record.of(edited(before, how) + [tap(1000 + n, :closed)]).taps
        world.set_taps(device, position, taps)
        for edit version in model[device] {
          if version.taps == before { version = Version { taps, changes: version.changes + [n] } }
        }
      }
      :rename(device, pick) => world.rename(device, pick % model[device].size, "Bo {n}")
      :send(from, to) => {
        files.push((world.save(from), model[from]))
        world.open(to, world.save(from))
        model[to] = newest(model[to] + model[from])
      }
      :open_again(device, pick) => if not files.is_empty() {
        (file, versions) = files[pick % files.size]
        world.open(device, file)
        model[device] = newest(model[device] + versions)
      }
    }

    for device in 0..3 {
      expect all_taps(world.copies[device]).sorted_by(taps => times(taps))
        == model[device].map(version => version.taps).sorted_by(taps => times(taps))
    }
  }
}

// Here the changes are so few that copies often come to the same taps, or to none.
test "a merge loses only taps that someone changed, and no earlier file undoes it" (
  steps: List<Step>,
  is_from_old_page: Bool,
) {
  var world = devices(is_from_old_page)
  var files = List<(Device, Session)>()
  var replaced: List<List<Tap>> = [[]]
  for n, step in steps {
    match step {
      :change(device, pick, how) => {
        position = pick % world.copies[device].observers.size
        before = all_taps(world.copies[device])[position]
        if world.edit_taps(device, position, [how]) { replaced.push(before) }
        files.push((device, world.save(device)))
      }
      :rename(device, pick) =>
        world.rename(device, pick % world.copies[device].observers.size, "Bo {n}")
      :send(from, to) => {
        files.push((from, world.save(from)))
        before = all_taps(world.copies[to]) + all_taps(world.copies[from])
        world.open(to, world.save(from))
        after = all_taps(world.copies[to])
        expect before.all(taps => after.has(taps) or replaced.has(taps))
        expect after.all(taps => before.has(taps))
        for (_, file) in files.filter(((device, _)) => device == from) {
          var again = copy world.copies[to]
          merge(edit again, file)
          expect all_taps(again) == after
        }
      }
      :open_again(device, pick) => if not files.is_empty() {
        world.open(device, files[pick % files.size].1)
      }
    }
  }
}

fn names(session: Session) -> List<Text> { named_observers(session).map(observer => observer.name) }

test "a name that was changed in both copies stays in each, until one is changed again" {
  var world = devices(each(false, true))
  world.rename(0, 0, "Bo Lind")
  world.rename(1, 0, "Bobby")
  world.edit_taps(1, 0, [:add])
  world.open(0, world.save(1))
  world.open(2, world.save(0))
  world.open(1, world.save(2))
  expect world.copies.flat_map(names) == ["Bo Lind", "Bobby", "Bo Lind"]
  expect world.copies.all(session => all_taps(session) == [[tap(1, :open)]])
  world.rename(0, 0, "Bo")
  world.open(1, world.save(0))
  world.open(1, world.save(2))
  expect names(world.copies[1]) == ["Bo"]
}

test "of two records that were kept, a name reaches only the one that it was for" {
  var world = devices(false)
  world.edit_taps(0, 0, [:add])
  world.rename(1, 0, "Cy")
  before_coding = world.save(1)
  world.edit_taps(1, 0, [:add, :relabel])
  world.open(0, world.save(1))
  world.open(0, before_coding)
  expect names(world.copies[0]) == ["Bo", "Cy"]

  // Cy starts over, and Bo's taps don't fill the place.
  world.rename(1, 0, "Cy Ray")
  world.edit_taps(1, 0, [:delete_all])
  world.open(0, world.save(1))
  world.open(1, world.save(0))
  expect names(world.copies[0]) == ["Bo", "Cy Ray"] and names(world.copies[1]) == ["Cy Ray", "Bo"]
  expect all_taps(world.copies[1]) == [[], [tap(1, :open)]]
}

test "an observer who was removed comes back with a file, and one whom a file lacks stays" {
  var world = devices(false)
  world.edit_taps(0, 0, [:add])
  world.open(1, world.save(0))
  world.copies[0].observers.clear()
  world.open(1, world.save(0))
  world.open(0, world.save(1))
  expect all_taps(world.copies[0]) == [[tap(1, :open)]]
}

test "old sessions that had drifted apart merge by their taps once, and by their pasts after that" {
  here = each("", "OC", "OCRA", "AA")
  sessions = [session_of([("Bo", here)]), session_of([("Bo", "OCR")])]
  var world = Devices { copies: sessions.map(session => with_pasts(session)) }
  first = world.save(1)
  world.open(0, first)
  (ours, theirs) = (record(here).taps, record("OCR").taps)
  expect all_taps(world.copies[0])
    == if here == "AA" { [ours, theirs] } else if here == "OCRA" { [ours] } else { [theirs] }

  world.edit_taps(1, 0, [:delete_last])
  world.open(0, world.save(1))
  world.open(0, first)
  corrected = record("OC").taps
  expect all_taps(world.copies[0])
    == if here is "AA" | "OCRA" { [ours, corrected] } else { [corrected] }
}

test "an old file can't show that it's the older, so it brings back a last tap" {
  file = session_of([("Bo", "OCR")])
  var world = Devices { copies: [with_pasts(file)] }
  world.edit_taps(0, 0, [:delete_last])
  world.open(0, file)
  expect all_taps(world.copies[0]) == all_taps(file)
}

test "an observer who was added here isn't taken for an old session's namesake" {
  var world = devices(false)
  world.copies[1] = session_of([("Bo", "OCR")])
  world.open(0, world.save(1))
  expect names(world.copies[0]) == ["Bo", "Bo (2)"]
}
