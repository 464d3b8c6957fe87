fn tap(at: Millis, code: Code) -> Tap { Tap { at, code } }

test "a tap that's made after rewinding goes in its place" {
  var record = Record.of([tap(1000, :open), tap(9000, :advice)])
  expect record.add(tap(4000, :closed)) == 1
  expect record.taps == [tap(1000, :open), tap(4000, :closed), tap(9000, :advice)]
  expect record.end() == 9000
}

test "taps at one instant keep the order that they were made in" (first: Code, second: Code) {
  taps = [tap(500, first), tap(500, second)]
  expect Record.of(taps).taps == taps
}

test "a record has all of its taps, sorted by time" (taps: List<Tap>) {
  expect Record.of(taps).taps == taps.sorted_by(tap => tap.at)
}

test "a tap can be relabeled or removed" {
  var record = Record.of([tap(1000, :open), tap(2000, :open), tap(3000, :open)])
  record.relabel(2, :closed)
  record.remove(0)
  expect record.taps == [tap(2000, :open), tap(3000, :closed)]
}

test "a shift may reach 0:00 or 24 hours, and no further" {
  var record = Record.of([tap(1000, :open), tap(1000, :advice), tap(9000, :closed)])
  expect record.shift(-1001) fails OutOfTime.before_start
  record.shift(-1000)
  expect record.taps == [tap(0, :open), tap(0, :advice), tap(8000, :closed)]
  expect record.shift(86_392_001) fails OutOfTime.past_a_day
  record.shift(86_392_000)
  expect record.taps.map(it => it.at) == [86_392_000, 86_392_000, 86_400_000]
}

test "a full record refuses another tap" {
  var record = Record.of(List.filled(max_taps, tap(0, :open)))
  expect record.add(tap(5, :advice)) fails RecordFull {}
}

test "a saved record that's out of order isn't read" {
  saved = `{"taps":[{"at":1,"code":"open"},{"at":2,"code":"advice"}]}`
  expect json.try_decode<Record>(saved)?.taps == [tap(1, :open), tap(2, :advice)]
  expect json.try_decode<Record>(saved.replace("1", "3")) is none
}
