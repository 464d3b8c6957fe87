test "a sitting's changes take one entry, however many there are" {
  var history = History(Change("added")), last: Change? = none
  for i in 0..100 {
    change = history.next_change(last, Change("sitting {i}"))
    (history, last) = (history.after(change), change)
  }

  expect history.seen == [Change("added"), Change { sitting: "sitting 0", count: 100 }]
}

test "an editor starts a new sitting if its copy has been changed or replaced meanwhile" {
  (added, mine) = (History(Change("added")), Change("mine"))
  expect added.next_change(mine, Change("new")) == Change("new")
  expect added.after(mine).after(Change("theirs")).next_change(mine, Change("new")) == Change("new")
}
