import ./helpers { session_of }

fn pasts(observers: [(Str, Str)]) -> List<Past> {
  with_pasts(session_of(observers)).observers.map(observer => observer.past)
}

test "an old record gets the same past on every device, and no two of one session get the same" {
  all = pasts([("Bo", "OC"), ("Bo", "OA"), ("Cy", "OA"), ("Bo", "OA"), ("Bo", ""), ("Bo", "")])
  expect Set.of(all.map(past => past.taps.seen[0].sitting)).size == 6
  expect pasts([("Bo", "OA")]) == [all[1]]
}
