import ./comparison { compare }
import ./helpers { Second, crowded }
import ./session { Observer }
import ./taps { Code }

fn subjects_of(first: [(Second, Code)], second: [(Second, Code)]) -> List<Subject> {
  ann = Observer { id: 1, name: "Ann", record: crowded(first) }
  bo = Observer { id: 2, name: "Bo", record: crowded(second) }
  subjects(compare(ann, bo, 3000))
}

test "taps at one instant have places of their own, whether or not they're matched" {
  found = subjects_of([(5, :open), (5, :open), (5, :open), (20, :open)], [(6, :closed)])
  expect found.map(it => (it.row.pair() is not none, it.first_place))
    == [(true, 0), (false, 1), (false, 2), (false, 0)]
}

test "no two rows have one subject, and a swap of the observers only swaps each" (
  a: [(Second, Code)],
  b: [(Second, Code)],
) {
  found = subjects_of(a, b)
  expect Set.of(found.map(it => it.target())).size == found.size
  expect subjects_of(b, a).map(it => it.target()) == found.map(it => it.target().swapped())
}
