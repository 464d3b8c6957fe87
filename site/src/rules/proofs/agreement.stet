// The lemmas behind agreement.stet's claims.
part of agreement

spec fn by_first(pairs: [(Tap, Tap)], code: Code) -> Int {
  pairs.count(pair => pair.0.code == code)
}

spec fn by_second(pairs: [(Tap, Tap)], code: Code) -> Int {
  pairs.count(pair => pair.1.code == code)
}

// Pairing tap with tap comes to the same as multiplying each label's two counts.
proof fn chance_by_label(ones: [(Tap, Tap)], others: [(Tap, Tap)]) {
  claim ones.sum(one => others.count(other => other.1.code == one.0.code))
    == by_first(ones, :open) * by_second(others, :open)
      + by_first(ones, :closed) * by_second(others, :closed)
      + by_first(ones, :reflection) * by_second(others, :reflection)
      + by_first(ones, :advice) * by_second(others, :advice)

  if not ones.is_empty() { chance_by_label(ones[1..], others) }
}

proof fn chance_explains_all(pairs: [(Tap, Tap)]) {
  claim 0 <= chance_agreements(pairs) <= pairs.size * pairs.size
  claim (chance_agreements(pairs) == pairs.size * pairs.size) == every pair in pairs {
    pair.0.code == pairs[0].0.code and pair.1.code == pairs[0].0.code
  }

  chance_is_at_most_all(pairs, pairs)
}

proof fn chance_is_at_most_all(ones: [(Tap, Tap)], others: [(Tap, Tap)]) {
  spec chance = ones.sum(one => others.count(other => other.1.code == one.0.code))
  claim 0 <= chance <= ones.size * others.size
  claim (chance == ones.size * others.size)
    == every one in ones { by_second(others, one.0.code) == others.size }

  if not ones.is_empty() { chance_is_at_most_all(ones[1..], others) }
}

proof fn figures_mirror(pairs: [(Tap, Tap)], swapped: [(Tap, Tap)]) {
  require swapped == pairs.map(((a, b)) => (b, a))
  claim agreements(swapped) == agreements(pairs)
  claim chance_agreements(swapped) == chance_agreements(pairs)

  chance_by_label(pairs, pairs)
  chance_by_label(swapped, swapped)
  prove every code: Code {
    by_first(swapped, code) == by_second(pairs, code)
      and by_second(swapped, code) == by_first(pairs, code)
  }
}

proof fn kappa_depends_on_figures(rows: [Row], others: [Row]) {
  spec a = rows.filter_map(row => row.pair())
  spec b = others.filter_map(row => row.pair())

  require a.size == b.size
    and agreements(a) == agreements(b)
    and chance_agreements(a) == chance_agreements(b)

  claim if kappa(rows) returns one and kappa(others) returns other { one == other }

  chance_explains_all(a)
  chance_explains_all(b)
  if kappa(rows) is some(one) and kappa(others) is some(other) {
    spec n = a.size
    spec chance = chance_agreements(a)
    percent_is_unique(one.chance_percent, other.chance_percent, chance, n * n)

    // The observed agreement rounds only one way too.
    percent_is_unique(one.observed_percent, other.observed_percent, agreements(a), n)

    // So does kappa itself.
    percent_is_unique(one.hundredths, other.hundredths, agreements(a) * n - chance, n * n - chance)
  }
}

proof fn percent_is_unique(one: Int, other: Int, part: Int, whole: Int) {
  require is_percent(one, part, whole) and is_percent(other, part, whole)
  claim one == other
}
