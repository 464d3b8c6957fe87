// How well two observers agree, and how much of that is more than chance.
import ./comparison { compare }
import ./lineup { Row }
import ./matching { Tolerance }
import ./session { Observer }
import ./taps { Code, Tap }

part proofs/agreement

pub table Verdict  | label: Str {
  same_label       | "Same label"
  different_labels | "Different labels"
  only_first       | "Unmatched"
  only_second      | "Unmatched"
}

pub fn verdict(row: Row) -> Verdict {
  match row {
    :matched(first, second) if first.code == second.code => :same_label
    :matched(_, _) => :different_labels
    :only_first(_) => :only_first
    :only_second(_) => :only_second
  }
}

pub data Tally { same_label: Int, different_labels: Int, only_first: Int, only_second: Int }

pub fn Tally.matched(self) -> Int { @same_label + @different_labels }
pub fn Tally.unmatched(self) -> Int { @only_first + @only_second }

pub fn tally(rows: [Row]) -> Tally {
  // Each observer's taps are all counted, as matched or as theirs alone.
  claim result.matched() + result.only_first == rows.filter_map(row => row.first()).size
  claim result.matched() + result.only_second == rows.filter_map(row => row.second()).size
  claim result.matched() == rows.filter_map(row => row.pair()).size
  claim result.same_label == rows.count(row => row is :matched(a, b) and a.code == b.code)
  claim result.different_labels == rows.count(row => row is :matched(a, b) and a.code != b.code)
  claim result.unmatched() == rows.count(row => row is not :matched(_, _))
  claim result.same_label == agreements(rows.filter_map(row => row.pair()))

  var counts = Tally { same_label: 0, different_labels: 0, only_first: 0, only_second: 0 }
  for row in rows {
    match verdict(row) {
      :same_label => counts.same_label += 1
      :different_labels => counts.different_labels += 1
      :only_first => counts.only_first += 1
      :only_second => counts.only_second += 1
    }
  }

  counts
}

// Cohen's kappa, in hundredths, with the two percentages that it compares.
pub data Kappa { hundredths: Int, observed_percent: Int, chance_percent: Int }

spec fn agreements(pairs: [(Tap, Tap)]) -> Int { pairs.count(pair => pair.0.code == pair.1.code) }

// How many agreements there would be if each of the first observer's taps were paired with each of
// the second's.
spec fn chance_agreements(pairs: [(Tap, Tap)]) -> Int {
  pairs.sum(one => pairs.count(other => other.1.code == one.0.code))
}

// Whether `rounded` is the nearest whole number to 100 × part / whole, with a half going upward.
spec fn is_percent(rounded: Int, part: Int, whole: Int) -> Bool {
  whole > 0 and (2 * rounded - 1) * whole <= 200 * part < (2 * rounded + 1) * whole
}

// Only matched pairs count, since nobody knows how many remarks both observers missed. There's no
// kappa if there are no pairs, or if every tap has the same label, so that chance explains it all.
pub fn kappa(rows: [Row]) -> Kappa? {
  spec matched = rows.filter_map(row => row.pair())
  spec n = matched.size
  claim (result is none) == every pair in matched {
    pair.0.code == matched[0].0.code and pair.1.code == matched[0].0.code
  }

  // Kappa is (observed - chance) / (1 - chance). Here both halves are multiplied by n × n.
  claim if result is some(found) {
    is_percent(found.observed_percent, agreements(matched), n)
      and is_percent(found.chance_percent, chance_agreements(matched), n * n)
      and is_percent(
        found.hundredths,
        agreements(matched) * n - chance_agreements(matched),
        n * n - chance_agreements(matched),
      )
  }

  // Observers are never told that they beat chance when they didn't, or that they fell short when
  // they agreed on every pair.
  claim if result is some(found) {
    found.hundredths <= 100
      and (found.hundredths <= 0 or agreements(matched) * n > chance_agreements(matched))
      and (found.hundredths == 100 or agreements(matched) < n)
  }

  pairs = rows.filter_map(row => row.pair())
  agreed = pairs.count(((a, b)) => a.code == b.code)

  // Chance is what would come of pairing each of one observer's labels with each of the other's.
  combinations = pairs.size * pairs.size
  by_chance = Code.all.sum(code => {
    pairs.count(((a, _)) => a.code == code) * pairs.count(((_, b)) => b.code == code)
  })

  proof chance_by_label(pairs, pairs)
  proof chance_explains_all(pairs)
  prove agreed == agreements(pairs)
  prove by_chance == chance_agreements(pairs)
  if by_chance == combinations { return none }

  Kappa {
    hundredths: percent(agreed * pairs.size - by_chance, combinations - by_chance),
    observed_percent: percent(agreed, pairs.size),
    chance_percent: percent(by_chance, combinations),
  }
}

// "Bo and Ann" has the same counts and the same kappa as "Ann and Bo".
pub proof fn swapping_keeps_the_figures(first: Observer, second: Observer, tolerance: Tolerance) {
  spec forward = compare(first, second, tolerance).rows
  spec backward = compare(second, first, tolerance).rows
  spec counts = tally(forward)
  claim tally(backward)
    == Tally { ..counts, only_first: counts.only_second, only_second: counts.only_first }
  claim kappa(backward) == kappa(forward)

  comparison.swapping_keeps_the_pairs(first, second, tolerance)
  figures_mirror(forward.filter_map(row => row.pair()), backward.filter_map(row => row.pair()))
  kappa_depends_on_figures(forward, backward)
}

// Rounds to the nearest whole percent, and a half upward.
pub fn percent(part: Int, whole: Int) -> Int {
  require whole > 0
  claim is_percent(result, part, whole)

  (200 * part + whole).floor_div(2 * whole)
}

// These are Landis and Koch's names for the ranges of kappa.
pub table strength(hundredths: Int) -> Str {
  1..=20   => "slight"
  21..=40  => "fair"
  41..=60  => "moderate"
  61..=80  => "substantial"
  81..=100 => "almost perfect"
  else     => "no better than chance"
}
