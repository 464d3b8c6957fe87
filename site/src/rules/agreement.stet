// How well two observers agree, and how much of that is more than chance.
import ./lineup { Row }
import ./taps { Code }

pub table Verdict  | label: Str {
  same_label       | "Same label"
  different_labels | "Different labels"
  only_first       | "Unmatched"
  only_second      | "Unmatched"
}

pub fn verdict(row: Row) -> Verdict {
  match row {
    :matched(first, second) if first.code == second.code => :same_label
    :matched(_, _) => :different_labels
    :only_first(_) => :only_first
    :only_second(_) => :only_second
  }
}

pub data Tally { same_label: Int, different_labels: Int, only_first: Int, only_second: Int }

pub fn Tally.matched(self) -> Int { @same_label + @different_labels }
pub fn Tally.unmatched(self) -> Int { @only_first + @only_second }

pub fn tally(rows: [Row]) -> Tally {
  // Each observer's taps are all counted, as matched or as theirs alone.
  claim result.matched() + result.only_first == rows.filter_map(row => row.first()).size
  claim result.matched() + result.only_second == rows.filter_map(row => row.second()).size
  claim result.matched() == rows.filter_map(row => row.pair()).size
  claim result.same_label == rows.count(row => row is :matched(a, b) and a.code == b.code)

  var counts = Tally { same_label: 0, different_labels: 0, only_first: 0, only_second: 0 }
  for row in rows {
    match verdict(row) {
      :same_label => counts.same_label += 1
      :different_labels => counts.different_labels += 1
      :only_first => counts.only_first += 1
      :only_second => counts.only_second += 1
    }
  }

  counts
}

// Cohen's kappa, in hundredths, with the two percentages that it compares.
pub data Kappa { hundredths: Int, observed_percent: Int, chance_percent: Int }

// Only matched pairs count, since nobody knows how many remarks both observers missed. There's no
// kappa if there are no pairs, or if every tap has the same label, so that chance explains it all.
pub fn kappa(rows: [Row]) -> Kappa? {
  pairs = rows.filter_map(row => row.pair())
  agreed = pairs.count(((a, b)) => a.code == b.code)

  // Chance is what would come of pairing each of one observer's labels with each of the other's.
  combinations = pairs.size * pairs.size
  by_chance = Code.all.sum(code => {
    pairs.count(((a, _)) => a.code == code) * pairs.count(((_, b)) => b.code == code)
  })

  if by_chance == combinations { return none }

  Kappa {
    hundredths: percent(agreed * pairs.size - by_chance, combinations - by_chance),
    observed_percent: percent(agreed, pairs.size),
    chance_percent: percent(by_chance, combinations),
  }
}

// Rounds to the nearest whole percent, and a half upward.
pub fn percent(part: Int, whole: Int) -> Int {
  require whole > 0

  (200 * part + whole).floor_div(2 * whole)
}

// These are Landis and Koch's names for the ranges of kappa.
pub table strength(hundredths: Int) -> Str {
  1..=20   => "slight"
  21..=40  => "fair"
  41..=60  => "moderate"
  61..=80  => "substantial"
  81..=100 => "almost perfect"
  else     => "no better than chance"
}
