import ./helpers { Second, crowded, record }
import ./label_table { count_labeled }
import ./lineup { line_up }

fn rows(first: Str, second: Str) -> List<Row> { line_up(record(first), record(second), 3000).rows }

test "each kind of row is counted apart" {
  lined_up = rows("OOORR.C..", "OOOAA..RR")
  expect tally(lined_up)
    == Tally { same_label: 3, different_labels: 2, only_first: 1, only_second: 2 }
  expect count_labeled(lined_up, :reflection, :advice) == 2
  expect count_labeled(lined_up, :advice, :reflection) == 0
  expect count_labeled(lined_up, none, :reflection) == 2
  expect count_labeled(lined_up, :closed, none) == 1
}

// Of 50 pairs, 20 and 15 agree, and 5 and 10 don't. It's the usual example in textbooks.
test "kappa is 0.40 for 70% agreement where chance gives 50%" {
  first = "O".repeat(25) + "C".repeat(25)
  second = "O".repeat(20) + "C".repeat(5) + "O".repeat(10) + "C".repeat(15)
  expect kappa(rows(first, second))
    == Kappa { hundredths: 40, observed_percent: 70, chance_percent: 50 }
}

test "kappa runs from -1 to 1" {
  expect kappa(rows("OCRA", "OCRA"))?.hundredths == 100
  expect kappa(rows("OOCC", "OCOC"))?.hundredths == 0
  expect kappa(rows("OC", "CO"))?.hundredths == -100
}

test "unmatched taps don't change kappa" {
  expect kappa(rows("OCRAA.", "OCRR.O")) == kappa(rows("OCRA", "OCRR"))
}

test "there's no kappa without pairs, or with only one label" {
  expect kappa(rows("O.", ".O")) is none
  expect kappa(rows("RRR", "RRR")) is none
  expect kappa(rows("RRR", "AAA"))?.hundredths == 0
}

test "kappa agrees with its formula in floats" (a: [(Second, Code)], b: [(Second, Code)]) {
  lined_up = line_up(crowded(a), crowded(b), 10_000).rows
  found = kappa(lined_up) else return
  size = F64(tally(lined_up).matched())
  var observed = 0.0, chance = 0.0
  for code in Code.all {
    observed += F64(count_labeled(lined_up, code, code)) / size
    across = Code.all.sum(other => count_labeled(lined_up, code, other))
    down = Code.all.sum(other => count_labeled(lined_up, other, code))
    chance += F64(across) / size * F64(down) / size
  }

  expect (100.0 * (observed - chance) / (1.0 - chance) - F64(found.hundredths)).abs() <= 0.50001
}

expect [percent(1, 3), percent(2, 3), percent(1, 8), percent(-1, 3)] == [33, 67, 13, -33]

expect [strength(0), strength(60), strength(61)]
  == ["no better than chance", "moderate", "substantial"]
