import test_tabs { css }
import ./steps { compare_letters, compare_sample }

with test_tabs

// Of the 17 pairs, Dana's labels number 5, 4, 6 and 2, and Marcus's 4, 6, 6 and 1. So chance gives
// 82 / 289, and kappa is (14 × 17 - 82) / (289 - 82).
test "the sample's kappa, and what it leaves out" {
  tab = compare_sample()
  expect tab.texts(css(".kappa > *")) == ["κ 0.75", "substantial"]
  expect tab.texts(css(".bars b")) == ["82%", "28%"]
  expect tab.attribute(css(".meter .chance"), "style") == "width: 28%;"
  expect tab.texts(css(".agreement p")) == [
    "Cohen’s kappa, for the 17 matched pairs. With so few, take it as a rough guide.",
    "Kappa leaves out the 4 unmatched taps. If each counts as a disagreement, you agreed on 14 of 21, or 67%.",
  ]
}

test "the table has Dana's labels down the side, and Marcus's across" {
  tab = compare_sample()
  expect tab.texts(css(".matrix th")) == ["Dana ↓ Marcus →", "O", "C", "R", "A", "No tap"]
  expect tab.texts(css(".matrix tbody tr")) == [
    "Open question 4 1 0 0 0",
    "Closed question 0 4 0 0 0",
    "Reflection 0 1 5 0 1",
    "Advice 0 0 1 1 1",
    "No tap 0 0 1 1",
  ]
}

test "where there's no kappa, it says why" {
  expect compare_letters("RR", "RR")
    .has_text(css(".agreement"), "every matched tap has the same label")
  expect compare_letters("R.", ".R").texts(css(".agreement p"))
    == ["There’s no kappa, because no taps match."]
}

test "observers who never agree do worse than chance" {
  expect compare_letters("OC", "CO").texts(css(".kappa > *"))
    == ["κ −1.00", "no better than chance"]
}
