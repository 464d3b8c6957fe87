test "every tenth from 0.1 to 600 is read exactly" {
  for tenths in 1..=6000 {
    expect read_amount("{tenths / 10}.{tenths % 10}") == tenths * 100
  }
}

expect read_amount(each("4", " 4 ", "4.", "4.00", "04", "4,0")) == 4000
expect read_amount(each(".5", "0,5")) == 500

expect read_amount(
  each("", " ", "four", "4 s", "0:04", "1,000", "1.2.3", "NaN")
) fails BadAmount.not_a_number

expect read_amount(
  each("0", "0.05", "-4", "600.1", "99999999999999999999999")
) fails BadAmount.out_of_range

expect read_amount(each("0.25", "599.99", "600.00000000000000000001")) fails BadAmount.not_in_tenths
