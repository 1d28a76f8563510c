expect times(85.00, 2.5) == 212.50
expect times(0.05, 0.5) == 0.03
expect times(9_999_999.99, 99_999.99) == 999_999_899_000.00

expect percent_of(100.00, 8.875) == 8.88
expect percent_of(999_999_899_000.00, 100) == 999_999_899_000.00

expect tax_within(119.00, 19) == 19.00
expect tax_within(9.99, 20) == 1.67

expect share(1.00, [5.00, 5.00, 5.00]) == [0.34, 0.33, 0.33]
expect share(0.10, [1.00, 0.00, 2.00]) == [0.03, 0.00, 0.07]
expect share(0.00, [0.00, 0.00]) == [0.00, 0.00]
expect share(0.00, []).is_empty()

expect share(900_000_000_000.00, [600_000_000_000.00, 1_200_000_000_000.00])
  == [300_000_000_000.00, 600_000_000_000.00]

// The smallest weight has the largest remainder.
expect share(0.04, [5.00, 3.00, 2.00]) == [0.02, 0.01, 0.01]

test "every small amount is shared as the library's largest remainder method shares it" {
  for code in 1..6 * 6 * 6 * 6 {
    weights = [code % 6, code / 6 % 6, code / 36 % 6, code / 216]
    for cents in 0..=weights.sum() {
      amount = Money.units(cents)
      expect amount.split_by_weights(weights)
        == share(amount, weights.map(weight => Money.units(weight)))
    }
  }
}
