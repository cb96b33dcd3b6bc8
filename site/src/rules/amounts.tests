import big

fn units(count: Int) -> Amount { power_of_ten(tick_places).mul_int(count) }

expect with_commas(zero()) == "0"
expect with_commas(units(100)) == "100"
expect with_commas(units(-1_249_500_000), :millions) == "-1,249.5"
expect with_commas(units(1), :trillions) == "0.000000000001"
expect with_commas(units(12), :cents) == "1,200"
expect with_commas(big.Integer.from_int(-5)) == "-0.000000000000005"
expect in_words(units(-2_100_000_000), :billions) == "−2.1 billion"
expect in_words(units(7), :ones) == "7"

test "a whole amount is written as the same Int would be" (count: Int) {
  expect plain(units(count)) == "{count}"
  expect with_commas(units(count)) == count.with_commas()
}

// The claims take each scale's exponent and word from its table, so those are spelled out here.
expect Scale.all.map(scale => in_words(units(1_000_000_000_000), scale)) == [
  "100,000,000,000,000 cents", "1,000,000,000,000", "1,000,000,000 thousand", "10,000,000 lakh",
  "1,000,000 million", "100,000 crore", "1,000 billion", "1 trillion",
]
