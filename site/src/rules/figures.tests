import big
import ./amounts

fn figure(digits: Int, decimals: Decimals, scale: Scale) -> Figure {
  magnitude = big.Integer.from_int(digits).magnitude
  Numeral { is_negative: digits < 0, digits: magnitude, decimals }.at_scale(scale)
}

fn ends(range: Range) -> Text { "{amounts.plain(range.low)} to {amounts.plain(range.high)}" }

expect amounts.plain(figure(-12496, 1, :millions).amount()) == "-1249600000"
expect amounts.plain(figure(1, 12, :cents).amount()) == "0.00000000000001"

expect amounts.plain(figure(9_007_199_254_740_993, 0, :trillions).amount())
  == "9007199254740993000000000000"

expect ends(figure(12, 1, :billions).range()) == "1150000000 to 1250000000"
expect ends(figure(120, 2, :billions).range()) == "1195000000 to 1205000000"
expect ends(figure(-3, 0, :ones).range()) == "-3.5 to -2.5"
expect ends(figure(0, 0, :thousands).range()) == "-500 to 500"

test "figures that are one step apart share no amount" (
  digits: i32,
  decimals: Decimals,
  scale: Scale,
) {
  (lower, upper) = (figure(digits, decimals, scale), figure(Int(digits) + 1, decimals, scale))
  expect lower.range().high == upper.range().low
  expect lower.range().overlap(upper.range()) is none
}
