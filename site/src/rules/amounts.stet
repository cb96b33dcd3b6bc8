// Exact amounts. Nothing on this page is ever a float, and an amount has no largest size.
import big

// An amount is a whole number of ticks, and a tick is 10^-15 of a euro, a dollar or any other unit.
// That leaves room for half of the last digit of a figure in cents that has twelve decimals.
pub const tick_places = 15

pub type Amount = big.Integer

pub fn zero() -> Amount { big.Integer.from_int(0) }

pub fn power_of_ten(exponent: Size) -> big.Integer { big.Integer.from_int(10).pow(exponent) }

pub fn is_less(a: Amount, b: Amount) -> Bool { a.compare(b) < 0 }

pub fn lesser(a: Amount, b: Amount) -> Amount {
  if is_less(a, b) { a } else { b }
}

pub fn greater(a: Amount, b: Amount) -> Amount {
  if is_less(a, b) { b } else { a }
}

// A figure at a scale is multiplied by ten to the power of its `exponent`.
pub table Scale | exponent: Int | label: Str       | word: Str {
  cents         | -2            | "Cents or pence" | "cents"
  ones          | 0             | "Ones"           | ""
  thousands     | 3             | "Thousands"      | "thousand"
  lakhs         | 5             | "Lakhs"          | "lakh"
  millions      | 6             | "Millions"       | "million"
  crores        | 7             | "Crores"         | "crore"
  billions      | 9             | "Billions"       | "billion"
  trillions     | 12            | "Trillions"      | "trillion"
}

// Writes every digit of an amount at a scale, as in "-1,249.5" for millions.
pub fn with_commas(amount: Amount, scale: Scale = :ones) -> Text {
  places = tick_places + scale.exponent
  digits = amount.magnitude.decimal().pad_start(places + 1, '0')
  point = digits.size - places

  var text: Text = if amount.negative { "-" } else { "" }
  for i in 0..point {
    if i > 0 and (point - i) % 3 == 0 { text.add(",") }
    text.add(digits[i..i + 1])
  }

  var end = digits.size
  while end > point and digits[end - 1] == '0' { end -= 1 }
  if end > point { text.add(".{digits[point..end]}") }
  text
}

// Writes an amount for a program to read, as in "-1249500000".
pub fn plain(amount: Amount) -> Text { with_commas(amount).replace(",", "") }

// Writes an amount for a sentence, as in "−1,249.5 million".
pub fn in_words(amount: Amount, scale: Scale) -> Text {
  "{with_commas(amount, scale).replace("-", "−")} {scale.word}".trim()
}
