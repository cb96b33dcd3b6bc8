// Exact amounts. Nothing on this page is ever a float, and an amount has no largest size.
import big

// An amount is a whole number of ticks, and a tick is 10^-15 of a euro, a dollar or any other unit.
// That leaves room for half of the last digit of a figure in cents that has twelve decimals.
pub const tick_places = 15

pub type Amount = big.Integer

pub fn zero() -> Amount { big.Integer.from_int(0) }

pub fn power_of_ten(exponent: Size) -> big.Integer { big.Integer.from_int(10).pow(exponent) }

pub fn is_less(a: Amount, b: Amount) -> Bool { a.compare(b) < 0 }

pub fn lesser(a: Amount, b: Amount) -> Amount {
  if is_less(a, b) { a } else { b }
}

pub fn greater(a: Amount, b: Amount) -> Amount {
  if is_less(a, b) { b } else { a }
}

// A figure at a scale is multiplied by ten to the power of its `exponent`.
pub table Scale | exponent: Int | label: Str       | word: Str {
  cents         | -2            | "Cents or pence" | "cents"
  ones          | 0             | "Ones"           | ""
  thousands     | 3             | "Thousands"      | "thousand"
  lakhs         | 5             | "Lakhs"          | "lakh"
  millions      | 6             | "Millions"       | "million"
  crores        | 7             | "Crores"         | "crore"
  billions      | 9             | "Billions"       | "billion"
  trillions     | 12            | "Trillions"      | "trillion"
}

// What someone who reads the text takes it to mean: its sign, then its digits with at most one
// point among them, times the scale. Commas before the point are skipped.
pub spec fn reads_as(text: [u8], scale: Scale, amount: Amount) -> Bool {
  (whole, after_point) = text.cut('.')
  fraction = after_point else []
  zeros = tick_places + scale.exponent - fraction.size
  size = value_of_digits(text.filter(c => c.is_digit()), 10) * big.power(10, zeros)

  zeros >= 0
    and whole.any(c => c.is_digit())
    and (every i, c in whole {
      c.is_digit() or c == if i == 0 { '-' } else { ',' }
    })
    and are_digits(fraction)
    and amount.value() == if text.first() == some('-') { -size } else { size }
}

spec fn are_digits(text: [u8]) -> Bool {
  every c in text { c.is_digit() }
}

// Writes every digit of an amount at a scale, as in "-1,249.5" for millions.
pub fn with_commas(amount: Amount, scale: Scale = :ones) -> Text {
  claim reads_as(result, scale, amount)

  (whole, fraction) = split_at_point(amount.magnitude, tick_places + scale.exponent)
  joined(amount.negative, in_threes(whole), fraction)
}

// Writes an amount for a program to read, as in "-1249500000".
pub fn plain(amount: Amount) -> Text {
  claim reads_as(result, :ones, amount) and not result.has(',')

  (whole, fraction) = split_at_point(amount.magnitude, tick_places)
  joined(amount.negative, whole, fraction)
}

// Writes an amount for a sentence, as in "−1,249.5 million".
pub fn in_words(amount: Amount, scale: Scale) -> Text {
  spec minus = if amount.value() < 0 { "−" } else { "" }
  spec word = if scale.word.is_empty() { "".bytes } else { " ".bytes + scale.word.bytes }
  claim result.bytes == minus.bytes + with_commas(amount.abs(), scale).bytes + word

  var text: Text = if amount.sign() < 0 { "−" } else { "" }
  text.add(with_commas(amount.abs(), scale))
  if not scale.word.is_empty() { text.add(" {scale.word}") }
  text
}

// Returns the digits before and after the point, without the zeros at the end of the fraction.
fn split_at_point(ticks: big.Nat, places: Size) -> (Text, Text) {
  claim result.0.size > 0
    and are_digits(result.0)
    and are_digits(result.1)
    and result.1.size <= places
  claim ticks.value()
    == value_of_digits(result.0.bytes + result.1.bytes, 10) * big.power(10, places - result.1.size)

  unpadded = ticks.decimal()
  digits = unpadded.pad_start(places + 1, '0')
  proof zeros_in_front(digits.size - unpadded.size, unpadded)
  point = digits.size - places

  var end = digits.size
  while end > point and digits[end - 1] == '0' {
    invariant ticks.value()
      == value_of_digits(digits.bytes[..end], 10) * big.power(10, digits.size - end)

    end -= 1
  }

  (digits[..point], digits[point..end])
}

proof fn zeros_in_front(count: Int, digits: [u8]) {
  decreases (digits.size, count)
  require count >= 0
  claim value_of_digits(repeated_byte('0', count) + digits, 10) == value_of_digits(digits, 10)

  if digits.size > 0 {
    zeros_in_front(count, digits[..digits.size - 1])
  } else if count > 0 {
    zeros_in_front(count - 1, digits)
  }
}

fn in_threes(digits: Str) -> Text {
  proved require are_digits(digits)
  claim result.bytes.filter(c => c.is_digit()) == digits.bytes
  claim every i, c in result.bytes { c.is_digit() or (i > 0 and c == ',') }

  var text = ""
  for i in 0..digits.size {
    if i > 0 and (digits.size - i) % 3 == 0 { text.add(",") }
    text.add(digits[i..i + 1])
  }

  text
}

fn joined(is_negative: Bool, whole: Str, fraction: Str) -> Text {
  proved require whole.size > 0
    and every i, c in whole.bytes { c.is_digit() or (i > 0 and c == ',') }
  proved require are_digits(fraction)
  claim result.bytes.filter(c => c.is_digit())
    == whole.bytes.filter(c => c.is_digit()) + fraction.bytes
  claim (result.bytes.first() == some('-')) == is_negative
  claim (result.bytes.cut('.').1 else []) == fraction.bytes
  claim every i, c in result.bytes.cut('.').0 {
    c.is_digit() or c == if i == 0 { '-' } else { ',' }
  }

  claim result.bytes.cut('.').0.any(c => c.is_digit())
  claim result.has(',') == whole.has(',')

  signed: Text = if is_negative { "-{whole}" } else { whole }
  if fraction.is_empty() { signed } else { "{signed}.{fraction}" }
}
