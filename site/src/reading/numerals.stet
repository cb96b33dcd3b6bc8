// Reads the digits of a number that's written in the English way, as in "1,249.60".
import big
import ../rules/figures { Decimals, Numeral }
import ./marks { Mark }

// Typesetters also group digits with a no-break space, a thin space or an apostrophe.
pub const group_marks: List<Mark> = [",", "\u{a0}", "\u{202f}", "\u{2009}", "'", "’"]

// Returns none for anything that might be misread, such as "12,5" or "1.234,56".
pub fn read_numeral(text: Str, is_negative: Bool) -> Numeral? {
  // Every digit that's written is kept, in order, and those after the point are counted.
  claim if result is some(numeral) {
    numeral.digits.value() == value_of_digits(text.bytes.filter(c => c.is_digit()), 10)
      and numeral.decimals == (text.cut('.').1?.size else 0)
      and numeral.is_negative == is_negative
  }

  (whole, after_point) = text.cut('.')
  fraction = after_point else ""
  if not is_well_grouped(whole) or not fraction.bytes.all(c => c.is_digit()) { return none }

  digits = text.bytes.filter(c => c.is_digit())
  Numeral {
    is_negative,
    digits: try big.Nat.parse_decimal(try digits.utf8()),
    decimals: try Decimals.of(fraction.size),
  }
}

// Groups have three digits, but for the Indian ones in the middle of "12,34,567".
fn is_well_grouped(whole: Str) -> Bool {
  var with_commas = whole.replace(" ", ",")
  for mark in group_marks { with_commas = with_commas.replace(mark, ",") }

  groups = with_commas.split(',').list()
  if groups.size == 1 { return true }

  1 <= groups[0].size <= 3
    and not groups[0].starts_with("0")
    and groups[1..].all(group => group.size is 2 | 3)
    and groups[groups.size - 1].size == 3
}
