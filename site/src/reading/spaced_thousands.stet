// Guesses whether "1 250" in prose is one number. It's likelier to be two, unless it has a scale or
// a currency. What's proved of numbers.stet holds whichever way this guesses.
import ./currency_names { names_currency_first, names_currency_last }
import ./hints { year_in }
import ./labels { is_label }
import ./marks { digits, gap_at_end, gap_at_start, suffix_size }
import ./numbers { Extent, end_of_spaced_groups, minus_signs }
import ./units { currency_signs, sharing_sign, sign_at_end }

// `floor` is where the number before ended.
pub fn is_spaced_amount(text: Str, floor: Int, first_digit: Int) -> Bool {
  proved require 0 <= floor <= first_digit < text.size and text[first_digit].is_digit()
  proved require every i in floor..first_digit { not text[i].is_digit() }

  first_end = text.bytes.skip(first_digit, digits)
  end = end_of_spaced_groups(text, first_end)
  goes_on_with_commas = text[end..].starts_with(",") and text.bytes.skip(end + 1, digits) == end + 4
  if first_end - first_digit > 3 or end == first_end or goes_on_with_commas { return false }

  var whole = Extent(text, floor, first_digit, true)
  if whole.start < first_digit { return false }
  if ends_in_currency(text[..first_digit]) { return true }

  whole.grow(false)
  has_units(whole) and not opens_with_label(whole, first_end)
}

// Signs and parentheses may come between a currency and its digits.
fn ends_in_currency(text: Str) -> Bool {
  var end = text.size
  loop {
    size = max(gap_at_end(text[..end]), suffix_size(text[..end], minus_signs))
    if size == 0 and text.bytes[..end].last() is not some('(' | '+') { break }
    end -= max(size, 1)
  }

  sign_at_end(text[..end]) is not none or names_currency_last(text[..end])
}

fn has_units(whole: Extent) -> Bool {
  if whole.exponent is not none or whole.currency is not none { return true }

  // The EUR of "1 249 EUR (1 100)" stands after this number, though it's read with the next.
  after = whole.text[whole.numeral_end..]
  (inside, outside) = after.cut(')')
  sharing_sign(whole.text[whole.start..whole.end]) is not none
    or names_currency_first(if inside.is_blank() { outside else "" } else { after })
    or currency_signs.any(
      sign => after.trim().strip_prefix(sign.text)?.trim().starts_with("(") == true
    )
}

// Whether the digits up to `end` name something, as in "Tier 1 250 million". They can't if they
// have a sign or end a range, or if the rest starts with a zero, as in "In May 25 000 euros".
fn opens_with_label(whole: Extent, end: Int) -> Bool {
  before = whole.text[..whole.start].replace("\u{a0}", " ")
  word = before.cut_last(' ').1 else before
  ends_range =
    whole.floor > 0 and whole.text[whole.floor..whole.start] == "-" and year_in(word) is none
  whole.start == whole.numeral_start
    and not word.ends_with("(")
    and not ends_range
    and not whole.text[end + gap_at_start(whole.text[end..])..].starts_with("0")
    and is_label(before, whole.text[whole.start..end], whole.text[end..])
}
