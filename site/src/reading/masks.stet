// Hides a text's figures from a search, since "€2.9m" isn't nine months, "$2025" isn't a year, and
// "Loans over €1 billion" isn't a row in billions.
import ./currency_names { currency_name_size, lower_case_names, names_currency_first }
import ./hints { dates_in, sign_in }
import ./labels { is_label, words_in, year_named }
import ./marks { gap_at_start, letters }
import ./numbers { Number, Piece }
import ./units { currency_signs, sharing_sign }

// What the text will be searched for.
// - For a period, only amounts with a currency or a decimal point are hidden, as "9M" and "30 June"
//   give one. Each becomes the word "x", padded so that all else stays where it was.
// - For units, any figure is, along with the words for its own units. The text may grow or shrink.
pub type Search = period | units

// What "2025 EUR" is taken for, unless it ends a date. Above a column, it's a year and its units.
pub type YearOrAmount = year | amount

// In a line of prose, it's an amount if the line is a sentence.
pub fn year_or_amount_in(line: Str) -> YearOrAmount {
  if line.ends_with(".") { :amount } else { :year }
}

// Returns the text that these pieces were cut from, without what would mislead the search.
pub fn masked_for(search: Search, pieces: [Piece], like_year: YearOrAmount) -> Text {
  var masked = "", follows_hidden = false
  for i, piece in pieces {
    is_hidden = match search {
      :period => misleads_period(pieces, i, masked, like_year)
      :units =>
        (follows_hidden and ends_range(piece)) or misleads_units(pieces, i, masked, like_year)
    }

    match piece {
      _ if is_hidden => masked.add(stand_in(search, text_of(piece)))
      :words(words) if follows_hidden => masked.add(without_its_units(search, words))
      else => masked.add(text_of(piece))
    }

    follows_hidden = is_hidden
  }

  masked
}

fn text_of(piece: Piece) -> Str {
  match piece {
    :words(text) | :unreadable(text) => text
    :number(number) => number.text
  }
}

fn stand_in(search: Search, figure: Str) -> Text {
  match search {
    :period => "x".pad_start(figure.size)
    :units => " x "
  }
}

// Takes the " euros" from after "9m", or the " euro cents per share" from after "50".
fn without_its_units(search: Search, after: Str) -> Text {
  match search {
    :period => {
      name = currency_name_size(after)
      "{" ".repeat(name)}{after[name..]}"
    }
    :units => after[own_units_size(after)..]
  }
}

// In these two, `earlier` is the text up to the piece, as it's been masked.
fn misleads_period(pieces: [Piece], i: Int, earlier: Str, like_year: YearOrAmount) -> Bool {
  match pieces[i] {
    :words(_) => false
    :unreadable(text) => is_unreadable_amount(text)
    :number(number) => is_amount(number, words_at(pieces, i - 1), words_at(pieces, i + 1))
      or (like_year == :amount and is_amount_like_year(number, earlier))
  }
}

fn misleads_units(pieces: [Piece], i: Int, earlier: Str, like_year: YearOrAmount) -> Bool {
  match pieces[i] {
    :words(_) => false
    :unreadable(text) => not is_unreadable_date(text)
    :number(number) => is_any_figure(number, earlier, words_at(pieces, i + 1), like_year)
  }
}

// The end of a range such as "100-500 USD" is a figure, though it's read as a label.
fn ends_range(piece: Piece) -> Bool { piece is :words("-") | :number(_) }

fn is_any_figure(number: Number, before: Str, after: Str, like_year: YearOrAmount) -> Bool {
  if is_amount(number, before, after) { return true }
  if is_amount_like_year(number, before) { return like_year == :amount }
  if year_named(number.text) is not none {
    return like_year == :amount and names_currency_first(after)
  }

  is_footnote = number.text.bytes is ['(', _, ')'] or (before.is_empty() and number.text.size == 1)
  counts_months = number.text == "9M" or after.lower_ascii().starts_with(" months")
  number.is_figure() and sign_in(number.text) is none and not is_footnote and not counts_months
}

fn words_at(pieces: [Piece], i: Int) -> Str {
  if pieces.get(i) is some(:words(words)) { words } else { "" }
}

fn is_amount(number: Number, before: Str, after: Str) -> Bool {
  if not number.is_figure() { return false }
  if number.numeral.decimals > 0 { return true }

  (first, rest) = number.text.replace("\u{a0}", " ").cut(' ')
  if number.currency is none and sharing_sign(number.text) is none {
    return currency_name_size(after) > 0 or currency_name_size(" {rest else ""}") > 0
  }

  // The currency in "Q1 USD" or "June 30 $" is that of the figures which it heads.
  number.scale is not none or not is_label(before, first, "")
}

// "2025 EUR" could be an amount, but not in "30 June 2025 EUR".
fn is_amount_like_year(number: Number, before: Str) -> Bool {
  number.is_year_with_unit() and dates_in("{before}{number.text}") == dates_in(before)
}

fn is_unreadable_amount(text: Str) -> Bool {
  not is_unreadable_date(text)
    and (text.has('.') or currency_signs.any(sign => text.contains(sign.text)))
}

// "€2,9m" is flagged as unreadable, but so are the dates "31.12.2026 €" and "2026.12.31".
fn is_unreadable_date(text: Str) -> Bool {
  years = words_in(text).filter(word => word[0].is_digit()).map(word => year_named(word))
  years is [.., some(_)] | [some(_), _, _]
}

fn own_units_size(after: Str) -> Int {
  words = after.lower_ascii()
  var end = 0
  loop {
    start = words.bytes.skip(end + gap_at_start(words[end..]), after_figure)
    unit = own_units.first_where(it => words[start..].starts_with(it)) else return end
    if words.bytes.skip(start, letters) > start + unit.size { return end }
    end = start + unit.size
  }
}

const after_figure = ascii_set(" )")

// Each comes before any shorter one that it starts with.
const own_units: List<Text> =
  lower_case_names + ["us", "u.s.", "cents", "cent", "c", "per share", "p"]
