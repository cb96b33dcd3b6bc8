// Hides a text's amounts from the search for its period, since "€2.9m" isn't nine months and
// "$2025" isn't a year. They're hidden from the search for a row's units too.
import ./hints { currency_names, dates_in, names_currency_first, sign_in }
import ./labels { is_label, words_in, year_named }
import ./marks { gap_at_start, letters }
import ./numbers { Number, Piece }
import ./units { currency_signs, sharing_sign }

// Returns the text that these pieces were cut from, with the one word "x" for each amount that has
// a currency or a decimal point. That's padded, so all else stays where it was.
pub fn without_amounts(pieces: [Piece], is_sentence: Bool = false) -> Text {
  var masked = "", follows_amount = false
  for i, piece in pieces {
    (text, is_hidden) = match piece {
      :words(words) => (words[..], false)
      :unreadable(written) => (written[..], is_unreadable_amount(written))
      :number(number) => (
        number.text[..],
        is_amount(number, words_at(pieces, i - 1), words_at(pieces, i + 1))
          or (is_sentence and is_amount_like_year(number, masked)),
      )
    }

    name = if follows_amount { currency_name_size(text) } else { 0 }
    masked.add(
      if is_hidden { "x".pad_start(text.size) } else { "{" ".repeat(name)}{text[name..]}" }
    )
    follows_amount = is_hidden
  }

  masked
}

fn words_at(pieces: [Piece], i: Int) -> Str {
  if pieces.get(i) is some(:words(words)) { words } else { "" }
}

// Measures the " euros" that follows "9m" in "9m euros".
fn currency_name_size(after: Str) -> Int {
  words = (after.first_bytes(24).strip_prefix(" ") else return 0).lower_ascii()
  currency_names.first_where(it => words.starts_with(it.0)).map(it => 1 + it.0.size) else 0
}

fn is_amount(number: Number, before: Str, after: Str) -> Bool {
  if not number.is_figure() { return false }
  if number.numeral.decimals > 0 { return true }

  (first, rest) = number.text.replace("\u{a0}", " ").cut(' ')
  if number.currency is none and sharing_sign(number.text) is none {
    return currency_name_size(after) > 0 or currency_name_size(" {rest else ""}") > 0
  }

  // The currency in "Q1 USD" or "June 30 $" is that of the figures which it heads.
  number.scale is not none or not is_label(before, first, "")
}

// "2025 EUR" heads a column or a table, but in a sentence it's an amount unless it ends a date.
fn is_amount_like_year(number: Number, before: Str) -> Bool {
  number.is_year_with_unit() and dates_in("{before}{number.text}") == dates_in(before)
}

fn is_unreadable_amount(text: Str) -> Bool {
  not is_unreadable_date(text)
    and (text.has('.') or currency_signs.any(sign => text.contains(sign.text)))
}

// "€2,9m" is flagged as unreadable, but so are the dates "31.12.2026 €" and "2026.12.31".
fn is_unreadable_date(text: Str) -> Bool {
  years = words_in(text).filter(word => word[0].is_digit()).map(word => year_named(word))
  years is [.., some(_)] | [some(_), _, _]
}

// Returns the words that may give units to other figures. Each figure among them becomes "x", along
// with what says its own units, as the "euro cents per share" of "50 euro cents per share" does.
// In a heading, "2025 EUR" is a year and its units.
pub fn without_own_figures(pieces: [Piece], is_heading: Bool = false) -> Text {
  var kept = "", follows_figure = false
  for i, piece in pieces {
    (text, is_hidden) = match piece {
      // The end of a range such as "100-500 USD" is a figure, though it's read as a label.
      :words("-") | :number(_) if follows_figure => ("", true)
      :words(words) => (words[if follows_figure { own_units_size(words) } else { 0 }..], false)
      :unreadable(written) => (written[..], not is_unreadable_date(written))
      :number(number) =>
        (number.text[..], is_own_figure(number, kept, words_at(pieces, i + 1), is_heading))
    }

    kept.add(if is_hidden { " x " } else { text })
    follows_figure = is_hidden
  }

  kept
}

fn is_own_figure(number: Number, before: Str, after: Str, is_heading: Bool) -> Bool {
  if is_amount(number, before, after) { return true }
  if is_amount_like_year(number, before) { return not is_heading }
  if year_named(number.text) is not none { return not is_heading and names_currency_first(after) }

  is_footnote = number.text.bytes is ['(', _, ')'] or (before.is_empty() and number.text.size == 1)
  counts_months = number.text == "9M" or after.lower_ascii().starts_with(" months")
  number.is_figure() and sign_in(number.text) is none and not is_footnote and not counts_months
}

fn own_units_size(after: Str) -> Int {
  words = after.lower_ascii()
  var end = 0
  loop {
    start = words.bytes.skip(end + gap_at_start(words[end..]), after_figure)
    unit = own_units.first_where(it => words[start..].starts_with(it)) else return end
    if words.bytes.skip(start, letters) > start + unit.size { return end }
    end = start + unit.size
  }
}

const after_figure = ascii_set(" )")

// Each comes before any shorter one that it starts with.
const own_units: List<Text> =
  currency_names.map(it => it.0) + ["euro", "us", "u.s.", "cents", "cent", "c", "per share", "p"]
