// Hides a text's amounts from the search for its period, since "€2.9m" isn't nine months and
// "$2025" isn't a year.
import ./hints { currency_names, dates_in }
import ./labels { is_label, words_in, year_named }
import ./numbers { Number, Piece }
import ./units { currency_signs, sharing_sign }

// Returns the text that these pieces were cut from, with the one word "x" for each amount that has
// a currency or a decimal point. That's padded, so all else stays where it was.
pub fn without_amounts(pieces: [Piece], is_sentence: Bool = false) -> Text {
  var masked = "", follows_amount = false
  for i, piece in pieces {
    (text, is_hidden) = match piece {
      :words(words) => (words[..], false)
      :unreadable(written) => (written[..], is_unreadable_amount(written))
      :number(number) => (
        number.text[..],
        is_amount(number, words_at(pieces, i - 1), words_at(pieces, i + 1))
          or (is_sentence and is_amount_like_year(number, masked)),
      )
    }

    name = if follows_amount { currency_name_size(text) } else { 0 }
    masked.add(
      if is_hidden { "x".pad_start(text.size) } else { "{" ".repeat(name)}{text[name..]}" }
    )
    follows_amount = is_hidden
  }

  masked
}

fn words_at(pieces: [Piece], i: Int) -> Str {
  if pieces.get(i) is some(:words(words)) { words } else { "" }
}

// Measures the " euros" that follows "9m" in "9m euros".
fn currency_name_size(after: Str) -> Int {
  words = (after.first_bytes(24).strip_prefix(" ") else return 0).lower_ascii()
  currency_names.first_where(it => words.starts_with(it.0)).map(it => 1 + it.0.size) else 0
}

fn is_amount(number: Number, before: Str, after: Str) -> Bool {
  if not number.is_figure() { return false }
  if number.numeral.decimals > 0 { return true }

  (first, rest) = number.text.replace("\u{a0}", " ").cut(' ')
  if number.currency is none and sharing_sign(number.text) is none {
    return currency_name_size(after) > 0 or currency_name_size(" {rest else ""}") > 0
  }

  // The currency in "Q1 USD" or "June 30 $" is that of the figures which it heads.
  number.scale is not none or not is_label(before, first, "")
}

// "2025 EUR" heads a column or a table, but in a sentence it's an amount unless it ends a date.
fn is_amount_like_year(number: Number, before: Str) -> Bool {
  number.is_year_with_unit() and dates_in("{before}{number.text}") == dates_in(before)
}

// "€2,9m" is flagged as unreadable, but so are the dates "31.12.2026 €" and "2026.12.31".
fn is_unreadable_amount(text: Str) -> Bool {
  years = words_in(text).filter(word => word[0].is_digit()).map(word => year_named(word))
  years is not [.., some(_)] | [some(_), _, _]
    and (text.has('.') or currency_signs.any(sign => text.contains(sign.text)))
}
