// Picks dates, periods and units out of the words near a number. They're only ever suggestions.
import time
import ../rules/amounts { Scale }
import ../rules/facts { Span }
import ./currency_names { currencies_named }
import ./labels { month_named, words_in, year_named }
import ./units { Sign, currency_signs, run_together, scale_named }

// Finds dates such as "31 Dec 2026", "December 31, 2026", "2026-12-31" and "Q4 2026".
pub fn dates_in(text: Str) -> List<time.Date> {
  words = words_in(text)
  var dates = List<time.Date>()
  for i in 0..words.size {
    if date_at_start(words[i..]) is some(date) { dates.push(date) }
  }

  dates
}

// Also returns the words that lead up to that date, as in "six months ended 30 June 2026".
pub fn first_month_end(text: Str) -> (time.Date, Text)? {
  words = words_in(text)
  for i in 0..words.size {
    if date_at_start(words[i..]) is some(date) and date.plus_days(1)?.day == 1 {
      return (date, words[max(0, i - 3)..i + 1].join(" "))
    }
  }

  none
}

fn date_at_start(words: [Text]) -> time.Date? {
  [first, second, ..] = words else return none
  if closing_day(first) is some((month, day)) {
    return time.Date.of(try year_named(second), month, day)
  }

  third = try words.get(2)
  if year_named(first) is some(year) {
    return time.Date.of(year, try second.to_int(), try third.to_int())
  }

  (month, day) = if month_named(first) is none { (second, first) } else { (first, second) }
  time.Date.of(try year_named(third), try month_named(month), try day.to_int())
}

fn closing_day(period: Str) -> (Int, Int)? {
  match period {
    "Q1" => (3, 31)
    "Q2" | "H1" => (6, 30)
    "Q3" | "9M" => (9, 30)
    "Q4" | "H2" => (12, 31)
    else => none
  }
}

pub fn year_in(text: Str) -> Int? { words_in(text).filter_map(word => year_named(word)).last() }

pub fn span_in(text: Str) -> Span? {
  spaced = spaced_words(text)
  Span.all.first_where(span => names_span(spaced, span))
}

pub fn names_part_of_year(text: Str) -> Bool {
  spaced = spaced_words(text)
  [Span.three_months, :six_months, :nine_months].any(span => names_span(spaced, span))
}

fn names_span(spaced: Str, span: Span) -> Bool {
  phrases_for(span).any(phrase => spaced.contains(" {phrase} "))
}

pub fn spaced_words(text: Str) -> Text { " {words_in(text.lower_ascii()).join(" ")} " }

fn phrases_for(span: Span) -> List<Text> {
  match span {
    :instant => ["as at", "as of", "balance sheet", "financial position"]
    :three_months => ["three months", "3 months", "quarter", "q1", "q2", "q3", "q4"]
    :six_months => ["six months", "6 months", "half", "h1", "h2"]
    :nine_months => ["nine months", "9 months", "9m"]
    :year => ["year", "years", "twelve months", "12 months", "fy"]
  }
}

pub fn sign_in(text: Str) -> Sign? {
  currency_signs.first_where(
    sign => text.cut_text(sign.text) is (before, some(after))
      and not run_together(before, sign.text)
      and not run_together(sign.text, after)
  )
}

// A heading may also give its currency in words, as in "millions of euros".
pub fn sign_or_name_in(heading: Str) -> Sign? {
  sign_in(heading) else currencies_named(heading).first()
}

const period_words: List<Text> = [
  "as", "at", "of", "to", "for", "the", "in", "year", "half", "quarter", "months", "three", "six",
  "nine", "twelve", "ended", "fy",
]

// Whether a heading is "Total", but for its period and units. "Total assets" isn't.
pub fn is_headed_total(heading: Str) -> Bool {
  bare = if sign_in(heading) is some(sign) { heading.replace(sign.text, " ") } else { heading }
  words_in(bare).filter(word => not gives_period_or_scale(word)).map(word => word.lower_ascii())
    == ["total"]
}

fn gives_period_or_scale(word: Str) -> Bool {
  word.bytes.any(c => c.is_digit())
    or month_named(word) is not none
    or period_words.has(word.lower_ascii())
    or scale_named(word.lower_ascii()) is not none
}

// Reads a heading such as "in millions", "€m" or "£’000". A letter counts only after a currency.
pub fn scale_in(text: Str) -> Scale? { scales_in(text, sign: sign_in(text)?.text).first() }

pub fn scales_in(text: Str, sign: Str?) -> List<Scale> {
  words_in(text).filter_map(word => {
    if word == "000" or word == "000s" { return some(Scale.thousands) }

    scale = try scale_named(word.lower_ascii())
    is_after_sign = sign is some(it) and text.replace(" ", "").contains("{it}{word}")
    if word.size > 1 or is_after_sign { some(scale) } else { none }
  })
}
