// The period that the draft gives for a number, whatever has been tagged.
import time
import ../reading/hints {
  dates_in, first_month_end, names_part_of_year, spaced_words, span_in, year_in,
}
import ../reading/labels { words_in }
import ../reading/masks { masked_for }
import ../reading/numbers { find_numbers }
import ../reading/spots { Spot, masked_draft }
import ../rules/facts { Span }

pub data Period { span: Span, date: time.Date }

// A report for six or nine months has a `closing_month`, which completes its twelve.
pub data Report { span: Span, date: time.Date, closing_month: Int? = none }

// That's the first end of a month that the draft names, or else the year in its title.
pub fn period_of_report(draft: Str, spots: [Spot]) -> Report? {
  if first_month_end(masked_draft(draft, spots)) is some((date, lead)) {
    // "As at" doesn't say how long the report's period is.
    span = if span_in(lead) == :instant { :year } else { span_in(lead) else :year }
    closing_month = months_left(span, lead).map(left => (date.month + left - 1) % 12 + 1)
    return Report { span, date, closing_month }
  }

  heading = find_numbers((try spots.first()).section)
  year = try year_in(masked_for(:period, heading, like_year: :year))
  Report { span: :year, date: try time.Date.of(year, 12, 31) }
}

fn months_left(span: Span, lead: Str) -> Int? {
  match span {
    :six_months if [" h2 ", " second half "].any(it => spaced_words(lead).contains(it)) => 0
    :six_months => 6
    :nine_months => 3
    else => none
  }
}

// A number that has no full date of its own takes what it lacks from the report's period.
pub fn period_given(spot: Spot, report: Report?) -> Period? {
  if full_year_near(spot)?.in_interim(report) is some(period) { return period }

  has_own_date = words_near(spot).any(text => not dates_in(text).is_empty())
  usual_span = if has_own_date { Span.year } else { report?.span else :year }
  Period { span: span_near(spot) else usual_span, date: try date_near(spot, report?.date) }
}

// The period that the draft gives for each number, by where it starts.
pub fn periods_given(draft: Str, spots: Map<Int, Spot>) -> Map<Int, Period> {
  report = period_of_report(draft, spots.values())
  var given = Map<Int, Period>()
  for at, spot in spots {
    if period_given(spot, report) is some(period) { given[at] = period }
  }

  given
}

// Whether the number that starts here is a "9M" which is read as nine months, and not as an amount.
pub fn is_bare_9m(at: Int, draft: Str, spots: Map<Int, Spot>) -> Bool {
  size = spots.get(at)?.number.text.size else return false

  // Hiding the amounts takes a pass over the whole draft, so that comes second.
  opens_with_9m(draft[at..], size)
    and opens_with_9m(masked_draft(draft, spots.values())[at..], size)
}

// The word may go on past the number, as it does in "9M26".
fn opens_with_9m(text: Str, size: Int) -> Bool {
  words_in(text.first_bytes(size + 2).lower_ascii()).first() == "9m"
}

pub fn span_near(spot: Spot) -> Span? {
  match spot.setting {
    :cell(cell) => {
      for text in cell.legend.dating {
        if span_in(text) is some(span) { return span }
      }

      none
    }
    :prose(sentence) => span_in(sentence.masked.clause) else span_in(sentence.masked.lead)
  }
}

// A bare year takes its day and month from a date that's nearby, or else from the report's own.
pub fn date_near(spot: Spot, reporting_date: time.Date?) -> time.Date? {
  texts = words_near(spot)
  usual = texts.flat_map(text => dates_in(text)).first() else reporting_date
  for text in texts {
    if dates_in(text).first() is some(date) { return date }
    if year_in(text) is some(year) {
      date = usual else return time.Date.of(year, 12, 31)
      return date.plus_months(12 * (year - date.year))
    }
  }

  usual
}

// What "FY 2025" says, or "As at FY 2025".
pub data FullYear { span: Span, year: Int }

// It's none if the number has a date of its own, or is for a part of that year, as in "H1 FY 2025".
pub fn full_year_near(spot: Spot) -> FullYear? {
  texts = words_near(spot)
  if not texts.any(text => text.lower_ascii().contains("fy")) { return none }

  dating = try texts.find_where(text => year_in(text) is not none)
  year = try year_in(texts[dating])

  // Any of a column's headings may have the "FY". The caption comes last, and has other columns'.
  own = texts[..max(dating + 1, texts.size - 1)]
  if not own.any(text => spaced_words(text).contains(" fy ") and year_in(text) == year) {
    return none
  }

  spanning = try own.first_where(text => span_in(text) is not none)
  if names_part_of_year(spanning) or not dates_in(texts[dating]).is_empty() { return none }
  FullYear { span: try span_in(spanning), year }
}

// It's none in any other report, where the year is like one with no "FY".
pub fn FullYear.in_interim(self, report: Report?) -> Period? {
  first_day = try time.Date.of(@year, try report?.closing_month, 1)
  Period { span: @span, date: try first_day.plus_months(1)?.plus_days(-1) }
}

// The words that may date a number, with the likeliest first.
fn words_near(spot: Spot) -> List<Str> {
  match spot.setting {
    :cell(cell) => cell.legend.dating.map(text => text[..])
    :prose(sentence) => [sentence.masked.clause[..], sentence.masked.before[..]]
  }
}
