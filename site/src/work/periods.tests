import test_tabs
import ../reading/spots { spots_in }
import ../rules/facts { Basis, month_names }
import ../testing/drafts { half_year, last_year, the_77, this_year, title, with_bars_or_tabs }
import ../testing/papers { checks_in, periods_in, seen_by_ines, tagged_as_offered }
import ../testing/steps {
  one_is_open, open_draft, select, sheet, stamp, tag_as, tag_column, tally, use_version,
}
import ./revisions { revise }
import ./signing { sign }
import ./suggestions { suggest }
import ./workpapers { Workpaper }

const income = """
  | €m | 2026 | 2025 |
  |-|-|-|
  | Fees | 2.9 | 2.7 |
  | Loans | 5.0 | 6.0 |
  """

fn as_offered(body: Str) -> Workpaper { tagged_as_offered(Workpaper { draft: "{title}\n{body}" }) }

test "an amount gives no period to the rest of its sentence, or to the table under it" {
  (between, grid) = (each("\nIncome\n", "\n", "\n\n"), each(with_bars_or_tabs(income)))
  var paper = as_offered("Fees were €2.9m (2025: €2.4m).{between}{grid}")
  expect periods_in(paper) == [this_year, last_year, this_year, last_year, this_year, last_year]
  expect checks_in(paper) == ["≠ Fees, {last_year}", "= Fees, {this_year}"]
  expect not sign(edit paper, seen_by_ines())
}

test "tagged as offered, last year's fees conflict with the table, and need a note" with test_tabs {
  tab = open_draft("{title}\nFees were €2.9m (2025: €2.4m).\nIncome\n{income}")
  select(tab, "2.9")
  for _ in 0..6 {
    expect tab.value("Period") == "year"
    tab.press("enter")
  }

  expect tally(tab) == "1 0 0 1"
  expect stamp(tab) == :blank and tab.is_visible(one_is_open) and not tab.is_visible("Sign off")
}

test "a new version that changes 2.8m to 2.9m drops no tag" {
  paper = as_offered("Fees were €2.8m (2025: €2.4m).\n{each(with_bars_or_tabs(income))}")
  expect checks_in(paper).sorted() == ["≠ Fees, {last_year}", "≠ Fees, {this_year}"]

  revision = revise(paper, paper.draft.replace("€2.8m", "€2.9m"))
  expect revision.losses() == []
  expect checks_in(revision.paper) == ["≠ Fees, {last_year}", "= Fees, {this_year}"]
}

test "9m is no period if it has a currency or a decimal point" {
  amount = each("€9m", "EUR 9m", "€9M", "(€1,234.9m)")
  expect periods_in(as_offered("Fees were {amount} and loans were €5m.")) == [this_year, this_year]
  expect periods_in(as_offered("We had 2.9m customers and fees of €5m.")) == [this_year]
}

test "9M with neither is still nine months" {
  expect periods_in(as_offered("In 9M 2026, fees were €5m.")) == ["9 months to 31 Dec 2026"]
  expect periods_in(as_offered("We had 9m customers and fees of €5m."))
    == ["9 months to 31 Dec 2026"]

  grid = each(with_bars_or_tabs("| €m | 9M 2025 |\n|-|-|\n| Fees | 5 |"))
  expect periods_in(as_offered(grid)) == ["9 months to 30 Sep 2025"]
}

// Each has an amount at its "@", and a figure of 77 that's for this period.
const layouts: List<(Text, Text)> = [
  ("{title}\nFees were @ and loans were €77m.", this_year),
  ("{title}\nIn the quarter fees were @ (2025: €77m).", "3 months to 31 Dec 2025"),
  ("{title}\nWe held @ months of cash, and loans of €77m.", this_year),
  ("{title}\nLoans were €77m beside fees of @.", this_year),
  ("{title}\nFees were @.\n€m\tActual\nLoans\t77", this_year),
  ("{title}\nFees were @ June 2025.\n€m\tActual\nLoans\t77", last_year),
  ("{title}\n€m\tOver @ each\nLoans\t77", this_year),
  ("{title}\n€m\tOver @ each\tOther\nLoans\t1\t77", this_year),
  ("{title}\n\tOver @ each\t\n€m\tActual\tPlan\nLoans\t1\t77", this_year),
  ("{title}\n€m\t2024\t2025\nTax\t1\t2\nIn 2022 and 2023 it was @.\nLoans\t5\t77", last_year),
  ("Annual report 2026\nFees were @ 2025.\nLoans were €77m.", this_year),
  ("Annual report 2026\nFees were @ June 2025.\nLoans were €77m.", this_year),
  ("Annual report 2026\n€m\tA\tB\tC\nTax\t1\t1\t1\nFees\t@\t6\t30\nLoans\t1\t1\t77", this_year),
  ("# Report for 2026 on fees of @\nLoans were €77m.", this_year),
  ("Fees were @ at 31 December 2026.\nLoans were €77m.", this_year),
  ("Quarter: @ at 31 December 2026.\nLoans were €77m.", "3 months to 31 Dec 2026"),
]

// These look like a count of months, a day or a year.
const wholes: List<Text> = ["3", "6", "9", "12", "30", "2024", "1,009"]
const fractions: List<Text> = ["", ".3", ".9", ".30", ".2024"]

table Units | before: Str | after: Str {
  bare      | ""          | ""
  euro      | "€"         | ""
  code      | "EUR "      | ""
  dollar    | "$"         | ""
  us_dollar | "US$ "      | ""
  rupee     | "Rs. "      | ""
  negative  | "−£"        | ""
  bracketed | "(€"        | ")"
  code_last | ""          | " EUR"
  sign_last | ""          | " €"
  in_words  | ""          | " euros"
}

table Size | text: Str {
  ones     | ""
  small_m  | "m"
  big_m    | "M"
  in_full  | " million"
}

// A new version goes by this period.
fn given_in(draft: Str) -> Text? {
  spots = spots_in(draft)
  period = try period_given(the_77(draft), period_of_report(draft, spots.values()))
  Basis { span: period.span, date: period.date, currency: "EUR" }.period()
}

fn offered_in(draft: Str) -> (Span, time.Date?) {
  spots = spots_in(draft)
  entry = suggest(the_77(draft), spots, Workpaper { draft })
  (entry.span, entry.date)
}

test "wherever an amount stands, and however it's written, the words alone give the period" (
  units: Units,
  size: Size,
  picks: (u8, u8),
) {
  (whole, fraction) = (wholes[Int(picks.0) % wholes.size], fractions[Int(picks.1) % fractions.size])

  // A bare 9m may be a period, and "2024 €" may be a heading's year.
  if fraction.is_empty() and units == :bare { return }
  if "{units.before}{whole}{fraction}{size.text}" == "2024" { return }

  amount = "{units.before}{whole}{fraction}{size.text}{units.after}"
  for (layout, period) in layouts {
    draft = layout.replace("@", amount)
    expect (draft, given_in(draft)) == (draft, some(period))
    expect offered_in(draft) == offered_in(layout.replace("@", "$5"))
  }
}

test "an amount that can't be read gives no period either" {
  amount = each("€2,9m", "€1.234,9M", "1.234,9m", "2,9m EUR", "€2024,3", "(9m euros)")
  for (layout, period) in layouts { expect given_in(layout.replace("@", amount)) == period }
}

test "a currency beside a heading's period doesn't make that an amount" {
  (heading, period) = each(
    ("2025 £", last_year),
    ("FY 2025 € Mio.", last_year),
    ("2025 $’000", last_year),
    ("31.12.2025 €", last_year),
    ("2025.12.31", last_year),
    ("June 30,2025 $", "Year to 30 Jun 2025"),
    ("June 30 $\n\t2025", "Year to 30 Jun 2025"),
    ("Q4 USD", "3 months to 31 Dec 2026"),
    ("EUR\n\t9M 2025", "9 months to 30 Sep 2025"),
    ("US$\n\t2025", last_year),
  )
  expect given_in("{title}\n\t{heading}\nLoans\t77") == period
}

test "a year with a currency after it is an amount only in a sentence, where it ends no date" {
  (line, period) = each(
    ("Fees were 2025 EUR.", this_year),
    ("Income for 2025 € million", last_year),
    ("These are for the year to 30 June 2025 € million.", "Year to 30 Jun 2025"),
    ("These are last year's (2025).", last_year),
  )
  expect given_in("{title}\n{line}\n\tActual\nLoans\t77") == period
}

expect given_in("EUR    30 June 2025\nFees            1\nLoans were €77m.") == "Year to 30 Jun 2025"

// An interim report's "FY 2025" ends with the financial year, and not with the report's own period.
const half_years = "| €m | H1 2026 | H1 2025 | FY 2025 |\n| Fees | 11 | 12 | 23 |"

test "beside half years, a full year conflicts with the year to 31 December" with test_tabs {
  tab = open_draft(
    "{half_year}\n{half_years}\n\nFees for the year ended 31 December 2025 were €25m."
  )
  select(tab, "11")
  for period in ["six_months 2026-06-30", "six_months 2025-06-30", "year 2025-12-31"] {
    expect "{tab.value("Period")} {tab.value("Date")}" == period
    tab.press("enter")
  }

  tag_as(tab, "€25m", "Fees")
  expect tally(tab) == "1 0 0 0"
}

test "a full year ends where the report's twelve months do" with test_tabs {
  (draft, date) = each(
    ("{half_year}\n{half_years.replace("FY ", "FY")}", "2025-12-31"),
    (
      "Results for the nine months ended 30 September 2026\n{half_years.replace("H1", "9M")}",
      "2025-12-31",
    ),
    ("Results for the six months ended 30 September 2026\n{half_years}", "2025-03-31"),
  )
  tab = open_draft(draft)
  select(tab, "23")
  expect tab.value("Period") == "year" and tab.value("Date") == date
}

// The period of the 77. The form and a new version have to agree on it.
fn period_of_77(draft: Str) -> Text {
  spots = spots_in(draft)
  spot = the_77(draft)
  entry = suggest(spot, spots, Workpaper { draft })
  given = periods_given(draft, spots)[spot.number.at]
  expect (entry.span, entry.date) == (given.span, some(given.date))
  "{given.span.name} {given.date}"
}

// Each has a figure of 77 for the full year "FY@".
const bodies: List<Text> = [
  "€m\tH1 2026\tFY@\nFees\t1\t77",
  "€m\tFY@ restated*\nFees\t77",
  "\tFY@\t\n€m\tActual\tPlan\nFees\t1\t77",
  "\tHalf year\t\n€m\t2026\tFY@\nFees\t1\t77",
  "Figures for FY@\n€m\tActual\nFees\t77",
  "Fees were €77m in FY@.",
  "In the first half fees were €5m (FY@: €77m).",
]

fn month_end(year: Int, month: Int) -> time.Date {
  time.Date.of(year + month / 12, month % 12 + 1, 1)?.plus_days(-1) else panic("there's no date")
}

test "whichever month a financial year ends in, its interim reports end a full year there" {
  (closing, (length, months)) = (each(1..=12), each(("six", 6), ("nine", 9)))
  end = month_end(2026, (closing + months - 1) % 12 + 1)
  opening = "Results for the {length} months ended {end.day} {month_names[end.month - 1]} 2026"
  for body in bodies {
    for year in [2024, 2025] {
      for written in [" {year}", "{year}"] {
        draft = "{opening}\n{body.replace("@", written)}"
        expect "{draft} {period_of_77(draft)}" == "{draft} year {month_end(year, closing)}"
      }
    }
  }
}

test "in any other report, a full year takes the report's day and month" {
  (opening, date) = each(
    ("Results for the year ended 30 June 2026", "2025-06-30"),
    ("Results for the three months ended 31 March 2026", "2025-03-31"),
    ("Results as at 30 September 2026", "2025-09-30"),
    ("Results for H2 2026", "2025-12-31"),
    ("Results for the second half ended 31 March 2026", "2025-03-31"),
  )
  expect period_of_77("{opening}\n€m\t{each("FY 2025", "FY2025")}\nFees\t77") == "year {date}"
}

test "a part of a financial year, or one with a date of its own, isn't moved" {
  (heading, period) = each(
    ("H1 FY@", "six_months 2025-06-30"),
    ("Q2 FY@", "three_months 2025-06-30"),
    ("As at H1 FY@", "instant 2025-06-30"),
    ("FY@\t\n\tOther\tH1", "six_months 2025-06-30"),
    ("FY@ to 31 March 2025", "year 2025-03-31"),
    ("FY@\t2025", "six_months 2025-06-30"),
    ("As at FY@", "instant 2025-12-31"),
    ("FY\t\n\t2024\t2025", "year 2025-12-31"),
  )
  figures = if heading.has('\t') { "1\t77" } else { "77" }
  draft = "{half_year}\n€m\t{heading.replace("@", each(" 2025", "2025"))}\nFees\t{figures}"
  expect period_of_77(draft) == period
}

test "a full year is offered the same, whichever dates have been tagged" {
  paper = tagged_as_offered(Workpaper { draft: "{half_year}\n€m\tQ1 2026\tFY 2025\nFees\t1\t2" })
  expect "{paper.read_facts()[1].subject.basis.date}" == "2025-12-31"
}

test "a new title drops a full year's tag just if it moves that year's end" {
  (opening, is_dropped) = each(
    ("Results for the nine months ended 30 September 2026", false),
    ("Results for the six months ended 30 September 2026", true),
    ("Results for the nine months ended 30 June 2026", true),
  )
  paper = tagged_as_offered(Workpaper { draft: "{half_year}\n{half_years}" })
  expect revise(paper, "{opening}\n{half_years}").losses().has("Fees, 23") == is_dropped
}

test "a full year's column is tagged in its rows' units, and goes with the title" with test_tabs {
  draft = """
    {half_year}
    | €m | H1 2026 | FY 2025 |
    | Fees | 11 | 23 |
    | Loans over 1 000 euros | 300 | 280 |
    | Audit (€000) | 45 | 90 |
    """
  tab = open_draft(draft)
  tag_column(tab, "23", 2)
  expect sheet(tab).map(row => "{row.money()}, {row.period} {row.date}")
    == ["23000000", "280000000", "90000"].map(amount => "{amount} EUR, Year to 2025-12-31")
  expect use_version(tab, draft.replace("30 June", "30 September"))
    == ["Fees, 23", "Loans over 1 000 euros, 280", "Audit (€000), 90"]
}
