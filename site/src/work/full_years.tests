// An interim report's "FY 2025" ends with the financial year, and not with the report's own period.
import test_tabs
import time
import ../reading/spots { spots_in }
import ../rules/facts { Span, month_names }
import ../testing/drafts { half_year, the_77 }
import ../testing/papers { tagged_as_offered }
import ../testing/steps { open_draft, select, tag_as, tally }
import ./periods { periods_given }
import ./revisions { revise }
import ./suggestions { suggest }
import ./workpapers { Workpaper }

const fees = "| €m | H1 2026 | H1 2025 | FY 2025 |\n| Fees | 11 | 12 | 23 |"

test "beside half years, a full year conflicts with the year to 31 December" with test_tabs {
  tab = open_draft("{half_year}\n{fees}\n\nFees for the year ended 31 December 2025 were €25m.")
  select(tab, "11")
  for period in ["six_months 2026-06-30", "six_months 2025-06-30", "year 2025-12-31"] {
    expect "{tab.value("Period")} {tab.value("Date")}" == period
    tab.press("enter")
  }

  tag_as(tab, "€25m", "Fees")
  expect tally(tab) == "1 0 0 0"
}

test "a full year ends where the report's twelve months do" with test_tabs {
  (draft, date) = each(
    ("{half_year}\n{fees.replace("FY ", "FY")}", "2025-12-31"),
    (
      "Results for the nine months ended 30 September 2026\n{fees.replace("H1", "9M")}",
      "2025-12-31",
    ),
    ("Results for the six months ended 30 September 2026\n{fees}", "2025-03-31"),
  )
  tab = open_draft(draft)
  select(tab, "23")
  expect tab.value("Period") == "year" and tab.value("Date") == date
}

// The period of the 77. The form and a new version have to agree on it.
fn period_of_77(draft: Str) -> Text {
  spots = spots_in(draft)
  spot = the_77(draft)
  entry = suggest(spot, spots, Workpaper { draft })
  given = periods_given(draft, spots)[spot.number.at]
  expect (entry.span, entry.date) == (given.span, some(given.date))
  "{given.span.name} {given.date}"
}

// Each has a figure of 77 for the full year "FY@".
const bodies: List<Text> = [
  "€m\tH1 2026\tFY@\nFees\t1\t77",
  "€m\tFY@ restated*\nFees\t77",
  "\tFY@\t\n€m\tActual\tPlan\nFees\t1\t77",
  "\tHalf year\t\n€m\t2026\tFY@\nFees\t1\t77",
  "Figures for FY@\n€m\tActual\nFees\t77",
  "Fees were €77m in FY@.",
  "In the first half fees were €5m (FY@: €77m).",
]

fn month_end(year: Int, month: Int) -> time.Date {
  time.Date.of(year + month / 12, month % 12 + 1, 1)?.plus_days(-1) else panic("there's no date")
}

test "whichever month a financial year ends in, its interim reports end a full year there" {
  (closing, (length, months)) = (each(1..=12), each(("six", 6), ("nine", 9)))
  end = month_end(2026, (closing + months - 1) % 12 + 1)
  opening = "Results for the {length} months ended {end.day} {month_names[end.month - 1]} 2026"
  for body in bodies {
    for year in [2024, 2025] {
      for written in [" {year}", "{year}"] {
        draft = "{opening}\n{body.replace("@", written)}"
        expect "{draft} {period_of_77(draft)}" == "{draft} year {month_end(year, closing)}"
      }
    }
  }
}

test "in any other report, a full year takes the report's day and month" {
  (opening, date) = each(
    ("Results for the year ended 30 June 2026", "2025-06-30"),
    ("Results for the three months ended 31 March 2026", "2025-03-31"),
    ("Results as at 30 September 2026", "2025-09-30"),
    ("Results for H2 2026", "2025-12-31"),
    ("Results for the second half ended 31 March 2026", "2025-03-31"),
  )
  expect period_of_77("{opening}\n€m\t{each("FY 2025", "FY2025")}\nFees\t77") == "year {date}"
}

test "a part of a financial year, or one with a date of its own, isn't moved" {
  (heading, period) = each(
    ("H1 FY@", "six_months 2025-06-30"),
    ("Q2 FY@", "three_months 2025-06-30"),
    ("As at H1 FY@", "instant 2025-06-30"),
    ("FY@\t\n\tOther\tH1", "six_months 2025-06-30"),
    ("FY@ to 31 March 2025", "year 2025-03-31"),
    ("FY@\t2025", "six_months 2025-06-30"),
    ("As at FY@", "instant 2025-12-31"),
    ("FY\t\n\t2024\t2025", "year 2025-12-31"),
  )
  figures = if heading.has('\t') { "1\t77" } else { "77" }
  draft = "{half_year}\n€m\t{heading.replace("@", each(" 2025", "2025"))}\nFees\t{figures}"
  expect period_of_77(draft) == period
}

test "a full year is offered the same, whichever dates have been tagged" {
  paper = tagged_as_offered(Workpaper { draft: "{half_year}\n€m\tQ1 2026\tFY 2025\nFees\t1\t2" })
  expect "{paper.read_facts()[1].subject.basis.date}" == "2025-12-31"
}

test "a new title drops a full year's tag just if it moves that year's end" {
  (opening, is_dropped) = each(
    ("Results for the nine months ended 30 September 2026", false),
    ("Results for the six months ended 30 September 2026", true),
    ("Results for the nine months ended 30 June 2026", true),
  )
  paper = tagged_as_offered(Workpaper { draft: "{half_year}\n{fees}" })
  expect revise(paper, "{opening}\n{fees}").losses().has("Fees, 23") == is_dropped
}
