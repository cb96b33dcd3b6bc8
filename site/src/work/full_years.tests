// An interim report's "FY 2025" ends with the financial year, and not with the report's own period.
import test_tabs
import ../steps { open_draft, open_file, row_for, select, tag_as, tally }

const half_year = "Results for the six months ended 30 June 2026"
const fees = "| €m | H1 2026 | H1 2025 | FY 2025 |\n| Fees | 11 | 12 | 23 |"

test "beside half years, a full year conflicts with the year to 31 December" with test_tabs {
  tab = open_draft("{half_year}\n{fees}\n\nFees for the year ended 31 December 2025 were €25m.")
  select(tab, "11")
  for period in ["six_months 2026-06-30", "six_months 2025-06-30", "year 2025-12-31"] {
    expect "{tab.value("Period")} {tab.value("Date")}" == period
    tab.press("enter")
  }

  tag_as(tab, "€25m", "Fees")
  expect tally(tab) == "1 0 0 0"
}

test "a full year ends where the report's twelve months do" with test_tabs {
  (draft, date) = each(
    ("{half_year}\n{fees.replace("FY ", "FY")}", "2025-12-31"),
    (
      "Results for the nine months ended 30 September 2026\n{fees.replace("H1", "9M")}",
      "2025-12-31",
    ),
    ("Results for the six months ended 30 September 2026\n{fees}", "2025-03-31"),
  )
  tab = open_draft(draft)
  select(tab, "23")
  expect tab.value("Period") == "year" and tab.value("Date") == date
}

// The page that offered the 23 the year to 30 June 2025 tagged that first draft so, and signed it.
const signed_file: Str = embed "signed_with_june_full_year.json"

test "a full year that was tagged for June stays so, and stays signed" with test_tabs {
  tab = open_file(signed_file)
  expect row_for(tab, "23")[2..4] == ["Year to", "2025-06-30"]
  tab.click("Sign-off")
  expect tab.is_visible("Signed off")
}
