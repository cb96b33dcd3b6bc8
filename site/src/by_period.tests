// Drafts whose periods are easy to get wrong, taken through the page.
import test_tabs { BrowserTab, css }
import ./testing/drafts { title }
import ./testing/steps {
  declare_breakdown, one_is_open, open_draft, rewrite, row_for, select, stamp, tag_as, tally,
}

with test_tabs

const fees = """
  Fees were €2.9m (2025: €2.4m).
  Income
  | €m | 2026 | 2025 |
  |-|-|-|
  | Fees | 2.9 | 2.7 |
  | Loans | 5.0 | 6.0 |
  """

test "tagged as offered, last year's fees conflict with the table, and need a note" {
  tab = open_draft("{title}\n{fees}")
  select(tab, "2.9")
  for _ in 0..6 {
    expect tab.value("Period") == "year"
    tab.press("enter")
  }

  expect tally(tab) == "1 0 0 1"
  expect stamp(tab) == :blank and tab.is_visible(one_is_open) and not tab.is_visible("Sign off")
}

test "a table with merged years is tagged as offered, and a corrected year drops its three tags" {
  grid = "\t2026\t\t\t2025\t\t\n€m\tRetail\tCommercial\tTotal\tRetail\tCommercial\tTotal"
  tab = open_draft("{title}\n{grid}\nFees\t11\t13\t24\t12\t14\t29")
  declare_breakdown(tab, "Group = Retail + Commercial")
  select(tab, "11")
  for year in ["2026", "2025"] {
    for segment in ["Retail", "Commercial", ""] {
      expect tab.value("Date") == "{year}-12-31" and tab.value("Segment") == segment
      tab.press("enter")
    }
  }

  expect tally(tab) == "1 0 0 1"
  expect tab.texts(css(".explanation"))[0].starts_with("The parts add up to 26 million,")

  rewrite(tab, "2025", "2024")
  expect tally(tab) == "0 0 0 1" and tab.is_visible("Facts (3)")
}

test "correcting 9M to 6M drops the tag that it dated, and leaves the next sentence's" {
  tab = open_draft("{title}\nIn 9M 2026, fees were €5m. Loans were €7m.")
  tag_as(tab, "€5m", "Fees")
  tag_as(tab, "€7m", "Loans")
  expect row_for(tab, "€5m").period == "9 months to"

  rewrite(tab, "9M", "6M")
  expect tab.is_visible("This needs tagging again: Fees, €5m.")
  expect tab.is_visible("Facts (1)") and row_for(tab, "€7m").concept == "Loans"
}
