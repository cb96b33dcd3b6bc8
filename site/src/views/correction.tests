import test_tabs { css, open_tab }
import ../testing/drafts { title }
import ../testing/steps { open_draft, rewrite, row_for, sheet, tag_as, tally }

with test_tabs

test "correcting the sample clears its conflicts, and lets the waiting sum be checked" {
  tab = open_tab("/")
  rewrite(tab, "€0.6 billion", "€0.54 billion")
  rewrite(tab, "103,433", "103,343")
  expect tally(tab) == "0 0 9 8"
}

test "a correction has to be one number" {
  tab = open_tab("/")
  rewrite(tab, "103,433", each("", "about 5", "1.234,5", "1 2"))
  expect tab.is_visible("Write one number, such as (1,249) or €1.2 billion.")
  expect tab.is_disabled("Undo")
}

test "a figure that loses its scale word loses its tag, and the page says so" {
  tab = open_tab("/")
  rewrite(tab, "€0.6 billion", "€538")
  expect tab.is_visible("This needs tagging again: Impairment charges, €0.6 billion.")
  expect tab.texts(css(".mark.untagged"))[0] == "€538"
}

test "correcting 9M to 6M drops the tag that it dated, and leaves the next sentence's" {
  tab = open_draft("{title}\nIn 9M 2026, fees were €5m. Loans were €7m.")
  tag_as(tab, "€5m", "Fees")
  tag_as(tab, "€7m", "Loans")
  expect row_for(tab, "€5m").period == "9 months to"

  rewrite(tab, "9M", "6M")
  expect tab.is_visible("This needs tagging again: Fees, €5m.")
  expect tab.is_visible("Facts (1)") and row_for(tab, "€7m").concept == "Loans"
}

test "corrections in turn each drop just the tag whose period they change" {
  tab = open_draft(
    "{title}\nIn 9M 2026, fees were €5m. In the 6 months to 30 June 2026, costs were €3m. Loans were €7m."
  )
  for (figure, concept) in [("€5m", "Fees"), ("€3m", "Costs"), ("€7m", "Loans")] {
    tag_as(tab, figure, concept)
  }

  rewrite(tab, "€5m", "€1 250m")
  expect sheet(tab).map(row => "{row.concept} {row.amount}")
    == ["Fees 1250000000", "Costs 3000000", "Loans 7000000"]

  rewrite(tab, "6", "3")
  expect tab.is_visible("This needs tagging again: Costs, €3m.")
  expect sheet(tab).map(row => row.concept) == ["Fees", "Loans"]

  rewrite(tab, "9M", "6M")
  expect tab.is_visible("This needs tagging again: Fees, €1 250m.")
  expect sheet(tab).map(row => "{row.concept} {row.amount}") == ["Loans 7000000"]
}
