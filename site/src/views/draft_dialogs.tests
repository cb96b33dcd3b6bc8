import test_tabs { css, open_tab }
import ../testing/drafts { title }
import ../testing/steps { open_draft, rewrite, row_for, tag_as, tally, use_version }

with test_tabs

test "a new draft starts clean, and Undo brings the old one back" {
  tab = open_draft("Fees were €5m, or 1.234,5 each.")
  expect tab.texts(css(".mark")) == ["€5m"] and tab.texts(css(".unreadable")) == ["1.234,5"]
  expect tally(tab) == "0 0 0 0" and not tab.is_visible("Paste your own draft")
  tab.click("Undo")
  expect tally(tab) == "2 1 8 6" and tab.is_visible("Paste your own draft")
}

test "a new version says which tags it drops, and keeps the rest" {
  tab = open_tab("/")
  tab.click("Edit draft")
  tab.type("Draft text", "")
  tab.paste(
    "Draft text",
    "Second proof\n\n{sample.draft.replace("103,433", "103,343").replace("Mortgages grew", "Leases grew")}",
  )
  tab.click("See what changes")
  expect tab.texts(css(".dropped li")) == ["Mortgages, €61.5 billion"]
  tab.click("Use this version")
  expect tally(tab) == "1 1 7 7"
}

test "Escape doesn't throw a paste away without asking" {
  tab = open_tab("/")
  tab.click("Paste your own draft")
  expect tab.is_disabled("Start tagging")
  tab.type("Draft text", "Fees were €5m.")
  tab.press("escape")
  tab.click("Keep it")
  expect tab.value("Draft text") == "Fees were €5m."
  tab.click("Cancel")
  tab.click("Discard")
  expect tally(tab) == "2 1 8 6"
}

test "a figure that a PDF broke across lines keeps its scale" {
  expect open_draft("Fees were €5\nbillion.").texts(css(".mark")) == ["€5 billion"]
}

test "a new version's broken lines are mended too" {
  tab = open_draft("Fees were €5 billion.")
  tab.click("Edit draft")
  tab.type("Draft text", "")
  tab.paste("Draft text", "Fees were €6\nbillion.")
  tab.click("See what changes")
  expect tab.is_visible("Every tag will be kept.")
  tab.click("Use this version")
  expect tab.texts(css(".mark")) == ["€6 billion"]
}

const highlights =
  "{title}\nHighlights\nProfit was €1,249 million.\nCash at 31 December 2025 was €80 million."

test "a new title drops the tags that took their date from it, unless they have the new one" {
  (date, tagged, dropped) = each(
    ("31 December 2027", "2026-12-31", true),
    ("30 September 2026", "2026-12-31", true),
    ("31 December 2027", "2027-12-31", false),
  )
  tab = open_draft(highlights)
  tag_as(tab, "€80 million", "Cash")
  tab.type("Date", tagged)
  tag_as(tab, "€1,249 million", "Profit")

  expect use_version(tab, highlights.replace("31 December 2026", date))
    == if dropped { ["Profit, €1,249 million"] } else { [] }
  expect tab.texts(css(".mark.untagged")) == if dropped { ["€1,249 million"] } else { [] }
  expect row_for(tab, "€80 million").date == "2025-12-31"
}

test "so does a correction of the title's year" {
  tab = open_draft(highlights)
  tag_as(tab, "€1,249 million", "Profit")
  tag_as(tab, "€80 million", "Cash")
  rewrite(tab, "2026", "2027")
  expect tab.is_visible("This needs tagging again: Profit, €1,249 million.")
  expect tab.texts(css(".mark.untagged")) == ["€1,249 million"]
}
