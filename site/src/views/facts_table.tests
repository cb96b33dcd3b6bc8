import test_tabs { css, open_tab, wait }
import ../testing/steps { open_draft }

with test_tabs

test "the table gives each fact's exact amount, and leads to its tag" {
  tab = open_tab("/")
  tab.click("Facts (42)")
  tab.type(css("input[type=search]"), "impairment")
  wait(1s)
  expect tab.texts(css("tbody :is(th, td)")) == [
    "Impairment charges",
    "Group",
    "Year to 31 Dec 2026",
    "€0.6 billion",
    "−600,000,000",
    "EUR",
    "Conflict",
    "Impairment charges",
    "Group",
    "Year to 31 Dec 2026",
    "(538)",
    "−538,000,000",
    "EUR",
    "Conflict",
    "Impairment charges",
    "Group",
    "Year to 31 Dec 2025",
    "(310)",
    "−310,000,000",
    "EUR",
    "Exact",
  ]

  tab.click("(310)")
  expect tab.value("Date") == "2025-12-31"
  expect tab.texts(css(".mark[aria-current=true]")) == ["(310)"]
}

test "an empty table says why" {
  tab = open_draft("Fees were €5m.")
  tab.click("Facts (0)")
  expect tab.is_visible("Nothing has been tagged yet.")
}

test "a figure that has nothing to be compared with isn't shown as passing" {
  tab = open_tab("/")
  tab.click("Facts (42)")
  tab.type(css("input[type=search]"), "128.9")
  wait(1s)
  expect tab.texts(css("tbody .result")) == ["Not checked"]
}
