import test_tabs { css, open_tab }
import ../testing/steps { open_draft, select }

with test_tabs

test "the sample's checks come out as they do by hand" {
  tab = open_tab("/")
  expect tab.texts(css(".tally strong")) == ["2", "1", "8", "6"]
  expect tab.texts(css(".check.is-conflict .title strong"))
    == ["Impairment charges", "Net loans, as a sum"]
  expect tab.texts(css(".check.is-unchecked .title strong")) == ["Net profit, as a sum"]
  expect tab.texts(css(".check.is-rounding .title strong")) == [
    "Net profit",
    "Net profit",
    "Total income",
    "Operating expenses",
    "Mortgages",
    "Customer deposits",
    "Capital ratio",
    "Total income, as a sum",
  ]
  expect tab.texts(css(".explanation")) == [
    "No amount rounds to both. Even after rounding, they’re 11.5 million apart.",
    "The parts add up to 103,343 million, which is 90 million less than the total. No exact amounts round to every appearance of these and still add up.",
  ]
  expect tab.texts(css(".addition li")) == [
    "+ Mortgages 61,480",
    "+ Business loans 34,275",
    "+ Consumer loans 8,906",
    "− Loss allowance 1,318",
    "Net loans 103,433",
  ]
}

test "the draft marks each figure with its worst verdict" {
  tab = open_tab("/")
  expect tab.texts(css(".mark.is-conflict"))
    == ["€0.6 billion", "(538)", "€61.5 billion", "61,480", "34,275", "8,906", "1,318", "103,433"]
  expect tab.texts(css(".mark.is-unchecked")) == ["(421)", "US$128.9 billion", "112,047", "13.87%"]
}

test "tagging the outlook finds one more conflict" {
  tab = open_tab("/")
  tab.click("Next untagged")
  tab.click("Tag and go to the next")
  tab.click("Tag it")
  expect tab.texts(css(".check .title strong")) == ["Fee income", "Total income, as a sum"]

  tab.click("Checks")
  expect tab.texts(css(".tally strong")) == ["3", "2", "7", "6"]
  expect not tab.is_visible("Next untagged")
}

test "the chart puts each range, and what they share, where they belong" {
  tab = open_tab("/")
  select(tab, "€118.4 billion")
  expect tab.texts(css(".axis span")) == ["118,350", "118,450 million"]
  expect tab.attribute(css(".track:nth-child(2) .bar"), "style") == "left: 0%; width: 100%;"
  expect tab.attribute(css(".track:nth-child(4) .bar"), "style") == "left: 11.5%; width: 1%;"
  expect tab.attribute(css(".track:nth-child(2) .band"), "style") == "left: 11.5%; width: 1%;"
}

test "a sum's chart allows for the rounding of all four parts" {
  tab = open_tab("/")
  select(tab, "103,433")
  expect tab.attribute(css(".track:nth-child(2)"), "aria-label")
    == "103,341 million to 103,345 million"
  expect tab.attribute(css(".track:nth-child(4)"), "aria-label")
    == "103,432.5 million to 103,433.5 million"
  expect tab.count(css(".band")) == 0
}

test "a sum lists a table's figures, where the text's are no more precise" {
  tab = open_tab("/")
  select(tab, "1,096")
  expect tab.texts(css(".addition .figure")) == ["3,412", "1,096", "303", "4,812"]
}

test "selecting a figure outlines its other appearances" {
  tab = open_tab("/")
  select(tab, "118,362")
  expect tab.texts(css(".mark.related")) == ["€118.4 billion", "118,362"]
}

test "the tally filters the list, and a figure in a check leads to the draft" {
  tab = open_tab("/")
  tab.click(css(".tally .is-conflict"))
  expect tab.count(css(".check")) == 2
  tab.click(css(".figure", text: "(538)"))
  expect tab.texts(css(".mark[aria-current=true]")) == ["(538)"]
  tab.click(css(".tally .is-conflict"))
  expect tab.count(css(".check")) == 17
}

test "a draft with no tags has no checks" {
  tab = open_draft("Fees were €5m.")
  expect tab.texts(css(".tally strong")) == ["0", "0", "0", "0"]
  expect tab.is_visible("1 figure has no tag yet.")
}

test "the checks and the sign-off both say what's been left out" {
  panel = each("Checks", "Sign-off")
  tab = open_draft("Fees were 1.234,5 or 12,5.")
  tab.click(panel)
  expect tab.texts(css(".gap"))
    == ["2 numbers, such as 1.234,5, can’t be read or tagged until rewritten."]
  tab.click("Undo")
  expect tab.texts(css(".gap"))
    == ["4 tagged figures haven’t been checked against anything. Look for “?” in the draft."]
}

test "each bar is beside its own figure" {
  tab = open_tab("/")
  select(tab, "118,362")
  expect tab.texts(css(".chart .figure")) == ["€118.4 billion", "118,362"]
  expect tab.texts(css(".place")) == ["Text, Lending and funding", "Table, Lending and funding"]
}

test "a sum that rounding explains shows where its parts and its total overlap" {
  tab = open_tab("/")
  select(tab, "1,096")
  expect tab.texts(css(".axis span")) == ["4,809.5", "4,812.5 million"]
  expect (tab.attribute(css(".track:nth-child(2) .band"), "style") else "").starts_with(
    "left: 66.66"
  )
}

test "the keyboard reaches the range that each bar stands for" {
  tab = open_tab("/")
  select(tab, "118,362")
  tab.focus(css(".chart .figure", text: "118,362"))
  tab.press("tab")
  expect tab.attribute(css(":focus"), "data-tip") == "118,361.5 million to 118,362.5 million"
}
