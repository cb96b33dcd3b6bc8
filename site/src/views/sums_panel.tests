import test_tabs { BrowserTab, css, open_tab }
import ../testing/steps { declare_sum, open_draft, pick_concept, select }

with test_tabs

fn open_sums() -> BrowserTab {
  tab = open_tab("/")
  tab.click("Sums")
  tab
}

test "a declared sum is checked for each period of its total" {
  tab = open_sums()
  tab.click("Delete the sum for Net loans")
  expect tab.count(css(".sum")) == 2 and tab.is_disabled("Save the sum")

  tab.type("The total", "Net loans")
  for concept in ["Mortgages", "Business", "Consumer"] {
    pick_concept(tab, "is the sum of", concept)
  }

  pick_concept(tab, "less", "allowance")
  tab.click("Save the sum")
  expect tab.texts(css(".equation"))[2]
    == "Net loans = Mortgages + Business loans + Consumer loans − Loss allowance"
  expect tab.texts(css(".sum li"))[4..]
    == ["As at 31 Dec 2026 · EUR: Conflict", "As at 31 Dec 2025 · EUR: Exact"]
  expect tab.is_disabled("Save the sum")
}

test "a changed sum keeps its place" {
  tab = open_sums()
  tab.click("Edit the sum for Total income")
  pick_concept(tab, "less", "Tax")
  tab.click("Save the sum")
  expect tab.count(css(".sum")) == 3
  expect tab.texts(css(".equation"))[0]
    == "Total income = Net interest income + Fee income + Trading income − Tax"
}

test "a total can't be its own part, and Cancel leaves the sum alone" {
  tab = open_sums()
  tab.click("Edit the sum for Total income")
  tab.type("The total", "Fee income")
  expect tab.is_visible("A total can’t be one of its own parts.")
    and tab.is_disabled("Save the sum")
  tab.click("Cancel")
  expect tab.count(css(".sum")) == 3 and tab.is_disabled("Undo")
}

test "euros aren't added up to a total in dollars" {
  tab = open_tab("/")
  declare_sum(tab, "Customer deposits", ["Mortgages"])
  expect tab.is_visible("As at 31 Dec 2026 · USD: Not checked")
}

test "a half-declared sum is still there after a look at a figure" {
  tab = open_sums()
  tab.type("The total", "Customer deposits")
  pick_concept(tab, "is the sum of", "Mortgages")
  tab.click(css(".mark", text: "34,275"))
  tab.click("Sums")
  expect tab.texts(css(".preview")) == ["Customer deposits = Mortgages"]
}

test "a sum that's declared twice is kept once" {
  tab = open_sums()
  for _ in 0..2 { declare_sum(tab, "Tax", ["Mortgages"]) }

  expect tab.count(css(".sum")) == 4
}

test "a sum that's opened and saved untouched is the same sum" {
  tab = open_sums()
  tab.click("Edit the sum for Net loans")
  tab.click("Save the sum")
  expect tab.texts(css(".equation"))[2].ends_with("− Loss allowance") and tab.is_disabled("Undo")
}

test "a half-entered sum can't be saved with a total that the form no longer shows" {
  tab = open_sums()
  tab.type("The total", "Tax")
  tab.click("New draft")
  tab.paste("Draft text", "€m\t2026\nFees\t5\nRent\t6")
  tab.click("Start tagging")
  for key in ["n", "enter", "enter"] { tab.press(key) }

  tab.click("Sums")
  pick_concept(tab, "is the sum of", "Fees")
  expect tab.value("The total") == "" and tab.is_disabled("Save the sum")
}

test "however its total goes, the form says just what it would save" {
  tab = open_draft("€m\t2026\nFees\t5\nRent\t6")
  for key in ["n", "enter", "enter"] { tab.press(key) }

  tab.click("Sums")
  tab.type("The total", "Rent")
  pick_concept(tab, "is the sum of", "Fees")
  expect tab.is_visible("Rent = Fees")

  way = each("Undo", "Remove the tag", "Save changes")
  if way != "Undo" { select(tab, "6") }
  if way == "Save changes" { tab.type("Concept", "Leases") }
  tab.click(way)
  tab.click("Sums")
  expect not tab.is_visible("Rent = Fees") and tab.is_disabled("Save the sum")
}

test "a sum names the segment of each check, and says why a segment's total has none" {
  tab = open_draft("€m\t2026\nFees\t5\nRent\t6")
  tab.press("n")
  tab.type("Segment", "Retail")
  for _ in 0..2 { tab.press("enter") }

  declare_sum(tab, "Fees", ["Rent"])
  expect tab.texts(css(".sum li")) == ["No part is tagged in its total’s segment"]

  select(tab, "6")
  tab.type("Segment", "Retail")
  tab.press("enter")
  tab.click("Sums")
  expect tab.texts(css(".sum li")) == ["Retail · Year to 31 Dec 2026 · EUR: Conflict"]
}
