import test_tabs { css, open_tab }
import ../steps { open_draft, select, title }

with test_tabs

const draft = "€ million\t2026\nCosts\t(1,249.6)\nTax\t(80)\n\nWe spent €1.2 billion in 2026."

test "the form says how a figure will be read, and follows the scale and the sign" {
  tab = open_draft(draft)
  select(tab, "(1,249.6)")
  expect tab.value("Concept") == "Costs" and tab.value("Date") == "2026-12-31"
  expect tab.texts(css(".reading")) == ["Read as −1,249,600,000 EUR, to the nearest 100,000."]

  tab.type("Scale", "Thousands")
  tab.type("Currency", "chf")
  tab.click("Reverse its sign")
  expect tab.texts(css(".reading")) == ["Read as 1,249,600 CHF, to the nearest 100."]
}

test "Enter tags a figure and moves on, and the tags outlast a reload" {
  tab = open_draft(draft)
  tab.press("n")
  expect tab.is_focused("Concept") and tab.value("Concept") == "Costs"
  tab.press("enter")
  expect tab.is_focused("Concept") and tab.value("Concept") == "Tax"
  tab.press("enter")
  tab.reload()
  expect tab.texts(css(".mark.untagged")) == ["€1.2 billion"]
}

test "a written scale or currency can't be overridden" {
  tab = open_draft(draft)
  select(tab, "€1.2 billion")
  expect tab.is_disabled("Scale") and tab.value("Scale") == "Billions, as written"
  expect tab.is_disabled("Currency") and tab.value("Currency") == "EUR, as written"
}

test "an unfinished tag says what it needs, and isn't saved" {
  (field, text, message) = each(
    ("Concept", " ", "Name the concept that this figure reports."),
    ("Date", "", "Give the date that this figure is for."),
    ("Currency", "euros", "Give a currency code such as EUR, or else % or count."),
  )
  tab = open_draft(draft)
  select(tab, "(80)")
  tab.type(field, text)
  tab.press("enter")
  expect tab.texts(css(".reading")) == [message]
  expect tab.count(css(".mark.untagged")) == 3
}

test "what was half typed for one figure doesn't leak into the next" {
  tab = open_draft(draft)
  select(tab, "(80)")
  tab.type("Concept", "Something else")
  select(tab, "(1,249.6)")
  expect tab.value("Concept") == "Costs"
}

test "a tag can be changed and removed, and each step undone" {
  tab = open_draft(draft)
  select(tab, "(80)")
  tab.press("enter")
  select(tab, "(80)")
  tab.type("Concept", "Levies")
  tab.click("Save changes")
  tab.click("Remove the tag")
  expect tab.count(css(".mark.untagged")) == 3

  tab.click("Undo")
  expect tab.value("Concept") == "Levies"
  tab.click("Undo")
  expect tab.value("Concept") == "Tax"
  tab.click("Redo")
  expect tab.value("Concept") == "Levies"
}

test "two tabs keep each other's tags, and can't undo them" {
  first = open_draft(draft)
  second = open_tab("/")
  select(first, "(80)")
  select(second, "(1,249.6)")
  first.press("enter")
  second.press("enter")
  expect first.texts(css(".mark.untagged")) == ["€1.2 billion"]
  expect first.is_disabled("Undo")
}

test "a column is tagged from what's in the form, in one step" {
  tab = open_draft(draft)
  select(tab, "(1,249.6)")
  tab.type("Date", "2026-06-30")
  tab.click("Tag 1 more in this column too")
  expect tab.texts(css(".mark.untagged")) == ["€1.2 billion"]

  select(tab, "(80)")
  expect tab.value("Concept") == "Tax" and tab.value("Date") == "2026-06-30"
  tab.click("Undo")
  expect tab.count(css(".mark.untagged")) == 3
}

test "Enter doesn't guess the sign of a figure in parentheses" {
  tab = open_draft("{title}\nFees were US$5m (€4.6m). The loss was (€7m).")
  for figure in ["US$5m", "(€4.6m)"] {
    select(tab, figure)
    tab.type("Concept", "Fees")
    tab.press("enter")
  }

  expect tab.texts(css(".mark.untagged")) == ["(€4.6m)", "(€7m)"]
}
