import test_tabs { css, open_tab }
import ../testing/drafts { title }
import ../testing/steps {
  exported, open_draft, open_file, row_for, select, tag_as, tally, use_version,
}

with test_tabs

const draft = "€ million\t2026\nCosts\t(1,249.6)\nTax\t(80)\n\nWe spent €1.2 billion in 2026."

test "the form says how a figure will be read, and follows the scale and the sign" {
  tab = open_draft(draft)
  select(tab, "(1,249.6)")
  expect tab.value("Concept") == "Costs" and tab.value("Date") == "2026-12-31"
  expect tab.texts(css(".reading")) == ["Read as −1,249,600,000 EUR, to the nearest 100,000."]

  tab.type("Scale", "Thousands")
  tab.type("Currency", "chf")
  tab.click("Reverse its sign")
  expect tab.texts(css(".reading")) == ["Read as 1,249,600 CHF, to the nearest 100."]
}

test "Enter tags a figure and moves on, and the tags outlast a reload" {
  tab = open_draft(draft)
  tab.press("n")
  expect tab.is_focused("Concept") and tab.value("Concept") == "Costs"
  tab.press("enter")
  expect tab.is_focused("Concept") and tab.value("Concept") == "Tax"
  tab.press("enter")
  tab.reload()
  expect tab.texts(css(".mark.untagged")) == ["€1.2 billion"]
}

test "a written scale or currency can't be overridden" {
  tab = open_draft(draft)
  select(tab, "€1.2 billion")
  expect tab.is_disabled("Scale") and tab.value("Scale") == "Billions, as written"
  expect tab.is_disabled("Currency") and tab.value("Currency") == "EUR, as written"
}

test "an unfinished tag says what it needs, and isn't saved" {
  (field, text, message) = each(
    ("Concept", " ", "Name the concept that this figure reports."),
    ("Date", "", "Give the date that this figure is for."),
    ("Currency", "euros", "Give a currency code such as EUR, or else % or count."),
  )
  tab = open_draft(draft)
  select(tab, "(80)")
  tab.type(field, text)
  tab.press("enter")
  expect tab.texts(css(".reading")) == [message]
  expect tab.count(css(".mark.untagged")) == 3
}

test "what was half typed for one figure doesn't leak into the next" {
  tab = open_draft(draft)
  select(tab, "(80)")
  tab.type("Concept", "Something else")
  select(tab, "(1,249.6)")
  expect tab.value("Concept") == "Costs"
}

test "a tag can be changed and removed, and each step undone" {
  tab = open_draft(draft)
  select(tab, "(80)")
  tab.press("enter")
  select(tab, "(80)")
  tab.type("Concept", "Levies")
  tab.click("Save changes")
  tab.click("Remove the tag")
  expect tab.count(css(".mark.untagged")) == 3

  tab.click("Undo")
  expect tab.value("Concept") == "Levies"
  tab.click("Undo")
  expect tab.value("Concept") == "Tax"
  tab.click("Redo")
  expect tab.value("Concept") == "Levies"
}

test "two tabs keep each other's tags, and can't undo them" {
  first = open_draft(draft)
  second = open_tab("/")
  select(first, "(80)")
  select(second, "(1,249.6)")
  first.press("enter")
  second.press("enter")
  expect first.texts(css(".mark.untagged")) == ["€1.2 billion"]
  expect first.is_disabled("Undo")
}

test "a column is tagged from what's in the form, in one step" {
  tab = open_draft(draft)
  select(tab, "(1,249.6)")
  tab.type("Date", "2026-06-30")
  tab.click("Tag 1 more in this column too")
  expect tab.texts(css(".mark.untagged")) == ["€1.2 billion"]

  select(tab, "(80)")
  expect tab.value("Concept") == "Tax" and tab.value("Date") == "2026-06-30"
  tab.click("Undo")
  expect tab.count(css(".mark.untagged")) == 3
}

test "Enter doesn't guess the sign of a figure in parentheses" {
  tab = open_draft("{title}\nFees were US$5m (€4.6m). The loss was (€7m).")
  for figure in ["US$5m", "(€4.6m)"] {
    select(tab, figure)
    tab.type("Concept", "Fees")
    tab.press("enter")
  }

  expect tab.texts(css(".mark.untagged")) == ["(€4.6m)", "(€7m)"]
}

test "a doubtful sign is chosen from the keyboard, and is exported, reloaded and opened as chosen" {
  tab = open_draft("{title}\nFees were US$5m (€4.6m). The loss was (€7m).")
  tag_as(tab, "US$5m", "Fees")
  tab.type("Concept", "Fees")
  expect not tab.is_checked("Negative") and not tab.is_checked("Positive")
  expect tab.texts(css(".reading")) == ["Say whether this figure is negative or positive."]
  for key in ["tab", "down", "enter"] { tab.press(key) }

  tab.type("Concept", "Loss")
  expect not tab.is_checked("Negative") and not tab.is_checked("Positive")
  for key in ["tab", "space", "enter"] { tab.press(key) }

  tab.reload()
  for it in [tab, open_file(exported(tab, "Workpaper, to open here again"))] {
    fees = row_for(it, "(€4.6m)")
    expect fees.money() == "4600000 EUR" and fees.nearest == "100000"
    expect row_for(it, "(€7m)").money() == "-7000000 EUR"
    select(it, "(€4.6m)")
    expect it.is_checked("Positive") and it.is_disabled("Save changes")
    select(it, "(€7m)")
    expect it.is_checked("Negative") and it.is_disabled("Save changes")
  }
}

test "a figure that's read as positive takes the sign that's chosen too" {
  (sign, minus) = each(("Negative", "-"), ("Positive", ""))
  tab = open_draft("{title}\nThe result was ($0.45 per share). Trading was −R5m.")
  tag_as(tab, "$0.45", "Result", sign: sign)
  tab.type("Currency", "ZAR")
  tag_as(tab, "5m", "Trading", sign: sign)
  expect row_for(tab, "$0.45").money() == "{minus}0.45 USD"
  expect row_for(tab, "5m").money() == "{minus}5000000 ZAR"
}

test "nothing is asked where the sign is plain, or in a table" {
  tab = open_draft(
    "{title}\nOther was €(5)m, or −€5m, down (−3%), and profit was €1.4 billion (2025: €1.2 billion).\n€m\t2026\nTax\t(500)"
  )
  for (figure, amount) in [
    ("€(5)m", "-5000000"), ("−€5m", "-5000000"), ("(−3%)", "-3"), ("€1.4 billion", "1400000000"),
    ("€1.2 billion", "1200000000"), ("(500)", "-500000000"),
  ] {
    select(tab, figure)
    expect not tab.is_visible("Negative")
    tag_as(tab, figure, "Other")
    expect row_for(tab, figure).amount == amount
  }
}

test "a new version keeps a chosen sign only while the figure is still in doubt" {
  tab = open_draft("{title}\nThe loss was (€7m).")
  tag_as(tab, "(€7m)", "Loss", sign: "Positive")
  expect use_version(tab, "{title}\nThe loss was €7m.") == ["Loss, (€7m)"]
  expect tab.texts(css(".mark.untagged")) == ["€7m"]

  tab.click("Undo")
  expect use_version(tab, "{title}\nThe loss was (€8m).") == []
  expect row_for(tab, "(€8m)").amount == "8000000"
}

test "an open form asks, once another tab puts its figure's sign in doubt" {
  first = open_draft("{title}\nIt was, $0.45 per share.")
  select(first, "$0.45")
  _ = use_version(open_tab("/"), "{title}\nIt was ($0.45 per share).")
  first.type("Concept", "Result")
  expect first.is_disabled("Tag it") and not first.is_checked("Positive")
}

test "square metres aren't millions, though euros with a footnote are" {
  tab = open_draft("{title}\nOffices cover 5,000m², and cost €5m².")
  tab.press("n")
  expect not tab.is_disabled("Scale")
  tab.type("Currency", "count")
  tab.type("Scale", "Ones")
  tag_as(tab, "5,000", "Offices")
  tag_as(tab, "€5m", "Rent")
  expect row_for(tab, "5,000").money() == "5000 count"
  expect row_for(tab, "€5m").money() == "5000000 EUR"
}

const by_business = "{title}\nFees were €8m, of which €7m, or €7.2m, came from households."

test "a segment is typed or picked by keyboard, and is named wherever its concept is" {
  tab = open_draft(by_business)
  tag_as(tab, "€8m", "Fees")
  tab.press("tab")
  expect tab.is_focused("Segment") and tab.value("Segment") == ""
  tab.type("Segment", "Retail")
  tab.press("enter")
  for key in ["tab", "down", "down", "enter", "enter"] { tab.press(key) }

  expect tab.texts(css(".check .title strong")) == ["Fees in Retail"] and tally(tab) == "0 0 1 0"
  expect tab.attribute(css(".mark", text: "€7m"), "data-tip")
    == "Fees in Retail · Year to 31 Dec 2026"
  expect ["€8m", "€7m"].map(it => row_for(tab, it).name()) == ["Fees/Group", "Fees/Retail"]
  expect exported(tab, "Review memo, to print").contains("<li>Fees in Retail: €7.2m, read as")
  tab.click("Facts (3)")
  expect tab.texts(css("tbody tr > :nth-child(2)")) == ["Group", "Retail", "Retail"]
  expect use_version(tab, title) == ["Fees, €8m", "Fees in Retail, €7m", "Fees in Retail, €7.2m"]
}

test "a segment that's typed in another case or spacing is the same one, and Undo covers it" {
  (typed, kept, verdicts) = each((" retail ", "Retail", "0 0 1 0"), ("group", "", "1 0 0 0"))
  tab = open_draft(by_business)
  tag_as(tab, "€8m", "Fees")
  tab.type("Segment", "Retail")
  tab.press("enter")
  tab.type("Segment", "Trade")
  tab.press("enter")

  tab.type("Segment", typed)
  tab.press("enter")
  expect tab.value("Segment") == kept and tally(tab) == verdicts
  tab.click("Undo")
  expect tally(tab) == "0 0 0 0" and row_for(tab, "€7.2m").segment == "Trade"
}

test "the segment has a row to itself, so that the period and its date share the next" {
  tab = open_draft(draft)
  select(tab, "(80)")
  expect tab.bounding_box("Segment").width == tab.bounding_box("Concept").width
}
