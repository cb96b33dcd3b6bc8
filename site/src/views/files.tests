import test_tabs { css, open_tab }
import ../testing/drafts { title }
import ../testing/sheets { SheetRow }
import ../testing/steps {
  accept_offers, add_note, checks_listed, declare_breakdown, declare_sum, exported, open_draft,
  open_file, rewrite, row_for, select, sheet, sign_sample, sign_work, stamp, tag_as, tag_column,
  tally,
}

with test_tabs

test "the spreadsheet has each fact's exact amount, its notes and the sign-off" {
  tab = open_tab("/")
  unsigned = row_for(tab, "(42)")
  expect unsigned.result == "Exact" and unsigned.notes == ""
  expect unsigned.sign_off == "Not signed off\n2 figures are untagged."

  sign_sample(tab)
  row = row_for(tab, "€0.6 billion")
  expect row == SheetRow {
    ..row,
    concept: "Impairment charges",
    segment: "Group",
    period: "Year to",
    date: "2026-12-31",
    currency: "EUR",
    amount: "-600000000",
    nearest: "100000000",
    scale: "billions",
    reversed: "yes",
    place: "Text, Chief executive’s review",
    result: "Conflict",
  }

  expect row.notes.starts_with("[Impairment charges] Ines on ")
  expect row.notes.contains(": Includes <off-book> losses.\n[Net profit, as a sum] Ines")
  expect row.sign_off.starts_with("Signed off by Ines")
    and row.sign_off.ends_with(": Fit to file.\n2 figures are untagged.")
}

test "an export doesn't pass off an old note or sign-off as current" {
  tab = open_tab("/")
  sign_sample(tab)
  rewrite(tab, "103,433", "103,999")
  row = row_for(tab, "103,999")
  expect row.notes.contains("OUT OF DATE") and row.sign_off.starts_with("LAPSED")
  expect exported(tab, "Review memo, to print").contains("LAPSED")
}

test "a spreadsheet can't round a long amount, or run a concept as a formula" {
  tab = open_draft("€m\t2026\n=1+1\t(9,007,199,254.740993)")
  select(tab, "(9,007,199,254.740993)")
  tab.press("enter")
  row = row_for(tab, "(9,007,199,254.740993)")
  expect row.concept == "'=1+1" and row.amount == "'-9007199254740993"
}

test "the memo has the checks, the notes and what was left out" {
  tab = open_tab("/")
  sign_sample(tab)
  memo = exported(tab, "Review memo, to print")
  expect memo.contains("42 tagged figures. Conflict: 2. Not checked: 1. Rounding: 8. Exact: 6.")
  expect memo.contains("Signed off by Ines") and memo.contains("Includes &lt;off-book&gt; losses.")
  expect memo.contains(
    "Impairment charges: (538), read as −538,000,000 EUR (Table, Income statement)"
  )
  expect memo.contains("Customer deposits: US$128.9 billion, read as 128,900,000,000 USD")
  expect memo.contains("<h2>Not tagged</h2><ul><li>€1.25 billion (Text, Outlook)</li>")
}

test "a signed workpaper opens in another browser as it was" {
  tab = open_tab("/")
  sign_sample(tab)
  file = exported(tab, "Workpaper, to open here again")

  other = open_tab("/", browser: "reviewer")
  rewrite(other, "103,433", "103,343")
  other.add_file("work.json", "application/json", file.bytes)
  other.type("Open", "work.json")
  other.click("Replace")
  expect tally(other) == "2 1 8 6"
  expect stamp(other) == :signed
}

test "any other file is refused, and nothing changes" {
  tab = open_tab("/")
  text = each("", "\{}", `{"draft":"5","sums":[{"total":"A","parts":[]}]}`)
  tab.add_file("other.json", "application/json", text.bytes)
  tab.type("Open", "other.json")
  expect tab.is_visible("That isn’t a workpaper from this page.") and tab.is_disabled("Undo")
}

test "the memo lists the numbers that couldn't be read" {
  memo = exported(open_draft("Fees\t5\t12,5"), "Review memo, to print")
  expect memo.contains("<h2>Couldn’t be read</h2><ul><li>12,5</li></ul>")
}

test "a sum's verdict and its note are on every appearance of its total" {
  set_time_limit(120s)
  tab = open_draft(
    "{title}\nTotal income was €900 million, or about €0.9 billion.\n€m\t2026\nFees\t300\nInterest\t500\nTotal income\t900"
  )
  tag_column(tab, "300", 2)
  for figure in ["€900 million", "€0.9 billion"] { tag_as(tab, figure, "Total income") }

  declare_sum(tab, "Total income", ["Fees", "Interest"])
  tab.click("Checks")
  add_note(tab, "Rent is missing.")
  expect tab.texts(css(".check.is-exact .title strong")) == ["Total income"]

  (interest, result) = each(("500", "Conflict"), ("600", "Exact"), ("601", "Rounding"))
  if interest != "500" { rewrite(tab, "500", interest) }
  rows = sheet(tab)
  expect rows.map(row => row.result) == List.filled_by(5, _ => "{result}")
  expect rows.all(row => row.notes.ends_with("Rent is missing."))
  expect tab.count(css(".mark.is-conflict")) == if result == "Conflict" { 5 } else { 0 }
  tab.click("Facts (5)")
  expect tab.texts(css("tbody .result")) == rows.map(row => row.result)
}

test "untagged work doesn't block a sign-off, and each row of the spreadsheet counts it" {
  tab = open_draft(
    "{title}\nProfit was €1,249 million. Cash was €80 million. Fees were €9 million."
  )
  tag_as(tab, "€1,249 million", "Profit")
  tag_as(tab, "€80 million", "Cash")
  sign_work(tab, reviewer: "Ines")

  for it in [tab, open_file(exported(tab, "Workpaper, to open here again"))] {
    for figure in ["€1,249 million", "€80 million"] {
      cell = row_for(it, figure).sign_off
      expect cell.starts_with("Signed off by Ines")
      expect cell.ends_with(": Fit to file.\n1 figure is untagged.")
    }
  }
}

test "the spreadsheet counts, and the memo lists, the same five kinds of unchecked work" {
  set_time_limit(120s)
  grid = "| €m | 2026 |\n| Fees | 21 |\n| Tax | 5 |\n| Income | 30 |\n| Rent | 2 |"
  tab = open_draft("{title}\n{grid}\n\nCosts were €1.234,56 and €9m.")
  _ = accept_offers(tab, ["21", "5", "2"])
  select(tab, "30")
  tab.type("Segment", "Retail")
  tab.press("enter")
  declare_sum(tab, "Income", ["Fees", "Tax"])
  declare_sum(tab, "Rent", ["Tax"])
  declare_breakdown(tab, "Group = North + South")
  select(tab, "2")
  tab.click("Remove the tag")
  expect checks_listed(tab) == []

  sign_work(tab, reviewer: "Ines")
  expect stamp(tab) == :signed
  expect row_for(tab, "21").sign_off.lines()[1..] == [
    "2 figures are untagged.",
    "1 number is unreadable.",
    "1 sum has no tag for its total.",
    "1 sum has no part tagged in its total’s segment.",
    "1 breakdown has no check.",
  ]

  memo = exported(tab, "Review memo, to print")
  for (heading, items) in [
    ("Not tagged", "2 (Table, {title})</li><li>€9m (Text, {title})"),
    ("Couldn’t be read", "€1.234,56"),
    ("Sums whose total isn’t tagged", "Rent = Tax"),
    ("Sums with no part tagged in their total’s segment", "Income = Fees + Tax"),
    ("Breakdowns with no check", "Group = North + South"),
  ] {
    expect memo.contains("<h2>{heading}</h2><ul><li>{items}</li></ul>")
  }
}
