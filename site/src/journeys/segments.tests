// A bank's results by business and by region, taken through the page from paste to sign-off.
import test_tabs { BrowserTab, css }
import ../testing/drafts { title }
import ../testing/steps {
  add_note, checks_listed, declare_breakdown, declare_sum, exported, one_is_open, open_draft,
  open_file, rewrite, row_for, select, sheet, sign_work, stamp, tag_column, tally, use_version,
}

with test_tabs

const prose = "Retail total income was €2.6 billion and Commercial total income was €1.7 billion. Group total income was €4.3 billion."

const grid = """
  | €m | Retail | Commercial | Central | Group |
  |-|-|-|-|-|
  | Interest | 2,010 | 1,120 | (25) | 3,105 |
  | Fees | 571 | 601 | 25 | 1,197 |
  | Total income | 2,581 | 1,721 | – | 4,302 |
  | Costs | (1,602) | (901) | (78) | (2,590) |
  """

const by_business = "Group = Retail + Commercial + Central"

fn open_results() -> BrowserTab {
  tab = open_draft("{title}\n{prose}\n\n{grid}")
  declare_breakdown(tab, by_business)
  for figure in ["2,010", "1,120", "(25)", "3,105"] { tag_column(tab, figure, 3) }

  for _ in 0..3 { tab.press("enter") }

  declare_sum(tab, "Total income", ["Interest", "Fees"])
  tab
}

// They're all for 2026, so that's left off, and so is the breakdown's equation.
fn checks(tab: BrowserTab) -> List<Text> {
  checks_listed(tab).map(it => it.replace(" {by_business}", "").replace(" 2026", "")).sorted()
}

const as_tagged: List<Text> = [
  "≠ Costs, as the breakdown",
  "≈ Total income",
  "≈ Total income in Commercial",
  "≈ Total income in Retail",
  "= Total income, as a sum",
  "= Total income in Retail, as a sum",
  "= Total income in Commercial, as a sum",
  "= Total income in Central, as a sum",
  "= Interest, as the breakdown",
  "= Fees, as the breakdown",
  "= Total income, as the breakdown",
]

// The checks as they were tagged, but with these ones' new signs.
fn changed(checks_now: [Text]) -> List<Text> {
  as_tagged
    .map(it => checks_now.first_where(now => now.cut(' ').1 == it.cut(' ').1) else it)
    .sorted()
}

test "tagged as offered, the segments agree and add up, but for their costs" {
  set_time_limit(120s)
  tab = open_results()
  expect tab.texts(css(".sum li")).map(it => it.cut(' ').0)
    == ["Retail", "Commercial", "Group", "Central"]
  expect checks(tab) == as_tagged.sorted()
  expect tab.texts(css(".explanation"))[0].starts_with("The parts add up to −2,581 million,")

  facts = sheet(tab)
  expect facts.size == 19 and facts.count(row => row.result == "Exact") == 9
  expect facts.filter(row => row.result != "Exact").map(row => "{row.name()} {row.result}") == [
    "Total income/Retail Rounding",
    "Total income/Commercial Rounding",
    "Total income/Group Rounding",
    "Total income/Retail Rounding",
    "Total income/Commercial Rounding",
    "Total income/Group Rounding",
    "Costs/Retail Conflict",
    "Costs/Commercial Conflict",
    "Costs/Central Conflict",
    "Costs/Group Conflict",
  ]
}

test "a breakdown allows for rounding, and waits while one of its parts is in conflict" {
  set_time_limit(120s)
  tab = open_results()
  for (costs, sign) in [
    ("(2,581)", "="), ("(2,580)", "≈"), ("(2,582)", "≈"), ("(2,579)", "≠"), ("(2,583)", "≠"),
  ] {
    rewrite(tab, "(2,590)", costs)
    expect checks(tab) == changed(["{sign} Costs, as the breakdown"])
    tab.click("Undo")
  }

  rewrite(tab, "€2.6 billion", "€2.8 billion")
  expect checks(tab) == changed([
    "≠ Total income in Retail",
    "? Total income in Retail, as a sum",
    "? Total income, as the breakdown",
  ])
}

test "a missing part is named, and a segment with no part of a sum has no check for it" {
  set_time_limit(120s)
  tab = open_results()
  select(tab, "25")
  if each(none, some(("Date", "2025-12-31")), some(("Currency", "USD"))) is some((field, text)) {
    tab.type(field, text)
    tab.press("enter")
  } else {
    tab.click("Remove the tag")
  }

  waiting = changed(["? Fees, as the breakdown", "? Total income in Central, as a sum"])
  expect checks(tab) == waiting
  tab.click("Sign-off")
  expect tab.texts(css(".is-unchecked .explanation"))
    == List<Text>.filled(2, "Nothing is tagged as Fees in Central for this period and currency.")

  select(tab, "(25)")
  tab.click("Remove the tag")
  expect checks(tab)
    == changed(["? Fees, as the breakdown", "? Interest, as the breakdown"])
      .filter(it => not it.contains("Central"))
}

test "a table with a row for each segment is tagged a column at a time" {
  set_time_limit(120s)
  tab = open_draft(
    "{title}\n€m\t31 December 2026\t31 December 2025\nNorth\t100\t90\nSouth\t200\t180\nTotal\t301\t270\n\n\tMargin\tStaff\nNorth\t2.1%\t10\nSouth\t3.0%\t20\nGroup\t2.5%\t35"
  )
  declare_breakdown(tab, "Group = North + South")
  for (figure, concept) in [
    ("100", "Loans"), ("90", "Loans"), ("2.1%", "Margin"), ("10", "Staff"),
  ] {
    select(tab, figure)
    expect tab.value("Concept") == "" and tab.value("Segment") == "North"
    tab.type("Concept", concept)
    if concept == "Staff" {
      tab.type("Currency", "count")
      tab.type("Scale", "Ones")
    }

    tab.click("Tag 2 more in this column too")
  }

  expect ["100", "200", "301"].map(it => row_for(tab, it).name())
    == ["Loans/North", "Loans/South", "Loans/Group"]
  declare_breakdown(tab, "North = City + Country")
  expect tab.is_visible("Facts (12)")
    and tab.texts(css(".sum li")) == [
      "Staff · Year to 31 Dec 2026 · count: Conflict",
      "Loans · Year to 31 Dec 2026 · EUR: Rounding",
      "Loans · Year to 31 Dec 2025 · EUR: Exact",
      "No check, until its whole and a part are tagged alike",
    ]
}

fn with_columns_traded(line: Str) -> Text {
  var cells = line.split('|').list()
  cells.swap(2, 3)
  cells.join("|")
}

test "tags follow their columns, and are dropped when their heading names another segment" {
  set_time_limit(120s)
  tab = open_results()
  before = sheet(tab).sorted_by(row => (row.name(), row.printed[..]))
  draft = "{title}\n{prose}\n\n{grid.lines().map(line => with_columns_traded(line)).join("\n")}"
  expect use_version(tab, draft) == []
    and sheet(tab).sorted_by(row => (row.name(), row.printed[..])) == before

  section = "{draft}\n\n@\nCosts were €1,602 million."
  expect use_version(tab, section.replace("@", "Retail")) == []
  select(tab, "€1,602 million")
  tab.click("Reverse its sign")
  tab.click("Tag it")
  expect checks(tab).has("= Costs in Retail")

  lost: List<Text> = ["Costs in Retail, €1,602 million"]
  for heading in ["Retail banking", "Commercial", "Consumer"] {
    expect use_version(tab, section.replace("@", heading))
      == if heading == "Retail banking" { [] } else { lost }
    tab.click("Undo")
  }

  select(tab, "€1,602 million")
  tab.type("Segment", "Commercial")
  tab.press("enter")
  expect use_version(tab, section.replace("@", "Commercial")) == []
}

test "a breakdown in conflict needs a note, and a new one lapses the sign-off" {
  set_time_limit(120s)
  tab = open_results()
  tab.click("Sign-off")
  expect tab.is_visible(one_is_open)
  expect not tab.is_visible("Sign off")
  add_note(tab, "A levy is unallocated.")
  expect sheet(tab)
    .all(row => row.notes.ends_with("A levy is unallocated.") == (row.concept == "Costs"))

  sign_work(tab)
  tab.reload()
  expect stamp(tab) == :signed
  expect stamp(open_file(exported(tab, "Workpaper, to open here again"))) == :signed

  declare_breakdown(tab, "Retail = Mortgages + Cards")
  expect tally(tab) == "1 0 3 7" and stamp(tab) == :lapsed
  cell = sheet(tab)[0].sign_off
  expect cell.starts_with("LAPSED") and cell.ends_with("Fit to file.\n1 breakdown has no check.")
  tab.click("Undo")
  expect stamp(tab) == :signed
}

test "each panel fits a phone, with segments in it" {
  set_time_limit(120s)
  tab = open_results()
  tab.resize(360, 800)
  select(tab, "(1,602)")
  for panel in ["Checks", "Tag", "Sums", "Breakdowns", "Sign-off"] {
    tab.click(panel)
    expect not tab.overflows_horizontally(css("html"))
    expect not tab.overflows_horizontally(css(".panel"))
  }
}
