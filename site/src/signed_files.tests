// The workpapers in site/signed, which earlier pages signed and exported, from the oldest on. No
// later page can write them again, so never change a byte of one.
import json
import test_tabs { css }
import ./rules/amounts
import ./testing/papers { seen_by_ines }
import ./testing/steps {
  one_is_open, open_file, row_for, select, sign_work, stamp, tally, use_version,
}
import ./work/signing { sign, standing_of }
import ./work/workpapers { Workpaper }

// The page whose notes didn't keep how their figures were read signed this, with one note. It must
// open as lapsed, with a note that still counts.
const without_readings: Str = embed "../signed/signed_without_readings.json"

test "a workpaper from before notes kept readings has lapsed, but its notes still count" {
  var paper = json.decode<Workpaper>(without_readings)
  expect standing_of(paper) is :lapsed(_) and sign(edit paper, seen_by_ines())
}

// The page that read its one figure, "5,000m²", as 5,000,000,000 signed this. It must open as
// lapsed, with the amount 5,000.
const over_millions: Str = embed "../signed/signed_over_millions.json"

test "a sign-off lapses when its figure is read as another amount, though there's no check" {
  paper = json.decode<Workpaper>(over_millions)
  expect paper.read_facts().map(fact => amounts.plain(fact.figure.amount())) == ["5000"]
  expect paper.checks() == [] and standing_of(paper) is :lapsed(_)
}

// The last page whose sign-offs kept no hash of their facts signed this. It must open as lapsed,
// with its tags and its note.
const without_facts: Str = embed "../signed/signed_without_facts.json"

test "a sign-off from before facts were kept has lapsed, and its work can be signed again"
    with test_tabs {
  tab = open_file(without_facts)
  expect tally(tab) == "1 0 0 0" and tab.count(css(".verdict small")) == 1
  expect tab.is_visible("Facts (3)") and row_for(tab, "(€7m)").amount == "-7000000"
  select(tab, "(€7m)")
  expect tab.is_checked("Negative")

  expect stamp(tab) == :lapsed
  sign_work(tab, reviewer: "Ines", note: "Seen again.")
  tab.reload()
  tab.click("Sign-off")
  expect tab.texts(css(".stamp :is(h2, blockquote p)")) == ["Signed off", "Seen again."]
}

// The first page that kept that hash signed the same work. It had no segments. This must open as
// signed, with every tag the group's.
const with_facts: Str = embed "../signed/signed_with_facts.json"

test "a sign-off that an earlier build saved stands while its facts are read the same" {
  expect standing_of(json.decode<Workpaper>(with_facts)) is :signed(_)
}

test "work from before segments is the group's, and stands as signed until a tag moves"
    with test_tabs {
  tab = open_file(with_facts)
  expect tally(tab) == "1 0 0 0" and tab.texts(css(".verdict small")) == ["with a note"]
  expect ["€9m", "€5m", "(€7m)"].all(figure => row_for(tab, figure).segment == "Group")
  tab.reload()
  expect stamp(tab) == :signed

  select(tab, "(€7m)")
  tab.type("Segment", "Retail")
  tab.click("Save changes")
  expect stamp(tab) == :lapsed
}

// The last page that had no segments signed the sample, with notes on a comparison and two sums. It
// must open as signed, with the same checks.
const before_segments: Str = embed "../signed/signed_before_segments.json"

test "work from before segments keeps its checks, its notes and its sign-off" {
  paper = json.decode<Workpaper>(before_segments)
  expect paper.segments() == [] and standing_of(paper) is :signed(_)
  expect paper.checks().map(check => check.verdict().sign).join("") == "≠≠?≈≈≈≈≈≈≈≈======"
  expect paper.checks()[..3].all(check => paper.notes.get(check.id())?.is_current(check) == true)
}

// The page that took "€2.9m" for nine months tagged this as offered, and signed it. It must open as
// signed, with the periods that were saved.
const as_nine_months: Str = embed "../signed/signed_as_nine_months.json"

test "a tag that was saved as nine months stays so, and stays signed, until it's changed"
    with test_tabs {
  tab = open_file(as_nine_months)
  expect row_for(tab, "€2.4m").period == "9 months to"
  expect tally(tab) == "0 0 0 1" and stamp(tab) == :signed

  expect use_version(tab, "{json.decode<Workpaper>(as_nine_months).draft}\nOutlook") == []
  expect row_for(tab, "€2.4m").period == "9 months to"
  tab.click("Undo")
  expect stamp(tab) == :signed

  select(tab, "€2.4m")
  tab.type("Period", "Year to")
  tab.click("Save changes")
  expect tally(tab) == "1 0 0 1" and stamp(tab) == :lapsed and tab.is_visible(one_is_open)
  expect row_for(tab, "€2.4m").sign_off.starts_with("LAPSED")
}

// The page that took a first row with footnote marks for a heading, and a row such as "U.S." for
// prose, signed this with a note on a conflict. It must open as signed, with those as rows.
const before_odd_rows: Str = embed "../signed/signed_before_odd_rows.json"

test "work that was saved before its odd lines were rows keeps its tags, its note and its sign-off" {
  paper = json.decode<Workpaper>(before_odd_rows)
  expect paper.read_facts().count(fact => fact.is_in_table) == 7 and paper.tags.size == 8
  expect paper.notes.size == 1 and standing_of(paper) is :signed(_)
}

// The page that offered a half year's "FY 2025" the year to 30 June tagged this so, and signed it.
// It must open as signed, with that date.
const with_june_full_year: Str = embed "../signed/signed_with_june_full_year.json"

test "a full year that was tagged for June stays so, and stays signed" with test_tabs {
  tab = open_file(with_june_full_year)
  row = row_for(tab, "23")
  expect row.period == "Year to" and row.date == "2025-06-30"
  expect stamp(tab) == :signed
}
