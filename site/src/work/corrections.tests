import ../rules/amounts
import ../rules/examples { year_end }
import ./sample

// Tags each figure with its own text, and corrects the first that's printed as `wrong`.
fn corrected(draft: Str, wrong: Str, right: Str) -> Revision? {
  var paper = Workpaper { draft }
  numbers = spots_in(draft).values().map(spot => spot.number)
  for number in numbers.filter(it => it.is_figure()) {
    paper.tag(number.at, Tag { concept: number.text, basis: year_end, scale: :ones })
  }

  correct(paper, numbers.first_where(it => it.text == wrong) else panic("it's not there"), right)
}

fn moves(revision: Revision?) -> List<Text> {
  done = revision else panic("it was refused")
  done.paper.read_facts().map(fact => "{fact.subject.concept}>{fact.printed}")
}

test "any figure in the sample can be corrected, and every other fact stays as it was" {
  text = each("7", "1998", "(12,345,678.901)", "US$1.5 billion", "−0.5%")
  facts = sample.workpaper.read_facts()
  spots = spots_in(sample.draft)
  for fact in facts {
    revision = correct(sample.workpaper, spots[fact.at].number, text) else panic("it was refused")
    expect others(revision.paper.read_facts(), fact.at) == others(facts, fact.at)
  }
}

fn others(facts: [Fact], at: Int) -> List<Fact> {
  facts.filter(fact => fact.at != at).map(fact => Fact { ..fact, at: 0 })
}

test "a figure that comes to look like a year doesn't cost the others their tags" {
  expect moves(corrected("Fees were 1,999 and tax 5.", "1,999", "1998")) == ["1,999>1998", "5>5"]
  expect moves(corrected("\t2026\nFees\t1,990\nTax\t5", "1,990", "1999")) == ["1,990>1999", "5>5"]
}

test "a correction is refused if it wouldn't be read as it was typed" {
  expect corrected("Fees were 5 250 times.", "5", "€5") is none
  expect corrected("Fees    1   3", "1", "(  2)") is none
}

test "a correction is refused if it would change the figure beside it" {
  expect corrected("Fees were 5 EUR (2025: 4).", "2025", "25") is none

  // The row would turn into a heading, where a dash isn't a figure.
  expect corrected("Fees\t1,990\t-\nTax\t5\t4", "1,990", "1999") is none
}

test "correcting a column's year or scale drops that column's tags, and lists them" {
  revision = each(
    corrected("\t2026\t2025\nFees\t1\t2", "2025", "2024"),
    corrected("\t€m\t€000\nFees\t1\t2", "€000", "£000"),
  )
  expect moves(revision) == ["1>1"] and revision?.losses() == ["2, 2"]
}

test "a dash stays zero, at its column's new precision" {
  revision = corrected("Fees\t1.5\nTax\t-", "1.5", "2") else panic("it was refused")
  dash = revision.paper.read_facts()[1].figure
  expect dash.amount().is_zero() and amounts.plain(dash.half_step) == "0.5"
}

test "a number that the draft no longer has can't be corrected" {
  stale = spots_in("Fees were 5.")[10].number
  expect correct(Workpaper { draft: each("", "Fees were 6.", "Fees were 51.") }, stale, "7") is none
}

test "correcting a count of months drops the tags whose period it gave, and no others" {
  words = each(
    "Profit for the 6 months of 2026 was €5m.",
    "In 6 months to 31 December 2026\nProfit was €5m.",
  )
  revision = corrected("{words} Cash at 15 May 2025 was €7m.", "6", "9")
  expect moves(revision).last() == "€7m>€7m" and revision?.losses() == ["€5m, €5m"]
}
