import ../rules/amounts
import ../rules/examples { year_end }
import ../testing/drafts { spot_of, title }
import ../testing/papers { tagged_as_offered }
import ./revisions { revise }
import ./sample

// Tags each figure with its own text, and corrects the first that's printed as `wrong`.
fn corrected(draft: Str, wrong: Str, right: Str) -> Revision? {
  var paper = Workpaper { draft }
  numbers = spots_in(draft).values().map(spot => spot.number)
  for number in numbers.filter(it => it.is_figure()) {
    paper.tag(number.at, Tag { concept: number.text, basis: year_end, scale: :ones })
  }

  correct(paper, spot_of(draft, wrong).number, right)
}

fn moves(revision: Revision?) -> List<Text> {
  done = revision else panic("it was refused")
  done.paper.read_facts().map(fact => "{fact.subject.concept}>{fact.printed}")
}

test "any figure in the sample can be corrected, and every other fact stays as it was" {
  text = each("7", "1998", "(12,345,678.901)", "US$1.5 billion", "−0.5%")
  facts = sample.workpaper.read_facts()
  spots = spots_in(sample.draft)
  for fact in facts {
    revision = correct(sample.workpaper, spots[fact.at].number, text) else panic("it was refused")
    expect others(revision.paper.read_facts(), fact.at) == others(facts, fact.at)
  }
}

fn others(facts: [Fact], at: Int) -> List<Fact> {
  facts.filter(fact => fact.at != at).map(fact => Fact { ..fact, at: 0 })
}

test "a figure that comes to look like a year doesn't cost the others their tags" {
  expect moves(corrected("Fees were 1,999 and tax 5.", "1,999", "1998")) == ["1,999>1998", "5>5"]
  expect moves(corrected("\t2026\nFees\t1,990\nTax\t5", "1,990", "1999")) == ["1,990>1999", "5>5"]
}

test "a correction is refused if it wouldn't be read as it was typed" {
  expect corrected("Fees were 5 250 times.", "5", "€5") is none
  expect corrected("Fees    1   3", "1", "(  2)") is none
}

test "a correction is refused if it would change the figure beside it" {
  expect corrected("Fees were 5 EUR (2025: 4).", "2025", "25") is none

  // The row would turn into a heading, where a dash isn't a figure.
  expect corrected("Fees\t1,990\t-\nTax\t5\t4", "1,990", "1999") is none
}

test "correcting a column's year or scale drops that column's tags, and lists them" {
  revision = each(
    corrected("\t2026\t2025\nFees\t1\t2", "2025", "2024"),
    corrected("\t€m\t€000\nFees\t1\t2", "€000", "£000"),
  )
  expect moves(revision) == ["1>1"] and revision?.losses() == ["2, 2"]
}

test "a dash stays zero, at its column's new precision" {
  revision = corrected("Fees\t1.5\nTax\t-", "1.5", "2") else panic("it was refused")
  dash = revision.paper.read_facts()[1].figure
  expect dash.amount().is_zero() and amounts.plain(dash.half_step) == "0.5"
}

test "a number that the draft no longer has can't be corrected" {
  stale = spots_in("Fees were 5.")[10].number
  expect correct(Workpaper { draft: each("", "Fees were 6.", "Fees were 51.") }, stale, "7") is none
}

test "correcting a count of months drops the tags whose period it gave, and no others" {
  words = each(
    "Profit for the 6 months of 2026 was €5m.",
    "In 6 months to 31 December 2026\nProfit was €5m.",
  )
  revision = corrected("{words} Cash at 15 May 2025 was €7m.", "6", "9")
  expect moves(revision).last() == "€7m>€7m" and revision?.losses() == ["€5m, €5m"]
}

// Corrects a draft that was tagged as offered, and returns the tags that it lost.
fn lost_by(draft: Str, wrong: Str, right: Str) -> List<Text> {
  paper = tagged_as_offered(Workpaper { draft })
  spot = spot_of(draft, wrong)
  (correct(paper, spot.number, right) else panic("it was refused")).losses()
}

test "a correction to or from a bare 9M drops the tags whose period it changes" {
  (wrong, right) = each(("9M", "6M"), ("6M", "9M"), ("9m", "9.0m"), ("8", "9m"), ("9M", "9"))
  draft = "{title}\nIn {wrong} 2026, fees were €5m. Loans were €7m."
  expect lost_by(draft, wrong, right) == ["Fees, €5m"]
}

test "so it does in a column's heading, above a table, and in the report's own period" {
  for draft in [
    "{title}\n€m\t9M 2026\tYear to 31 December 2025\nFees\t5\t7",
    "{title}\nThis is for 9M 2026.\n€m\tActual\tYear to 31 December 2025\nFees\t5\t7",
    "Results for 9M 2026\nLoans at 30 June 2025 were €7m.\nIncome\n€m\tActual\nFees\t5",
  ] {
    paper = tagged_as_offered(Workpaper { draft })
    expect lost_by(draft, "9M", "6M").has("Fees, 5")
    expect lost_by(draft, "9M", "6M") == revise(paper, draft.replace("9M", "6M")).losses()
    expect not lost_by(draft, "9M", "6M").any(it => it.contains("7"))
  }
}

test "correcting a 9M keeps a tag whose period it leaves, or makes the tag's own" {
  expect lost_by("{title}\nIn 9M 2026, fees were €5m.", "9M", "9m") == []

  // A new version would drop this, since the sentence's scale word has changed.
  var paper = Workpaper { draft: "{title}\nWe had 9m customers and 50 branches." }
  [.., customers, branches] = spots_in(paper.draft).values() else panic("they're not there")
  for spot in [customers, branches] {
    paper.tag(spot.number.at, Tag { concept: spot.number.text, basis: year_end, scale: :ones })
  }

  expect moves(correct(paper, customers.number, "1bn")) == ["9m>1bn", "50>50"]
}

test "a 9m that's an amount gives no period, even once it's corrected to look like a year" {
  amount = each("€9m", "$9m", "2.9m")
  expect not lost_by("{title}\nTax was {amount} and fees €5m.", amount, "1998").has("Fees, €5m")
  expect lost_by("{title}\nTax was 9m euros and fees €5m.", "9m", "1998") == []
}
