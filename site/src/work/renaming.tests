import ./explanations { equation }
import ./offers { checks_in, tagged_as_offered, title }
import ./revisions { revise }

const income = """
  | €m | 2026 | 2025 |
  |-|-|-|
  | Interest | 50 | 40 |
  | Fees | 21 | 18 |
  | Total income | 71 | 60 |
  Commissions were €21 million (2025: €19 million).
  """

const this_year = "Year to 31 Dec 2026"
const last_year = "Year to 31 Dec 2025"

fn sum_of(total: Str, parts: [Text]) -> Sum {
  Sum { total, parts: parts.map(concept => Part { concept }) }
}

// The ticket's draft, tagged and with its sum.
pub fn results() -> Workpaper {
  sums: List<Sum> = [sum_of("Total income", ["Interest", "Fees"])]
  var paper = tagged_as_offered(Workpaper { draft: "{title}\n{income}", sums })
  for fact in paper.read_facts().filter(it => not it.is_in_table) {
    paper.tag(fact.at, Tag { ..copy paper.tags[fact.at], concept: "Commissions" })
  }

  paper
}

expect checks_in(results())
  == ["≠ Total income added up, {last_year}", "= Total income added up, {this_year}"]

test "a new name replaces the old in the tags and the sum, and a new version keeps them" {
  var paper = results()
  expect rename(edit paper, "Interest", " Net interest  income") == Changed { tags: 2, sums: 1 }
  expect paper.sums.map(equation) == ["Total income = Net interest income + Fees"]
  expect checks_in(paper) == checks_in(results()) and paper.draft == results().draft

  revision = revise(paper, paper.draft.replace("50", "51"))
  expect revision.losses() == []
  expect checks_in(revision.paper)[1] == "≈ Total income added up, {this_year}"
}

test "a subtracted part stays subtracted, and a sum without the concept isn't counted" {
  var paper = results()
  costs = Part { concept: "Costs", is_subtracted: true }
  paper.declare(Sum { total: "Profit", parts: [Part { concept: "Total income" }, costs] })
  expect rename(edit paper, "Costs", "Expenses") == Changed { tags: 0, sums: 1 }
  expect rename(edit paper, "Total income", "Revenue") == Changed { tags: 2, sums: 2 }
  expect paper.sums.map(equation) == ["Revenue = Interest + Fees", "Profit = Revenue − Expenses"]
}

test "another concept's name makes the two one, with that other's spelling" {
  var paper = results()
  expect plan(paper, "Commissions", "fees")
    == Renaming { from: "Commissions", to: "Fees", is_merge: true }
  expect rename(edit paper, "Commissions", "fees") == Changed { tags: 2, sums: 0 }
  expect paper.tags.count((_, tag) => tag.concept == "Fees") == 4
  expect checks_in(paper) == [
    "≠ Fees, {last_year}",
    "? Total income added up, {last_year}",
    "= Fees, {this_year}",
    "= Total income added up, {this_year}",
  ]
}

test "a name that's only typeset differently respells the concept" {
  (name, respelled) =
    each(("Fees", "FEES"), ("Banks' fees", "Banks’ fees"), ("Non-bank", "Non–bank"))
  var paper = results()
  _ = rename(edit paper, "Fees", name)
  expect not plan(paper, name, respelled).is_merge
  expect rename(edit paper, name, respelled) == Changed { tags: 2, sums: 1 }
  expect paper.concepts().has(respelled) and not paper.concepts().has(name)
}

test "the very same name changes nothing, and a blank one is refused" {
  var paper = results()
  expect rename(edit paper, "Fees", each("Fees", " Fees ")) == Changed { tags: 0, sums: 0 }
  expect rename(edit paper, "Fees", each("", "   ", "\u{a0}\u{2009}")) fails Refusal.blank
  expect paper == results()
}

test "two concepts of one sum can't be made one" {
  (from, to) = each(("Fees", "interest"), ("Fees", "Total income"), ("Total income", "Fees"))
  var paper = results()
  expect rename(edit paper, from, to) fails Refusal.twice_in(_)
  expect paper == results()
}

test "two sums that a merge makes the same are kept once" {
  var paper = results()
  paper.declare(sum_of("Profit", ["Total income"]))
  paper.declare(sum_of("Total income", ["Interest", "Commissions"]))
  expect rename(edit paper, "Commissions", "Fees") == Changed { tags: 2, sums: 1 }
  expect paper.sums.map(equation) == ["Total income = Interest + Fees", "Profit = Total income"]
}

// The page once kept these apart, so an old file may have both.
test "of two concepts that are spelled nearly alike, only the one that's chosen is renamed" {
  var paper = results()
  for _, edit tag in paper.tags {
    if tag.concept == "Commissions" { tag.concept = "FEES" }
  }

  expect plan(paper, "FEES", "fees") == Renaming { from: "FEES", to: "Fees", is_merge: true }
  expect rename(edit paper, "FEES", "FEES") == Changed { tags: 0, sums: 0 }
  expect rename(edit paper, "FEES", "Charges") == Changed { tags: 2, sums: 0 }
}
