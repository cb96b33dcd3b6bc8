import json
import ../rules/examples { year_end }
import ../rules/facts { Basis, Segment }
import ../rules/sums { Breakdown }
import ../testing/drafts { last_year, this_year, title }
import ../testing/papers { checks_in, tagged_as_offered }
import ./explanations { equation }
import ./notes { Remark, is_open }
import ./revisions { revise }
import ./signing { sign, standing_of }

const income = """
  | €m | 2026 | 2025 |
  |-|-|-|
  | Interest | 50 | 40 |
  | Fees | 21 | 18 |
  | Total income | 71 | 60 |
  Commissions were €21 million (2025: €19 million).
  """

fn sum_of(total: Str, parts: [Text]) -> Sum {
  Sum { total, parts: parts.map(concept => Part { concept }) }
}

// That draft, tagged and with its sum. The sentence's figures are Commissions.
fn results() -> Workpaper {
  sums: List<Sum> = [sum_of("Total income", ["Interest", "Fees"])]
  var paper = tagged_as_offered(Workpaper { draft: "{title}\n{income}", sums })
  for fact in paper.read_facts().filter(it => not it.is_in_table) {
    paper.tag(fact.at, Tag { ..copy paper.tags[fact.at], concept: "Commissions" })
  }

  paper
}

expect checks_in(results())
  == ["≠ Total income added up, {last_year}", "= Total income added up, {this_year}"]

test "a new name replaces the old in the tags and the sum, and a new version keeps them" {
  var paper = results()
  expect rename(edit paper, "Interest", " Net interest  income") == Changed { tags: 2, sums: 1 }
  expect paper.sums.map(equation) == ["Total income = Net interest income + Fees"]
  expect checks_in(paper) == checks_in(results()) and paper.draft == results().draft

  revision = revise(paper, paper.draft.replace("50", "51"))
  expect revision.losses() == []
  expect checks_in(revision.paper)[1] == "≈ Total income added up, {this_year}"
}

test "a subtracted part stays subtracted, and a sum without the concept isn't counted" {
  var paper = results()
  costs = Part { concept: "Costs", is_subtracted: true }
  paper.declare(Sum { total: "Profit", parts: [Part { concept: "Total income" }, costs] })
  expect rename(edit paper, "Costs", "Expenses") == Changed { tags: 0, sums: 1 }
  expect rename(edit paper, "Total income", "Revenue") == Changed { tags: 2, sums: 2 }
  expect paper.sums.map(equation) == ["Revenue = Interest + Fees", "Profit = Revenue − Expenses"]
}

test "another concept's name makes the two one, with that other's spelling" {
  var paper = results()
  expect plan(paper, "Commissions", "fees")
    == Renaming { from: "Commissions", to: "Fees", is_merge: true }
  expect rename(edit paper, "Commissions", "fees") == Changed { tags: 2, sums: 0 }
  expect paper.tags.count((_, tag) => tag.concept == "Fees") == 4
  expect checks_in(paper) == [
    "≠ Fees, {last_year}",
    "? Total income added up, {last_year}",
    "= Fees, {this_year}",
    "= Total income added up, {this_year}",
  ]
}

test "a name that's only typeset differently respells the concept" {
  (name, respelled) =
    each(("Fees", "FEES"), ("Banks' fees", "Banks’ fees"), ("Non-bank", "Non–bank"))
  var paper = results()
  _ = rename(edit paper, "Fees", name)
  expect not plan(paper, name, respelled).is_merge
  expect rename(edit paper, name, respelled) == Changed { tags: 2, sums: 1 }
  expect paper.concepts().has(respelled) and not paper.concepts().has(name)
}

test "the very same name changes nothing, and a blank one is refused" {
  var paper = results()
  expect rename(edit paper, "Fees", each("Fees", " Fees ")) == Changed { tags: 0, sums: 0 }
  expect rename(edit paper, "Fees", each("", "   ", "\u{a0}\u{2009}")) fails Refusal.blank
  expect paper == results()
}

test "two concepts of one sum can't be made one" {
  (from, to) = each(("Fees", "interest"), ("Fees", "Total income"), ("Total income", "Fees"))
  var paper = results()
  expect rename(edit paper, from, to) fails Refusal.twice_in(_)
  expect paper == results()
}

test "two sums that a merge makes the same are kept once" {
  var paper = results()
  paper.declare(sum_of("Profit", ["Total income"]))
  paper.declare(sum_of("Total income", ["Interest", "Commissions"]))
  expect rename(edit paper, "Commissions", "Fees") == Changed { tags: 2, sums: 1 }
  expect paper.sums.map(equation) == ["Total income = Interest + Fees", "Profit = Total income"]
}

// The page once kept these apart, so an old file may have both.
test "of two concepts that are spelled nearly alike, only the one that's chosen is renamed" {
  var paper = results()
  for _, edit tag in paper.tags {
    if tag.concept == "Commissions" { tag.concept = "FEES" }
  }

  expect plan(paper, "FEES", "fees") == Renaming { from: "FEES", to: "Fees", is_merge: true }
  expect rename(edit paper, "FEES", "FEES") == Changed { tags: 0, sums: 0 }
  expect rename(edit paper, "FEES", "Charges") == Changed { tags: 2, sums: 0 }
}

fn remark(reviewer: Str, text: Str) -> Remark {
  Remark { reviewer, text, at: Moment.checked_from_ms(0) else panic("it's in range") }
}

fn write_note(edit paper: Workpaper, name: Str, remark: Remark) {
  check = paper.checks().first_where(it => it.title() == name) else panic("there's no such check")
  paper.notes[check.id()] = Note(check, remark)
}

fn waiting(paper: Workpaper) -> List<Text> {
  paper.checks().filter(check => is_open(check, paper.notes)).map(check => check.title())
}

test "a note follows its sum's total or part, and the sign-off lapses" {
  (from, to) = each(("Total income", "Revenue"), ("Fees", "FEES"), ("Interest", "Net interest"))
  var paper = results()
  write_note(edit paper, "Total income, as a sum", remark("Ines", "Seen."))
  expect sign(edit paper, remark("Ines", "Fit to file."))

  _ = rename(edit paper, from, to)
  expect standing_of(paper) is :lapsed(_) and waiting(paper) == []
  expect paper.notes.values().map(note => note.remark) == [remark("Ines", "Seen.")]
  expect sign(edit paper, remark("Ines", "Fit to file."))
}

// Tags the draft's one-digit figures in order.
fn with_concepts(draft: Str, concepts: [Text]) -> Workpaper {
  var paper = Workpaper { draft }
  for i, concept in concepts {
    paper.tag(2 * i, Tag { concept, basis: year_end, scale: :ones })
  }

  paper
}

test "a note that was left by an earlier concept of the new name settles nothing" {
  var paper = with_concepts("5 7", ["Fees", "Fees"])
  write_note(edit paper, "Fees", remark("Ines", "Seen."))
  paper.tags = with_concepts("5 7", ["Rent", "Rent"]).tags
  expect waiting(paper) == ["Rent"]

  _ = rename(edit paper, "Rent", "Fees")
  expect waiting(paper) == ["Fees"]
}

test "a note on a deleted sum of both concepts doesn't stand in a merge's way" {
  var paper = results()
  write_note(edit paper, "Total income, as a sum", remark("Ines", "Seen."))
  paper.sums.clear()
  expect rename(edit paper, "Interest", "Fees") == Changed { tags: 2, sums: 0 }
}

test "a merge brings two notes together, and they don't settle the check that it makes" {
  var paper = with_concepts("5 7 1 3", ["Fees", "Fees", "Rent", "Rent"])
  for name in each(["Fees", "Rent"], ["Rent", "Fees"]) {
    write_note(edit paper, name, remark(if name == "Fees" { "Ines" } else { "Omar" }, "{name}?"))
  }

  _ = rename(edit paper, "Rent", "Fees")
  expect waiting(paper) == ["Fees"]
    and paper.notes.values().map(note => note.remark) == [
      remark("Ines", "Fees?\n\nBefore two concepts were made one, Omar on 1970-01-01 (UTC): Rent?"),
    ]
}

test "of two notes that a merge brings together, one that counted still does" {
  (from, to) = each(("Fees", "Rent"), ("Rent", "Fees"))
  var paper = with_concepts("5 7", ["Total", "Fees"])
  for part in each(["Fees", "Rent"], ["Rent", "Fees"]) { paper.declare(sum_of("Total", [part])) }

  for check in paper.checks()
      .sorted_by(it => paper.sums.find_where(sum => sum == it.id().sum) else 0) {
    paper.notes[check.id()] = Note(check, remark(check.verdict().label, "Seen."))
  }

  _ = rename(edit paper, from, to)
  expect waiting(paper) == [] and paper.notes.values().map(it => it.remark.reviewer) == ["Conflict"]
}

// With so few names and figures, checks and notes often meet. Two concepts share a segment's name.
type Name = fees | rent | north | south
type Place = group | north | south

type Step =
  | tag(at: u8, name: Name, place: Place, is_in_dollars: Bool)
  | declare(total: Name, added: Name, subtracted: Name?)
  | delete_sum
  | note(u8)
  | note_all

const figures = "1 2 3 1 2 0 4 1"

fn after_steps(steps: [Step]) -> Workpaper {
  var paper = Workpaper {
    draft: figures,
    breakdowns: [Breakdown { whole: none, parts: ["north", "south"] }],
  }

  for i, step in steps {
    match step {
      :tag(at, name, place, is_in_dollars) => {
        segment: Segment = if place == :group { none } else { some(place.name) }
        basis = if is_in_dollars and at % 3 == 0 {
          Basis { ..year_end, currency: "USD" }
        } else {
          year_end
        }

        paper.tag(2 * (Int(at) % 8), Tag { concept: name.name, basis, scale: :ones, segment })
      }
      :declare(total, added, subtracted) => {
        var parts: List<Part> = [Part { concept: added.name }]
        if subtracted is some(it) { parts.push(Part { concept: it.name, is_subtracted: true }) }
        if is_sum(total.name, parts) { paper.declare(Sum { total: total.name, parts }) }
      }
      :delete_sum => _ = paper.sums.pop()
      :note(_) | :note_all => {
        checks = paper.checks()
        for place, check in checks {
          if step is :note(pick) and place != Int(pick) % checks.size { continue }
          paper.notes[check.id()] = Note(check, remark("Ines", "Note {i}.{place}."))
        }
      }
    }
  }

  paper
}

// Each check by where its figures are, with its verdict, its note and whether it's waiting.
fn outcomes(paper: Workpaper) -> List<(List<Int>, Text, Remark?, Bool)> {
  paper.checks().map(
    check => (
      check.facts().map(fact => fact.at),
      "{check.verdict().label}",
      paper.notes.get(check.id())?.remark,
      is_open(check, paper.notes),
    )
  )
}

test "a name that no other concept has leaves every verdict and note as it was" (
  earlier: [Step; 20],
  later: List<Step>,
  from: Name,
  gone: Name,
) {
  // One concept goes, and leaves its notes behind.
  var before = after_steps(earlier[..] + later)
  if gone == from { return }
  for _, edit tag in before.tags {
    if tag.concept == gone.name { tag.concept = from.name }
  }

  before.sums.retain(sum => not equation(sum).contains(gone.name))
  for to in [gone.name, from.name.upper_ascii()[..], "Other"] {
    var paper = copy before
    _ = rename(edit paper, from.name, to)
    expect outcomes(paper) == outcomes(before)
    expect outcomes(json.decode<Workpaper>(json.encode(paper))) == outcomes(before)
    expect not paper.concepts().has(from.name) and paper.breakdowns == before.breakdowns
  }
}

test "a merge gives the checks that tagging by hand would, and keeps each check's note" (
  steps: [Step; 24],
  from: Name,
  to: Name,
) {
  before = after_steps(steps)
  if from == to or not before.concepts().has(to.name) { return }

  var paper = copy before
  equations = before.sums.map(equation)
  if equations.any(it => it.contains(from.name) and it.contains(to.name)) {
    expect rename(edit paper, from.name, to.name) fails Refusal.twice_in(_)
    return
  }

  _ = rename(edit paper, from.name, to.name.upper_ascii())
  expect paper.sums.map(equation)
    == Set.of(equations.map(it => it.replace(from.name, to.name))).keys()
  for at, tag in before.tags {
    expect paper.tags[at] == Tag { ..tag, concept: tag.concept.replace(from.name, to.name) }
  }

  // A note is still on a check of its figures, and it counts unless that has gained some.
  for check in before.checks() {
    note = before.notes.get(check.id()) else continue
    now = paper.checks().first_where(it => {
      paper.notes.get(it.id()) is some(kept) and kept.remark.text.contains(note.remark.text)
    }) else panic("a note was lost")

    (had, has) = (check.facts().map(it => it.at), now.facts().map(it => it.at))
    expect had.all(at => has.has(at))
    if note.is_current(check) and had == has { expect not is_open(now, paper.notes) }
  }
}
