import ../reading/spots
import ../rules/examples { year_end }
import ../testing/papers { seen_by_ines }
import ./notes { Note }
import ./revisions { revise }
import ./sample
import ./tags { Tag }

fn with_notes() -> Workpaper {
  var paper = sample.workpaper
  for check in paper.checks()[..3] { paper.notes[check.id()] = Note(check, seen_by_ines()) }

  paper
}

fn signs(take paper: Workpaper) -> Bool { sign(edit paper, seen_by_ines()) }

test "a sign-off needs some tags, and a note on each check that didn't pass" {
  expect not signs(Workpaper { draft: "Fees were €5m." })
  expect not signs(sample.workpaper)
  expect signs(with_notes())
}

test "a note outlasts a change elsewhere, but not one to its own figures" {
  expect signs(revise(with_notes(), "Proof\n{sample.draft}").paper)
  expect not signs(revise(with_notes(), sample.draft.replace("103,433", "103,434")).paper)
}

test "any change makes a sign-off lapse, and saving it doesn't" {
  var paper = with_notes()
  said = seen_by_ines()
  expect sign(edit paper, said)
  expect standing_of(json.decode<Workpaper>(json.encode(paper))) == :signed(said)

  match each(0..6) {
    0 => paper.draft.add(".")
    1 => paper.tags.retain((_, tag) => not tag.is_reversed)
    2 => _ = paper.sums.pop()
    3 => paper.breakdowns.push(Breakdown { whole: none, parts: ["North", "South"] })
    4 => paper.tags[paper.tags.keys()[0]].segment = "North"
    else => paper.notes.clear()
  }

  expect standing_of(paper) == :lapsed(said)
}

test "tags that are on no number aren't something to sign" {
  expect not signs(Workpaper { ..sample.workpaper, draft: "No figures." })
}

test "a file whose fingerprint is right isn't shown as signed while a check is open" {
  said = seen_by_ines()
  sign_off = SignOff {
    remark: said,
    fingerprint: fingerprint(sample.workpaper),
    facts_fingerprint: fingerprint_facts(sample.workpaper.read_facts()),
  }

  expect standing_of(Workpaper { ..sample.workpaper, sign_off }) == :lapsed(said)
}

type Misreading = lost | gained | negated | digit | precision | currency | span | date | moved

fn misread(take facts: List<Fact>, i: Int, how: Misreading) -> List<Fact> {
  edit fact = facts[i]
  digits = fact.figure.steps.magnitude
  match how {
    :lost => _ = facts.remove(i)
    :gained => facts.push(examples.fact("Other", "1"))
    :negated => fact.figure = fact.figure.negated()
    :digit => fact.figure = examples.fact("", "{digits.decimal()}1").figure
    :precision => fact.figure = examples.fact("", "{digits.decimal()}.0").figure
    :currency => fact.subject.basis.currency = "USD"
    :span => fact.subject.basis.span = :instant
    :date => fact.subject.basis.date = fact.subject.basis.date.plus_days(1) else panic("no date")
    :moved => fact.at += 1
  }

  facts
}

test "a sign-off stands for the facts that were signed, and for no others" (
  first: u16,
  others: List<u16>,
  pick: u8,
) {
  var paper = Workpaper { draft: ([first] + others).map(it => "It was €1{it}.").join(" ") }
  for at in paper.untagged(spots.spots_in(paper.draft)) {
    paper.tag(at, Tag { concept: "Item {at}", basis: year_end, scale: :ones })
  }

  expect sign(edit paper, seen_by_ines()) and paper.checks() == []
  facts = paper.read_facts()
  expect stands_for(paper, facts)
  expect stands_for(paper, facts.map(fact => Fact { ..fact, place: "Worded anew" }))
  for how in Misreading.all {
    expect not stands_for(paper, misread(facts, Int(pick) % facts.size, how))
  }
}
