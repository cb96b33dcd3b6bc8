import time
import ./comparisons { compare }
import ./examples { fact, year_end }
import ./facts { Basis, Currency, Fact }

const income = Sum {
  total: "Income",
  parts: [Part { concept: "Interest" }, Part { concept: "Fees" }],
}

fn verdicts(sum: Sum, facts: [Fact]) -> List<Verdict> {
  check(:sum(sum), compare(facts)).map(it => it.verdict())
}

// Judges a sum that's written as in "1 + 2 = 3", where a part that follows " - " is subtracted.
fn judge(equation: Str) -> Verdict {
  var facts = List<Fact>(), parts = List<Part>()
  signed = "+ {equation}"
  words = signed.words().list()
  for i in 0..words.size by 2 {
    concept = if words[i] == "=" { "Total" } else { "Part {i}" }
    facts.push(fact(concept, words[i + 1]))
    if words[i] != "=" { parts.push(Part { concept, is_subtracted: words[i] == "-" }) }
  }

  verdicts(Sum { total: "Total", parts }, facts)[0]
}

expect judge("1 + 2 = 3") == :exact
expect judge("1 + 2 = 4") == :rounding
expect judge("1 + 2 = 5") == :conflict
expect judge("1.0 + 2.0 = 4") == :conflict
expect judge("5 - 2 = 3") == :exact
expect judge("5 + -2 = 3") == :exact
expect judge("5 - -2 = 3") == :conflict

test "ranges that only touch are a conflict" {
  // Three amounts below 1.5 stay below 4.5, and three from 0.5 up reach 1.5, which rounds to 2.
  expect judge("1 + 1 + 1 = 5") == :conflict
  expect judge("1 + 1 + 1 = 1") == :conflict
  expect judge("-1 + -1 + -1 = -5") == :conflict
  expect judge("1 + 1 + 1 + 1 = 6") == :rounding
}

test "a more precise appearance of a part leaves less for rounding to explain" {
  facts: List<Fact> = [fact("Interest", "1"), fact("Fees", "2"), fact("Income", "4")]
  expect verdicts(income, facts) == [:rounding]
  expect verdicts(income, facts + [fact("Fees", "1.6")]) == [:conflict]
}

test "a part from another date or currency isn't added, and isn't taken as zero" {
  basis = each(
    Basis { ..year_end, currency: "USD" },
    Basis { ..year_end, span: :six_months },
    Basis { ..year_end, date: time.Date { year: 2025, month: 12, day: 31 } },
  )
  facts = [fact("Interest", "3"), fact("Fees", "0", basis: basis), fact("Income", "3")]
  expect verdicts(income, facts) == [:unchecked]
}

test "a segment's sum needs its total and a part, and borrows nothing" {
  elsewhere: List<Fact> = [
    fact("Interest", "1"),
    fact("Fees", "2"),
    fact("Interest", "1", segment: "Trade"),
    fact("Fees", "2", segment: "Trade"),
  ]
  retail = [("Income", "3"), ("Interest", "1"), ("Fees", "2")].map(
    ((concept, number)) => fact(concept, number, segment: "Retail")
  )

  expect verdicts(income, elsewhere + retail[..1]) == []
  expect verdicts(income, elsewhere + retail[..2]) == [:unchecked]
  expect verdicts(income, elsewhere + retail) == [:exact]
  expect verdicts(income, retail[1..] + [fact("Income", "3")]) == [:unchecked]
}

test "a sum waits while its total or a part is in conflict" {
  facts = [
    fact("Interest", "1"), fact("Fees", "2"), fact("Income", "3"),
    fact(each("Fees", "Income"), "9"),
  ]
  expect verdicts(income, facts) == [:unchecked]
}

expect verdicts(income, [fact("Interest", "1"), fact("Fees", "2")]) == []
expect not is_sum("A", []) and not is_sum("A", [Part { concept: "A" }])
expect not is_sum("A", [Part { concept: "B" }, Part { concept: "B", is_subtracted: true }])

type Small = Int where -4 <= it <= 4

fn round_tenths(tenths: Int) -> Int {
  if tenths < 0 { (tenths - 5) / 10 } else { (tenths + 5) / 10 }
}

test "matches a search through every amount in tenths" (
  a: Small,
  b: Small,
  c: Small,
  total: Small,
) {
  candidates = List.filled_by(101, i => i - 50)
  var is_possible = false
  for x in candidates.filter(it => round_tenths(it) == a) {
    for y in candidates.filter(it => round_tenths(it) == b) {
      if candidates.any(z => round_tenths(z) == c and round_tenths(x + y - z) == total) {
        is_possible = true
      }
    }
  }

  expected: Verdict = if a + b - c == total {
    :exact
  } else if is_possible {
    :rounding
  } else {
    :conflict
  }

  expect judge("{a} + {b} - {c} = {total}") == expected
}

const by_region = Breakdown { whole: none, parts: ["North", "South"] }

// Judges Loans, which are given for the group, North and South in turn. A dash is left untagged.
fn broken_down(numbers: Str, currency: Currency = "EUR") -> List<Verdict> {
  segments: List<Segment> = [none, "North", "South"]
  var facts = List<Fact>()
  for i, number in numbers.words().list() {
    if number == "-" { continue }
    facts.push(fact("Loans", number, basis: Basis { ..year_end, currency }, segment: segments[i]))
  }

  check(:breakdown(by_region), compare(facts)).map(it => it.verdict())
}

expect broken_down("300 100 200") == [:exact]
expect broken_down("301 100 200") == [:rounding]
expect broken_down("302 100 200") == [:conflict]
expect broken_down("100 100 -") == [:unchecked]
expect broken_down(each("300 - -", "- 100 200", "")) == []
expect broken_down("2.5 2.1 3.0", currency: "%") == []
expect broken_down("35 10 20", currency: "count") == [:conflict]

test "a breakdown borrows no part from another concept, period, currency or segment" {
  other = each(
    fact("Deposits", "2", segment: "South"),
    fact("Loans", "2", basis: Basis { ..year_end, span: :instant }, segment: "South"),
    fact("Loans", "2", basis: Basis { ..year_end, currency: "USD" }, segment: "South"),
    fact("Loans", "2", segment: "West"),
  )
  facts = [fact("Loans", "3"), fact("Loans", "1", segment: "North"), other]
  expect check(:breakdown(by_region), compare(facts)).map(it => it.verdict()) == [:unchecked]
}

test "a segment's breakdown adds up to that segment, and not to the group" {
  facts = [
    fact("Loans", "9"),
    fact("Loans", "3", segment: "Europe"),
    fact("Loans", "1", segment: "North"),
    fact("Loans", "2", segment: "South"),
  ]
  europe = Breakdown { ..by_region, whole: "Europe" }
  expect check(:breakdown(europe), compare(facts)).map(it => it.verdict()) == [:exact]
}
