// Puts the comparisons, sums and breakdowns in one list, for people to work through.
import ./adding { ExactParts }
import ./comparisons { Comparison, Verdict, appearances, compare, fits_all }
import ./facts { Fact, Subject }
import ./figures { rounds_to, rounds_to_itself }
import ./ranges { Exact }
import ./sums { Breakdown, Formula, Sum, SumCheck }

pub type Check = repeated(Comparison) | summed(SumCheck)

// This stays the same while a check's figures change. Notes are saved under it, so a sum keeps the
// field that it had before there were breakdowns.
pub data CheckId { subject: Subject, sum: Sum?, breakdown: Breakdown? = none }

pub fn all_checks(facts: [Fact], declared: [Formula]) -> List<Check> {
  claim are_checks_of(result, facts, declared)

  comparisons = compare(facts)
  repeated = repeats(comparisons)
  prove every check in repeated { check.is_drawn_from(facts, declared) }

  prove every formula in declared {
    every subject, _ in comparisons {
      formula.is_due(subject, comparisons) == calls_for_check(formula, subject, facts)
    }
  } by {
    due_when_called_for(formula, subject, comparisons, facts)
  }

  summed = additions(declared, comparisons)
  prove every check in summed { check.is_drawn_from(facts, declared) }

  worst_first(repeated + summed)
}

// No check is missing, none is made up, and none leaves out a figure.
pub spec fn are_checks_of(checks: [Check], facts: [Fact], declared: [Formula]) -> Bool {
  has_every_repeat(checks, facts)
    and has_every_sum(checks, facts, declared)
    and every check in checks { check.is_drawn_from(facts, declared) }
}

spec fn has_every_repeat(checks: [Check], facts: [Fact]) -> Bool {
  every fact in facts {
    if appearances(fact.subject, facts).size > 1 {
      any check in checks { check is :repeated(it) and it.subject == fact.subject }
    }
  }
}

spec fn has_every_sum(checks: [Check], facts: [Fact], declared: [Formula]) -> Bool {
  every formula in declared {
    every fact in facts {
      if calls_for_check(formula, fact.subject, facts) {
        any check in checks { check.adds_up(formula, fact.subject) }
      }
    }
  }
}

// Where a total that's tagged has to be checked, in the owner's words.
spec fn calls_for_check(formula: Formula, total: Subject, facts: [Fact]) -> Bool {
  opaque

  match formula {
    :sum(sum) => total.concept == sum.total
      and (total.segment is none
        or any part in sum.parts { is_tagged(Subject { ..total, concept: part.concept }, facts) })
    :breakdown(breakdown) => total.segment == breakdown.whole
      and total.basis.currency != "%"
      and any part in breakdown.parts { is_tagged(Subject { ..total, segment: part }, facts) }
  }
}

spec fn is_tagged(subject: Subject, facts: [Fact]) -> Bool {
  any fact in facts { fact.subject == subject }
}

proof fn due_when_called_for(
  formula: Formula,
  total: Subject,
  comparisons: Map<Subject, Comparison>,
  facts: [Fact],
) {
  require every subject: Subject { comparisons.has(subject) == is_tagged(subject, facts) }
  claim formula.is_due(total, comparisons) == calls_for_check(formula, total, facts)
}

spec fn Check.adds_up(self, formula: Formula, total: Subject) -> Bool {
  self is :summed(it) and it.formula == formula and it.total.subject == total
}

// Whether the check has every appearance of each of its concepts, and no other figure.
spec fn Check.is_drawn_from(self, facts: [Fact], declared: [Formula]) -> Bool {
  match self {
    :repeated(it) => it.facts.size > 1 and it.facts == appearances(it.subject, facts)
    :summed(it) => declared.has(it.formula)
      and calls_for_check(it.formula, it.total.subject, facts)
      and it.total.facts == appearances(it.total.subject, facts)
      and every term in it.terms {
        tagged = appearances(term.part.subject, facts)
        if term.found is some(found) { found.facts == tagged } else { tagged.size == 0 }
      }
  }
}

fn repeats(comparisons: Map<Subject, Comparison>) -> List<Check> {
  claim every _, it in comparisons { it.facts.size == 1 or result.has(:repeated(it)) }
  claim every check in result {
    check is :repeated(it) and it.facts.size > 1 and comparisons.values().has(it)
  }

  var checks = List<Check>()
  for _, comparison in comparisons {
    if comparison.facts.size > 1 { checks.push(:repeated(comparison)) }
  }

  checks
}

fn additions(declared: [Formula], comparisons: Map<Subject, Comparison>) -> List<Check> {
  proved require every subject, it in comparisons { it.subject == subject }
  claim every formula in declared {
    every subject, _ in comparisons {
      if formula.is_due(subject, comparisons) {
        any check in result { check.adds_up(formula, subject) }
      }
    }
  }

  claim every check in result {
    check is :summed(it) and declared.has(it.formula) and it.draws_on(comparisons)
  }

  declared.flat_map(formula => sums.check(formula, comparisons)).map(it => Check.summed(it))
}

// Each verdict is worked out once, and not at every step of the sort.
fn worst_first(checks: [Check]) -> List<Check> {
  claim every check in checks { result.has(check) }
  claim every check in result { checks.has(check) }
  claim is_permutation(result, checks)
  claim every i in 1..result.size { Int(result[i - 1].verdict()) <= Int(result[i].verdict()) }

  checks.map(check => (Int(check.verdict()), check)).sorted_by(it => it.0).map(it => it.1)
}

// The harm to rule out is that two figures contradict each other, and are passed as agreeing.
pub proof fn no_contradiction_passes(comparison: Comparison, a: Fact, b: Fact) {
  require comparison.facts.has(a) and comparison.facts.has(b)
  claim a.subject.basis.date == b.subject.basis.date
    and a.subject.basis.currency == b.subject.basis.currency
  claim comparison.verdict() == :conflict
    or any amount: Exact { rounds_to(amount, a.figure) and rounds_to(amount, b.figure) }
}

// Nor can a contradiction escape by being left off the list.
pub proof fn every_contradiction_is_listed(
  checks: [Check],
  facts: [Fact],
  declared: [Formula],
  a: Fact,
  b: Fact,
) {
  require are_checks_of(checks, facts, declared)
  require facts.has(a) and facts.has(b) and a.subject == b.subject
  claim (any amount: Exact { rounds_to(amount, a.figure) and rounds_to(amount, b.figure) })
    or any check in checks {
      check is :repeated(it) and it.subject == a.subject and it.shared is none
    }

  prove appearances(a.subject, facts).has(a) and appearances(a.subject, facts).has(b)

  if a == b {
    rounds_to_itself(a.figure)
  } else {
    if checks.first_where(check => check is :repeated(it) and it.subject == a.subject)
        is some(:repeated(found)) {
      if found.shared is some(range) {
        prove fits_all(found.facts, Exact {
          ticks: range.low.value() + range.high.value(),
          divisor: 2,
        })
      }
    }
  }
}

pub fn Check.verdict(self) -> Verdict {
  claim if self is :repeated(it) { result == it.verdict() }
  claim if self is :summed(it) { result == it.verdict() }

  match self {
    :repeated(comparison) => comparison.verdict()
    :summed(sum) => sum.verdict()
  }
}

pub fn Check.id(self) -> CheckId {
  // Notes are kept by id, so a note on one check never settles another.
  claim if self is :repeated(it) {
    result.subject == it.subject and result.sum is none and result.breakdown is none
  }

  claim if self is :summed(it) {
    result.subject == it.total.subject and match it.formula {
      :sum(sum) => result.sum == sum and result.breakdown is none
      :breakdown(breakdown) => result.sum is none and result.breakdown == breakdown
    }
  }

  match self {
    :repeated(comparison) => CheckId { subject: comparison.subject, sum: none }
    :summed(it) => match it.formula {
      :sum(sum) => CheckId { subject: it.total.subject, sum }
      :breakdown(breakdown) => CheckId { subject: it.total.subject, sum: none, breakdown }
    }
  }
}

pub fn Check.title(self) -> Text {
  match self {
    :repeated(comparison) => comparison.subject.name()
    :summed(it) => match it.formula {
      :sum(_) => "{it.total.subject.name()}, as a sum"
      :breakdown(breakdown) => "{it.total.subject.concept}, as the breakdown {breakdown.equation()}"
    }
  }
}

// The appearances of every concept in the check.
pub fn Check.comparisons(self) -> List<Comparison> {
  match self {
    :repeated(comparison) => [comparison]
    :summed(sum) => sum.terms.filter_map(term => term.found) + [sum.total]
  }
}

// Every figure that the check's verdict rests on.
pub fn Check.facts(self) -> List<Fact> {
  claim if self is :repeated(it) { result == it.facts }
  claim if self is :summed(it) {
    (every fact in it.total.facts { result.has(fact) }) and every term in it.terms {
      if term.found is some(found) {
        every fact in found.facts { result.has(fact) }
      }
    }
  }

  claim if self is :summed(it) {
    every fact in result {
      it.total.facts.has(fact)
        or any term in it.terms { term.found is some(found) and found.facts.has(fact) }
    }
  }

  @comparisons().flat_map(it => it.facts)
}

// The sums that have no check, since nothing is tagged as their total.
pub fn idle_sums(declared: [Sum], facts: [Fact]) -> List<Sum> {
  declared.filter(sum => not has_total(sum, facts))
}

// Those that have none since their total is tagged only in segments, and with none of its parts.
pub fn partless_sums(declared: [Sum], facts: [Fact], checks: [Check]) -> List<Sum> {
  declared.filter(sum => has_total(sum, facts) and not checks.any(check => check.id().sum == sum))
}

pub fn has_total(sum: Sum, facts: [Fact]) -> Bool {
  facts.any(fact => fact.subject.concept == sum.total)
}

pub fn idle_breakdowns(declared: [Breakdown], checks: [Check]) -> List<Breakdown> {
  declared.filter(breakdown => not checks.any(check => check.id().breakdown == breakdown))
}

// Gives each figure the worst verdict of the checks that could be made on it.
pub fn verdicts_by_figure(checks: [Check]) -> Map<Int, Verdict> {
  // No figure looks better than a check that rests on it, or has a verdict that no check gave it.
  claim every check in checks {
    check.verdict() == :unchecked or every fact in check.facts() {
      result.get(fact.at) is some(shown) and Int(shown) <= Int(check.verdict())
    }
  }

  claim every at, shown in result {
    shown != :unchecked and any check in checks {
      check.verdict() == shown and check.facts().any(it => it.at == at)
    }
  }

  var verdicts = Map<Int, Verdict>()
  for check in checks {
    verdict = check.verdict()
    if verdict == :unchecked { continue }
    for fact in check.facts() {
      edit worst = verdicts.get_or_insert(fact.at, verdict)
      if Int(verdict) < Int(worst) { worst = verdict }
    }
  }

  verdicts
}

// The harm to rule out is that a figure is shown as passing, while a sum of its concept or a
// breakdown of its segment conflicts.
pub proof fn no_figure_escapes_its_sum(
  facts: [Fact],
  declared: [Formula],
  sum: SumCheck,
  fact: Fact,
) {
  require all_checks(facts, declared).has(:summed(sum)) and sum.verdict() == :conflict
  require facts.has(fact) and fact.subject.basis == sum.total.subject.basis
  require match sum.formula {
    :sum(it) => fact.subject.segment == sum.total.subject.segment
      and (fact.subject.concept == it.total
        or any part in it.parts { part.concept == fact.subject.concept })
    :breakdown(it) => fact.subject.concept == sum.total.subject.concept
      and (fact.subject.segment == it.whole
        or any part in it.parts { fact.subject.segment == part })
  }

  claim if Check.summed(sum).facts() returns _ {
    verdicts_by_figure(all_checks(facts, declared)).get(fact.at) == some(:conflict)
  }

  prove Check.summed(sum).is_drawn_from(facts, declared)

  // The fact is the total or one of the terms, and the check has every appearance of each.
  prove fact.subject == sum.total.subject
    or any i in 0..sum.terms.size { sum.terms[i].part.subject == fact.subject }
  prove Check.summed(sum).facts().has(fact)
}

// The harm to rule out is that one segment's figure is set against another's, or added to it, where
// the analyst hasn't said that they add up.
pub proof fn segments_meet_only_in_a_breakdown(
  checks: [Check],
  facts: [Fact],
  declared: [Formula],
  check: Check,
  a: Fact,
  b: Fact,
) {
  require are_checks_of(checks, facts, declared) and checks.has(check)
  require check.facts().has(a) and check.facts().has(b)
  claim a.subject.basis == b.subject.basis
  claim a.subject.segment == b.subject.segment
    or (check is :summed(it)
      and it.formula is :breakdown(_)
      and declared.has(it.formula)
      and a.subject.concept == b.subject.concept
      and a.subject.basis.currency != "%")
}

// Nor does a breakdown pass on only some of its parts, or only some of their appearances.
pub proof fn a_breakdown_that_passes_adds_up(
  checks: [Check],
  facts: [Fact],
  declared: [Formula],
  check: SumCheck,
  breakdown: Breakdown,
) {
  require are_checks_of(checks, facts, declared) and checks.has(:summed(check))
  require check.formula == :breakdown(breakdown) and check.verdict() is :exact | :rounding

  spec whole = Subject { ..check.total.subject, segment: breakdown.whole }
  claim any exact: ExactParts {
    exact.ticks.size == breakdown.parts.size
      and fits_all(appearances(whole, facts), exact.total())
      and every i in 0..breakdown.parts.size {
        part = appearances(Subject { ..whole, segment: breakdown.parts[i] }, facts)
        part.size > 0 and fits_all(part, exact.part(i))
      }
  }
}
