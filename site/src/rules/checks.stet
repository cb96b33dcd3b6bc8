// Puts the comparisons and the sums in one list, for people to work through.
import ./comparisons { Comparison, Verdict, compare }
import ./facts { Fact, Subject }
import ./figures { rounds_to }
import ./ranges { Exact }
import ./sums { Sum, SumCheck }

pub type Check = repeated(Comparison) | summed(SumCheck)

// This stays the same while a check's figures change.
pub data CheckId { subject: Subject, sum: Sum? }

pub fn all_checks(facts: [Fact], declared: [Sum]) -> List<Check> {
  checks_of(compare(facts), declared)
}

fn checks_of(comparisons: Map<Subject, Comparison>, declared: [Sum]) -> List<Check> {
  proved require every subject, it in comparisons { it.subject == subject }

  // Nothing that's repeated is missing from the list.
  claim every _, it in comparisons { it.facts.size == 1 or result.has(:repeated(it)) }

  summed = declared.flat_map(sum => sums.check(sum, comparisons)).map(it => Check.summed(it))
  worst_first(repeats(comparisons) + summed)
}

fn repeats(comparisons: Map<Subject, Comparison>) -> List<Check> {
  claim every _, it in comparisons { it.facts.size == 1 or result.has(:repeated(it)) }

  var checks = List<Check>()
  for _, comparison in comparisons {
    if comparison.facts.size > 1 { checks.push(:repeated(comparison)) }
  }

  checks
}

// Each verdict is worked out once, and not at every step of the sort.
fn worst_first(checks: [Check]) -> List<Check> {
  claim every check in checks { result.has(check) }

  checks.map(check => (Int(check.verdict()), check)).sorted_by(it => it.0).map(it => it.1)
}

// The harm to rule out is that two figures contradict each other, and are passed as agreeing.
pub proof fn no_contradiction_passes(comparison: Comparison, a: Fact, b: Fact) {
  require comparison.facts.has(a) and comparison.facts.has(b)
  claim a.subject.basis.date == b.subject.basis.date
    and a.subject.basis.currency == b.subject.basis.currency
  claim comparison.verdict() == :conflict
    or any amount: Exact { rounds_to(amount, a.figure) and rounds_to(amount, b.figure) }
}

pub fn Check.verdict(self) -> Verdict {
  match self {
    :repeated(comparison) => comparison.verdict()
    :summed(sum) => sum.verdict()
  }
}

pub fn Check.id(self) -> CheckId {
  match self {
    :repeated(comparison) => CheckId { subject: comparison.subject, sum: none }
    :summed(it) => CheckId { subject: it.total.subject, sum: it.sum }
  }
}

pub fn Check.title(self) -> Text {
  match self {
    :repeated(comparison) => comparison.subject.concept
    :summed(it) => "{it.sum.total}, as a sum"
  }
}

// The appearances of every concept in the check.
pub fn Check.comparisons(self) -> List<Comparison> {
  match self {
    :repeated(comparison) => [comparison]
    :summed(sum) => sum.terms.filter_map(term => term.found) + [sum.total]
  }
}

// The figures that a check lists. A sum lists only the finest appearance of each concept.
pub fn Check.listed_facts(self) -> List<Fact> {
  if self is :repeated(comparison) { return comparison.facts }
  @comparisons().map(it => it.finest())
}

// Gives each listed figure the worst verdict of the checks that could be made on it.
pub fn verdicts_by_figure(checks: [Check]) -> Map<Int, Verdict> {
  var verdicts = Map<Int, Verdict>()
  for check in checks {
    verdict = check.verdict()
    if verdict == :unchecked { continue }
    for fact in check.listed_facts() {
      edit worst = verdicts.get_or_insert(fact.at, verdict)
      if Int(verdict) < Int(worst) { worst = verdict }
    }
  }

  verdicts
}
