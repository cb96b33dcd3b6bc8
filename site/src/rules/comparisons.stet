// Compares every appearance of a concept for one segment, period and currency.
import ./facts { Fact, Subject }
import ./figures { rounds_to }
import ./ranges { Exact, Range }

// The worst comes first. A figure is unchecked if there's nothing to compare it with, and a sum is
// if one of its concepts is missing or in conflict.
pub table Verdict | label: Str    | sign: Str {
  conflict        | "Conflict"    | "≠"
  unchecked       | "Not checked" | "?"
  rounding        | "Rounding"    | "≈"
  exact           | "Exact"       | "="
}

// Whether one exact amount rounds to every one of these figures.
pub spec fn fits_all(facts: [Fact], amount: Exact) -> Bool {
  every fact in facts { rounds_to(amount, fact.figure) }
}

pub spec fn appearances(subject: Subject, facts: [Fact]) -> [Fact] {
  facts.filter(it => it.subject == subject)
}

pub type Comparison {
  pub readonly subject: Subject,
  pub readonly facts: List<Fact>,
  pub readonly shared: Range?,
}
  // Figures for another concept, segment, date or currency are never let in.
  claim @facts.size > 0 and every fact in @facts { fact.subject == @subject }
  // `shared` has just the amounts that round to every appearance, and is none if there aren't any.
  claim every amount: Exact {
    fits_all(@facts, amount) == (@shared is some(range) and range.holds(amount))
  }
  claim @facts.size > 1 or @shared is not none

// Returns a comparison for each subject, in the order that they first appear.
pub fn compare(facts: [Fact]) -> Map<Subject, Comparison> {
  claim every fact in facts { result.has(fact.subject) }
  claim every subject, comparison in result {
    comparison.subject == subject and comparison.facts == appearances(subject, facts)
  }

  groups = by_subject(facts)
  var comparisons = Map<Subject, Comparison>()
  for subject, group in groups { comparisons[subject] = Comparison(subject, group) }

  comparisons
}

fn by_subject(facts: [Fact]) -> Map<Subject, List<Fact>> {
  claim is_grouped(facts, result)

  var groups = Map<Subject, List<Fact>>()
  for i, fact in facts {
    invariant is_grouped(facts[..i], groups)

    groups.get_or_insert(fact.subject, []).push(fact)
  }

  groups
}

spec fn is_grouped(facts: [Fact], groups: Map<Subject, List<Fact>>) -> Bool {
  (every fact in facts { groups.has(fact.subject) }) and every subject, group in groups {
    group.size > 0 and group == facts.filter(it => it.subject == subject)
  }
}

fn Comparison.new(subject: Subject, facts: [Fact]) -> Comparison {
  proved require facts.size > 0 and every fact in facts { fact.subject == subject }
  claim result.subject == subject and result.facts == facts

  var shared: Range? = facts[0].figure.range()
  for i in 1..facts.size {
    invariant every amount: Exact {
      fits_all(facts[..i], amount) == (shared is some(range) and range.holds(amount))
    }

    if shared is some(range) { shared = range.overlap(facts[i].figure.range()) }
  }

  Comparison { subject, facts, shared }
}

pub fn Comparison.verdict(self) -> Verdict {
  claim (result != :conflict) == any amount: Exact { fits_all(@facts, amount) }

  claim (result == :unchecked) == (@facts.size == 1)
  claim if result == :exact or result == :rounding {
    (result == :exact) == every fact in @facts {
      fact.figure.amount().value() == @facts[0].figure.amount().value()
    }
  }

  shared = @shared else return :conflict

  // The middle of the shared range is an amount that rounds to them all.
  prove fits_all(@facts, Exact { ticks: shared.low.value() + shared.high.value(), divisor: 2 })
  if @facts.size == 1 { return :unchecked }

  first = @facts[0].figure.amount()
  if @facts.all(fact => fact.figure.amount().compare(first) == 0) { :exact } else { :rounding }
}

// The appearance that's printed most precisely. In a tie, a table's wins over the text's.
pub fn Comparison.finest(self) -> Fact {
  claim @facts.has(result)
  claim every fact in @facts {
    result.figure.half_step.value() <= fact.figure.half_step.value()
  }

  var finest = 0
  for i, fact in @facts {
    order = fact.figure.half_step.compare(@facts[finest].figure.half_step)
    if order < 0 or (order == 0 and fact.is_in_table and not @facts[finest].is_in_table) {
      finest = i
    }
  }

  @facts[finest]
}
