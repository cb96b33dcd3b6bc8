// Says in words why a check came out as it did.
import ../rules/amounts { greater, in_words, lesser }
import ../rules/checks { Check }
import ../rules/comparisons { Comparison, compare }
import ../rules/facts { Fact }
import ../rules/sums { Sum, SumCheck }

pub fn explain(check: Check) -> Text {
  match check {
    :repeated(comparison) => explain_comparison(comparison)
    :summed(sum) => if sum.verdict() == :unchecked {
      explain_unchecked(sum)
    } else {
      explain_sum(sum)
    }
  }
}

// Writes a sum as in "Profit = Income − Costs".
pub fn equation(sum: Sum) -> Text {
  terms =
    sum.parts.map(part => "{if part.is_subtracted { "−" } else { "+" }} {part.concept}").join(" ")
  "{sum.total} = {terms.strip_prefix("+ ") else terms}"
}

fn explain_comparison(comparison: Comparison) -> Text {
  if comparison.verdict() == :exact { return "Every appearance gives the same amount." }

  scale = comparison.finest().scale
  them = if comparison.facts.size == 2 { "both" } else { "all {comparison.facts.size}" }
  shared = comparison.shared else return "No amount rounds to {them}. {likely_cause(comparison)}"
  "Any amount between {in_words(shared.low, scale)} and {in_words(shared.high, scale)} rounds to {them}."
}

fn likely_cause(conflict: Comparison) -> Text {
  unsigned = conflict.facts.map(without_sign)
  if compare(unsigned).all((_, it) => it.shared is not none) {
    return "They differ only in sign. If that’s just how they’re presented, reverse the sign in a tag."
  }

  first = conflict.facts[0].figure.range()
  var highest_low = first.low, lowest_high = first.high
  for fact in conflict.facts {
    range = fact.figure.range()
    highest_low = greater(highest_low, range.low)
    lowest_high = lesser(lowest_high, range.high)
  }

  scale = conflict.finest().scale
  gap = highest_low.sub(lowest_high)
  if gap.is_zero() {
    return "They meet at {in_words(highest_low, scale)}, which rounds only one way."
  }

  "Even after rounding, they’re {in_words(gap, scale)} apart."
}

fn without_sign(fact: Fact) -> Fact {
  if fact.figure.steps.negative { Fact { ..fact, figure: fact.figure.negated() } } else { fact }
}

fn explain_sum(sum: SumCheck) -> Text {
  if sum.verdict() == :exact { return "The parts add up to the total as printed." }

  (some(printed), some(difference)) =
    (sum.printed(), sum.difference()) else panic("a sum that was checked has all its parts")
  scale = sum.total.finest().scale
  side = if difference.negative { "more" } else { "less" }
  gap = "The parts add up to {in_words(printed, scale)}, which is {in_words(difference.abs(), scale)} {side} than the total."

  if sum.verdict() == :rounding { return "{gap} Rounding can explain that." }
  "{gap} No exact amounts round to every appearance of these and still add up."
}

fn explain_unchecked(sum: SumCheck) -> Text {
  missing = sum.terms.filter(term => term.found is none).map(term => term.part.subject.name())
  if not missing.is_empty() {
    return "Nothing is tagged as {missing.join(" or ")} for this period and currency."
  }

  in_conflict = Check.summed(sum).comparisons().filter(it => it.shared is none)
  "This can’t be added up until the appearances of {in_conflict.map(it => it.subject.name()).join(" and ")} agree."
}
