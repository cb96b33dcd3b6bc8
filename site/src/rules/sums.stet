// The analyst declares which concepts add up to another, and which segments do. Each of those is
// checked wherever its total is tagged.
import ./adding { ExactParts, can_add_up }
import ./amounts { Amount }
import ./comparisons { Comparison, Verdict, fits_all }
import ./facts { Segment, SegmentName, Subject, segment_label }
import ./ranges { Exact, Range }

pub data Part { concept: Text, is_subtracted: Bool = false }

// A concept is in a sum only once, or it could be given two different exact amounts.
pub data Sum { total: Text, parts: List<Part> } where is_sum(total, parts)

pub fn is_sum(total: Str, parts: [Part]) -> Bool {
  parts.size > 0
    and parts.all(
      part => part.concept != total and parts.count(it => it.concept == part.concept) == 1
    )
}

// The group can't be a part, since it has no SegmentName.
pub data Breakdown { whole: Segment, parts: List<SegmentName> } where is_breakdown(whole, parts)

pub fn is_breakdown(whole: Segment, parts: [SegmentName]) -> Bool {
  parts.size >= 2 and parts.all(part => whole != part and parts.count(it => it == part) == 1)
}

pub fn Breakdown.equation(self) -> Text { "{segment_label(@whole)} = {@parts.join(" + ")}" }

// A sum adds concepts within one segment, and a breakdown adds segments for one concept.
pub type Formula = sum(Sum) | breakdown(Breakdown)

pub data Addend { subject: Subject, is_subtracted: Bool = false }

// What has to add up to this total.
pub fn Formula.addends(self, total: Subject) -> List<Addend> {
  match self {
    :sum(sum) => sum.parts.map(part => Addend {
      subject: Subject { ..total, concept: part.concept },
      is_subtracted: part.is_subtracted,
    })
    :breakdown(it) => it.parts.map(part => Addend { subject: Subject { ..total, segment: part } })
  }
}

// Ratios don't add, so no breakdown is about one.
pub fn Formula.is_about(self, total: Subject) -> Bool {
  match self {
    :sum(sum) => total.concept == sum.total
    :breakdown(it) => total.segment == it.whole and total.basis.currency != "%"
  }
}

// The group's sums are checked even if none of their parts is tagged. All else needs one.
pub fn Formula.is_due(self, total: Subject, comparisons: Map<Subject, Comparison>) -> Bool {
  @is_about(total)
    and ((self is :sum(_) and total.segment is none)
      or @addends(total).any(it => comparisons.has(it.subject)))
}

// A part of a sum or a breakdown, with its appearances. It has none if it isn't tagged.
pub data Term { part: Addend, found: Comparison? }

// A breakdown is judged just as a sum is, so this is the check of either.
pub type SumCheck {
  pub readonly formula: Formula,
  pub readonly total: Comparison,
  pub readonly terms: List<Term>,
}
  claim @terms.size > 0 and are_terms_of(@terms, @formula, @total.subject)
  claim every term in @terms {
    if term.found is some(found) { found.subject == term.part.subject }
  }

// Each declared part is there once, and differs from the total only in its concept, for a sum, or
// in its segment, for a breakdown. So figures for different dates or currencies are never summed.
spec fn are_terms_of(terms: [Term], formula: Formula, total: Subject) -> Bool {
  match formula {
    :sum(sum) => total.concept == sum.total
      and terms.size == sum.parts.size
      and every i in 0..terms.size {
        terms[i].part.subject == Subject { ..total, concept: sum.parts[i].concept }
          and terms[i].part.is_subtracted == sum.parts[i].is_subtracted
      }
    :breakdown(breakdown) => total.segment == breakdown.whole
      and terms.size == breakdown.parts.size
      and every i in 0..terms.size {
        terms[i].part.subject == Subject { ..total, segment: breakdown.parts[i] }
          and not terms[i].part.is_subtracted
      }
  }
}

pub fn check(formula: Formula, comparisons: Map<Subject, Comparison>) -> List<SumCheck> {
  require every subject, comparison in comparisons { comparison.subject == subject }
  claim every subject, total in comparisons {
    if formula.is_due(subject, comparisons) {
      any done in result { done.total == total }
    }
  }

  claim every done in result { done.formula == formula and done.draws_on(comparisons) }

  var checks = List<SumCheck>()
  for subject, total in comparisons {
    if formula.is_due(subject, comparisons) { checks.push(SumCheck(formula, total, comparisons)) }
  }

  checks
}

// Whether the check is due, and its total and each part that's tagged have been found.
pub spec fn SumCheck.draws_on(self, comparisons: Map<Subject, Comparison>) -> Bool {
  @formula.is_due(@total.subject, comparisons)
    and comparisons.get(@total.subject) == @total
    and every term in @terms { term.found == comparisons.get(term.part.subject) }
}

fn SumCheck.new(
  formula: Formula,
  total: Comparison,
  comparisons: Map<Subject, Comparison>,
) -> SumCheck {
  proved require formula.is_about(total.subject)
  proved require every subject, comparison in comparisons { comparison.subject == subject }

  terms =
    formula.addends(total.subject).map(part => Term { part, found: comparisons.get(part.subject) })
  SumCheck { formula, total, terms }
}

// Whether this is an amount that the term could add to the total, given all of its appearances.
spec fn Term.could_add(self, amount: Exact) -> Bool {
  unsigned = if @part.is_subtracted { Exact { ..amount, ticks: -amount.ticks } } else { amount }
  @found is some(found) and fits_all(found.facts, unsigned)
}

// A part that's missing is never taken as zero, and one whose appearances conflict has no amount.
pub fn Term.is_usable(self) -> Bool { @found is some(found) and found.shared is not none }

fn Term.range(self) -> Range? {
  claim (result is not none) == @is_usable()
  claim every amount: Exact {
    @could_add(amount) == (result is some(range) and range.holds(amount))
  }

  found = try @found
  shared = try found.shared
  if @part.is_subtracted { shared.negated() } else { shared }
}

// What the term adds to the total as it's most precisely printed.
pub fn Term.printed(self) -> Amount? {
  found = try @found
  amount = found.finest().figure.amount()
  if @part.is_subtracted { amount.neg() } else { amount }
}

spec fn Term.printed_value(self) -> Int {
  found = @found else return 0
  if @part.is_subtracted { -finest_value(found) } else { finest_value(found) }
}

spec fn finest_value(comparison: Comparison) -> Int {
  figure = comparison.finest().figure
  figure.steps.value() * 2 * figure.half_step.value()
}

pub fn SumCheck.ranges(self) -> List<Range>? {
  claim (result is not none) == every term in @terms { term.is_usable() }
  claim if result is some(ranges) { are_ranges_of(ranges, @terms) }

  var ranges = List<Range>()
  for term in @terms { ranges.push(try term.range()) }

  ranges
}

spec fn are_ranges_of(ranges: [Range], terms: [Term]) -> Bool {
  ranges.size == terms.size and every i in 0..terms.size {
    every amount: Exact { ranges[i].holds(amount) == terms[i].could_add(amount) }
  }
}

// The parts as they're printed, added up.
pub fn SumCheck.printed(self) -> Amount? {
  claim (result is not none) == every term in @terms { term.found is not none }
  claim if result is some(sum) { sum.value() == @terms.sum(term => term.printed_value()) }

  var sum = amounts.zero()
  for term in @terms { sum = sum.add(try term.printed()) }

  sum
}

// How much more the printed total is than its printed parts.
pub fn SumCheck.difference(self) -> Amount? { @total.finest().figure.amount().sub(try @printed()) }

// Whether these amounts round to every appearance of the parts, and their sum to every appearance
// of the total.
spec fn SumCheck.is_explained_by(self, exact: ExactParts) -> Bool {
  exact.ticks.size == @terms.size
    and fits_all(@total.facts, exact.total())
    and every i in 0..@terms.size { @terms[i].could_add(exact.part(i)) }
}

pub fn SumCheck.verdict(self) -> Verdict {
  claim (result is :exact | :rounding) == any exact: ExactParts { @is_explained_by(exact) }
  claim (result == :unchecked)
    == (@total.shared is none or any term in @terms { not term.is_usable() })
  claim if result is :exact | :rounding {
    (result == :exact) == (finest_value(@total) == @terms.sum(term => term.printed_value()))
  }

  total = @total.shared else return :unchecked
  parts = @ranges() else return :unchecked

  if not can_add_up(parts, total) { return :conflict }
  if @difference() is some(gap) and gap.is_zero() { :exact } else { :rounding }
}
