// The analyst declares which concepts add up to another, and each sum is checked for every period
// and currency that its total is tagged in. A segment's total needs one of its parts as well.
import ./adding { ExactParts, adds_up, can_add_up }
import ./amounts { Amount }
import ./comparisons { Comparison, Verdict, fits_all }
import ./facts { Subject }
import ./ranges { Exact, Range }

pub data Part { concept: Text, is_subtracted: Bool = false }

// A concept is in a sum only once, or it could be given two different exact amounts.
pub data Sum { total: Text, parts: List<Part> } where is_sum(total, parts)

pub fn is_sum(total: Str, parts: [Part]) -> Bool {
  parts.size > 0
    and parts.all(
      part => part.concept != total and parts.count(it => it.concept == part.concept) == 1
    )
}

// A part of a sum, with its appearances. It has none if it isn't tagged on the total's basis, in
// the total's segment.
pub data Term { part: Part, found: Comparison? }

pub type SumCheck {
  pub readonly sum: Sum,
  pub readonly total: Comparison,
  pub readonly terms: List<Term>,
}
  claim @total.subject.concept == @sum.total and @terms.size == @sum.parts.size > 0
  claim every i in 0..@terms.size { @terms[i].part == @sum.parts[i] }
  // Figures for different segments, dates or currencies are never summed.
  claim every term in @terms {
    if term.found is some(found) {
      found.subject == Subject { ..@total.subject, concept: term.part.concept }
    }
  }

pub fn check(sum: Sum, comparisons: Map<Subject, Comparison>) -> List<SumCheck> {
  require every subject, comparison in comparisons { comparison.subject == subject }
  claim every subject, total in comparisons {
    if is_due(sum, subject, comparisons) {
      any done in result { done.total == total }
    }
  }

  claim every done in result { done.sum == sum and done.draws_on(comparisons) }

  var checks = List<SumCheck>()
  for subject, total in comparisons {
    if is_due(sum, subject, comparisons) { checks.push(SumCheck(sum, total, comparisons)) }
  }

  checks
}

pub fn is_due(sum: Sum, total: Subject, comparisons: Map<Subject, Comparison>) -> Bool {
  total.concept == sum.total
    and (total.segment is none
      or sum.parts.any(part => comparisons.has(Subject { ..total, concept: part.concept })))
}

// Whether the total, and each part that's tagged on the total's basis, has been found.
pub spec fn SumCheck.draws_on(self, comparisons: Map<Subject, Comparison>) -> Bool {
  comparisons.get(@total.subject) == @total and every term in @terms {
    term.found == comparisons.get(Subject { ..@total.subject, concept: term.part.concept })
  }
}

fn SumCheck.new(sum: Sum, total: Comparison, comparisons: Map<Subject, Comparison>) -> SumCheck {
  proved require total.subject.concept == sum.total
  proved require every subject, comparison in comparisons { comparison.subject == subject }

  terms = sum.parts.map(part => Term {
    part,
    found: comparisons.get(Subject { ..total.subject, concept: part.concept }),
  })

  SumCheck { sum, total, terms }
}

// Whether this is an amount that the term could add to the total, given all of its appearances.
spec fn Term.could_add(self, amount: Exact) -> Bool {
  unsigned = if @part.is_subtracted { Exact { ..amount, ticks: -amount.ticks } } else { amount }
  @found is some(found) and fits_all(found.facts, unsigned)
}

// A part that's missing is never taken as zero, and one whose appearances conflict has no amount.
pub fn Term.is_usable(self) -> Bool { @found is some(found) and found.shared is not none }

fn Term.range(self) -> Range? {
  claim (result is not none) == @is_usable()
  claim every amount: Exact {
    @could_add(amount) == (result is some(range) and range.holds(amount))
  }

  found = try @found
  shared = try found.shared
  if @part.is_subtracted { shared.negated() } else { shared }
}

// What the term adds to the total as it's most precisely printed.
pub fn Term.printed(self) -> Amount? {
  found = try @found
  amount = found.finest().figure.amount()
  if @part.is_subtracted { amount.neg() } else { amount }
}

spec fn Term.printed_value(self) -> Int {
  found = @found else return 0
  if @part.is_subtracted { -finest_value(found) } else { finest_value(found) }
}

spec fn finest_value(comparison: Comparison) -> Int {
  figure = comparison.finest().figure
  figure.steps.value() * 2 * figure.half_step.value()
}

pub fn SumCheck.ranges(self) -> List<Range>? {
  claim (result is not none) == every term in @terms { term.is_usable() }
  claim if result is some(ranges) { are_ranges_of(ranges, @terms) }

  var ranges = List<Range>()
  for term in @terms { ranges.push(try term.range()) }

  ranges
}

spec fn are_ranges_of(ranges: [Range], terms: [Term]) -> Bool {
  ranges.size == terms.size and every i in 0..terms.size {
    every amount: Exact { ranges[i].holds(amount) == terms[i].could_add(amount) }
  }
}

// The parts as they're printed, added up.
pub fn SumCheck.printed(self) -> Amount? {
  claim (result is not none) == every term in @terms { term.found is not none }
  claim if result is some(sum) { sum.value() == @terms.sum(term => term.printed_value()) }

  var sum = amounts.zero()
  for term in @terms { sum = sum.add(try term.printed()) }

  sum
}

// How much more the printed total is than its printed parts.
pub fn SumCheck.difference(self) -> Amount? { @total.finest().figure.amount().sub(try @printed()) }

// Whether these amounts round to every appearance of the parts, and their sum to every appearance
// of the total.
spec fn SumCheck.is_explained_by(self, exact: ExactParts) -> Bool {
  exact.ticks.size == @terms.size
    and fits_all(@total.facts, exact.total())
    and every i in 0..@terms.size { @terms[i].could_add(exact.part(i)) }
}

pub fn SumCheck.verdict(self) -> Verdict {
  claim (result is :exact | :rounding) == any exact: ExactParts { @is_explained_by(exact) }
  claim (result == :unchecked)
    == (@total.shared is none or any term in @terms { not term.is_usable() })
  claim if result is :exact | :rounding {
    (result == :exact) == (finest_value(@total) == @terms.sum(term => term.printed_value()))
  }

  total = @total.shared else return :unchecked
  parts = @ranges() else return :unchecked

  if not can_add_up(parts, total) { return :conflict }
  if @difference() is some(gap) and gap.is_zero() { :exact } else { :rounding }
}
