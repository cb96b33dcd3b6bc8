// Adds ranges, and proves that an overlap with the total's range is just the right test of a sum.
import ./ranges { Exact, Range }

// An exact amount for each part of a sum, as fractions with a common divisor.
pub spec data ExactParts { ticks: List<Int>, divisor: Int }

pub spec fn ExactParts.part(self, i: Int) -> Exact {
  require 0 <= i < @ticks.size

  Exact { ticks: @ticks[i], divisor: @divisor }
}

pub spec fn ExactParts.total(self) -> Exact { Exact { ticks: @ticks.sum(), divisor: @divisor } }

pub spec fn adds_up(exact: ExactParts, parts: [Range], total: Range) -> Bool {
  exact.ticks.size == parts.size
    and total.holds(exact.total())
    and every i in 0..parts.size { parts[i].holds(exact.part(i)) }
}

spec fn lowest(parts: [Range]) -> Int { parts.sum(part => part.low.value()) }
spec fn highest(parts: [Range]) -> Int { parts.sum(part => part.high.value()) }

pub fn add_all(parts: [Range]) -> Range {
  require parts.size > 0
  claim result.low.value() == lowest(parts) and result.high.value() == highest(parts)

  var sum = parts[0]
  for i in 1..parts.size { sum = sum.plus(parts[i]) }

  sum
}

pub fn can_add_up(parts: [Range], total: Range) -> Bool {
  require parts.size > 0
  claim result == any exact: ExactParts { adds_up(exact, parts, total) }

  if add_all(parts).overlap(total) is none {
    prove every exact: ExactParts { not adds_up(exact, parts, total) } by {
      if adds_up(exact, parts, total) { sum_stays_in_range(parts, exact.ticks, exact.divisor) }
    }

    return false
  }

  proof meeting_point_adds_up(parts, total)
  true
}

// Amounts from the ranges add up to something between the sums of their ends. They can only be at
// an end by all being there, on the side of zero where that end is included.
proof fn sum_stays_in_range(parts: [Range], ticks: [Int], divisor: Int) {
  require ticks.size == parts.size > 0
  require every i in 0..parts.size { parts[i].holds(Exact { ticks: ticks[i], divisor }) }
  claim lowest(parts) * divisor < ticks.sum() or lowest(parts) * divisor == ticks.sum() > 0
  claim ticks.sum() < highest(parts) * divisor or highest(parts) * divisor == ticks.sum() < 0

  prove parts[0].holds(Exact { ticks: ticks[0], divisor })

  if parts.size > 1 { sum_stays_in_range(parts[1..], ticks[1..], divisor) }
}

// Slide each part up from its low end, and the total down from its high end, all by the same share
// of their widths. If the ranges overlap, the two sides meet before anything leaves its range.
spec fn meeting_point(parts: [Range], total: Range) -> ExactParts {
  gap = total.high.value() - lowest(parts)
  widths = highest(parts) - lowest(parts) + total.high.value() - total.low.value()
  ExactParts { ticks: parts.map(part => slid(part, gap, widths)), divisor: widths }
}

spec fn slid(range: Range, share: Int, whole: Int) -> Int {
  range.low.value() * (whole - share) + range.high.value() * share
}

proof fn meeting_point_adds_up(parts: [Range], total: Range) {
  require lowest(parts) < total.high.value() and total.low.value() < highest(parts)
  claim adds_up(meeting_point(parts, total), parts, total)

  gap = total.high.value() - lowest(parts)
  exact = meeting_point(parts, total)
  prove every i in 0..parts.size { parts[i].holds(exact.part(i)) } by {
    slides_within(parts[i], gap, exact.divisor)
  }

  sum_of_slid(parts, gap, exact.divisor)

  // This is where the parts and the total meet.
  prove exact.ticks.sum() == slid(total, exact.divisor - gap, exact.divisor)
}

proof fn slides_within(range: Range, share: Int, whole: Int) {
  require 0 < share < whole
  claim range.holds(Exact { ticks: slid(range, share, whole), divisor: whole })
}

proof fn sum_of_slid(parts: [Range], share: Int, whole: Int) {
  claim parts.map(part => slid(part, share, whole)).sum()
    == lowest(parts) * (whole - share) + highest(parts) * share

  if parts.size > 0 { sum_of_slid(parts[1..], share, whole) }
}
