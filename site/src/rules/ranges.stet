// The exact amounts that a rounded figure might stand for.
import ./amounts { Amount, greater, is_less, lesser }

// A half is rounded away from zero, so a range includes only the end that's nearer to zero. One
// that has zero inside it includes neither.
pub type Range { pub readonly low: Amount, pub readonly high: Amount }
  claim @low.value() < @high.value()

// An amount before it was rounded. It's a fraction whose two sides may be of any size, so the
// claims cover amounts that are finer than any that the page can write.
pub spec data Exact { ticks: Int, divisor: Int }

pub spec fn Range.holds(self, amount: Exact) -> Bool {
  (ticks, divisor) = (amount.ticks, amount.divisor)
  (low, high) = (@low.value() * divisor, @high.value() * divisor)
  divisor > 0
    and (low < ticks or (low == ticks and ticks > 0))
    and (ticks < high or (ticks == high and ticks < 0))
}

pub fn Range.around(middle: Amount, reach: Amount) -> Range {
  proved require reach.value() > 0

  Range { low: middle.sub(reach), high: middle.add(reach) }
}

// Returns the amounts that are in both ranges, or none if there aren't any.
pub fn Range.overlap(self, other: Range) -> Range? {
  (low, high) = (greater(@low, other.low), lesser(@high, other.high))
  if is_less(low, high) { Range { low, high } } else { none }
}

pub fn Range.plus(self, other: Range) -> Range {
  Range { low: @low.add(other.low), high: @high.add(other.high) }
}

pub fn Range.negated(self) -> Range { Range { low: @high.neg(), high: @low.neg() } }
