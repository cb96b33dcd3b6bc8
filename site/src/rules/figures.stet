// A number as it's printed, and the figure that it becomes once it has a scale.
import big
import ./amounts { Amount, Scale, power_of_ten, tick_places }
import ./ranges { Exact, Range }

pub const max_decimals = 12

pub type Decimals = Int where 0 <= it <= max_decimals

// "(1,249.60)" is negative, has the digits 124960, and has two decimals.
pub data Numeral { is_negative: Bool, digits: big.Nat, decimals: Decimals }

// A rounded figure is a whole number of steps, where a step is what its last digit is worth.
// "1.2 billion" is 12 steps of 100 million.
pub type Figure { pub readonly steps: big.Integer, pub readonly half_step: Amount }
  claim @half_step.value() > 0

pub fn Numeral.at_scale(self, scale: Scale) -> Figure {
  // Every digit is kept, and the sign and the scale are each applied once.
  claim result.steps.value() == if @is_negative { -@digits.value() } else { @digits.value() }
  claim 2 * result.half_step.value() == big.power(10, tick_places + scale.exponent - @decimals)

  Figure {
    steps: big.Integer.from_sign_and_magnitude(@is_negative, @digits),
    half_step: power_of_ten(tick_places + scale.exponent - @decimals - 1).mul_int(5),
  }
}

pub fn Figure.amount(self) -> Amount {
  claim result.value() == @steps.value() * 2 * @half_step.value()

  @steps.mul_int(2).mul(@half_step)
}

pub fn Figure.negated(self) -> Figure { Figure { ..self, steps: @steps.neg() } }

// What rounding means in every claim on this page. It's the standard library's definition of
// rounding a half away from zero, so it shares nothing with the code that it judges.
pub spec fn rounds_to(amount: Exact, figure: Figure) -> Bool {
  opaque

  step = 2 * figure.half_step.value()
  amount.divisor > 0
    and big.is_rounded_quotient(figure.steps.value(), amount.ticks, amount.divisor * step, :half_up)
}

pub proof fn rounds_to_itself(figure: Figure) {
  claim rounds_to(
    Exact { ticks: figure.steps.value() * 2 * figure.half_step.value(), divisor: 1 },
    figure,
  )
}

pub fn Figure.range(self) -> Range {
  claim every amount: Exact { result.holds(amount) == rounds_to(amount, self) }

  Range.around(@amount(), @half_step)
}
