// A tag says what a number means, and so turns it into a fact.
import ../reading/numbers { Number }
import ../reading/spots { Spot }
import ../rules/amounts { Scale }
import ../rules/facts { Basis, Fact, Segment, Subject, name_in }

// Prose says "costs of €5m" where a table says "(5)". Reversing the sign of one lets them agree.
pub data Tag {
  concept: Text,
  basis: Basis,
  scale: Scale,
  is_reversed: Bool = false,
  segment: Segment = none,
}

pub fn Tag.name(self) -> Text { name_in(@concept, @segment) }

// The scale that the number itself states. A percentage is never in millions.
pub fn stated_scale(number: Number) -> Scale? {
  if number.scale is none and number.currency == "%" { :ones } else { number.scale }
}

// A scale or a currency that's written in the number wins over the tag's. So a scale is never
// applied twice, and a tag can't hide a change of "million" to "billion".
pub fn Tag.fact(self, spot: Spot) -> Fact {
  claim result.at == spot.number.at and result.printed == spot.number.text
  claim result.is_reversed == @is_reversed
  claim if spot.number.scale is some(written) { result.scale == written }
  claim if spot.number.scale is none {
    result.scale == if spot.number.currency == "%" { :ones } else { @scale }
  }

  claim result.subject == Subject {
    concept: @concept,
    basis: Basis { ..@basis, currency: spot.number.currency else @basis.currency },
    segment: @segment,
  }

  claim result.figure.steps.value()
    == spot.number.numeral.digits.value()
      * if spot.number.numeral.is_negative == @is_reversed { 1 } else { -1 }
  claim result.figure.steps.value().abs()
    == value_of_digits(result.printed.bytes.filter(c => c.is_digit()), 10)
  claim result.figure.half_step == spot.number.numeral.at_scale(result.scale).half_step

  number = spot.number
  scale = stated_scale(number) else @scale
  figure = number.numeral.at_scale(scale)
  basis = Basis { ..@basis, currency: number.currency else @basis.currency }
  Fact {
    at: number.at,
    subject: Subject { concept: @concept, basis, segment: @segment },
    figure: if @is_reversed { figure.negated() } else { figure },
    scale,
    is_reversed: @is_reversed,
    is_in_table: spot.setting is :cell(_),
    printed: number.text,
    place: spot.place(),
  }
}
