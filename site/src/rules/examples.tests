// Short ways for the rules' tests to write a fact.
import big
import time
import ./amounts { Scale }
import ./facts { Basis, Fact, Segment, Subject }
import ./figures { Numeral }

pub const year_end = Basis {
  span: :year,
  date: time.Date { year: 2026, month: 12, day: 31 },
  currency: "EUR",
}

// `number` is written as in "-1.25".
pub fn fact(
  concept: Str,
  number: Str,
  scale: Scale = :ones,
  basis: Basis = year_end,
  segment: Segment = none,
) -> Fact {
  numeral = Numeral {
    is_negative: number.starts_with("-"),
    digits: big.Nat.parse_decimal(number.replace("-", "").replace(".", "")) else panic("no digits"),
    decimals: number.cut('.').1?.size else 0,
  }

  Fact {
    at: 0,
    subject: Subject { concept, basis, segment },
    figure: numeral.at_scale(scale),
    scale,
  }
}
