// The words and signs that give a number's scale and currency.
import ../rules/amounts { Scale }
import ../rules/facts { Currency }
import ./marks { Mark }

// The word has to be in lower case.
pub fn scale_named(word: Str) -> Scale? {
  match word {
    "cent" | "cents" | "pence" | "c" | "p" => :cents
    "thousand" | "thousands" | "k" => :thousands
    "lakh" | "lakhs" => :lakhs
    "million" | "millions" | "mn" | "mm" | "mln" | "mio" | "m" => :millions
    "crore" | "crores" => :crores
    "billion" | "billions" | "bn" | "bln" | "b" => :billions
    "trillion" | "trillions" | "tn" | "trn" => :trillions
    else => none
  }
}

// No tag has a scale of hundreds. The word is known so that "5 hundred million" is refused, and not
// read as 5.
pub fn exponent_named(word: Str) -> Int? {
  match word {
    "hundred" => 2
    "quadrillion" => 15
    else => scale_named(word)?.exponent
  }
}

// These are recognized in a draft. The analyst can type any other code.
pub const currency_codes: List<Currency> = [
  "EUR", "USD", "GBP", "CHF", "JPY", "AED", "AUD", "BRL", "CAD", "CNY", "CZK", "DKK", "HKD", "INR",
  "KRW", "MXN", "NGN", "NOK", "NZD", "PLN", "SAR", "SEK", "SGD", "TRY", "ZAR",
]

// `currency` is none for a sign that several currencies share.
pub data Sign { text: Mark, currency: Currency? }

// A sign comes before any shorter one that it ends with.
pub const currency_signs: List<Sign> = currency_codes.map(code => Sign {
  text: code,
  currency: code,
})
  + [
    Sign { text: "US$", currency: "USD" },
    Sign { text: "HK$", currency: "HKD" },
    Sign { text: "NZ$", currency: "NZD" },
    Sign { text: "CA$", currency: "CAD" },
    Sign { text: "A$", currency: "AUD" },
    Sign { text: "C$", currency: "CAD" },
    Sign { text: "R$", currency: "BRL" },
    Sign { text: "S$", currency: "SGD" },
    Sign { text: "RMB", currency: "CNY" },
    Sign { text: "€", currency: "EUR" },
    Sign { text: "£", currency: "GBP" },
    Sign { text: "₹", currency: "INR" },
    Sign { text: "$", currency: none },
    Sign { text: "¥", currency: none },
  ]

// Whether a figure's "$" or "¥", if it has one, could stand for this currency.
pub fn could_be_in(figure: Str, code: Str) -> Bool {
  if figure.has('$') {
    return code is "USD" | "AUD" | "CAD" | "HKD" | "MXN" | "NZD" | "SGD"
  }

  not figure.contains("¥") or code is "JPY" | "CNY"
}

// The end of a word, such as the "TRY" of "INDUSTRY", isn't a currency.
pub fn sign_at_end(text: Str) -> Sign? {
  currency_signs.first_where(
    sign => text.strip_suffix(sign.text) is some(rest) and not run_together(rest, sign.text)
  )
}

pub fn run_together(left: Str, right: Str) -> Bool {
  left.bytes.last() is some('A'..='Z') and right.bytes.first() is some('A'..='Z')
}
