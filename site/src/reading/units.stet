// The words and signs that give a number's scale and currency.
import ../rules/amounts { Scale }
import ../rules/facts { Currency }
import ./marks { Mark }

// The word has to be in lower case.
pub fn scale_named(word: Str) -> Scale? {
  match word {
    "cent" | "cents" | "pence" | "c" | "p" => :cents
    "thousand" | "thousands" | "k" => :thousands
    "lakh" | "lakhs" | "lac" | "lacs" => :lakhs
    "million" | "millions" | "mn" | "mm" | "mil" | "mln" | "mio" | "m" => :millions
    "crore" | "crores" => :crores
    "billion" | "billions" | "bn" | "bil" | "bln" | "b" => :billions
    "trillion" | "trillions" | "tn" | "tril" | "tln" | "trn" => :trillions
    else => none
  }
}

// No tag has a scale of hundreds. The word is known so that "5 hundred million" is refused, and not
// read as 5.
pub fn exponent_named(word: Str) -> Int? {
  match word {
    "hundred" => 2
    "quadrillion" => 15
    else => scale_named(word)?.exponent
  }
}

// These are scales only in a sum of money. "5t" is tonnes, and "€5 CR" is a credit.
pub fn exponent_in_money(word: Str, is_in_rupees: Bool) -> Int? {
  match word {
    "t" | "tr" => Scale.trillions.exponent
    "cr" if is_in_rupees => Scale.crores.exponent
    else => exponent_named(word)
  }
}

// These are recognized in a draft. The analyst can type any other code.
pub const currency_codes: List<Currency> = [
  "EUR", "USD", "GBP", "CHF", "JPY", "AED", "ARS", "AUD", "BRL", "CAD", "CLP", "CNY", "COP", "CZK",
  "DKK", "EGP", "HKD", "HUF", "IDR", "ILS", "INR", "ISK", "KES", "KRW", "KWD", "MXN", "MYR", "NGN",
  "NOK", "NZD", "PHP", "PKR", "PLN", "QAR", "RON", "RUB", "SAR", "SEK", "SGD", "THB", "TRY", "TWD",
  "UAH", "VND", "ZAR",
]

// `currency` is none for a sign that several currencies share.
pub data Sign { text: Mark, currency: Currency? }

// A sign comes before any shorter one that it ends with.
pub const currency_signs: List<Sign> = currency_codes.map(code => Sign {
  text: code,
  currency: code,
})
  + [
    Sign { text: "US$", currency: "USD" },
    Sign { text: "US $", currency: "USD" },
    Sign { text: "U.S.$", currency: "USD" },
    Sign { text: "U.S. $", currency: "USD" },
    Sign { text: "HK$", currency: "HKD" },
    Sign { text: "HK $", currency: "HKD" },
    Sign { text: "AU$", currency: "AUD" },
    Sign { text: "MX$", currency: "MXN" },
    Sign { text: "NT$", currency: "TWD" },
    Sign { text: "SG$", currency: "SGD" },
    Sign { text: "NZ$", currency: "NZD" },
    Sign { text: "CA$", currency: "CAD" },
    Sign { text: "A$", currency: "AUD" },
    Sign { text: "C$", currency: "CAD" },
    Sign { text: "R$", currency: "BRL" },
    Sign { text: "S$", currency: "SGD" },
    Sign { text: "RMB", currency: "CNY" },
    Sign { text: "RM", currency: "MYR" },
    Sign { text: "Rp", currency: "IDR" },
    Sign { text: "€", currency: "EUR" },
    Sign { text: "£", currency: "GBP" },
    Sign { text: "₹", currency: "INR" },
    Sign { text: "₩", currency: "KRW" },
    Sign { text: "₦", currency: "NGN" },
    Sign { text: "₺", currency: "TRY" },
    Sign { text: "₪", currency: "ILS" },
    Sign { text: "₱", currency: "PHP" },
    Sign { text: "₽", currency: "RUB" },
    Sign { text: "฿", currency: "THB" },
    Sign { text: "$", currency: none },
    Sign { text: "¥", currency: none },
    Sign { text: "Rs.", currency: none },
    Sign { text: "Rs", currency: none },
  ]

// Returns the currencies that share a figure's sign, or none if it has no such sign.
pub fn sharing_sign(figure: Str) -> List<Text>? {
  if figure.has('$') {
    return ["USD", "ARS", "AUD", "CAD", "CLP", "COP", "HKD", "MXN", "NZD", "SGD", "TWD"]
  }

  if figure.contains("¥") { return ["JPY", "CNY"] }
  if figure.contains("Rs") { return ["INR", "PKR", "LKR"] }
  none
}

// Whether a figure's "$", "¥" or "Rs", if it has one, could stand for this currency.
pub fn could_be_in(figure: Str, code: Str) -> Bool { sharing_sign(figure)?.has(code) else true }

pub fn Sign.could_be(self, code: Str) -> Bool {
  if @currency is some(own) { own == code } else { could_be_in(@text, code) }
}

// A shared sign is the first of these that it could be. If it's none of them, only "$" is guessed.
pub fn Sign.code_among(self, known: [Currency]) -> Text? {
  if @currency is some(code) { return code }
  if known.first_where(code => @could_be(code)) is some(code) { return code }
  if @text == "$" { "USD" } else { none }
}

pub fn Sign.likeliest_code(self) -> Text {
  @currency else sharing_sign(@text)?.first() else panic("a sign has a currency, or is shared")
}

// The end of a word, such as the "TRY" of "INDUSTRY", isn't a currency.
pub fn sign_at_end(text: Str) -> Sign? {
  currency_signs.first_where(
    sign => text.strip_suffix(sign.text) is some(rest) and not run_together(rest, sign.text)
  )
}

pub fn run_together(left: Str, right: Str) -> Bool {
  left.bytes.last() is some('A'..='Z') and right.bytes.first() is some('A'..='Z')
}
