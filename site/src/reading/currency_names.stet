// The currencies that a draft may give in words, and each way that they're looked for.
import ./hints { spaced_words }
import ./marks { Mark, gap_at_start, letters }
import ./units { Sign, currency_signs }

// `words` are in lower case, with no stops. A name with no `sign` shows that a number is an amount,
// but gives no table its currency. One that's `printed` so may share a figure's parentheses.
data Name { words: Text, sign: Text?, printed: Mark? = none }

// Each comes before any shorter one that it starts or ends with.
const names: List<Name> = [
  Name { words: "us dollars", sign: "USD", printed: "US dollars" },
  Name { words: "u s dollars", sign: "USD", printed: "U.S. dollars" },
  Name { words: "canadian dollars", sign: "CAD" },
  Name { words: "australian dollars", sign: "AUD" },
  Name { words: "hong kong dollars", sign: "HKD" },
  Name { words: "dollars", sign: "$", printed: "dollars" },
  Name { words: "euros", sign: "EUR", printed: "euros" },
  Name { words: "euro", sign: none, printed: "euro" },
  Name { words: "sterling", sign: "GBP" },
  Name { words: "pounds", sign: "GBP", printed: "pounds" },
  Name { words: "swiss francs", sign: "CHF" },
  Name { words: "yen", sign: "JPY", printed: "yen" },
  Name { words: "rupees", sign: "Rs" },
]

pub const lower_case_names: List<Text> = names.map(name => name.words)
pub const printed_names: List<Mark> = names.filter_map(name => name.printed)

// As they're found in `spaced_words`, so that only whole words match.
const spaced_names: List<(Text, Sign?)> =
  names.map(name => (" {name.words} ", currency_signs.first_where(it => it.text == name.sign)))

// The sign of each currency that a text names. "US dollars" isn't "dollars" too.
pub fn currencies_named(text: Str) -> List<Sign> {
  var words = spaced_words(text), signs = List<Sign>()
  for (name, given) in spaced_names {
    if given is some(sign) and words.contains(name) {
      words = words.replace(name, " ")
      signs.push(sign)
    }
  }

  signs
}

// No name is looked for further than this many bytes from a figure.
const reach = 24

// Whether a text starts with a name, such as "euros", "Euro" or "U.S. dollars".
pub fn names_currency_first(text: Str) -> Bool {
  start = text[gap_at_start(text)..].first_bytes(reach)
  spaced = spaced_words(start)
  letters.has(start.bytes.first() else return false)
    and spaced_names.any(name => spaced.starts_with(name.0))
}

pub fn names_currency_last(text: Str) -> Bool {
  spaced = spaced_words(text)
  letters.has(text.bytes.last() else return false)
    and spaced_names.any(name => spaced.ends_with(name.0))
}

// Measures the " euros" that follows "9m" in "9m euros". It has to say where the name ends, so it
// takes one only after a single space, and as it's listed.
pub fn currency_name_size(after: Str) -> Int {
  words = (after.first_bytes(reach).strip_prefix(" ") else return 0).lower_ascii()
  name = names.first_where(it => it.sign is not none and words.starts_with(it.words)) else return 0
  1 + name.words.size
}
