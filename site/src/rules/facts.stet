// A fact is a figure in the draft, together with what the analyst says that it means.
import time
import ./amounts { Scale }
import ./figures { Figure }

// A quarter and a year can end on the same date, so a date alone doesn't say what a figure covers.
pub table Span | label: Str {
  instant      | "As at"
  three_months | "3 months to"
  six_months   | "6 months to"
  nine_months  | "9 months to"
  year         | "Year to"
}

// Ratios and head counts are repeated through a filing too, so they have units of their own.
pub type Currency = Text
  where is_currency(it), "Use a code of three letters such as EUR, or % or count."

fn is_currency(text: Str) -> Bool {
  text == "%" or text == "count" or (text.size == 3 and text.bytes.all(c => c is 'A'..='Z'))
}

// Figures are only ever compared or added when they have the same basis.
pub data Basis { span: Span, date: time.Date, currency: Currency }

// A business or a region. It's none for the whole group, which has no other spelling.
pub type Segment = SegmentName?
pub type SegmentName = Text where not it.is_empty() and not it.equals_no_case_ascii("Group")

pub data Subject { concept: Text, basis: Basis, segment: Segment = none }

// `at` is where the figure starts in the draft, and `place` describes that for a reader.
pub data Fact {
  key at: Int,
  subject: Subject,
  figure: Figure,
  scale: Scale,
  is_reversed: Bool = false,
  is_in_table: Bool = false,
  printed: Text = "",
  place: Text = "",
}

pub const month_names: List<Text> = [
  "January", "February", "March", "April", "May", "June", "July", "August", "September", "October",
  "November", "December",
]

pub fn Basis.period(self) -> Text {
  "{@span.label} {@date.day} {month_names[@date.month - 1].first_bytes(3)} {@date.year}"
}

pub fn Basis.label(self) -> Text { "{@period()} · {@currency}" }

pub fn segment_label(segment: Segment) -> Text { segment else "Group" }

// Names a concept with its segment, as in "Fees in Retail". The group's is just "Fees".
pub fn name_in(concept: Str, segment: Segment) -> Text {
  if segment is some(name) { "{concept} in {name}" } else { concept }
}

pub fn Subject.name(self) -> Text { name_in(@concept, @segment) }
