// Fills in the tag form from the words around a number, and from what's been tagged already.
import time
import ../reading/hints { first_month_end, sign_in }
import ../reading/labels { words_in }
import ../reading/spots { Spot, masked_draft }
import ../rules/amounts { Scale }
import ../rules/facts { Basis, Currency, SegmentName, Span }
import ./cell_units { offered_currency, offered_scale }
import ./names { key_of, name_of_row, segment_named }
import ./periods { date_near, full_year_near, period_of_report, span_near }
import ./segments { Segments }
import ./tags { Tag, stated_scale }
import ./workpapers { Workpaper }

// A tag that's still being filled in. `is_reversed` is none until a doubtful sign is chosen.
pub data Entry {
  concept: Text,
  span: Span,
  date: time.Date?,
  currency: Text,
  scale: Scale,
  is_reversed: Bool? = false,
  segment: Text = "",
}

pub fn Entry.of(tag: Tag) -> Entry {
  Entry {
    concept: tag.concept,
    span: tag.basis.span,
    date: tag.basis.date,
    currency: tag.basis.currency,
    scale: tag.scale,
    is_reversed: tag.is_reversed,
    segment: tag.segment else "",
  }
}

pub fn Entry.tag(self) -> Tag? {
  claim if result is some(tag) { @is_reversed == tag.is_reversed }

  if key_of(@concept).is_empty() { return none }

  code = @currency.trim().upper_ascii()
  currency = try Currency.of(if code == "COUNT" { "count" } else { code })
  basis = Basis { span: @span, date: try @date, currency }
  Tag {
    concept: @concept,
    basis,
    scale: @scale,
    is_reversed: try @is_reversed,
    segment: segment_named(@segment),
  }
}

pub fn suggest(spot: Spot, spots: Map<Int, Spot>, paper: Workpaper) -> Entry {
  // Nothing that's suggested for a figure of doubtful sign can be saved as it is.
  claim (result.is_reversed is none) == spot.has_doubtful_sign()

  segments = Segments(paper.segments(), spots)
  concept =
    concept_for(spot, segments, if spot.setting is :prose(_) { concept_names(paper) } else { [] })
  full_year = full_year_near(spot)?.in_interim(period_of_report(paper.draft, spots.values()))
  (currency, scale) = units_for(spot, spots, paper)
  Entry {
    concept,
    span: span_for(concept, full_year?.span else span_near(spot), paper),
    date: full_year?.date else date_near(spot, reporting_date(paper, spots)),
    currency,
    scale,
    is_reversed: if spot.has_doubtful_sign() { none } else { false },
    segment: segments.given(spot, concept) else "",
  }
}

// The segment that's offered for each number, by where it starts. The group's are left out.
pub fn segments_given(spots: Map<Int, Spot>, paper: Workpaper) -> Map<Int, SegmentName> {
  claim if paper.segments().is_empty() { result.size == 0 }

  var given = Map<Int, SegmentName>()
  known = paper.segments()
  if known.is_empty() { return given }

  (segments, names) = (Segments(known, spots), concept_names(paper))
  for at, spot in spots {
    if segments.given(spot, concept_for(spot, segments, names)) is some(name) { given[at] = name }
  }

  given
}

fn concept_for(spot: Spot, segments: Segments, names: [ConceptName]) -> Text {
  match spot.setting {
    :cell(cell) => if segments.is_segment_row(cell) { "" } else { name_of_row(cell.label) }
    :prose(sentence) =>
      last_named(sentence.lead, names) else last_named(sentence.clause(), names) else ""
  }
}

// A figure in prose has only the units that are printed in it.
fn units_for(spot: Spot, spots: Map<Int, Spot>, paper: Workpaper) -> (Text, Scale) {
  number = spot.number
  if spot.setting is :cell(cell) {
    return (offered_currency(number, cell.legend, spots, paper), offered_scale(number, cell.legend))
  }

  currency: Text = if number.currency is some(code) {
    code
  } else {
    sign_in(number.text).map(sign => paper.currency_for(sign)) else ""
  }

  (currency, stated_scale(number) else :ones)
}

// A known concept and its words.
type ConceptName = (Text, List<Text>)

// The longest come first, so that "Net fee income" wins over "Fee income".
fn concept_names(paper: Workpaper) -> List<ConceptName> {
  paper.concepts().map(name => (name, words_in(name.lower_ascii()))).sorted_by(it => -it.1.size)
}

// The known concept that's mentioned last.
fn last_named(text: Str, names: [ConceptName]) -> Text? {
  words = words_in(text.lower_ascii())
  for end in reverse 1..=words.size {
    for (name, parts) in names {
      if 0 < parts.size <= end and words[end - parts.size..end] == parts { return name }
    }
  }

  none
}

// A balance stays a balance, even in a sentence about how it grew over the year.
fn span_for(concept: Str, written: Span?, paper: Workpaper) -> Span {
  known =
    paper.tags.values().first_where(tag => tag.concept.equals_no_case_ascii(concept))?.basis.span
  if known == :instant { :instant } else { written else known else :year }
}

// That's the date that's tagged most often, or else the first end of a month that the draft names.
fn reporting_date(paper: Workpaper, spots: Map<Int, Spot>) -> time.Date? {
  var counts = Map<time.Date, Int>()
  for _, tag in paper.tags { counts.get_or_insert(tag.basis.date, 0) += 1 }

  counts.keys().max_by(date => (counts.get(date) else 0, date))
    else first_month_end(masked_draft(paper.draft, spots.values()))?.0
}
