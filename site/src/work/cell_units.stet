// Where a table's figure gets its currency, its scale and its year, out of what its legend has.
//
// Its own units come first: those printed in it, and then those in its row's label. Beyond that,
// three questions are asked, and they go by different places on purpose.
//
// - What is it offered? An offer is one guess, which the analyst sees. It takes the first sign and
//   scale in the column's headings and then the caption, even an amount's. Only a continued table
//   takes a scale from further up. periods.stet reads its period from those same two places.
// - Is it the same figure in a new version? That goes by its `Meaning`, which takes nothing from
//   the tags or the report's period. It has what the offer rests on, even a caption's amount. Units
//   and dates further up count for any table that leaves them out, as she may have read them there.
// - Does its tag still hold? Nobody sees a tag that's kept by mistake, so `keeps_units` and
//   `year_over` watch more: every unit that's named, in the rows above and the line under the table
//   too. An amount's don't count there, since amounts change from one version to the next.
import time
import ../reading/hints { scale_in, sign_in, year_in }
import ../reading/legends { Dates, Legend, Named, Places }
import ../reading/numbers { Number }
import ../reading/spots { Cell, Spot, without_label_amounts }
import ../reading/units { Sign }
import ../rules/amounts { Scale }
import ../rules/facts { Currency, Span }
import ./periods { date_near, full_year_near, span_near }
import ./tags { Tag, stated_scale }
import ./workpapers { Workpaper }

// A row such as "Earnings per share" isn't in the units of the rest of its table.
pub fn scale_of_row(legend: Legend) -> Scale? {
  label = legend.label_units
  if scale_in(label) is some(scale) { return scale }
  if label.lower_ascii().contains("per share") or currency_of_row(legend) is some("%" | "count") {
    :ones
  } else {
    none
  }
}

pub fn currency_of_row(legend: Legend) -> Currency? {
  label = legend.label_units

  // "Bonds at 4%" is a row of money.
  if label.cut('%') is (before, some(_)) and before.trim().bytes.last() is not some('0'..='9') {
    return "%"
  }

  if label.starts_with("Number of") { return "count" }
  (try sign_in(label)).currency
}

fn own_scale(number: Number, legend: Legend) -> Scale? {
  stated_scale(number) else scale_of_row(legend)
}

fn own_currency(number: Number, legend: Legend) -> Currency? {
  number.currency else currency_of_row(legend)
}

// The units of a per-share row or a row in another currency aren't those of its column.
pub fn stands_apart(number: Number, legend: Legend, tag: Tag) -> Bool {
  code = number.currency else tag.basis.currency
  scale_of_row(legend) is not none
    or sign_in(legend.label_units) is not none
    or (sign_in(number.text) is not none and signs_above(legend).first()?.could_be(code) == false)
}

// Whether a tag's currency fits the figure's sign, or else its row's. A figure that names its
// currency keeps it, whatever its tag says.
pub fn fits_currency(number: Number, legend: Legend, code: Str) -> Bool {
  if number.currency is not none { return true }
  (sign_in(number.text) else sign_in(legend.label_units))?.could_be(code) else true
}

pub fn offered_scale(number: Number, legend: Legend) -> Scale {
  own_scale(number, legend) else scale_above(legend)
}

fn scale_above(legend: Legend) -> Scale {
  legend.column.scales.first()
    else legend.caption.scales.first()
    else (if legend.is_continued { legend.further_up.scales.first() } else { none })
    else :ones
}

// The sign that's nearest to the figure decides. A table with none takes the draft's first, or else
// the currency that was last tagged.
pub fn offered_currency(
  number: Number,
  legend: Legend,
  spots: Map<Int, Spot>,
  paper: Workpaper,
) -> Text {
  if number.currency is some(code) { return code }
  if sign_in(number.text) is none and currency_of_row(legend) is some(code) { return code }

  signs = signs_near(number, legend)
  nearest = signs.first()
    else sign_in(without_label_amounts(paper.draft, spots))
    else return paper.currencies().last() else ""
  paper.currency_for(nearest, nearby: signs)
}

fn signs_near(number: Number, legend: Legend) -> List<Sign> {
  [number.text, legend.label_units].filter_map(text => sign_in(text)) + signs_above(legend)
}

fn signs_above(legend: Legend) -> List<Sign> { legend.column.signs + legend.caption.signs }

// What its table alone says that a figure is.
pub data Meaning {
  currencies: List<Text>,
  scale: Scale,
  span: Span,
  date: time.Date?,
  dates_above: Dates?,
}

pub fn meaning_of(spot: Spot, legend: Legend) -> Meaning {
  Meaning {
    currencies: currencies_meant(spot.number, legend),
    scale: own_scale(spot.number, legend)
      else legend.further_up.scales.first()
      else scale_above(legend),
    span: span_near(spot) else :year,

    // Only the whole report can date a full year.
    date: if full_year_near(spot) is none { date_near(spot, none) } else { none },
    dates_above: legend.dates_above,
  }
}

fn currencies_meant(number: Number, legend: Legend) -> List<Text> {
  if own_currency(number, legend) is some(code) {
    if number.currency is none and sign_in(number.text) is some(printed) {
      nearby = signs_near(number, legend).filter_map(it => it.currency)
      return [printed.code_among(nearby)].filter_map(it => it)
    }

    return [code]
  }

  if legend.places.headings.signs.first() is some(sign) { return [sign.likeliest_code()] }

  // If the headings give none, the line that gives the scale may differ from the nearest.
  nearest = legend.caption.signs.first() else legend.places.above.signs.first()
  Set.of([nearest, legend.further_up.signs.first()].filter_map(it => it?.likeliest_code())).keys()
}

pub fn keeps_units(tag: Tag, was: Spot, now: Spot) -> Bool {
  :cell(earlier) = was.setting else return true

  // Nothing would watch the units of a figure that a correction had pushed out of its table.
  :cell(later) = now.setting else return not now.number.is_figure()
  (before, after) = (earlier.legend.places, later.legend.places)
  if before == after { return true }

  has_currency = own_currency(now.number, later.legend) is not none
  has_scale = own_scale(now.number, later.legend) is not none
  say_the_same(currencies_in(before, tag), currencies_in(after, tag), has_own: has_currency)
    and say_the_same(scales_in(before), scales_in(after), has_own: has_scale)
}

// In the order that they count.
type Place = row | headings | under | above | in_prose

fn named_at(place: Place, places: Places) -> read Named {
  match place {
    :row => places.row
    :headings => places.headings
    :under => places.under
    :above => places.above
    :in_prose => places.in_prose
  }
}

// The names of the currencies, or of the scales, that each place gives.
type Said = Map<Place, List<Text>>

fn currencies_in(places: Places, tag: Tag) -> Said {
  said_in(places, named => named.signs.map(sign => code_of(sign, tag)))
}

fn scales_in(places: Places) -> Said {
  said_in(places, named => named.scales.map(scale => "{scale.name}"))
}

fn said_in(places: Places, names: fn(Named) -> List<Text>) -> Said {
  Map.of(Place.all, place => (place, Set.of(names(named_at(place, places))).keys()))
}

// A sign that several currencies share is the tag's, if it could be.
fn code_of(sign: Sign, tag: Tag) -> Text {
  if sign.could_be(tag.basis.currency) { tag.basis.currency } else { sign.likeliest_code() }
}

// The headings don't reach a figure that has units of its own.
fn say_the_same(was: Said, now: Said, has_own: Bool) -> Bool {
  Place.all.all(place => {
    (has_own and place == :headings)
      or was[place] == now[place]
      or said_by(place, was) == said_by(place, now)
  })
}

// A place that names nothing goes by the first that does, so units may be moved or repeated.
fn said_by(place: Place, said: Said) -> List<Text> {
  if said[place].is_empty() {
    said.values().first_where(it => not it.is_empty()) else []
  } else {
    said[place]
  }
}

// The year that a row above the figure gives it, or else its table's corner.
pub fn year_over(spot: Spot) -> Int? {
  :cell(cell) = spot.setting else return none
  year_in(try dating_row(cell.legend))
}

// The figure as it would be if that row were its column's first heading.
pub fn dated_by_row(spot: Spot) -> Spot {
  :cell(cell) = spot.setting else return spot
  row = dating_row(cell.legend) else return spot
  legend = Legend { ..cell.legend, dating: [row] + cell.legend.dating }
  Spot { ..spot, setting: :cell(Cell { ..cell, legend }) }
}

fn dating_row(legend: Legend) -> Text? { legend.places.row.dated else legend.places.headings.dated }
