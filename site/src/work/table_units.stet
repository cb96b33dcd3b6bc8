// Whether a table's figure still has the units and the year that it had when it was tagged.
import ../reading/hints { year_in }
import ../reading/legends { Named, Places }
import ../reading/numbers { Number }
import ../reading/spots { Cell, Spot }
import ../reading/units { Sign }
import ./suggestions { currency_of_row, scale_of_row }
import ./tags { Tag, stated_scale }

pub fn keeps_units(tag: Tag, was: Spot, now: Spot) -> Bool {
  :cell(earlier) = was.setting else return true

  // Nothing would watch the units of a figure that a correction had pushed out of its table.
  :cell(later) = now.setting else return not now.number.is_figure()
  if earlier.legend.places == later.legend.places { return true }

  say_the_same(
    currencies(earlier.legend.places, tag),
    currencies(later.legend.places, tag),
    has_own_currency(now.number, later),
  )
    and say_the_same(
      scales(earlier.legend.places),
      scales(later.legend.places),
      has_own_scale(now.number, later),
    )
}

pub fn has_own_currency(number: Number, cell: Cell) -> Bool {
  (number.currency else currency_of_row(cell)) is not none
}

pub fn has_own_scale(number: Number, cell: Cell) -> Bool {
  (stated_scale(number) else scale_of_row(cell)) is not none
}

// A place that names nothing goes by the first that does, so units may be moved or repeated. The
// headings, which come second, don't reach a figure that has units of its own.
fn say_the_same(was: [List<Text>], now: [List<Text>], has_own: Bool) -> Bool {
  for i in 0..was.size {
    if was[i] != now[i] and not (has_own and i == 1) and said_by(i, was) != said_by(i, now) {
      return false
    }
  }

  true
}

fn said_by(i: Int, places: [List<Text>]) -> List<Text> {
  if places[i].is_empty() { places.first_where(it => not it.is_empty()) else [] } else { places[i] }
}

fn currencies(places: Places, tag: Tag) -> List<List<Text>> {
  sources(places).map(named => Set.of(named.signs.map(sign => code_of(sign, tag))).keys())
}

// A sign that several currencies share is the tag's, if it could be.
fn code_of(sign: Sign, tag: Tag) -> Text {
  if sign.could_be(tag.basis.currency) { tag.basis.currency } else { sign.likeliest_code() }
}

fn scales(places: Places) -> List<List<Text>> {
  sources(places).map(named => Set.of(named.scales.map(scale => "{scale.name}")).keys())
}

// The year that a row above the figure gives it.
pub fn year_over(spot: Spot) -> Int? {
  :cell(cell) = spot.setting else return none
  year_in(try dated(cell.legend.places))
}

// The figure as it would be if that row were its column's first heading.
pub fn dated_by_row(spot: Spot) -> Spot {
  :cell(cell) = spot.setting else return spot
  words = dated(cell.legend.places) else return spot
  Spot {
    ..spot,
    setting: :cell(Cell {
      ..cell,
      legend: legends.Legend { ..cell.legend, dating: [words] + cell.legend.dating },
    }),
  }
}

fn sources(places: Places) -> List<Named> {
  [places.row, places.headings, places.under, places.above, places.in_prose]
}

fn dated(places: Places) -> Text? { places.row.dated else places.headings.dated }
