// A cell's legend is all that its table, and the lines around that, say of it. This file only
// gathers it. work/cell_units.stet says which parts count for an offer, and which drop a tag.
import time
import ../rules/amounts { Scale }
import ./currency_names { currencies_named }
import ./documents { Block, Passage, full_stops }
import ./headings { headings_over, readings_of }
import ./hints { dates_in, scale_in, scales_in, sign_in, sign_or_name_in, year_in }
import ./labels { words_in, year_named }
import ./masks { masked_for, year_or_amount_in }
import ./rows { mentions_figure }
import ./tables { Table }
import ./units { Sign }

pub data Legend {
  // All that the column stands under, and the parts of that in the order that they count.
  heading: Text,
  readings: List<Text>,

  // A table with no headings goes on from the one above it.
  is_continued: Bool = false,

  // The row's label, without any amounts.
  label_units: Text = "",

  // The first currency and scale in each reading, and in the caption, even if they're an amount's.
  // The caption is all the table's headings, and the last sentence of the prose above it.
  column: Named = Named {},
  caption: Named = Named {},

  // The same for the last line or headings further up that have a scale and no figure. It's blank
  // if the caption has a scale.
  further_up: Named = Named {},

  // Each reading and then the caption, with their amounts hidden, to read a period from.
  dating: List<Text>,

  // Those last given further up, if the table's headings have no year.
  dates_above: Dates? = none,

  // Every currency and scale that's named around the cell, and isn't an amount's.
  places: Places = Places {},
}

// The currencies and scales that some words name, and the words themselves if they give a year.
pub data Named { signs: List<Sign> = [], scales: List<Scale> = [], dated: Text? = none }

pub data Dates { years: List<Int>, days: List<time.Date> }

// `row` is from the nearest rows above that have no figures. The lines have only what the table's
// headings leave out. An earlier table's rows are lines `above` too, so `in_prose` looks past them.
pub data Places {
  row: Named = Named {},
  headings: Named = Named {},
  under: Named = Named {},
  above: Named = Named {},
  in_prose: Named = Named {},
}

// What has last been said, on the way down a draft. `line` is the last one of prose.
pub data Above {
  line: Text = "",
  line_dating: Text = "",
  further_up: Named = Named {},
  dates: Dates? = none,
  anywhere: Named = Named {},
  in_prose: Named = Named {},
}

pub fn Above.pass(edit self, block: Block) {
  match block {
    :heading(line) | :paragraph(line) => {
      dating = masked_for(:period, line.pieces, like_year: year_or_amount_in(line.text))
      @pass_words([line], dating)
      (@line, @line_dating) = (line.text, dating)

      named = named_by_line(line)
      (@anywhere, @in_prose) = (named.before(@anywhere), named.before(@in_prose))
    }
    :grid(found) => {
      headings = found.head.flat_map(row => row)
      @pass_words(headings, dating_of(headings))
      for row in found.head + found.body { @anywhere.pass(row) }
    }
  }
}

fn Above.pass_words(edit self, passages: [Passage], dating: Str) {
  text = text_of(passages)
  if dating != text or passages.any(it => it.numbers().any(number => number.is_figure())) { return }

  if scale_in(text) is not none { @further_up = first_named([text]) }
  if year_in(text) is not none {
    @dates = Dates {
      years: words_in(text).filter_map(word => year_named(word)),
      days: dates_in(text),
    }
  }
}

// Takes what a row names in place of what was named above it. A row with figures names nothing.
pub fn Named.pass(edit self, row: [Passage]) {
  if not mentions_figure(row) { self = named_by(row).before(self) }
}

// Returns a legend for each column after the labels'. `next` is the block under the table.
pub fn Above.legends_of(self, found: Table, next: read Block?) -> List<Legend> {
  headings = found.head.flat_map(row => row)
  head_dating = dating_of(headings)
  last_sentence = full_stops(@line).last().map(stop => stop + 2) else 0
  caption = first_named(["{text_of(headings)} {@line[last_sentence..]}"])
  caption_dating = "{head_dating} {@line_dating[last_sentence..]}"
  dates_above = if year_in(head_dating) is none { @dates } else { none }
  (places, corner) = (@places_around(found, next), named_by(found.head.map(row => row[0])))

  var legends = List<Legend>()
  width = found.body.first()?.size else 0
  for column in 1..width {
    over = headings_over(found, column)
    readings = readings_of(over, column)
    texts = readings.map(cells => text_of(cells))
    year = if over.is_empty() { @year_over(column, width) } else { "" }
    legends.push(Legend {
      heading: "{year}{text_of(over.map(it => it.cell))}".trim(),
      is_continued: over.is_empty(),
      column: first_named(texts),
      readings: texts,
      caption,
      further_up: if caption.scales.is_empty() { @further_up } else { Named {} },
      dating: readings.map(cells => "{year}{dating_of(cells)}") + [caption_dating],
      dates_above,
      places: Places { ..places, headings: named_over(readings, corner, places.headings) },
    })
  }

  legends
}

// Adds what a cell's row has to its column's legend. `rows_above` has passed those above it.
pub fn Legend.in_row(take self, label_units: Str, rows_above: Named) -> Legend {
  (@label_units, @places.row) = (label_units, rows_above)
  self
}

// A table with no headings goes on from a row of years above it, which stand over its last columns.
fn Above.year_over(self, column: Int, width: Int) -> Text {
  Dates { years, .. } = @dates else return ""
  if years.size < 2 or years.size >= width { return "" }
  years.get(years.size - (width - column)).map(year => "{year}") else ""
}

fn Above.places_around(self, found: Table, next: read Block?) -> Places {
  headings = named_by(found.head.flat_map(row => row))

  // A sheet's last line is pasted as one more row, or as the first of the next table's.
  last_figures = found.body.find_last_where(mentions_figure) else -1
  in_rows = named_by(found.body[last_figures + 1..].flat_map(row => row))
  in_next = match next {
    some(:heading(line) | :paragraph(line)) => named_by_line(line)
    some(:grid(other)) if other.head is [top, ..] and top[1..].all(it => it.text.is_empty()) =>
      named_by_line(top[0])
    else => Named {}
  }

  Places {
    headings,
    under: in_rows.and_also(in_next).left_out_of(headings),
    above: @anywhere.left_out_of(headings),
    in_prose: (if found.head.is_empty() { @anywhere } else { @in_prose }).left_out_of(headings),
  }
}

// A column's own headings come first, then the corner's, and then any other column's. A column's
// own year is in its `heading`, so only the corner's is kept here.
fn named_over(readings: [List<Passage>], corner: Named, whole_head: Named) -> Named {
  var own = Named {}
  for cells in readings { own = own.before(named_by(cells)) }

  Named {
    ..own.before(corner.before(whole_head)),
    dated: if own.dated is none { corner.dated } else { none },
  }
}

fn text_of(cells: [Passage]) -> Text { cells.map(it => it.text).join(" ") }

fn dating_of(cells: [Passage]) -> Text {
  cells.map(it => masked_for(:period, it.pieces, like_year: :year)).join(" ")
}

fn first_named(texts: [Text]) -> Named {
  Named {
    signs: texts.filter_map(text => sign_or_name_in(text)),
    scales: texts.filter_map(text => scale_in(text)),
  }
}

// A line with an amount in it names nothing.
fn named_by_line(line: Passage) -> Named {
  words = masked_for(:units, line.pieces, like_year: year_or_amount_in(line.text))
  if words == line.text { named_in(words) } else { Named {} }
}

fn named_by(cells: [Passage]) -> Named {
  var all = Named {}
  for cell in cells.filter(it => not it.text.is_empty()) {
    all = all.and_also(named_in(masked_for(:units, cell.pieces, like_year: :year)))
  }

  all
}

fn named_in(text: Str) -> Named {
  // Each sign is taken out once it's found, so "US$" isn't "$" too, and the "m" of "EURm" is a
  // word.
  var signs = List<Sign>(), rest = text.replace("per cent", "")
  while sign_in(rest) is some(sign) {
    rest = rest.replace(sign.text, "¤")
    signs.push(sign)
  }

  signs.append(currencies_named(rest))
  dated = year_in(text).map(_ => "{text}")
  Named { signs, scales: scales_in(rest, sign: "¤"), dated }
}

// Takes whatever this leaves out from one that's further off.
fn Named.before(take self, take further: Named) -> Named {
  Named {
    signs: if @signs.is_empty() { further.signs } else { @signs },
    scales: if @scales.is_empty() { further.scales } else { @scales },
    dated: @dated else further.dated,
  }
}

fn Named.and_also(take self, later: Named) -> Named {
  Named {
    signs: @signs + later.signs,
    scales: @scales + later.scales,
    dated: later.dated else @dated,
  }
}

// A bare "$" leaves out which dollar it is.
fn Named.left_out_of(self, headings: Named) -> Named {
  Named {
    signs: @signs.filter(
      sign => headings.signs.all(it => it.currency is none and it.could_be(sign.currency else ""))
    ),
    scales: if headings.scales.is_empty() { @scales } else { [] },
  }
}
