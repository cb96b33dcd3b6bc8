// A spot is a number in the draft, with the words around it that say what it is.
import time
import ../rules/amounts { Scale }
import ../rules/facts { month_names }
import ./documents { Block, Passage, Table, lay_out }
import ./headings { headings_over, readings_of }
import ./hints { dates_in, scale_in, sign_or_name_in, year_in }
import ./labels { month_named, words_in, year_named }
import ./legends { Above, Legend, named_by_row }
import ./marks { last_word, letters, prefix_size }
import ./masks { without_amounts, without_own_figures }
import ./numbers { Number, Piece, find_numbers, minus_signs }
import ./rows { without_leader }

// A draft that opens with a heading has that as its title, which is the first `section`.
pub data Spot { number: Number, section: Text, setting: Setting, is_under_title: Bool = false }
pub type Setting = prose(Sentence) | cell(Cell)

// `lead` and `rest` are the sentence on either side of the number. `before` and `after` reach only
// to the figures next to it. A period is read from `masked`, whose amounts are hidden.
pub data Sentence { lead: Text, after: Text, rest: Text, masked: Masked }
pub data Masked { lead: Text, before: Text, clause: Text }

pub fn Sentence.clause(self) -> Str { clause_in(@after) }

// What follows a bracket or a comma is usually about the next figure, as in "(2025: €4m)".
fn clause_in(after: Str) -> Str { after.cut('(').0.cut(',').0 }

// `column` tells one column from all the others in the draft. `caption` is what's said about the
// whole table, in the line above it and in its headings. A table with no headings is continued.
// `heading` is all that the column stands under, and `readings` has the parts of that in the order
// that they count. `masked` has those and the caption, with their amounts hidden, for the period.
// A row's units are read from `label_units`, which is its label without any amounts.
pub data Cell {
  column: (Int, Int),
  label: Text,
  label_at: Int = 0,
  label_units: Text = "",
  heading: Text,
  readings: List<Text>,
  caption: Text,
  masked: List<Text>,
  is_continued: Bool = false,
  background: Background = Background {},
  legend: Legend = Legend {},
}

// The units and the dates that were last given further up, for a table that doesn't give its own.
pub data Background { units: (Scale, Text?)? = none, dates: (List<Int>, List<time.Date>)? = none }

fn Background.note(edit self, passages: [Passage], masked: Str) {
  text = text_of(passages)
  if masked != text or passages.any(it => it.numbers().any(number => number.is_figure())) { return }

  if scale_in(text) is some(scale) { @units = (scale, sign_or_name_in(text)?.text) }
  if year_in(text) is not none {
    @dates = (words_in(text).filter_map(word => year_named(word)), dates_in(text))
  }
}

// A table with no headings goes on from a row of years above it, which stand over its last columns.
fn Background.year_over(self, column: Int, width: Int) -> Text {
  (years, _) = @dates else return ""
  if years.size < 2 or years.size >= width { return "" }
  years.get(years.size - (width - column)).map(year => "{year}") else ""
}

data Line { text: Text = "", masked: Text = "" }

fn text_of(cells: [Passage]) -> Text { cells.map(it => it.text).join(" ") }
fn masked_text(cells: [Passage]) -> Text { cells.map(it => without_amounts(it.pieces)).join(" ") }

pub fn spots_in(draft: Str) -> Map<Int, Spot> { find_spots(lay_out(draft)) }

// Returns every number by where it starts, in reading order.
pub fn find_spots(blocks: [Block]) -> Map<Int, Spot> {
  claim every at, spot in result { spot.number.at == at }

  var spots = List<Spot>(), section = "", line_above = Line {}, background = Background {}
  var under_title: Int? = none, above = Above {}
  for i, block in blocks {
    if block is :heading(heading) {
      section = heading.text
      if i > 0 and under_title is none { under_title = spots.size }
    }

    match block {
      :heading(passage) | :paragraph(passage) => {
        spots.append(in_prose(passage, section))
        masked = without_amounts(passage.pieces, is_sentence: passage.text.ends_with("."))
        line_above = Line { text: passage.text, masked }
        background.note([passage], masked)
      }
      :grid(found) => {
        legend = above.legend_of(found, blocks.get(i + 1))
        spots.append(in_table(found, i, section, line_above, background, legend))
        headings = found.head.flat_map(row => row)
        background.note(headings, masked_text(headings))
      }
    }

    above.note(block)
  }

  for edit spot in spots[..under_title else spots.size] { spot.is_under_title = true }

  Map.of(spots, spot => (spot.number.at, spot))
}

fn in_prose(passage: Passage, section: Str) -> List<Spot> {
  (text, numbers, stops) = (passage.text, passage.numbers(), full_stops(passage.text))
  masked = without_amounts(passage.pieces)
  var spots = List<Spot>(), last_end = 0
  for i, number in numbers {
    start = number.at - passage.at
    end = start + number.text.size
    later = numbers[i + 1..]
    next = later.find_where(it => not it.is_label)
    next_start = next.map(it => later[it].at - passage.at) else text.size
    opening = stops.last_where(stop => stop < start).map(stop => stop + 2) else 0
    closing = stops.first_where(stop => stop >= end) else text.size
    sentence = Sentence {
      lead: text[opening..start],
      after: text[end..min(next_start, closing)],
      rest: text[end..closing],
      masked: Masked {
        lead: masked[opening..start],
        before: masked[max(opening, last_end)..start],
        clause: clause_in(masked[end..min(next_start, closing)]),
      },
    }

    spots.push(Spot { number, section, setting: :prose(sentence) })
    if not number.is_label { last_end = end }
  }

  spots
}

// Returns where each ". " ends a sentence. Those in "Dec. 31", "U.S. Treasury" and "Rs. 5" don't.
fn full_stops(text: Str) -> List<Int> {
  var stops = List<Int>(), at = 0
  for part in text.split_text(". ") {
    at += part.size
    word = part.cut_last(' ').1 else part
    is_month = month_named(word) is some(month) and word != month_names[month - 1]
    is_initials = word.cut_last('.').1 is some(last) and last.size == 1 and letters.has(last[0])
    if at < text.size and not is_month and not is_initials and not word.ends_with("Rs") {
      stops.push(at)
    }

    at += 2
  }

  stops
}

fn in_table(
  found: Table,
  block: Int,
  section: Str,
  line_above: Line,
  above: Background,
  legend: Legend,
) -> List<Spot> {
  headings = found.head.flat_map(row => row)
  last_sentence = full_stops(line_above.text).last().map(stop => stop + 2) else 0
  caption = "{text_of(headings)} {line_above.text[last_sentence..]}"
  masked_head = masked_text(headings)
  masked_caption = "{masked_head} {line_above.masked[last_sentence..]}"
  background = Background {
    units: if scale_in(caption) is none { above.units } else { none },
    dates: if year_in(masked_head) is none { above.dates } else { none },
  }

  width = found.body.first()?.size else 0
  columns = List.filled_by(width, i => {
    over = headings_over(found, i)
    readings = readings_of(over, i)
    year = if over.is_empty() { above.year_over(i, width) } else { "" }
    Cell {
      column: (block, i),
      label: "",
      heading: "{year}{text_of(over.map(it => it.cell))}".trim(),
      readings: readings.map(cells => text_of(cells)),
      caption,
      masked: readings.map(cells => "{year}{masked_text(cells)}") + [masked_caption],
      is_continued: over.is_empty(),
      background: copy background,
      legend: legend.for_column(found, readings),
    }
  })

  var spots = headings.flat_map(cell => in_prose(cell, section)), over_row = legend.row
  for row in found.body {
    spots.append(in_prose(row[0], section))
    (label, label_units) = (without_leader(row[0].text), without_own_figures(row[0].pieces))
    for i in 1..row.size {
      var cell = Cell { ..copy columns[i], label, label_at: row[0].at, label_units }
      cell.legend.row = copy over_row
      for number in row[i].numbers() { spots.push(Spot { number, section, setting: :cell(cell) }) }
    }

    over_row = named_by_row(row).before(over_row)
  }

  spots
}

// The whole draft with its amounts hidden. Any digits between its spots are unreadable.
pub fn masked_draft(draft: Str, spots: [Spot]) -> Text {
  var pieces = List<Piece>(), done = 0
  for spot in spots {
    pieces.append(find_numbers(draft[done..spot.number.at]))
    pieces.push(:number(spot.number))
    done = spot.number.at + spot.number.text.size
  }

  without_amounts(pieces + find_numbers(draft[done..]))
}

// The whole draft without the amounts in its rows' labels.
pub fn without_label_amounts(draft: Str, spots: Map<Int, Spot>) -> Text {
  var text = "", done = 0
  for _, spot in spots {
    if spot.setting is :cell(cell) and cell.label_at >= done {
      text.add("{draft[done..cell.label_at]}{cell.label_units}")
      done = cell.label_at + cell.label.size
    }
  }

  "{text}{draft[done..]}"
}

// Says where the number is, as in "Table, Balance sheet".
pub fn Spot.place(self) -> Text {
  kind = if @setting is :cell(_) { "Table" } else { "Text" }
  if @section.is_empty() { kind } else { "{kind}, {@section}" }
}

// The words can't settle whether "(€4.6m)", "($0.45 per share)" or "−R5m" is negative in prose.
pub fn Spot.has_doubtful_sign(self) -> Bool {
  :prose(sentence) = @setting else return false

  // The year that opens an aside, as in "(2025: €4m)", isn't a figure.
  is_year = year_named(@number.text) is not none and sentence.rest.starts_with(":")
  if is_year or @number.has_minus() { return false }

  word = last_word(sentence.lead)
  @number.text.starts_with("(") or word.starts_with("(") or prefix_size(word, minus_signs) > 0
}
