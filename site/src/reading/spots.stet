// A spot is a number in the draft, with the words around it that say what it is.
import ./documents { Block, Passage, full_stops, lay_out }
import ./labels { year_named }
import ./legends { Above, Legend, Named }
import ./lines { without_leader }
import ./marks { last_word, prefix_size }
import ./masks { masked_for }
import ./numbers { Number, Piece, find_numbers, minus_signs }
import ./tables { Table }

// A draft that opens with a heading has that as its title, which is the first `section`.
pub data Spot { number: Number, section: Text, setting: Setting, is_under_title: Bool = false }
pub type Setting = prose(Sentence) | cell(Cell)

// `lead` and `rest` are the sentence on either side of the number. `before` and `after` reach only
// to the figures next to it. A period is read from `masked`, whose amounts are hidden.
pub data Sentence { lead: Text, after: Text, rest: Text, masked: Masked }
pub data Masked { lead: Text, before: Text, clause: Text }

pub fn Sentence.clause(self) -> Str { clause_in(@after) }

// What follows a bracket or a comma is usually about the next figure, as in "(2025: €4m)".
fn clause_in(after: Str) -> Str { after.cut('(').0.cut(',').0 }

// `column` is its table's place among the blocks, and its own place in that table's rows.
pub data Cell { column: (Int, Int), label: Text, label_at: Int, legend: Legend }

pub fn spots_in(draft: Str) -> Map<Int, Spot> { find_spots(lay_out(draft)) }

// Returns every number by where it starts, in reading order.
pub fn find_spots(blocks: [Block]) -> Map<Int, Spot> {
  claim every at, spot in result { spot.number.at == at }

  var spots = List<Spot>(), section = "", under_title: Int? = none, above = Above {}
  for i, block in blocks {
    if block is :heading(heading) {
      section = heading.text
      if i > 0 and under_title is none { under_title = spots.size }
    }

    spots.append(match block {
      :heading(passage) | :paragraph(passage) => in_prose(passage, section)
      :grid(found) => in_table(found, i, section, above.legends_of(found, blocks.get(i + 1)))
    })

    above.pass(block)
  }

  for edit spot in spots[..under_title else spots.size] { spot.is_under_title = true }

  Map.of(spots, spot => (spot.number.at, spot))
}

fn in_prose(passage: Passage, section: Str) -> List<Spot> {
  (text, numbers, stops) = (passage.text, passage.numbers(), full_stops(passage.text))
  masked = masked_for(:period, passage.pieces, like_year: :year)
  var spots = List<Spot>(), last_end = 0
  for i, number in numbers {
    start = number.at - passage.at
    end = start + number.text.size
    later = numbers[i + 1..]
    next = later.find_where(it => not it.is_label)
    next_start = next.map(it => later[it].at - passage.at) else text.size
    opening = stops.last_where(stop => stop < start).map(stop => stop + 2) else 0
    closing = stops.first_where(stop => stop >= end) else text.size
    sentence = Sentence {
      lead: text[opening..start],
      after: text[end..min(next_start, closing)],
      rest: text[end..closing],
      masked: Masked {
        lead: masked[opening..start],
        before: masked[max(opening, last_end)..start],
        clause: clause_in(masked[end..min(next_start, closing)]),
      },
    }

    spots.push(Spot { number, section, setting: :prose(sentence) })
    if not number.is_label { last_end = end }
  }

  spots
}

fn in_table(found: Table, block: Int, section: Str, legends: [Legend]) -> List<Spot> {
  var spots = found.head.flat_map(row => row).flat_map(cell => in_prose(cell, section))
  var rows_above = Named {}
  for row in found.body {
    spots.append(in_prose(row[0], section))
    (label, label_units) =
      (without_leader(row[0].text), masked_for(:units, row[0].pieces, like_year: :amount))
    for i in 1..row.size {
      for number in row[i].numbers() {
        legend = legends[i - 1].in_row(label_units, rows_above)
        cell = Cell { column: (block, i), label, label_at: row[0].at, legend }
        spots.push(Spot { number, section, setting: :cell(cell) })
      }
    }

    rows_above.pass(row)
  }

  spots
}

// The whole draft with its amounts hidden. Any digits between its spots are unreadable.
pub fn masked_draft(draft: Str, spots: [Spot]) -> Text {
  var pieces = List<Piece>(), done = 0
  for spot in spots {
    pieces.append(find_numbers(draft[done..spot.number.at]))
    pieces.push(:number(spot.number))
    done = spot.number.at + spot.number.text.size
  }

  masked_for(:period, pieces + find_numbers(draft[done..]), like_year: :year)
}

// The whole draft without the amounts in its rows' labels.
pub fn without_label_amounts(draft: Str, spots: Map<Int, Spot>) -> Text {
  var text = "", done = 0
  for _, spot in spots {
    if spot.setting is :cell(cell) and cell.label_at >= done {
      text.add("{draft[done..cell.label_at]}{cell.legend.label_units}")
      done = cell.label_at + cell.label.size
    }
  }

  "{text}{draft[done..]}"
}

// Says where the number is, as in "Table, Balance sheet".
pub fn Spot.place(self) -> Text {
  kind = if @setting is :cell(_) { "Table" } else { "Text" }
  if @section.is_empty() { kind } else { "{kind}, {@section}" }
}

// The words can't settle whether "(€4.6m)", "($0.45 per share)" or "−R5m" is negative in prose.
pub fn Spot.has_doubtful_sign(self) -> Bool {
  :prose(sentence) = @setting else return false

  // The year that opens an aside, as in "(2025: €4m)", isn't a figure.
  is_year = year_named(@number.text) is not none and sentence.rest.starts_with(":")
  if is_year or @number.has_minus() { return false }

  word = last_word(sentence.lead)
  @number.text.starts_with("(") or word.starts_with("(") or prefix_size(word, minus_signs) > 0
}
