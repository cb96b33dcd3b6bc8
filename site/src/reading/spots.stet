// A spot is a number in the draft, with the words around it that say what it is.
import ./documents { Block, Passage, Table, lay_out }
import ./numbers { Number }

pub data Spot { number: Number, section: Text, setting: Setting }
pub type Setting = prose(Sentence) | cell(Cell)

// `lead` is the sentence up to the number. `before` and `after` reach only to the figures next to
// it.
pub data Sentence { lead: Text, before: Text, after: Text }

// `column` tells one column from all the others in the draft. `caption` is what's said about the
// whole table, in the line above it and in its headings.
pub data Cell { column: (Int, Int), label: Text, heading: Text, caption: Text }

pub fn spots_in(draft: Str) -> Map<Int, Spot> { find_spots(lay_out(draft)) }

// Returns every number by where it starts, in reading order.
pub fn find_spots(blocks: [Block]) -> Map<Int, Spot> {
  claim every at, spot in result { spot.number.at == at }

  var spots = List<Spot>(), section = "", line_above = ""
  for i, block in blocks {
    if block is :heading(heading) { section = heading.text }
    match block {
      :heading(passage) | :paragraph(passage) => {
        spots.append(in_prose(passage, section))
        line_above = passage.text
      }
      :grid(found) => spots.append(in_table(found, i, section, line_above))
    }
  }

  Map.of(spots, spot => (spot.number.at, spot))
}

fn in_prose(passage: Passage, section: Str) -> List<Spot> {
  numbers = passage.numbers()
  var spots = List<Spot>(), last_end = 0
  for i, number in numbers {
    start = number.at - passage.at
    end = start + number.text.size
    later = numbers[i + 1..]
    next = later.find_where(it => not it.is_label)
    next_start = next.map(it => later[it].at - passage.at) else passage.text.size
    sentence = Sentence {
      lead: last_sentence(passage.text[..start]),
      before: last_sentence(passage.text[last_end..start]),
      after: passage.text[end..next_start].cut_text(". ").0,
    }

    spots.push(Spot { number, section, setting: :prose(sentence) })
    if not number.is_label { last_end = end }
  }

  spots
}

fn last_sentence(text: Str) -> Text { text.split_text(". ").list().last() else "" }

fn in_table(found: Table, block: Int, section: Str, line_above: Str) -> List<Spot> {
  headings = found.head.flat_map(row => row)
  caption = "{headings.map(cell => cell.text).join(" ")} {last_sentence(line_above)}"

  var spots = headings.flat_map(cell => in_prose(cell, section))
  for row in found.body {
    spots.append(in_prose(row[0], section))
    for i in 1..row.size {
      heading = found.head.map(above => above[i].text).join(" ")
      cell = Cell { column: (block, i), label: row[0].text, heading: heading.trim(), caption }
      for number in row[i].numbers() { spots.push(Spot { number, section, setting: :cell(cell) }) }
    }
  }

  spots
}

// Says where the number is, as in "Table, Balance sheet".
pub fn Spot.place(self) -> Text {
  kind = if @setting is :cell(_) { "Table" } else { "Text" }
  if @section.is_empty() { kind } else { "{kind}, {@section}" }
}
