// Lays a pasted draft out as headings, paragraphs and tables.
import ../rules/facts { month_names }
import ./labels { month_named }
import ./lines { Stretch }
import ./marks { letters }
import ./numbers { Number, Piece, find_numbers }
import ./rows { lines_of }
import ./tables { Table, tables_in }

// A line of prose, or a table's cell.
pub data Passage { at: Int, text: Text, pieces: List<Piece> }

pub type Block = heading(Passage) | paragraph(Passage) | grid(Table)

const max_heading_size = 70

pub fn Passage.numbers(self) -> List<Number> {
  @pieces.filter_map(piece => if piece is :number(number) { some(number) } else { none })
}

pub fn lay_out(draft: Str) -> List<Block> {
  lines = lines_of(draft)
  var blocks = List<Block>(), start = 0
  while start < lines.size {
    rows = lines[start..].find_where(line => line.cells() is none) else (lines.size - start)
    run = lines[start..start + max(rows, 1)].map(line => line.stretch())
    tables = tables_in(run[..rows])
    if tables.is_empty() {
      blocks.append(run.filter_map(line => prose_of(line.trimmed())))
    } else {
      blocks.append(tables.map(found => Block.grid(found)))
    }

    start += run.size
  }

  blocks
}

// The numbers that can't be tagged, since they couldn't be read for certain.
pub fn unreadable_in(blocks: [Block]) -> List<Text> {
  blocks
    .flat_map(passages_of)
    .flat_map(passage => passage.pieces)
    .filter_map(piece => if piece is :unreadable(text) { some(text) } else { none })
}

fn passages_of(block: Block) -> List<Passage> {
  match block {
    :heading(passage) | :paragraph(passage) => [passage]
    :grid(found) => (found.head + found.body).flat_map(row => row)
  }
}

fn prose_of(line: Stretch) -> Block? {
  marks = line.text.bytes.find_where(c => c != '#') else return none
  words = Stretch { at: line.at + marks, text: line.text[marks..] }.trimmed()
  passage = Passage {
    at: words.at,
    text: words.text,
    pieces: find_numbers(words.text, offset: words.at),
  }

  if marks > 0 or passage.looks_like_heading() { :heading(passage) } else { :paragraph(passage) }
}

fn Passage.looks_like_heading(self) -> Bool {
  @text.size <= max_heading_size
    and @text.bytes.first() is some('A'..='Z' | '0'..='9')
    and @text.bytes.last() is not some('.' | ',' | ':' | ';')
    and @numbers().all(number => number.is_label)
}

// Returns where each ". " ends a sentence. Those in "Dec. 31", "U.S. Treasury" and "Rs. 5" don't.
pub fn full_stops(text: Str) -> List<Int> {
  var stops = List<Int>(), at = 0
  for part in text.split_text(". ") {
    at += part.size
    word = part.cut_last(' ').1 else part
    is_month = month_named(word) is some(month) and word != month_names[month - 1]
    is_initials = word.cut_last('.').1 is some(last) and last.size == 1 and letters.has(last[0])
    if at < text.size and not is_month and not is_initials and not word.ends_with("Rs") {
      stops.push(at)
    }

    at += 2
  }

  stops
}
