// A cell's legend is what's said of its units and its year, in its table and in the lines around
// that. A tag lasts only as long as its legend does.
import ../rules/amounts { Scale }
import ./documents { Block, Passage, Table }
import ./hints { currency_names, scales_in, sign_in, spaced_words, year_in }
import ./masks { without_own_figures }
import ./units { Sign }

// Every currency and scale that a row or a line names, and its words if they give a year.
pub data Named { signs: List<Sign> = [], scales: List<Scale> = [], dated: Text? = none }

// `row` is from the nearest rows above that have no figures. The lines have only what the table's
// headings leave out. An earlier table's rows are lines `above` too, so `in_prose` looks past them.
pub data Legend {
  row: Named = Named {},
  headings: Named = Named {},
  under: Named = Named {},
  above: Named = Named {},
  in_prose: Named = Named {},
}

pub fn Legend.sources(self) -> List<Named> { [@row, @headings, @under, @above, @in_prose] }
pub fn Legend.dated(self) -> Text? { @row.dated else @headings.dated }

// Takes whatever this leaves out from one that's further off.
pub fn Named.before(self, take further: Named) -> Named {
  Named {
    signs: if @signs.is_empty() { further.signs } else { @signs },
    scales: if @scales.is_empty() { further.scales } else { @scales },
    dated: @dated else further.dated,
  }
}

// What has last been named, on the way down a draft.
pub data Above { anywhere: Named = Named {}, in_prose: Named = Named {} }

pub fn Above.note(edit self, block: Block) {
  match block {
    :heading(line) | :paragraph(line) => {
      named = named_by_line(line)
      (@anywhere, @in_prose) = (named.before(@anywhere), named.before(@in_prose))
    }
    :grid(found) => for row in found.head + found.body {
      @anywhere = named_by_row(row).before(@anywhere)
    }
  }
}

// Returns what the lines around a table say to all of its cells. `next` is the block under it.
pub fn Above.legend_of(self, found: Table, next: read Block?) -> Legend {
  headings = named_by(found.head.flat_map(row => row))

  // A sheet's last line is pasted as one more row, or as the first of the next table's.
  last_figures = found.body.find_last_where(has_figures) else -1
  in_rows = named_by(found.body[last_figures + 1..].flat_map(row => row))
  in_next = match next {
    some(:heading(line) | :paragraph(line)) => named_by_line(line)
    some(:grid(other)) if other.head is [top, ..] and top[1..].all(it => it.text.is_empty()) =>
      named_by_line(top[0])
    else => Named {}
  }

  Legend {
    headings,
    under: in_rows.and_also(in_next).left_out_of(headings),
    above: @anywhere.left_out_of(headings),
    in_prose: (if found.head.is_empty() { @anywhere } else { @in_prose }).left_out_of(headings),
  }
}

// A column's own headings come first, then those over the labels, and then any other column's. A
// column's own year is part of its wording, so only the corner's is kept here.
pub fn Legend.for_column(self, found: Table, readings: [List<Passage>]) -> Legend {
  corner = named_by(found.head.map(row => row[0]))
  var headings = corner.before(@headings)
  for cells in reverse readings { headings = named_by(cells).before(headings) }

  is_dated = readings.any(cells => named_by(cells).dated is not none)
  Legend {
    ..self,
    headings: Named { ..headings, dated: if is_dated { none } else { corner.dated } },
  }
}

pub fn named_by_row(row: [Passage]) -> Named {
  if has_figures(row) { Named {} } else { named_by(row) }
}

fn has_figures(row: [Passage]) -> Bool {
  row[1..].any(cell => cell.pieces.any(piece => match piece {
    :words(_) => false
    :number(number) => number.is_figure()
    :unreadable(_) => true
  }))
}

// A line with an amount in it names nothing.
fn named_by_line(line: Passage) -> Named {
  words = without_own_figures(line.pieces, is_heading: not line.text.ends_with("."))
  if words == line.text { named_in(words) } else { Named {} }
}

fn named_by(cells: [Passage]) -> Named {
  var all = Named {}
  for cell in cells.filter(it => not it.text.is_empty()) {
    all = all.and_also(named_in(without_own_figures(cell.pieces, is_heading: true)))
  }

  all
}

fn named_in(text: Str) -> Named {
  // Each sign is taken out once it's found, so "US$" isn't "$" too, and the "m" of "EURm" is a
  // word.
  var signs = List<Sign>(), rest = text.replace("per cent", "")
  while sign_in(rest) is some(sign) {
    rest = rest.replace(sign.text, "¤")
    signs.push(sign)
  }

  var words = spaced_words(rest)
  for (name, code) in currency_names {
    if words.contains(" {name} ") and sign_in(code) is some(sign) {
      words = words.replace(" {name} ", " ")
      signs.push(sign)
    }
  }

  dated = year_in(text).map(_ => "{text}")
  Named { signs, scales: scales_in(rest, sign: "¤"), dated }
}

fn Named.and_also(take self, later: Named) -> Named {
  Named {
    signs: @signs + later.signs,
    scales: @scales + later.scales,
    dated: later.dated else @dated,
  }
}

// A bare "$" leaves out which dollar it is.
fn Named.left_out_of(self, headings: Named) -> Named {
  Named {
    signs: @signs.filter(
      sign => headings.signs.all(it => it.currency is none and it.could_be(sign.currency else ""))
    ),
    scales: if headings.scales.is_empty() { @scales } else { [] },
  }
}
