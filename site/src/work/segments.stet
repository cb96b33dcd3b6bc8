// The segment that the draft gives for a number, out of those that are known.
import ../reading/hints { is_headed_total }
import ../reading/spots { Cell, Spot }
import ../rules/facts { Segment, SegmentName }
import ./mentions { Names }
import ./names { key_of, name_of_row }

// `tables` has those with a row whose label is a known segment.
pub type Segments { names: Names, by_key: Map<Text, SegmentName>, tables: Set<Int> }

pub fn Segments.new(known: [SegmentName], spots: Map<Int, Spot>) -> Segments {
  by_key = Map.of(known, name => (key_of(name), name))
  var tables = Set<Int>()
  if not known.is_empty() {
    for _, spot in spots {
      if spot.setting is :cell(cell)
          and not tables.has(cell.column.0)
          and by_key.has(key_of_row(cell)) {
        _ = tables.add(cell.column.0)
      }
    }
  }

  Segments { names: Names(known), by_key, tables }
}

pub fn key_of_row(cell: Cell) -> Text { key_of(name_of_row(cell.label)) }

// Whether the row's label gives its segment, and so not its concept.
pub fn Segments.is_segment_row(self, cell: Cell) -> Bool {
  if not @tables.has(cell.column.0) { return false }
  key = key_of_row(cell)
  @by_key.has(key) or key is "total" | "group"
}

pub fn Segments.of_row(self, cell: Cell) -> Segment { @by_key.get(key_of_row(cell)) }

// `concept` is the one that's offered for the number.
pub fn Segments.given(self, spot: Spot, concept: Str) -> Segment {
  if @by_key.is_empty() { return none }

  match spot.setting {
    :cell(cell) => {
      if @is_segment_row(cell) { return @of_row(cell) }
      for heading in cell.legend.readings {
        named = @different_in(heading, concept)
        if named is [only] { return only }
        if named.is_empty() and is_headed_total(heading) { return none }
      }
    }
    :prose(sentence) => {
      if @names.found_in(sentence.lead, concept) is [.., last] { return last }
    }
  }

  if not spot.is_under_title and @different_in(spot.section, concept) is [only] {
    only
  } else {
    none
  }
}

fn Segments.different_in(self, heading: Str, concept: Str) -> List<Segment> {
  Set.of(@names.found_in(heading, concept)).keys()
}
