// Tags a whole column of a table from one of its figures.
import ../reading/spots { Cell, Spot }
import ../rules/facts { Basis }
import ./cell_units { currency_of_row, fits_currency, scale_of_row, stands_apart }
import ./names { name_of_row }
import ./segments { Segments, key_of_row }
import ./tags { Tag, stated_scale }
import ./workpapers { Workpaper }

// Returns a tag like this one for each other untagged figure in the spot's column, named for its
// row. A label that's missing or used twice, as "Other" often is, doesn't say which concept it
// means. The labels give either concepts or segments, and only rows of the spot's kind are tagged.
pub fn rest_of_column(
  spot: Spot,
  tag: Tag,
  spots: Map<Int, Spot>,
  paper: Workpaper,
) -> List<(Int, Tag)> {
  :cell(model) = spot.setting else return []

  // The tag's own segment will be known too, once it's saved.
  segments = Segments(paper.segments() + [tag.segment].filter_map(it => it), spots)
  by_segment = segments.is_segment_row(model)
  if stands_apart(spot.number, model.legend, tag) { return [] }

  // A ratio is alone among other concepts, but not among its own segments.
  if not by_segment and (spot.number.currency else tag.basis.currency) == "%" { return [] }

  var found = List<(Int, Tag, Text)>(), uses = Map<Text, Int>()
  for at, other in spots {
    :cell(cell) = other.setting else continue
    if cell.column != model.column or segments.is_segment_row(cell) != by_segment { continue }

    label = key_of_row(cell)
    uses.get_or_insert(label, 0) += 1
    if at == spot.number.at or other.number.is_label or paper.tags.has(at) { continue }

    // "€1.2 billion" doesn't say what scale a bare 538 is in.
    if spot.number.scale is not none and stated_scale(other.number) is none { continue }

    var for_row = tag_for_row(cell, tag)
    if by_segment {
      (for_row.concept, for_row.segment) = (copy tag.concept, segments.of_row(cell))
    }

    if fits_currency(other.number, cell.legend, for_row.basis.currency) {
      found.push((at, for_row, label))
    }
  }

  found
    .filter(((_, it, label)) => not it.concept.is_empty() and uses.get(label) == 1)
    .map(((at, it, _)) => (at, it))
}

fn tag_for_row(cell: Cell, model: Tag) -> Tag {
  Tag {
    concept: name_of_row(cell.label),
    basis: Basis {
      ..model.basis,
      currency: currency_of_row(cell.legend) else model.basis.currency,
    },
    scale: scale_of_row(cell.legend) else model.scale,
    segment: model.segment,
  }
}
