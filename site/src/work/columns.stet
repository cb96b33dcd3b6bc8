// Tags a whole column of a table from one of its figures.
import ../reading/spots { Spot }
import ../rules/facts { Basis }
import ./suggestions { concept_of_row, currency_of_row, scale_of_row }
import ./tags { Tag }
import ./workpapers { Workpaper, concept_key }

// Returns a tag like this one for each other untagged figure in the spot's column, named for its
// row. A label that's missing or used twice, as "Other" often is, doesn't say which concept it
// means.
pub fn rest_of_column(
  spot: Spot,
  tag: Tag,
  spots: Map<Int, Spot>,
  paper: Workpaper,
) -> List<(Int, Tag)> {
  :cell(model) = spot.setting else return []

  // The units of a ratio or a per-share row aren't those of its column.
  if tag.basis.currency == "%" or scale_of_row(model.label) is not none { return [] }

  var found = List<(Int, Tag)>(), uses = Map<Text, Int>()
  for at, other in spots {
    :cell(cell) = other.setting else continue
    if cell.column != model.column { continue }

    for_row = tag_for_row(cell.label, tag)
    uses.get_or_insert(concept_key(for_row.concept), 0) += 1
    if at != spot.number.at and not other.number.is_label and not paper.tags.has(at) {
      found.push((at, for_row))
    }
  }

  found.filter(((_, it)) => not it.concept.is_empty() and uses.get(concept_key(it.concept)) == 1)
}

fn tag_for_row(label: Str, model: Tag) -> Tag {
  Tag {
    concept: concept_of_row(label),
    basis: Basis { ..model.basis, currency: currency_of_row(label) else model.basis.currency },
    scale: scale_of_row(label) else model.scale,
  }
}
