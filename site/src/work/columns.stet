// Tags a whole column of a table from one of its figures.
import ../reading/hints { sign_in }
import ../reading/numbers { Number }
import ../reading/spots { Cell, Spot }
import ../rules/facts { Basis }
import ./suggestions { concept_of_row, currency_of_row, scale_of_row, signs_above }
import ./tags { Tag, stated_scale }
import ./workpapers { Workpaper, concept_key }

// Returns a tag like this one for each other untagged figure in the spot's column, named for its
// row. A label that's missing or used twice, as "Other" often is, doesn't say which concept it
// means.
pub fn rest_of_column(
  spot: Spot,
  tag: Tag,
  spots: Map<Int, Spot>,
  paper: Workpaper,
) -> List<(Int, Tag)> {
  :cell(model) = spot.setting else return []

  if has_own_units(spot.number, model, tag) { return [] }

  var found = List<(Int, Tag)>(), uses = Map<Text, Int>()
  for at, other in spots {
    :cell(cell) = other.setting else continue
    if cell.column != model.column { continue }

    for_row = tag_for_row(cell.label, tag)
    uses.get_or_insert(concept_key(for_row.concept), 0) += 1
    if at == spot.number.at or other.number.is_label or paper.tags.has(at) { continue }

    // "€1.2 billion" doesn't say what scale a bare 538 is in.
    if spot.number.scale is not none and stated_scale(other.number) is none { continue }
    if could_be_in(other.number, cell, for_row.basis.currency) { found.push((at, for_row)) }
  }

  found.filter(((_, it)) => not it.concept.is_empty() and uses.get(concept_key(it.concept)) == 1)
}

// The units of a ratio, a per-share row or a row in another currency aren't those of its column.
fn has_own_units(number: Number, cell: Cell, tag: Tag) -> Bool {
  code = number.currency else tag.basis.currency
  code == "%"
    or scale_of_row(cell.label) is not none
    or sign_in(cell.label) is not none
    or (sign_in(number.text) is not none and signs_above(cell).first()?.could_be(code) == false)
}

// A figure that names its currency keeps it, whatever its tag says.
fn could_be_in(number: Number, cell: Cell, code: Str) -> Bool {
  if number.currency is not none { return true }
  (sign_in(number.text) else sign_in(cell.label))?.could_be(code) else true
}

fn tag_for_row(label: Str, model: Tag) -> Tag {
  Tag {
    concept: concept_of_row(label),
    basis: Basis { ..model.basis, currency: currency_of_row(label) else model.basis.currency },
    scale: scale_of_row(label) else model.scale,
    segment: model.segment,
  }
}
