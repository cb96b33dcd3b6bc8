// Gives a concept another name, in all of its tags and sums at once.
import ../rules/sums { Part, Sum, is_sum }
import ./tags { Tag }
import ./workpapers { Workpaper, concept_key, single_spaced }

// It's a merge if `to` is another concept's name already.
pub data Renaming { from: Text, to: Text, is_merge: Bool }

pub type Refusal = blank | twice_in(Sum)

// Says what renaming a concept as it was typed would do.
pub fn plan(paper: Workpaper, from: Str, typed: Str) -> Renaming {
  if typed == from { return Renaming { from, to: from, is_merge: false } }

  key = concept_key(typed)
  if key.is_empty() { fail Refusal.blank }

  other = paper.concepts().first_where(name => name != from and concept_key(name) == key)
  renaming = Renaming { from, to: other else single_spaced(typed), is_merge: other is not none }
  for sum in paper.sums {
    if renaming.of_sum(sum) is none { fail Refusal.twice_in(sum) }
  }

  renaming
}

// How many tags and sums a rename changed.
pub data Changed { tags: Int, sums: Int }

pub fn rename(edit paper: Workpaper, from: Str, typed: Str) -> Changed {
  renaming = plan(paper, from, typed)
  if renaming.to == from { return Changed { tags: 0, sums: 0 } }

  changed = Changed {
    tags: paper.tags.count((_, tag) => tag.concept == from),
    sums: paper.sums.count(sum => renaming.of_sum(sum) != sum),
  }

  for _, edit tag in paper.tags { tag.concept = renaming.of(tag.concept) }

  // A merge may make two sums the same, and no sum is there twice.
  paper.sums = Set.of(paper.sums.filter_map(sum => renaming.of_sum(sum))).keys()
  changed
}

pub fn Renaming.of(self, concept: Str) -> Text {
  if concept == @from { @to } else { concept }
}

// It's none if the sum has both concepts.
pub fn Renaming.of_sum(self, sum: Sum) -> Sum? {
  total = @of(sum.total)
  parts = sum.parts.map(part => Part { ..part, concept: @of(part.concept) })
  if is_sum(total, parts) { Sum { total, parts } } else { none }
}
