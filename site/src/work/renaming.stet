// Gives a concept another name, in all of its tags, sums and notes at once.
import ../rules/checks { Check, CheckId }
import ../rules/facts { Subject }
import ../rules/sums { Part, Sum, is_sum }
import ./names { key_of, single_spaced }
import ./notes { Note, Notes, Seen }
import ./tags { Tag }
import ./workpapers { Workpaper }

// It's a merge if `to` is another concept's name already.
pub data Renaming { from: Text, to: Text, is_merge: Bool }

pub type Refusal = blank | twice_in(Sum)

// Says what renaming a concept as it was typed would do.
pub fn plan(paper: Workpaper, from: Str, typed: Str) -> Renaming {
  claim if typed == from { succeeds and result.to == from }
  claim if succeeds {
    result.from == from
      and (result.to == from or every sum in paper.sums { result.of_sum(sum) is not none })
  }

  // Two concepts never become one without the page's saying so.
  claim if succeeds and not result.is_merge and result.to != from {
    not paper.concepts().has(result.to)
  }

  if typed == from { return Renaming { from, to: from, is_merge: false } }

  spelled = single_spaced(typed)
  key = key_of(spelled)
  if key.is_empty() { fail Refusal.blank }

  other = paper.concepts().first_where(name => name != from and key_of(name) == key)
  renaming = Renaming { from, to: other else spelled, is_merge: other is not none }
  for sum in paper.sums {
    if renaming.of_sum(sum) is none { fail Refusal.twice_in(sum) }
  }

  renaming
}

// How many tags and sums a rename changed.
pub data Changed { tags: Int, sums: Int }

pub fn rename(edit paper: Workpaper, from: Str, typed: Str) -> Changed {
  claim if fails or typed == from { identical(paper, old paper) }
  claim identical(paper, Workpaper {
    ..old paper,
    tags: paper.tags,
    sums: paper.sums,
    notes: paper.notes,
  })

  // No tag is lost or made up, and nothing changes in one but the concept that was named.
  claim paper.tags.size == (old paper).tags.size
  claim if plan(old paper, from, typed) returns it {
    every at, tag in (old paper).tags {
      paper.tags.get(at) == if tag.concept == from { Tag { ..tag, concept: it.to } } else { tag }
    }
  }

  // So it is for the sums.
  claim if plan(old paper, from, typed) returns it {
    (every sum in (old paper).sums {
      any now in paper.sums { is_renamed(sum, now, from, it.to) }
    })
      and every now in paper.sums {
        any sum in (old paper).sums { is_renamed(sum, now, from, it.to) }
      }
  }

  renaming = plan(paper, from, typed)
  if renaming.to == from { return Changed { tags: 0, sums: 0 } }

  changed = Changed {
    tags: paper.tags.count((_, tag) => tag.concept == from),
    sums: paper.sums.count(sum => renaming.of_sum(sum) != sum),
  }

  for _, edit tag in paper.tags { tag.concept = renaming.of(tag.concept) }

  // A merge may make two sums the same, and no sum is there twice.
  paper.sums = Set.of(paper.sums.filter_map(sum => renaming.of_sum(sum))).keys()
  paper.notes = renaming.of_notes(paper.notes, if renaming.is_merge { paper.checks() } else { [] })
  changed
}

spec fn is_renamed(was: Sum, now: Sum, from: Str, to: Str) -> Bool {
  now.total == (if was.total == from { to } else { was.total })
    and now.parts.size == was.parts.size
    and every i in 0..was.parts.size {
      now.parts[i].is_subtracted == was.parts[i].is_subtracted
        and now.parts[i].concept
          == if was.parts[i].concept == from { to } else { was.parts[i].concept }
    }
}

pub fn Renaming.of(self, concept: Str) -> Text {
  if concept == @from { @to } else { concept }
}

// It's none if the sum has both concepts.
pub fn Renaming.of_sum(self, sum: Sum) -> Sum? {
  claim if result is some(now) { is_renamed(sum, now, @from, @to) }

  total = @of(sum.total)
  parts = sum.parts.map(part => Part { ..part, concept: @of(part.concept) })
  if is_sum(total, parts) { Sum { total, parts } } else { none }
}

// Where the note that was kept under this id goes. It's none for some whose check has gone: one on
// a sum that had both concepts, and one from an earlier concept of the new name, which would
// otherwise settle a check that's waiting for a note.
pub fn Renaming.of_id(self, id: CheckId) -> CheckId? {
  if not @is_merge and is_about(id, @to) { return none }

  sum = if id.sum is some(declared) { some(try @of_sum(declared)) } else { none }
  CheckId { ..id, subject: Subject { ..id.subject, concept: @of(id.subject.concept) }, sum }
}

fn is_about(id: CheckId, concept: Str) -> Bool {
  id.subject.concept == concept
    or (id.sum is some(sum)
      and (sum.total == concept or sum.parts.any(part => part.concept == concept)))
}

fn Renaming.of_note(self, note: Note) -> Note {
  Note { ..note, evidence: note.evidence.map(seen => Seen { ..seen, concept: @of(seen.concept) }) }
}

// A merge may bring two notes to one of these checks. The one that counts then quotes the other,
// and if neither does, the one that was there already.
fn Renaming.of_notes(self, notes: Notes, checks: [Check]) -> Notes {
  // But for a merge, each note moves to a place of its own, as it was written. None is made up.
  claim @is_merge or every id, note in notes {
    if @of_id(id) is some(to) { result.get(to)?.remark == note.remark }
  }

  claim every to, _ in result {
    any id, _ in notes { @of_id(id) == to }
  }

  var moved: Notes = Map()
  for id, written in notes {
    to = @of_id(id) else continue
    note = @of_note(written)
    moved[to] = if moved.get(to) is some(other) {
      if (counts(note, to, checks), id == to) > (counts(other, to, checks), false) {
        note.quoting(other)
      } else {
        other.quoting(note)
      }
    } else {
      note
    }
  }

  moved
}

fn counts(note: Note, id: CheckId, checks: [Check]) -> Bool {
  checks.any(check => check.id() == id and note.is_current(check))
}
