// What a reviewer has said about one check.
import ../rules/amounts { Scale }
import ../rules/checks { Check, CheckId }

pub data Remark { reviewer: Text, text: Text, at: Moment }

// A note keeps the figures that its reviewer saw, and only counts while they stay the same.
pub data Note { remark: Remark, evidence: List<Seen> }
pub data Seen { concept: Text, printed: Text, scale: Scale, is_reversed: Bool }
pub type Notes = Map<CheckId, Note>

pub fn Note.new(check: Check, remark: Remark) -> Note {
  Note { remark, evidence: evidence_for(check) }
}

pub fn Note.is_current(self, check: Check) -> Bool { @evidence == evidence_for(check) }

fn evidence_for(check: Check) -> List<Seen> {
  check.comparisons().flat_map(it => it.facts).map(fact => Seen {
    concept: fact.subject.concept,
    printed: fact.printed,
    scale: fact.scale,
    is_reversed: fact.is_reversed,
  })
}

// A check that didn't pass is open until a reviewer has written a note on it as it now stands.
pub fn is_open(check: Check, notes: Notes) -> Bool {
  if check.verdict() is :exact | :rounding { return false }
  note = notes.get(check.id()) else return true
  not note.is_current(check)
}
