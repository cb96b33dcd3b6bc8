// A reviewer's sign-off on the whole workpaper.
import codec
import json
import sha256
import ../rules/checks { Check }
import ./notes { Remark, is_open }
import ./workpapers { SignOff, Workpaper }

pub type Standing = unsigned | signed(Remark) | lapsed(Remark)

// Returns false if there's nothing to sign, or if one of the workpaper's `checks` is still open.
pub fn sign(edit paper: Workpaper, checks: [Check], remark: Remark) -> Bool {
  spec is_settled = every check in checks {
    check.verdict() is :exact | :rounding
      or ((old paper).notes.get(check.id()) is some(note) and note.is_current(check))
  }

  claim result == (is_settled and old paper.tags.size > 0)
  claim if result { paper.sign_off?.remark == remark } else { identical(paper, old paper) }

  if paper.tags.is_empty() or checks.any(check => is_open(check, paper.notes)) { return false }
  paper.sign_off = SignOff { remark, fingerprint: fingerprint(paper) }
  true
}

// A sign-off lapses when anything that it covered changes: the draft, a tag, a sum or a note.
pub fn standing_of(paper: Workpaper) -> Standing {
  sign_off = paper.sign_off else return :unsigned
  if sign_off.fingerprint == fingerprint(paper) {
    :signed(sign_off.remark)
  } else {
    :lapsed(sign_off.remark)
  }
}

fn fingerprint(paper: Workpaper) -> Text {
  codec.hex(sha256.sha256(json.encode(Workpaper { ..paper, sign_off: none })))
}
