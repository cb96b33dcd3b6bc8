// How notes and the sign-off are worded in an export. One that no longer counts always says so.
import time
import ../rules/checks { Check }
import ../work/notes { Remark }
import ../work/signing { standing_of }
import ../work/workpapers { Workpaper }

pub fn note_text(paper: Workpaper, check: Check) -> Text? {
  note = try paper.notes.get(check.id())
  if note.is_current(check) {
    attributed(note.remark)
  } else {
    "OUT OF DATE. On earlier figures, {attributed(note.remark)}"
  }
}

pub fn sign_off_text(paper: Workpaper) -> Text {
  match standing_of(paper) {
    :unsigned => "Not signed off"
    :signed(remark) => "Signed off by {attributed(remark)}"
    :lapsed(remark) => "LAPSED. The work, or how the page reads it, has changed since it was signed by {attributed(remark)}"
  }
}

fn attributed(remark: Remark) -> Text {
  "{remark.reviewer} on {time.date(remark.at)} (UTC): {remark.text}"
}
