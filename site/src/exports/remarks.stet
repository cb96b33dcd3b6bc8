// How notes and the sign-off are worded in an export. One that no longer counts always says so.
import ../rules/checks { Check }
import ../work/signing { standing_of }
import ../work/workpapers { Workpaper }

pub fn note_text(paper: Workpaper, check: Check) -> Text? {
  note = try paper.notes.get(check.id())
  if note.is_current(check) {
    note.remark.attributed()
  } else {
    "OUT OF DATE. On earlier figures, {note.remark.attributed()}"
  }
}

pub fn sign_off_text(paper: Workpaper) -> Text {
  match standing_of(paper) {
    :unsigned => "Not signed off"
    :signed(remark) => "Signed off by {remark.attributed()}"
    :lapsed(remark) => "LAPSED. The work, or how the page reads it, has changed since it was signed by {remark.attributed()}"
  }
}
