// The dialogs that take a new draft, or a new version of this one.
import extra/diff_view
import extra/prose_diff
import widgets/dialog
import ../desk
import ../reading/pastes { tidy }
import ../selection
import ../work/revisions { revise }
import ../work/sample
import ../work/workpapers { Workpaper }
import ./leaving { guard_typing }

type Open = pasting | editing

var open: Open? = none

pub fn paste_draft() { @open = :pasting }
pub fn edit_draft() { @open = :editing }

action dismiss(has_typed: Bool) {
  skip if running

  if has_typed
      and not await dialog.confirm(
        "Discard what you’ve typed?",
        accept: "Discard",
        decline: "Keep it",
      ) {
    return
  }

  @open = none
}

fn start(fresh: Workpaper) {
  desk.change(paper => paper = copy fresh)
  selection.start_over()
  @open = none
}

pub view DraftDialogs() {
  if @open == :pasting { <PasteDialog/> }
  if @open == :editing { <EditDialog/> }
}

view PasteDialog() {
  var text = ""

  task guard {
    run while not @text.is_blank()

    await guard_typing()
  }

  <dialog.AlertDialog
    class="draft-dialog"
    aria-label="Paste a new draft"
    on.close={dismiss(not @text.is_blank())}
  >
    <h2>"Paste a new draft"</h2>
    <p class="muted">
      "Prose and tables from Word, Excel, Markdown or plain text will do. It never leaves this browser."
    </p>
    <textarea aria-label="Draft text" autofocus value={edit @text}></textarea>
    if desk.paper != sample.workpaper {
      <p class="warning">
        "This replaces the open draft and its tags. To keep those, export the workpaper first."
      </p>
    }
    <div class="row">
      <button
        class="primary"
        disabled={@text.is_blank()}
        on.click={start(Workpaper { draft: tidy(@text) })}
      >
        "Start tagging"
      </button>
      <button class="ghost" on.click={dismiss(not @text.is_blank())}>"Cancel"</button>
      <button class="ghost end" on.click={start(sample.workpaper)}>"Use the sample instead"</button>
    </div>
  </dialog.AlertDialog>
}

view EditDialog() {
  var text: Text = desk.draft
  var is_comparing = false
  live is_changed = @text != desk.draft

  task guard {
    run while @is_changed

    await guard_typing()
  }

  fn apply() {
    draft = tidy(@text)
    desk.change(paper => paper = revise(paper, draft).paper)
    selection.start_over()
    @open = none
  }

  <dialog.AlertDialog
    class="draft-dialog"
    aria-label="Edit the draft"
    on.close={dismiss(@is_changed)}
  >
    <h2>"Edit the draft"</h2>
    if @is_comparing {
      <Changes draft={tidy(@text)}/>
    } else {
      <p class="muted">
        "Change it here, or paste the next version over it. Tags follow their figures."
      </p>
      <textarea aria-label="Draft text" value={edit @text}></textarea>
    }
    <div class="row">
      if @is_comparing {
        <button class="primary" autofocus on.click={apply()}>"Use this version"</button>
        <button class="ghost" on.click={@is_comparing = false}>"Back"</button>
      } else {
        <button
          class="primary"
          disabled={not @is_changed or @text.is_blank()}
          on.click={@is_comparing = true}
        >
          "See what changes"
        </button>
        <button class="ghost" on.click={dismiss(@is_changed)}>"Cancel"</button>
      }
    </div>
  </dialog.AlertDialog>
}

view Changes(draft: Text) {
  live dropped = revise(desk.paper, draft).losses()

  <div class="changes">
    if @dropped.is_empty() {
      <p class="success">"Every tag will be kept."</p>
    } else {
      <p class="warning">
        "{@dropped.size.with_noun("tag", "tags")} will be dropped, where the wording, the period, the segment, the sign or the units have changed:"
      </p>
      <ul class="dropped">
        for i, tag in @dropped key i { <li>{tag}</li> }
      </ul>
    }
    <diff_view.Prose before={prose_diff.from_text(desk.draft)} after={prose_diff.from_text(draft)}/>
  </div>
}
