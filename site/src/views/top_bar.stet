import icons { Icon }
import ../desk
import ./draft_dialogs { edit_draft, paste_draft }
import ./files { ExportMenu, OpenButton }

pub view TopBar() {
  <header class="top-bar">
    <h1><span aria-hidden="true">"≈"</span> "Tie-Out"</h1>
    <p>"Do the prose and the tables tell the same story?"</p>
    <div class="row tools">
      <button
        class="ghost icon"
        aria-label="Undo"
        data-tip="Undo"
        disabled={not desk.can_undo}
        on.click={desk.step_back()}
      >
        <Icon name={icons.undo_2}/>
      </button>
      <button
        class="ghost icon"
        aria-label="Redo"
        data-tip="Redo"
        disabled={not desk.can_redo}
        on.click={desk.step_forward()}
      >
        <Icon name={icons.redo_2}/>
      </button>
      <button class="ghost" aria-label="Edit draft" on.click={edit_draft()}>
        <Icon name={icons.pencil}/>
        <span class="wide-only">"Edit draft"</span>
      </button>
      <button class="ghost" aria-label="New draft" on.click={paste_draft()}>
        <Icon name={icons.file_plus}/>
        <span class="wide-only">"New draft"</span>
      </button>
      <OpenButton/>
      <ExportMenu/>
    </div>
  </header>
}
