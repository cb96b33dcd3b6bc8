import extra/panes { Pane, Panes }
import widgets/dialog
import widgets/shortcuts { Command }
import widgets/toasts
import widgets/tooltips
import ./desk
import ./selection
import ./views/draft_dialogs { DraftDialogs }
import ./views/main_panel { MainPanel }
import ./views/side_panel { SidePanel }
import ./views/top_bar { TopBar }

type Shortcut = undo | redo | next_untagged

const commands = [
  Command { id: Shortcut.undo, label: "Undo", keys: "mod+z" },
  Command { id: Shortcut.redo, label: "Redo", keys: "mod+shift+z" },
  Command { id: Shortcut.next_untagged, label: "Next untagged figure", keys: "n" },
]

const side_by_side = [
  Pane { label: "Draft", least: 340 },
  Pane { label: "Review", size: 520, least: 380 },
]

const stacked = [Pane { label: "Draft", least: 90 }, Pane { label: "Review", least: 90 }]
const narrow_screen = "(max-width: 860px)"

var is_narrow = Window.matches_media(narrow_screen)

task follow_width {
  loop {
    await Window.wait_for(["resize"])
    @is_narrow = Window.matches_media(narrow_screen)
  }
}

fn run(shortcut: Shortcut) {
  match shortcut {
    :undo => desk.step_back()
    :redo => desk.step_forward()
    :next_untagged => selection.open_next_untagged()
  }
}

view Page() {
  var listener = shortcuts.Listener()

  <div class="app" on.keydown={if @listener.press(event, commands) is some(id) { run(id) }}>
    <TopBar/>
    <main>
      <Panes
        key={@is_narrow}
        panes={if @is_narrow { stacked } else { side_by_side }}
        is_stacked={@is_narrow}
      >
        view pane(index) {
          if index == 0 { <MainPanel/> } else { <SidePanel/> }
        }
      </Panes>
    </main>
    <DraftDialogs/>
    <dialog.ConfirmDialog/>
    <toasts.ToastList/>
    <tooltips.Tooltips/>
  </div>
}
