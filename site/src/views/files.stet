// The controls that export the work, and open a workpaper that was exported.
import browser
import icons { Icon }
import json
import uploads
import widgets/dialog
import widgets/menus { Menu, MenuItem }
import widgets/toasts
import ../desk
import ../exports/memo { review_memo }
import ../exports/spreadsheet { facts_csv }
import ../selection
import ../work/sample
import ../work/workpapers { Workpaper }

pub view ExportMenu() {
  <Menu aria-label="Export">
    view label() {
      <Icon name={icons.download}/> <span class="wide-only">"Export"</span>
    }
    <MenuItem on.click={download("facts.csv", facts_csv(desk.paper))}>
      "Facts and notes, for a spreadsheet"
    </MenuItem>
    <MenuItem on.click={download("memo.html", review_memo(desk.paper))}>
      "Review memo, to print"
    </MenuItem>
    <MenuItem on.click={download("workpaper.json", json.encode(desk.paper))}>
      "Workpaper, to open here again"
    </MenuItem>
  </Menu>
}

fn download(name: Str, text: Str) { Files.download(File([text], "tie-out-{name}")) }

pub view OpenButton() {
  <uploads.FileButton
    class="ghost"
    aria-label="Open"
    accept=".json"
    multiple={false}
    on.files={for file in value { open_file(file) }}
  >
    <Icon name={icons.folder_open}/>
    <span class="wide-only">"Open"</span>
  </uploads.FileButton>
}

action open_file(file: File) {
  queue if running

  text = await Files.read_text(file) else ""
  opened = json.try_decode<Workpaper>(text) else {
    toasts.show("That isn’t a workpaper from this page.", kind: :error)
    return
  }

  detail = "To keep the open draft and its tags, export the workpaper first."
  if desk.paper != sample.workpaper
      and not await dialog.confirm(
        "Replace the open workpaper?",
        detail: detail,
        accept: "Replace",
      ) {
    return
  }

  desk.change(paper => paper = copy opened)
  selection.start_over()
}
