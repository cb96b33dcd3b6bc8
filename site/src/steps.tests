// Steps that the page tests share.
import json
import test_tabs { BrowserTab, css, open_tab }
import ./work/workpapers { Workpaper }

pub fn open_draft(draft: Str) -> BrowserTab {
  tab = open_tab("/")
  tab.store(:local, "workpaper", json.encode(Workpaper { draft }))
  tab
}

pub fn select(tab: BrowserTab, number: Str) { tab.click(css(".mark", text: number)) }
