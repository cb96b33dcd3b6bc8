// Steps that the page tests share.
import test_tabs { BrowserTab, css, open_tab }

pub const title = "Results for the year ended 31 December 2026"

pub fn open_draft(draft: Str) -> BrowserTab {
  tab = open_tab("/")
  tab.click("New draft")
  tab.paste("Draft text", draft)
  tab.click("Start tagging")
  tab
}

pub fn select(tab: BrowserTab, number: Str) { tab.click(css(".mark", text: number)) }

pub fn rewrite(tab: BrowserTab, number: Str, text: Str) {
  select(tab, number)
  tab.type("If the draft is wrong, it should read", text)
  tab.click("Correct the draft")
}

// The counts of conflicts, unchecked sums, rounding differences and exact matches.
pub fn tally(tab: BrowserTab) -> Text {
  tab.click("Checks")
  tab.texts(css(".tally strong")).join(" ")
}

// Writes a note on each of the sample's three open checks, and signs it off.
pub fn sign_sample(tab: BrowserTab) {
  tab.click("Sign-off")
  for note in ["Includes <off-book> losses.", "A typo, to be mended.", "=Added by hand."] {
    tab.click(css("section:first-of-type button", text: "Add a reviewer’s note"))
    tab.type("Note on this check", note)
    tab.type("Reviewer’s name", "Ines")
    tab.click("Save the note")
  }

  tab.type("Sign-off note", "Fit to file.")
  tab.click("Sign off")
}
