// Steps that the page tests share.
import test_tabs { BrowserTab, css, open_tab }
import ./sheets { SheetRow, rows_in }

pub fn open_draft(draft: Str) -> BrowserTab {
  tab = open_tab("/")
  tab.click("New draft")
  tab.paste("Draft text", draft)
  tab.click("Start tagging")
  tab
}

pub fn select(tab: BrowserTab, number: Str) { tab.click(css(".mark", text: number)) }

pub fn rewrite(tab: BrowserTab, number: Str, text: Str) {
  select(tab, number)
  tab.type("If the draft is wrong, it should read", text)
  tab.click("Correct the draft")
}

// The counts of conflicts, unchecked sums, rounding differences and exact matches.
pub fn tally(tab: BrowserTab) -> Text {
  tab.click("Checks")
  tab.texts(css(".tally strong")).join(" ")
}

// Writes a note on each of the sample's three open checks, and signs it off.
pub fn sign_sample(tab: BrowserTab) {
  tab.click("Sign-off")
  for note in ["Includes <off-book> losses.", "A typo, to be mended.", "=Added by hand."] {
    tab.click(css("section:first-of-type button", text: "Add a reviewer’s note"))
    tab.type("Note on this check", note)
    tab.type("Reviewer’s name", "Ines")
    tab.click("Save the note")
  }

  tab.type("Sign-off note", "Fit to file.")
  tab.click("Sign off")
}

pub fn exported(tab: BrowserTab, item: Str) -> Text {
  tab.click("Export")
  tab.click(item)
  (tab.downloads().last() else panic("nothing was downloaded")).text()
}

pub fn sheet(tab: BrowserTab) -> List<SheetRow> {
  rows_in(exported(tab, "Facts and notes, for a spreadsheet"))
}

pub fn row_for(tab: BrowserTab, printed: Str) -> SheetRow {
  sheet(tab).first_where(row => row.printed == printed) else panic("that figure wasn't exported")
}

// Opens a workpaper's file in a browser that has only the sample.
pub fn open_file(file: Str) -> BrowserTab {
  tab = open_tab("/", browser: "reviewer")
  tab.add_file("work.json", "application/json", file.bytes)
  tab.type("Open", "work.json")
  tab
}

// Uses a new version of the draft, and returns the tags that the page said it would drop.
pub fn use_version(tab: BrowserTab, draft: Str) -> List<Text> {
  tab.click("Edit draft")
  tab.type("Draft text", "")
  tab.paste("Draft text", draft)
  tab.click("See what changes")
  dropped = tab.texts(css(".dropped li"))
  tab.click("Use this version")
  dropped
}

// Tags a figure as it's offered, with this concept. A figure of doubtful sign needs its `sign`.
pub fn tag_as(tab: BrowserTab, figure: Str, concept: Str, sign: Str? = none) {
  select(tab, figure)
  tab.type("Concept", concept)
  if sign is some(choice) { tab.click(choice) }
  tab.press_in("Concept", "enter")
}

// Fills in the form for a breakdown that's written as in "Group = North + South".
pub fn enter_breakdown(tab: BrowserTab, equation: Str) {
  (whole, parts) = equation.cut_text(" = ")
  tab.click("Breakdowns")
  tab.type("The whole", whole)
  tab.press("tab")
  for part in (parts else "").split_text(" + ") {
    tab.type("is made up of", part)
    tab.press("enter")
  }
}

pub fn declare_breakdown(tab: BrowserTab, equation: Str) {
  enter_breakdown(tab, equation)
  tab.click("Save the breakdown")
}
