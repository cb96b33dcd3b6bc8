// Steps that the page tests share.
import test_tabs { BrowserTab, css, open_tab }
import ./sheets { SheetRow, rows_in }

pub fn open_draft(draft: Str) -> BrowserTab {
  tab = open_tab("/")
  tab.click("New draft")
  tab.paste("Draft text", draft)
  tab.click("Start tagging")
  tab
}

pub fn select(tab: BrowserTab, number: Str) { tab.click(css(".mark", text: number)) }

pub fn rewrite(tab: BrowserTab, number: Str, text: Str) {
  select(tab, number)
  tab.type("If the draft is wrong, it should read", text)
  tab.click("Correct the draft")
}

// The counts of conflicts, unchecked sums, rounding differences and exact matches.
pub fn tally(tab: BrowserTab) -> Text {
  tab.click("Checks")
  tab.texts(css(".tally strong")).join(" ")
}

// Each check's sign and title, in order. One in euros for a calendar year ends in just that year.
pub fn checks_listed(tab: BrowserTab) -> List<Text> {
  tab.click("Checks")
  (signs, titles) = (tab.texts(css(".check .sign")), tab.texts(css(".check .title")))
  List
    .filled_by(signs.size, i => "{signs[i]} {titles[i]}")
    .map(it => it.replace(" Year to 31 Dec", "").replace(" · EUR", ""))
}

// Writes Ines's note on the first check in the open panel that has none.
pub fn add_note(tab: BrowserTab, text: Str) {
  tab.click(css("section:first-of-type button", text: "Add a reviewer’s note"))
  tab.type("Note on this check", text)
  tab.type("Reviewer’s name", "Ines")
  tab.click("Save the note")
}

// With no `reviewer`, the name is the one that the page has kept from a note.
pub fn sign_work(tab: BrowserTab, reviewer: Str? = none, note: Str = "Fit to file.") {
  tab.click("Sign-off")
  tab.type("Sign-off note", note)
  if reviewer is some(name) { tab.type("Reviewer’s name", name) }
  tab.click("Sign off")
}

// Writes a note on each of the sample's three open checks, and signs it off.
pub fn sign_sample(tab: BrowserTab) {
  tab.click("Sign-off")
  for note in ["Includes <off-book> losses.", "A typo, to be mended.", "=Added by hand."] {
    add_note(tab, note)
  }

  sign_work(tab)
}

pub type Stamp = blank | signed | lapsed

pub fn stamp(tab: BrowserTab) -> Stamp {
  tab.click("Sign-off")
  match tab.texts(css(".stamp h2")) {
    [] => :blank
    ["Signed off"] => :signed
    ["This sign-off has lapsed"] => :lapsed
    else => panic("the stamp says something else")
  }
}

pub const one_is_open = "1 check needs a correction or a reviewer’s note before sign-off."

pub fn exported(tab: BrowserTab, item: Str) -> Text {
  tab.click("Export")
  tab.click(item)
  (tab.downloads().last() else panic("nothing was downloaded")).text()
}

pub fn sheet(tab: BrowserTab) -> List<SheetRow> {
  rows_in(exported(tab, "Facts and notes, for a spreadsheet"))
}

pub fn row_for(tab: BrowserTab, printed: Str) -> SheetRow {
  sheet(tab).first_where(row => row.printed == printed) else panic("that figure wasn't exported")
}

// Opens a workpaper's file in a browser that has only the sample.
pub fn open_file(file: Str) -> BrowserTab {
  tab = open_tab("/", browser: "reviewer")
  tab.add_file("work.json", "application/json", file.bytes)
  tab.type("Open", "work.json")
  tab
}

// Uses a new version of the draft, and returns the tags that the page said it would drop.
pub fn use_version(tab: BrowserTab, draft: Str) -> List<Text> {
  tab.click("Edit draft")
  tab.type("Draft text", "")
  tab.paste("Draft text", draft)
  tab.click("See what changes")
  dropped = tab.texts(css(".dropped li"))
  tab.click("Use this version")
  dropped
}

// Tags a figure as it's offered, with this concept. A figure of doubtful sign needs its `sign`.
pub fn tag_as(tab: BrowserTab, figure: Str, concept: Str, sign: Str? = none) {
  select(tab, figure)
  tab.type("Concept", concept)
  if sign is some(choice) { tab.click(choice) }
  tab.press_in("Concept", "enter")
}

// Tags a figure as it's offered, along with this many more in its column.
pub fn tag_column(tab: BrowserTab, figure: Str, more: Int) {
  select(tab, figure)
  tab.click("Tag {more} more in this column too")
}

// Picks the first concept that a field of the sum's form lists for this text.
pub fn pick_concept(tab: BrowserTab, field: Str, typed: Str) {
  tab.type(field, typed)
  for key in ["down", "enter"] { tab.press(key) }
}

pub fn declare_sum(tab: BrowserTab, total: Str, parts: [Text]) {
  tab.click("Sums")
  tab.type("The total", total)
  for part in parts { pick_concept(tab, "is the sum of", part) }

  tab.click("Save the sum")
}

// Fills in the form for a breakdown that's written as in "Group = North + South".
pub fn enter_breakdown(tab: BrowserTab, equation: Str) {
  (whole, parts) = equation.cut_text(" = ")
  tab.click("Breakdowns")
  tab.type("The whole", whole)
  tab.press("tab")
  for part in (parts else "").split_text(" + ") {
    tab.type("is made up of", part)
    tab.press("enter")
  }
}

pub fn declare_breakdown(tab: BrowserTab, equation: Str) {
  enter_breakdown(tab, equation)
  tab.click("Save the breakdown")
}

// Says what the form offers each of these figures, and tags it so.
pub fn accept_offers(tab: BrowserTab, figures: [Text]) -> List<Text> {
  var offers = List<Text>()
  for figure in figures {
    select(tab, figure)
    offers.push(["Concept", "Currency", "Scale", "Date"].map(field => tab.value(field)).join(" "))
    tab.press_in("Concept", "enter")
  }

  offers
}
