import test_tabs { BrowserTab, css, open_tab, wait }
import ../testing/drafts { title }
import ../testing/steps {
  add_note, checks_listed, declare_breakdown, declare_sum, exported, open_draft, open_file,
  pick_concept, row_for, select, sheet, sign_work, stamp, tag_as, tag_column, use_version,
}

with test_tabs

const draft = """
  {title}
  | €m | 2026 | 2025 |
  |-|-|-|
  | Interest | 50 | 40 |
  | Fees | 21 | 18 |
  | Total income | 71 | 60 |
  Commissions were €21 million (2025: €19 million).
  """

fn open_results() -> BrowserTab {
  tab = open_draft(draft)
  for figure in ["50", "40"] { tag_column(tab, figure, 2) }

  for figure in ["€21 million", "€19 million"] { tag_as(tab, figure, "Commissions") }

  declare_sum(tab, "Total income", ["Interest", "Fees"])
  tab
}

fn enter_name(tab: BrowserTab, figure: Str, name: Str) {
  select(tab, figure)
  tab.type("New name", name)
}

fn rename_as(tab: BrowserTab, figure: Str, name: Str) {
  enter_name(tab, figure, name)
  tab.press_in("New name", "enter")
}

fn outlook(tab: BrowserTab) -> Text { tab.texts(css(`[aria-label="Rename"] > p`))[0] }

fn sums(tab: BrowserTab) -> List<Text> {
  tab.click("Sums")
  tab.texts(css(".equation"))
}

fn concepts(tab: BrowserTab) -> Text { sheet(tab).map(row => row.concept).join(", ") }

fn note_the_conflict(tab: BrowserTab) {
  tab.click("Sign-off")
  add_note(tab, "A levy is left out.")
}

fn open_signed() -> BrowserTab {
  tab = open_results()
  note_the_conflict(tab)
  sign_work(tab, reviewer: "Omar")
  tab
}

test "a rename reaches the tags, the sum and the exports, and leaves the draft" {
  set_time_limit(120s)
  tab = open_results()
  expect checks_listed(tab) == ["≠ Total income, as a sum 2025", "= Total income, as a sum 2026"]
  enter_name(tab, "50", "Net interest income")
  expect outlook(tab) == "The new name replaces Interest in every tag and sum."
  tab.click("Rename everywhere")
  expect tab.is_visible("Interest is now Net interest income. 2 tags and 1 sum changed.")
  expect tab.value("Concept") == "Net interest income"

  expect sums(tab) == ["Total income = Net interest income + Fees"]
  expect checks_listed(tab) == ["≠ Total income, as a sum 2025", "= Total income, as a sum 2026"]
  expect concepts(tab).starts_with("Net interest income, Net interest income, Fees,")
  expect not concepts(tab).contains("Interest")
  expect exported(tab, "Review memo, to print")
    .contains("Total income = Net interest income + Fees")
  expect tab.texts(css(".report tbody tr > :first-child"))[0] == "Interest"

  expect use_version(tab, draft.replace("50", "51")) == []
  expect checks_listed(tab) == ["≠ Total income, as a sum 2025", "≈ Total income, as a sum 2026"]

  select(tab, "40")
  tab.click("Remove the tag")
  expect tab.value("Concept") == "Interest" and not tab.is_visible("New name")
}

test "a rename lapses the sign-off, and its note needn't be written again" {
  set_time_limit(120s)
  var tab = open_signed()
  note = row_for(tab, "60").notes
  expect note.starts_with("[Total income, as a sum] Ines on ")
  wait(48h)
  rename_as(tab, "71", "Revenue")
  match each("at once", "reloaded", "opened") {
    "reloaded" => tab.reload()
    "opened" => tab = open_file(exported(tab, "Workpaper, to open here again"))
    else => {}
  }

  expect stamp(tab) == :lapsed
  expect row_for(tab, "60").notes == note.replace("Total income", "Revenue")
  expect row_for(tab, "71").notes == ""
  sign_work(tab, reviewer: "Omar")
  expect stamp(tab) == :signed
}

test "one Undo takes a rename back, and the sign-off stands again" {
  set_time_limit(120s)
  tab = open_signed()
  before = exported(tab, "Workpaper, to open here again")
  rename_as(tab, "71", each("Revenue", "Commissions"))
  expect stamp(tab) == :lapsed
  tab.click("Undo")
  expect stamp(tab) == :signed and exported(tab, "Workpaper, to open here again") == before
}

test "the page says that two concepts will become one, before they do" {
  set_time_limit(120s)
  tab = open_results()
  enter_name(tab, "€19 million", "fee")
  expect tab.texts(css("[role=option]")) == ["Fees"]
  tab.type("New name", "fees")
  expect tab.count(css("[role=option]")) == 0
  expect outlook(tab) == "Commissions will become one concept with Fees."
  tab.click("Make them one concept")
  expect tab.is_visible("Commissions is now Fees. 2 tags and no sum changed.")
  expect concepts(tab) == "Interest, Interest, Fees, Fees, Total income, Total income, Fees, Fees"
  expect checks_listed(tab) == [
    "≠ Fees 2025",
    "? Total income, as a sum 2025",
    "= Fees 2026",
    "= Total income, as a sum 2026",
  ]
}

test "the same name, a blank and another part's change nothing, and capitals respell it" {
  set_time_limit(120s)
  tab = open_signed()
  for (name, said) in [
    ("Fees", "The new name replaces Fees in every tag and sum."),
    ("   ", "A concept’s name can’t be blank."),
    (
      "interest",
      "A concept can’t be in a sum twice, so first change or delete Total income = Interest + Fees.",
    ),
  ] {
    rename_as(tab, "21", name)
    expect outlook(tab) == said and tab.is_disabled("Rename everywhere")
    expect stamp(tab) == :signed
  }

  rename_as(tab, "21", "FEES")
  expect tab.is_visible("Fees is now FEES. 2 tags and 1 sum changed.")
  expect sums(tab) == ["Total income = Interest + FEES"] and row_for(tab, "18").concept == "FEES"
  expect stamp(tab) == :lapsed and tab.is_visible("Ready to sign")
}

test "saving another concept in the tag's form still changes just that tag" {
  set_time_limit(120s)
  tab = open_results()
  tag_as(tab, "21", "Other fees")
  expect row_for(tab, "21").concept == "Other fees" and row_for(tab, "18").concept == "Fees"
  expect sums(tab) == ["Total income = Interest + Fees"]
}

test "a rename reaches every segment, and leaves a segment that has the concept's name" {
  set_time_limit(120s)
  grid = "| €m | Retail | Commercial | Total |\n|-|-|-|-|\n| Fees | 11 | 13 | 29 |"
  tab = open_draft("{title}\n{grid}\nWe lent €5m.")
  declare_breakdown(tab, "Group = Retail + Commercial")
  select(tab, "11")
  for _ in 0..3 { tab.press("enter") }

  tag_as(tab, "€5m", "Retail")
  note_the_conflict(tab)

  rename_as(tab, "13", "Net fees")
  expect tab.is_visible("Fees is now Net fees. 3 tags and no sum changed.")
  rename_as(tab, "€5m", "Lending")
  expect tab.is_visible("Retail is now Lending. 1 tag and no sum changed.")
  expect ["11", "€5m"].map(it => row_for(tab, it).name()) == ["Net fees/Retail", "Lending/Group"]
  expect checks_listed(tab) == ["≠ Net fees, as the breakdown Group = Retail + Commercial 2026"]
  expect tab.texts(css(".check .verdict")) == ["Conflict with a note"]
}

test "a half-written note follows a rename, and its Undo" {
  set_time_limit(120s)
  tab = open_results()
  select(tab, "60")
  tab.click("Add a reviewer’s note")
  tab.type("Note on this check", "Half done")
  rename_as(tab, "60", each("Revenue", "Commissions"))
  tab.click("Sign-off")
  expect tab.value("Note on this check") == "Half done"
  tab.click("Undo")
  expect tab.value("Note on this check") == "Half done"
}

test "a sum that's being changed follows a rename, and its Undo and Redo" {
  set_time_limit(120s)
  (figure, name, renamed) = each(
    ("71", "Revenue", "Revenue = Interest + Fees + Commissions"),
    ("21", "FEES", "Total income = Interest + FEES + Commissions"),
  )
  tab = open_results()
  tab.click("Edit the sum for Total income")
  pick_concept(tab, "is the sum of", "Commissions")
  rename_as(tab, figure, name)
  tab.click("Sums")
  expect tab.texts(css(".preview")) == [renamed]
  tab.click("Undo")
  expect tab.texts(css(".preview")) == ["Total income = Interest + Fees + Commissions"]
  tab.click("Redo")
  tab.click("Save the sum")
  expect sums(tab) == [renamed]
}

test "a merge of two parts of a half-entered sum leaves one, or asks for its sign" {
  set_time_limit(120s)
  (field, preview) = each(
    ("is the sum of", "Total income = Interest + Fees"),
    ("less", "A concept can’t be both added and subtracted."),
  )
  tab = open_results()
  tab.click("Edit the sum for Total income")
  pick_concept(tab, field, "Commissions")
  rename_as(tab, "€21 million", "Fees")
  tab.click("Sums")
  expect tab.texts(css(".preview")) == [preview]
}

test "a rename in one tab keeps what another has done, and reaches it" {
  set_time_limit(120s)
  tab = open_results()
  other = open_tab("/")
  enter_name(tab, "21", "Charges")
  tag_as(other, "€21 million", "Fees")
  tab.click("Rename everywhere")
  expect tab.is_visible("Fees is now Charges. 3 tags and 1 sum changed.")
  expect sums(other) == ["Total income = Interest + Charges"]
}
