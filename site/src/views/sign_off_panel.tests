import test_tabs { css, open_tab }
import ../testing/steps { one_is_open, open_draft, rewrite, select, sign_sample, stamp, tally }

with test_tabs

test "a reviewer notes each open check and signs, and the conflicts stay conflicts" {
  tab = open_tab("/")
  tab.click("Sign-off")
  expect tab.is_visible("3 checks need a correction or a reviewer’s note before sign-off.")
  expect not tab.is_visible("Sign off")

  sign_sample(tab)
  tab.reload()
  tab.click("Sign-off")
  expect tab.texts(css(".stamp :is(h2, blockquote p)")) == ["Signed off", "Fit to file."]
  expect tally(tab) == "2 1 8 6" and tab.count(css(".verdict small")) == 3
}

test "changing a figure makes its note and the sign-off lapse, until it's undone" {
  tab = open_tab("/")
  sign_sample(tab)
  rewrite(tab, "103,433", "103,999")
  expect stamp(tab) == :lapsed and tab.count(css(".verdict small")) == 0
  expect tab.is_visible(one_is_open)
  expect tab.is_visible("The figures have changed since this note, so it no longer counts.")

  tab.click("Undo")
  expect stamp(tab) == :signed
  tab.click("Withdraw the sign-off")
  expect tab.is_visible("Ready to sign") and tab.is_disabled("Sign off")
}

test "a note needs words and a name, and can be edited and deleted" {
  tab = open_tab("/")
  select(tab, "103,433")
  tab.click("Add a reviewer’s note")
  tab.type("Note on this check", "A typo.")
  expect tab.is_disabled("Save the note")
  tab.type("Reviewer’s name", "Ines")
  tab.click("Save the note")

  tab.click("Edit the note")
  tab.type("Note on this check", "Second thoughts")
  tab.click("Cancel")
  expect tab.texts(css("blockquote p")) == ["A typo."]
  tab.click("Delete the note")
  expect tab.count(css("blockquote")) == 0
}

test "a draft with no tags can't be signed" {
  tab = open_draft("Fees were €5m.")
  tab.click("Sign-off")
  expect tab.is_visible("There’s nothing to sign off until some figures are tagged.")
}

test "a half-written note is still there after a look at another figure" {
  tab = open_tab("/")
  select(tab, "103,433")
  tab.click("Add a reviewer’s note")
  tab.type("Note on this check", "Compare with")
  select(tab, "112,047")
  tab.click("Sign-off")
  expect tab.value("Note on this check") == "Compare with"
}

test "a correction in another tab makes the sign-off lapse in this one" {
  reviewer = open_tab("/")
  analyst = open_tab("/")
  select(analyst, "103,433")
  analyst.type("If the draft is wrong, it should read", "103,999")
  sign_sample(reviewer)
  analyst.click("Correct the draft")
  expect stamp(reviewer) == :lapsed
}

test "a reload doesn't throw away a half-written note without asking" {
  tab = open_tab("/")
  tab.click(css("section:first-of-type button", text: "Add a reviewer’s note"))
  tab.type("Note on this check", "This includes")
  tab.reload()
  expect tab.browser_messages() == ["Leave site?"]
}
