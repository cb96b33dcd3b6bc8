# Each mistake has a file in site/src and a name, then the text that's there and what replaces it.
# The first six stand for those that got past the tests when the page was built. Those weren't
# kept, so these are worked out from the tests that were added for them.

rules/checks.stet: the exports list the wrong sums as idle
- sum => not has_total(
+ sum => has_total(

views/check_card.stet: every bar has the first figure's label
- comparison.facts.get(i)
+ comparison.facts.get(min(i, 0))

views/check_card.stet: a sum's chart shades the wrong band
- shared={parts.overlap(total)}
+ shared={parts}

views/draft_dialogs.stet: a new draft isn't tidied
- Workpaper { draft: tidy(@text) }
+ Workpaper { draft: @text }

views/check_card.stet: a card counts a note that's out of date
- is some(note) and note.is_current(check)
+ is not none

work/workpapers.stet: a sum can be declared twice
- it != replacing and it != sum)
+ it != replacing)

# Checks, notes and the sign-off.

rules/checks.stet: sums after the tenth aren't checked
- additions(declared, comparisons)
+ additions(declared[..min(10, declared.size)], comparisons)

rules/checks.stet: a figure shows its best verdict
- Int(verdict) < Int(worst)
+ Int(verdict) > Int(worst)

work/workpapers.stet: a fact takes another number's tag
- facts.push(tag.fact(spot))
+ facts.push((@tags.get(at + 2) else tag).fact(spot))

work/signing.stet: a sign-off ignores the sums
- not all_checks(facts, paper.formulas())
+ not all_checks(facts, [])

work/signing.stet: a sign-off outlasts a new precision
- half_step: fact.figure.half_step,
+ half_step: fact.figure.steps,

work/signing.stet: a sign-off outlasts a change to a note's words
- json.encode(covered)
+ json.encode(Covered { ..covered, notes: Map() })

work/signing.stet: a sign-off outlasts a change to a tag
- json.encode(covered)
+ json.encode(Covered { ..covered, tags: Map() })

work/notes.stet: a note outlasts a new appearance
- facts.size != @evidence.size
+ facts.size < @evidence.size

desk.stet: the page checks only three sums
- all_checks(@facts, @formulas)
+ all_checks(@facts, @formulas[..min(3, @formulas.size)])

# Reading.

reading/numbers.stet: parentheses aren't negative
- (start - 1, end + 1, true)
+ (start - 1, end + 1, @is_negative)

reading/numbers.stet: a long scale word is skipped
- if end - start == 1 and (
+ if end - start is 1 | 8 and (

reading/numbers.stet: a unit swallows the byte after it
- (@end + size, "%")
+ (min(@end + size + 1, @text.size), "%")

reading/units.stet: "tn" means billions
- "trn" => :trillions
+ "trn" => if word == "tn" { :billions } else { :trillions }

reading/numerals.stet: a group of four digits is accepted
- group.size is 2 | 3
+ group.size is 2 | 3 | 4

reading/numerals.stet: an apostrophe doesn't group digits
- , "'", "’"]
+ ]

reading/pastes.stet: a soft hyphen stays in a scale word
- ["\u{ad}", "\u{200b}", "**"]
+ ["\u{200b}", "**"]

reading/pastes.stet: a broken sentence isn't joined
- if is_mid_sentence or breaks
+ if (is_mid_sentence and left.size > 999) or breaks

reading/rows.stet: two spaces after a sentence make a table
- text.ends_with(".") or text.ends_with("…")
+ text.ends_with("…")

reading/labels.stet: every amount of four digits is taken for a year
- 1990 <= year <= 2069
+ 1000 <= year <= 9999

reading/hints.stet: a first half ends in September
- "H1" => (6, 30)
+ "H1" => (9, 30)

# Tags, revisions and corrections.

work/suggestions.stet: opening a tag forgets that it's reversed
- is_reversed: tag.is_reversed,
+ is_reversed: false,

views/tag_panel.stet: an open form doesn't notice that its sign is now in doubt
- spot.has_doubtful_sign(), saved
+ saved

work/revisions.stet: a tag is kept if just its date is the new one
- span: tag.basis.span,
+ span: now?.span else tag.basis.span,

work/columns.stet: a column's currency overrides a row's
- currency_of_row(cell.legend) else
+ currency_of_row(cell.legend.in_row("", cell.legend.places.row)) else

work/columns.stet: a percentage can tag its whole column
- tag.basis.currency) == "%"
+ tag.basis.currency) == "%%"

work/revisions.stet: two tags can land on one number
- and not tags.has(to)
+ and to >= 0

work/revisions.stet: a new version loses the notes
- Workpaper { ..copy paper, draft, tags }
+ Workpaper { ..copy paper, draft, tags, notes: Map() }

work/revisions.stet: twins swap their tags
- successors[i].at
+ successors[numbers.size - 1 - i].at

work/corrections.stet: a correction may change its neighbor's sign
- and a.numeral.is_negative == b.numeral.is_negative
+ and (a.numeral.is_negative or not b.numeral.is_negative)

views/draft_dialogs.stet: a new version isn't tidied
- draft = tidy(@text)
+ draft = copy @text

views/sum_form.stet: editing a sum forgets what it subtracts
- @subtracted = concepts_in(sum, is_subtracted: true)
+ @subtracted = []

# Segments and breakdowns.

rules/sums.stet: a segment's sum borrows the group's parts
- found: comparisons.get(part.subject) }
+ found: comparisons.get(Subject { ..part.subject, segment: none }) }

rules/sums.stet: the segments' ratios are added up
- total.basis.currency != "%"
+ total.basis.currency != "%%"

work/signing.stet: a sign-off outlasts a new breakdown of segments
- json.encode(covered)
+ json.encode(Covered { ..covered, breakdowns: none })

work/segments.stet: the title gives a segment
- not spot.is_under_title and
+ spot.number.at > 0 and

work/revisions.stet: a tag is dropped though the new segment is its own
- now == was or now == tag.segment
+ now == was or (now == tag.segment and now is none)

# Periods and headings.

reading/legends.stet: an amount above a table gives it a period
- {@line_dating[last_sentence..]}
+ {@line[last_sentence..]}

work/periods.stet: an amount gives the report its period
- first_month_end(masked_draft(draft, spots))
+ first_month_end(if spots.is_empty() { masked_draft(draft, spots) } else { "{draft}" })

reading/headings.stet: a merged heading may be in the last row
- i < found.head.size - 1
+ i < found.head.size

reading/headings.stet: aligned spaces have merged headings
- found.is_delimited and
+ column > 0 and

reading/legends.stet: a new version overlooks a merged heading
- text_of(over.map(it => it.cell))
+ text_of(readings[0])

work/periods.stet: an amount is corrected as if it were a bare 9M
- masked_draft(draft, spots.values())[at..]
+ draft[at..]

# Renaming.

work/renaming.stet: a rename lets an earlier concept's note settle a check
- not @is_merge and is_about(id, @to)
+ not @is_merge and is_about(id, @to) and id.sum is not none

work/renaming.stet: a rename leaves the old name in a note's figures
- concept: @of(seen.concept)
+ concept: seen.concept

work/renaming.stet: a rename keeps the note that doesn't count
- check.id() == id and note.is_current(check)
+ check.id() == id and not note.is_current(check)

work/renaming.stet: a rename to a concept's name keeps the spelling that was typed
- other else spelled
+ if other is none { spelled } else { key }

views/rename_form.stet: a rename forgets a half-written note
- note_box.follow(renaming)
+ if renaming.is_merge { note_box.follow(renaming) }

# A table's rows and units, spaced thousands and full years.

work/cell_units.stet: a figure with units of its own ignores the row above it
- (has_own and place == :headings)
+ (has_own and place is :row | :headings)

reading/spots.stet: the first row with units hides the nearest
- rows_above.pass(row)
+ if rows_above == (Named {}) { rows_above.pass(row) }

reading/legends.stet: a line with an amount gives a table its units
- if words == line.text {
+ if words.size > 0 {

reading/masks.stet: an amount's "per share" gives its row a scale
- "per share", "p"]
+ "p"]

reading/rows.stet: a sentence stands in a column of its own
- at != line.at
+ at >= 0

reading/spaced_thousands.stet: a label joins the spaced thousands after it
- and not opens_with_label(whole, first_end)
+ and (first_end > 0 or not opens_with_label(whole, first_end))

work/periods.stet: nine months leave six of a full year
- :nine_months => 3
+ :nine_months => 6

# Writing.

rules/amounts.stet: the fifteenth decimal is lost
- var end = digits.size
+ var end = digits.size - 1

rules/amounts.stet: commas are counted from the left
- (digits.size - i) % 3
+ i % 3

exports/findings.stet: the exports ignore the sums
- all_checks(facts, paper.formulas())
+ all_checks(facts, [])

exports/spreadsheet.stet: the spreadsheet calls a lone figure exact
- else :unchecked
+ else :exact

exports/memo.stet: the memo leaves out a reversed sign
- if fact.is_reversed {
+ if fact.is_reversed and fact.is_in_table {

exports/memo.stet: the memo lists the checked figures as unchecked
- fact => not verdicts.has
+ fact => verdicts.has

views/facts_table.stet: the table calls a lone figure exact
- else :unchecked
+ else :exact

views/check_card.stet: a card shows a subtracted part as added
- { "−" } else { "+" }
+ { "+" } else { "−" }
