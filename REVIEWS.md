# Reviews

Since these were written, bug 1 of the first review has been mended, and so have bugs 1, 2, 3 and 5 of the second. "FY 2025" and "FY2025" are now dated by the owner's rule in README.md. The rest are open.

## 8 January 2027, at 7854512

I read the code, and used the built page in Chromium. These worked:

- The proved rules for comparisons, sums and breakdowns. On 4,433 drawn figures in 3,045 checks, with halves, negatives and 28-digit amounts, the tally and the CSV matched a separate model in exact fractions, before and after a rename.
- Renames and merges with notes and a sign-off, names that look like HTML or a formula, and corrections to and from "9M".
- Two tabs, a reload, full storage, a file cut short, and getting replaced work back by Undo and by Open.
- A draft of 20,000 numbers, with one column tagged, and tagging a column of 1,000 rows. No step took over 7 seconds.

Each draft below begins with the line "Results for the year ended 31 December 2026".

### Bugs, worst first

1. **A new version can change a table's units or year and keep its tags, so figures that disagree are signed off as exact.**

       | | 2026 | 2025 |
       | (€ millions) | | |
       | Fees | 21 | 18 |

       Fees were €21 million.

   Tag the 21, in millions, and the €21 million. Then use a version with "(£ thousands)" in that row.
   - Right: the 21's tag is dropped and listed. README.md says that it is if "its table's year or units change".
   - Seen: "Every tag will be kept." £21 thousand and €21 million are Exact, the workpaper can be signed with no note, and the CSV gives both as 21000000 EUR.
   - The tag and its Exact also stay if "Amounts in € millions." directly under the table changes in that way, or if a row "Balance sheet (€bn)" becomes "Balance sheet (£m)". So they do if "All amounts are in euros.", two lines above a table headed "millions", comes to say "US dollars".
   - So it is for a year. Take a table headed `| €m | Amount |` that has the row `| 2025 | |` above `| Fees | 18 |`, and tag the 18 for 2025. Change that 2025 to 2024, by a new version or a correction, and the 18 is still checked as 2025's.

2. **Correcting a mistyped year leaves its figures in the wrong year.** The lines are "In 2205, fees were €5m." and "Fees for 2026 were €5.0m." Tag both amounts as Fees, for the 2026 that they're offered. Then correct 2205 to 2025.
   - Right: the €5m's tag is dropped and listed, since the draft now gives it another period. The same change in a new version does drop it. README.md excepts "an amount that's corrected to look like a year", but this never was an amount.
   - Seen: nothing is dropped or said, and 2025's fees are Exact against 2026's.

3. **A first row of amounts between 1990 and 2069 is taken for the table's years.**

       | €m | 2026 | 2025 |
       | Interest | 2050 | 1995 |
       | Fees | 310 | 290 |

       Fees were €350 million.

   - Right: the table has four figures, for 2026 and 2025, as it does with 2105 in place of 2050. The 310 conflicts with €350 million.
   - Seen: Interest is drawn as a heading, and the 310 and 290 are offered 2050 and 1995. Tag them so, and the €350 million for 2026. There's then no conflict, and the signed CSV counts no untagged figure, though Interest has two. A table of one column needs only one such amount.
   - If the table is first tagged with 2105, a new version with 2050 drops all four of its tags.

4. **A letter that follows an amount is taken for its scale, and can't be overruled.** The text is "We issued 500 £1 B ordinary shares." or "Each €100,000 T2 note pays interest."
   - Right: £1 and €100,000. B is a class of shares, and T2 is Tier 2.
   - Seen: £1 billion and €100,000 trillion. The form's scale is disabled, as in "Billions, as written", so no tag can give the true amount. The CSV has the wrong ones, and the first conflicts with "£1".

5. **A heading row of just "9M" is taken for figures.** The rows are `| €m | 9M | 9M |`, `| | 2026 | 2025 |` and `| Fees | 21 | 18 |`.
   - Right: the 21 is offered nine months to 30 September 2026, in millions, since README.md says that a bare "9M" is nine months. With "H1" there, the period and the scale are both right.
   - Seen: it's offered the year to 31 December 2026, in ones. Each "9M" is offered as €9 million of a concept called "€m".

6. **A range whose currency comes last is read as negative.** The text is "The dividend will be 0.50€–0.60€ per share."
   - Right: €0.50 and €0.60.
   - Seen: the second figure is "€–0.60". The form doesn't ask about its sign, the CSV has -0.6, and it conflicts with "€0.60". "10 EUR-12 EUR" is cut up in the same way.

7. **A half-entered sum doesn't follow a second Undo.** Begin to edit Total income = Interest + Fees. Rename Interest to NII, and Fees to Net fees, and then undo both.
   - Right: the form is changing the same sum as before, since each Undo takes a whole rename back.
   - Seen: it's declaring a new one, Total income = NII + Fees. Saving adds that beside the old one, with two checks that can't be made.
   - Undo misses a half-written note too. Type "half" on that sum's check, merge Fees with another concept, undo, and merge again. The note has "half" twice.

8. **A "−" (U+2212) that's alone in a cell isn't zero,** as in `| Fees | 5 | − |`.
   - Right: it's zero, as "–" is. README.md says that a dash in a table is.
   - Seen: it can't be selected, and isn't flagged or counted as untagged.

### For the owner to decide

I saw each of these, and each could hurt a user. README.md names the first four as limits.

- **Lines that are worded alike can trade tags.** Under the lines "Retail:" and "Commercial:", "Fees were €5m." and "Fees were €8m." are tagged by segment. A new version puts Commercial first with €9m, and gives Retail €6m. The page says "Every tag will be kept", and the CSV gives Retail €9m.
- **A section's heading gives no period.** If "Results for 2026" becomes "Results for 2025" in a new version, the "Fees were €5m." under it stays tagged for 2026, with no warning.
- **Each sum is judged alone.** With A, B and C all €1m, A + B = €3m and A + C = €1m both pass as rounding, though they can't both be true.
- **"With 9m customers, fees were €5m."** is offered nine months.
- **Columns that are common in an interim report are offered a wrong date.** Beside "H1 2026" or "9M 2026", "FY 2025" is offered the year to 30 June or 30 September 2025. "FY2025" and "30.06.2026" are each offered 31 December 2026.
- **A figure in prose that looks like a year is never listed as untagged,** in the memo or the CSV, as in "Staff numbered 2010".
- **A scale is missed after an unusual space.** With U+2005, U+2028 or U+3000 before "million" or "billion", the figure is offered in ones, and isn't flagged. So are "MSEK 5" and "TEUR 500".
- **A reversed sign outlasts the reason for it.** If a table's "(5)" is tagged as reversed, and a new version prints "5", the tag is kept and the CSV has a negative amount.
- **A concept can be renamed to just a zero-width space,** U+200B, and then looks blank.

## 8 January 2027, again, at 0ca3d91

The code is as it was, so the bugs above are still open. I used the built page in Chromium, and looked at odd rows and labels, the edges of tables, tagging a column, and what the forms keep. I didn't check the arithmetic again. These worked:

- 30 random changes, each undone and redone, and then a reload. So did a sign-off after tagging out of order and reloading.
- Dates in the years 26, 9999 and 20266, double clicks, Ctrl+Z in a field or a dialog, searching the facts, the memo and a phone's width.
- A paste of 6,000 wrapped lines in short paragraphs, and a new version of one paragraph with 2,000 figures. Each took under 2 seconds.

Each draft below begins with the line "Results for the year ended 31 December 2026", unless it gives another period.

### Bugs, worst first

1. **Tagging a column takes a row's scale from an amount in its label.** Select the 500, and tag its column.

       | €m | 2026 |
       | Current accounts | 500 |
       | Deposits over €100,000 | 300 |
       | Loans above €1 billion | 7 |
       | Ordinary shares of 25 pence each | 12 |
       | Dividends paid (€0.50 per share) | 25 |

   - Right: all are in millions, as the table and the form say. The button's tip says that each "is tagged like this one", but for its concept or segment.
   - Seen: the CSV has €300,000, €7 billion, €0.12 and €25, though no form showed those scales. The 300 conflicts with a correct "€300 million" in the prose, and is signed off as Exact with a wrong "€300 thousand".

2. **A first row with footnote marks is taken for a heading, and its tags outlast the table's units and year.**

       | €m | 2026 | 2025 |
       | Interest | 50* | 40* |
       | Fees | 21 | 18 |

       Interest was €50 million.

   Tag the 50 as Interest in millions of EUR, and tag the €50 million. Then use a version with "£bn" in place of "€m".
   - Right: the 50's tag is dropped and listed, as it is without the asterisks.
   - Seen: "Every tag will be kept." £50 billion and €50 million are Exact, and can be signed off with no note. The tag also stays if the column's 2026 is corrected to 2024. Before any of that, the 40 is offered 2026, in ones.
   - So it is with "50¹". A first row of "215bps" and "210bps", or of Markdown's `\$21` and `\$18`, is drawn as a heading too.

3. **In a table of aligned spaces, a row whose label ends in a full stop is taken for prose.**

       €m                2026    2025
       Europe              50      40
       U.S.                21       –
       Asia                 5       4

   - Right: it's a row like the others, as it is when labelled "US".
   - Seen: its dash can't be selected, and isn't marked as untagged. An 18 there is offered 2026, in ones. If the 21 is tagged in millions of EUR, a version headed "£bn" keeps that tag, which stays Exact with "€21 million". So it is for a label with dot leaders, such as "Fees....".

4. **A currency's symbol in the cell after its amount is moved to the next amount.** The rows are `| | Amount | Currency | Hedge | Currency |` and `| Bond | 500 | € | 540 | $ |`.
   - Right: €500 and $540, or else the cells are left as they are.
   - Seen: the paste rewrites the second as "€540". Its currency is then "EUR, as written", which no tag can overrule, and the CSV has 540 EUR.

5. **A figure in prose whose thousands are parted by a space is cut in two, and isn't flagged.** The text is "Loans were 1 249 million euros."
   - Right: it's read whole, as "SEK 1 249m" and a cell's "(1 249)" are, or else flagged as unreadable. SPEC.md says that no digit is lost.
   - Seen: the figures are "1" and "249 million". No tag can give the true amount, and the second is Exact with a table's 249. "€-1 249m" gives "€-1" and "249m", and "€(1 249)m" gives a positive 1 and 249, in ones.

6. **A bullet directly under a table is taken for one of its rows.** With → for a tab, the lines are "€m→2026→2025", "Fees→21→18" and "•→In 2025, card fees (€4.6m) were lower."
   - Right: it's prose, so the form asks for the sign and offers 2025, as it does after a blank line. Rewording it drops its tag.
   - Seen: it's offered 2026, and saved as −4,600,000 without asking. Tagged as Card fees for 2025, it keeps that tag in a version that says "In 2024, legal costs (€4.6m) were lower."

7. **The form guesses the sign of a comparative that follows a currency.** The text is "Fees were 21 million EUR (18 million)."
   - Right: the EUR is the 21 million's, and the form asks about the sign of "(18 million)", as it does after "EUR 21 million".
   - Seen: the second figure is "EUR (18 million)". It's saved as negative without asking, and conflicts with a table's 18.

8. **An open tag form goes on offering a year or units that the draft no longer has.** In a table headed `| €m | 2025 |`, correct the 2025 to 2024, select an untagged figure under it, and press Undo.
   - Right: the form offers 2025, which the column now says.
   - Seen: it offers 2024, and tagging the column gives every row 2024. So it is with the currency and scale after undoing a version headed "£k", and with a year that's corrected in another tab.

### For the owner to decide

I saw each of these, and each could hurt a user.

- **Tagging a column guesses currencies unseen too.** In a €m table, the row "USD bonds" is tagged in USD, "Employees" of 4,100 as €4.1 billion, and a "Cost/income ratio" of 55.2 as €55.2 million.
- **A tag can move to another part of its table.** A new version removes `| Other | 5 |` from under the row "Assets", and adds `| Other | 9 |` under "Liabilities". The page says "Every tag will be kept", and the 9 is Other assets.
- **More dates are offered wrongly,** and a figure that's saved so is never compared with the right one:
  - In a report to 28 February 2025, the column 2024 is offered 28 February, and so misses a conflict with "the year ended 29 February 2024".
  - Under the title "Results for the six months ended 30 June 2026", "Fees were €5m." is offered a year.
  - The €9m of "In 2025, fees were €18m and costs were €9m." is offered 2026. So are a row labelled "At 31 December 2025" and a column headed "4Q25".
  - In aligned spaces, under "Three months ended June 30," and "Six months ended June 30,", both 2025 columns are offered three months to 31 December. README.md names this as a limit.
- **Enter adds the first match, and not the name that was typed.** For a sum's part, "Tax" adds Deferred tax, though Tax is a concept. For a breakdown's, "US" adds the known segment Business. Only 50 matches are listed, so "Loans" can't be picked while 50 others that contain it come first.
- **A note can be overwritten or misplaced.** Saving one replaces, without a word, the one that another tab saved while it was being written. A half-written note turns up in a new draft's check with the same concept, period and currency.
- **Some zeros can't be tagged, and aren't flagged:** "(–)", "–*", "--" and "NIL" in a cell.
- **Some figures are misread, and aren't flagged.** "€1½ billion" is €1, "€1·2 billion" is €1 and 2 billion, "+/-€5m" is negative, and the Egyptian "E£5m" is "GBP, as written".
- **Two unlikely inputs are slow.** Tagging a column of 4,000 rows took 16 seconds, and the next column 26. Pasting 6,000 wrapped lines as one paragraph took 70.
