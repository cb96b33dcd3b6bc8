# Reviews

## 8 January 2027, at 7854512

I read the code, and used the built page in Chromium. These worked:

- The proved rules for comparisons, sums and breakdowns. On 4,433 drawn figures in 3,045 checks, with halves, negatives and 28-digit amounts, the tally and the CSV matched a separate model in exact fractions, before and after a rename.
- Renames and merges with notes and a sign-off, names that look like HTML or a formula, and corrections to and from "9M".
- Two tabs, a reload, full storage, a file cut short, and getting replaced work back by Undo and by Open.
- A draft of 20,000 numbers, with one column tagged, and tagging a column of 1,000 rows. No step took over 7 seconds.

Each draft below begins with the line "Results for the year ended 31 December 2026".

### Bugs, worst first

1. **A new version can change a table's units or year and keep its tags, so figures that disagree are signed off as exact.**

       | | 2026 | 2025 |
       | (€ millions) | | |
       | Fees | 21 | 18 |

       Fees were €21 million.

   Tag the 21, in millions, and the €21 million. Then use a version with "(£ thousands)" in that row.
   - Right: the 21's tag is dropped and listed. README.md says that it is if "its table's year or units change".
   - Seen: "Every tag will be kept." £21 thousand and €21 million are Exact, the workpaper can be signed with no note, and the CSV gives both as 21000000 EUR.
   - The tag and its Exact also stay if "Amounts in € millions." directly under the table changes in that way, or if a row "Balance sheet (€bn)" becomes "Balance sheet (£m)". So they do if "All amounts are in euros.", two lines above a table headed "millions", comes to say "US dollars".
   - So it is for a year. Take a table headed `| €m | Amount |` that has the row `| 2025 | |` above `| Fees | 18 |`, and tag the 18 for 2025. Change that 2025 to 2024, by a new version or a correction, and the 18 is still checked as 2025's.

2. **Correcting a mistyped year leaves its figures in the wrong year.** The lines are "In 2205, fees were €5m." and "Fees for 2026 were €5.0m." Tag both amounts as Fees, for the 2026 that they're offered. Then correct 2205 to 2025.
   - Right: the €5m's tag is dropped and listed, since the draft now gives it another period. The same change in a new version does drop it. README.md excepts "an amount that's corrected to look like a year", but this never was an amount.
   - Seen: nothing is dropped or said, and 2025's fees are Exact against 2026's.

3. **A first row of amounts between 1990 and 2069 is taken for the table's years.**

       | €m | 2026 | 2025 |
       | Interest | 2050 | 1995 |
       | Fees | 310 | 290 |

       Fees were €350 million.

   - Right: the table has four figures, for 2026 and 2025, as it does with 2105 in place of 2050. The 310 conflicts with €350 million.
   - Seen: Interest is drawn as a heading, and the 310 and 290 are offered 2050 and 1995. Tag them so, and the €350 million for 2026. There's then no conflict, and the signed CSV counts no untagged figure, though Interest has two. A table of one column needs only one such amount.
   - If the table is first tagged with 2105, a new version with 2050 drops all four of its tags.

4. **A letter that follows an amount is taken for its scale, and can't be overruled.** The text is "We issued 500 £1 B ordinary shares." or "Each €100,000 T2 note pays interest."
   - Right: £1 and €100,000. B is a class of shares, and T2 is Tier 2.
   - Seen: £1 billion and €100,000 trillion. The form's scale is disabled, as in "Billions, as written", so no tag can give the true amount. The CSV has the wrong ones, and the first conflicts with "£1".

5. **A heading row of just "9M" is taken for figures.** The rows are `| €m | 9M | 9M |`, `| | 2026 | 2025 |` and `| Fees | 21 | 18 |`.
   - Right: the 21 is offered nine months to 30 September 2026, in millions, since README.md says that a bare "9M" is nine months. With "H1" there, the period and the scale are both right.
   - Seen: it's offered the year to 31 December 2026, in ones. Each "9M" is offered as €9 million of a concept called "€m".

6. **A range whose currency comes last is read as negative.** The text is "The dividend will be 0.50€–0.60€ per share."
   - Right: €0.50 and €0.60.
   - Seen: the second figure is "€–0.60". The form doesn't ask about its sign, the CSV has -0.6, and it conflicts with "€0.60". "10 EUR-12 EUR" is cut up in the same way.

7. **A half-entered sum doesn't follow a second Undo.** Begin to edit Total income = Interest + Fees. Rename Interest to NII, and Fees to Net fees, and then undo both.
   - Right: the form is changing the same sum as before, since each Undo takes a whole rename back.
   - Seen: it's declaring a new one, Total income = NII + Fees. Saving adds that beside the old one, with two checks that can't be made.
   - Undo misses a half-written note too. Type "half" on that sum's check, merge Fees with another concept, undo, and merge again. The note has "half" twice.

8. **A "−" (U+2212) that's alone in a cell isn't zero,** as in `| Fees | 5 | − |`.
   - Right: it's zero, as "–" is. README.md says that a dash in a table is.
   - Seen: it can't be selected, and isn't flagged or counted as untagged.

### For the owner to decide

I saw each of these, and each could hurt a user. README.md names the first four as limits.

- **Lines that are worded alike can trade tags.** Under the lines "Retail:" and "Commercial:", "Fees were €5m." and "Fees were €8m." are tagged by segment. A new version puts Commercial first with €9m, and gives Retail €6m. The page says "Every tag will be kept", and the CSV gives Retail €9m.
- **A section's heading gives no period.** If "Results for 2026" becomes "Results for 2025" in a new version, the "Fees were €5m." under it stays tagged for 2026, with no warning.
- **Each sum is judged alone.** With A, B and C all €1m, A + B = €3m and A + C = €1m both pass as rounding, though they can't both be true.
- **"With 9m customers, fees were €5m."** is offered nine months.
- **Columns that are common in an interim report are offered a wrong date.** Beside "H1 2026" or "9M 2026", "FY 2025" is offered the year to 30 June or 30 September 2025. "FY2025" and "30.06.2026" are each offered 31 December 2026.
- **A figure in prose that looks like a year is never listed as untagged,** in the memo or the CSV, as in "Staff numbered 2010".
- **A scale is missed after an unusual space.** With U+2005, U+2028 or U+3000 before "million" or "billion", the figure is offered in ones, and isn't flagged. So are "MSEK 5" and "TEUR 500".
- **A reversed sign outlasts the reason for it.** If a table's "(5)" is tagged as reversed, and a new version prints "5", the tag is kept and the CSV has a negative amount.
- **A concept can be renamed to just a zero-width space,** U+200B, and then looks blank.
