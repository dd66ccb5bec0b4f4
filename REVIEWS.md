# Reviews

## 2027-01-08, of bc10229

One bug was found, in Undo. No figure was found to be wrong.

### What was tried

All of it was on the built page, in Chromium.

- 400 random sheets, against a model written for this review. They had adjuster's values that don't divide evenly, the largest prices and quantities, limits, and receipts on either side of each date. The totals, the sums of the grid's columns and the four payment figures all matched.
- Odd sums, dates and names, sorting, pasting into a sorted grid and past its end, deleting ticked rows after a search, double clicks, two tabs, two time zones and a phone's screen.
- Full storage, broken and cut-off backups, the spreadsheet, and printing a list and a request of 600 rows.
- 2,000 rows with a receipt each. Copying, moving or pasting over them all took well under a second. Copying one row took about a second when they had 365 different extensions.

### Bug: opening a backup or starting over wipes all earlier Undo steps, which can lose the whole sheet

**Input.** In one tab, with no reload and no visit to the example:

1. Have a sheet with a television, a sofa and chairs, and add a piano.
2. In Files, open a backup of another sheet, A, and choose Replace.
3. It's the wrong one, so open backup B, and choose Replace.
4. Press Undo twice.

**Right answer.** The first Undo brings back A, and the second the family's own four rows. README.md says that Undo "goes back 100 steps, and forgets them at a reload, at a visit to the example, or when another tab saves". None of those happened, and Undo does bring a sheet back after one replacement.

**What it did.** The first Undo brought back A, and then Undo was disabled. The family's sheet was gone. Neither question had said that earlier steps would be forgotten.

It's the same with "Start over" and then a backup: Undo reaches only the empty sheet, and the old rows are no longer in the browser's local storage. And after deleting the sofa and then opening a backup, Undo brings back the sheet but can't bring back the sofa.

### For the owner to decide

These were seen too. They follow README.md, or it's silent on them, but each could hurt a family. The first and third are limits that TICKET.md lets stand.

1. **Correcting a sent receipt asks for its money twice.** A receipt can't be edited, only removed and typed again. Send a $400 request for the television's receipt, remove the receipt, and type it again. The next request lists it and asks for $400 again, with no warning, while the first is still kept and unpaid. The page's own figures count the $400 once, but the insurer gets two requests.
2. **A row with the adjuster's value and no price ranks far too low.** Its stake is cut to the guessed price. A piano valued at $6,000, on a sheet whose middle price is $40, is missing from the claim, but To do says "$40.00 more, at a guess", below a desk's $320.00.
3. **A row that's added after the list was sent is chased at once.** With the list sent 50 days ago and paid in full, copy the $2,000 sofa. The page says "Chase your insurer: $1,000.00 still waiting", though the insurer has never heard of it.
4. **If a quantity is lowered below a row's receipts, the order that they were typed in decides the sum.** Two $100 chairs, half worn, have receipts for $60 and $100. Lower the quantity to 1: $10.00 is claimable if the $60 was typed first, and otherwise $50.00. Nothing marks the receipt that's ignored, and a request lists both.
5. **A point in place of a thousands comma is taken in silence.** An overall limit of "50.000" is saved as $50, while the field still shows "50.000". A value of "1.200" is $1.20, even in a German browser. "1,133.333" and "1133,33" are refused.
6. **Ctrl+Z in the value's field is the browser's undo, and not the page's.** With 43% on the sofa, type a value, press Enter, then Ctrl+Z, and then Done. The row has neither the value nor the 43%.
