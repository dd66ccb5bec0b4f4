# Reviews

## 2027-01-08, a second look, of 750e5b8

Four bugs were found, all in the Belongings grid. No sum was worked out wrongly from what the sheet held. The program hasn't changed since the review below, so its bug and its questions still stand.

### What was tried

All of it was on the built page, in Chromium, with keys and clicks sent one at a time.

- To do and "You could claim" on 200 random sheets, against a model written for this review. All 865 stakes matched, as did their order, what's "Further off", and 162 receipts' worth.
- Typing into the grid's cells, with and without a sort or a search. Its category filter, pasting names with quotes, and rooms and categories with odd or nearly equal names.
- Typing, correcting and clearing dates, renaming and removing a category, and Undo and Redo past 100 steps.
- Leaving the example in the middle of an edit, a frozen tab, Back after another tab's edit, and killing the browser just after a change.
- On a phone's screen, double taps and scrolling through 300 rows. Printing long names and web addresses, from there and in dark mode too.

Bugs 3 and 4 and the questions use TICKET.md's television, sofa and chairs.

### Bug 1: typing "Jewelry" in a category cell saves Electronics

**Input.** Start a sheet, and give Jewelry a $1,500 limit. Add a $6,000 "Bracelet", 10 years old, which gets no category. Click its "Add category" cell once, type `Jewelry`, and press Enter.

**Right answer.** The row is Jewelry, so First payment is $1,500.00, with nothing recoverable. The page says "Click a cell and type to change it", and that's the category's exact name.

**What it did.** It saved Electronics, with no message. First payment was $1,200.00, with $4,800.00 recoverable, so the bracelet was promised $6,000 in spite of the limit.

Four of the 13 usual categories go wrong, at 40 ms a key and at 200. "Bedding and towels" also saves Electronics, "Books and toys" saves Bedding and towels, and "Art and collections" saves Appliances. Typing just `J` works, as does typing `Jewelry` in the form for a new row.

### Bug 2: the "No category" filter finds no rows

**Input.** Start a sheet. Add a $6,000 "Piano", which gets no category, and a "Sofa". Open the Category filter, and tick "No category".

**Right answer.** The filter counts 1, and shows the piano. SPEC.md says that incomplete rows stay visible, and this is the filter for finding those that the estimate leaves out.

**What it did.** It counted 0, and showed "No results", while the top of the page said "Includes $6,000.00 with no category yet". A family that checks this way is told that no row lacks one. It's the same in Whole house and on a phone. The named categories filter rightly.

### Bug 3: in a sorted grid, clicking out of an edit can change the wrong row

**Input.** Sort by Price each, which gives chairs, television, sofa. Click the chairs' price, and type `5000`. Without pressing Enter, click the television's price, type `900`, and press Enter.

**Right answer.** The television is $900 and the sofa is still $2,000, since the television's cell was the one that was clicked. That's what happens if Enter is pressed before the click.

**What it did.** The rows moved under the click, which selected both prices and left the cursor on the sofa's. The sofa became $900, and the television stayed at $1,000. Pressing Delete in place of typing blanked both prices. It happened with the mouse held still, for 20, 100 or 200 ms.

### Bug 4: ticks and an unfinished edit cross from the example to the family's own rows

**Input.** With your own sheet saved, look at the example. Tick all the rows of its living room, and choose "Go to my own sheet". Or type `12,50` as its sectional sofa's price, which is refused, and then go to your own sheet.

**Right answer.** Nothing of yours is ticked or being edited. README.md says that the example "leaves your own alone".

**What it did.** All three of the family's rows were ticked, with Delete offered. In the second case, the television's price was open for editing, with `12,50` in it and a message asking for a proper amount. Correcting it to `12.50` saved that over the television's $1,000. Nothing is saved without that further step.

### For the owner to decide

1. **Money that a sent receipt releases later never gets into a request.** Send the sofa's $2,400 receipt, which asks for $1,000, and record full payment. Then raise the sofa's price to $2,400, as the receipt's dialog advises. The extra $400 is "Waiting on the insurer", who was never asked for it, and Payments says "There's nothing to send". It follows README.md's "The figures always follow today's sheet".
2. **After an edit that takes a row out of a search, Tab goes on in another row.** Search for "furn". In the sofa's category, type `E`, Tab, `2` and Enter. The sofa becomes Electronics, and it's the chairs whose quantity becomes 2.
3. **Ctrl+D leaves the cursor on the original.** Copy the sofa that way and type "Loveseat", and it's the original that's renamed. The two rows look alike, but the original is the one with any receipts and adjuster's value.
4. **A refused cell is dropped on leaving the room.** Type `12,50` as a price, and click another room. The old price stays, and no message is left to say so.

## 2027-01-08, of bc10229

One bug was found, in Undo. No figure was found to be wrong.

### What was tried

All of it was on the built page, in Chromium.

- 400 random sheets, against a model written for this review. They had adjuster's values that don't divide evenly, the largest prices and quantities, limits, and receipts on either side of each date. The totals, the sums of the grid's columns and the four payment figures all matched.
- Odd sums, dates and names, sorting, pasting into a sorted grid and past its end, deleting ticked rows after a search, double clicks, two tabs, two time zones and a phone's screen.
- Full storage, broken and cut-off backups, the spreadsheet, and printing a list and a request of 600 rows.
- 2,000 rows with a receipt each. Copying, moving or pasting over them all took well under a second. Copying one row took about a second when they had 365 different extensions.

### Bug: opening a backup or starting over wipes all earlier Undo steps, which can lose the whole sheet

**Input.** In one tab, with no reload and no visit to the example:

1. Have a sheet with a television, a sofa and chairs, and add a piano.
2. In Files, open a backup of another sheet, A, and choose Replace.
3. It's the wrong one, so open backup B, and choose Replace.
4. Press Undo twice.

**Right answer.** The first Undo brings back A, and the second the family's own four rows. README.md says that Undo "goes back 100 steps, and forgets them at a reload, at a visit to the example, or when another tab saves". None of those happened, and Undo does bring a sheet back after one replacement.

**What it did.** The first Undo brought back A, and then Undo was disabled. The family's sheet was gone. Neither question had said that earlier steps would be forgotten.

It's the same with "Start over" and then a backup: Undo reaches only the empty sheet, and the old rows are no longer in the browser's local storage. And after deleting the sofa and then opening a backup, Undo brings back the sheet but can't bring back the sofa.

### For the owner to decide

These were seen too. They follow README.md, or it's silent on them, but each could hurt a family. The first and third are limits that TICKET.md lets stand.

1. **Correcting a sent receipt asks for its money twice.** A receipt can't be edited, only removed and typed again. Send a $400 request for the television's receipt, remove the receipt, and type it again. The next request lists it and asks for $400 again, with no warning, while the first is still kept and unpaid. The page's own figures count the $400 once, but the insurer gets two requests.
2. **A row with the adjuster's value and no price ranks far too low.** Its stake is cut to the guessed price. A piano valued at $6,000, on a sheet whose middle price is $40, is missing from the claim, but To do says "$40.00 more, at a guess", below a desk's $320.00.
3. **A row that's added after the list was sent is chased at once.** With the list sent 50 days ago and paid in full, copy the $2,000 sofa. The page says "Chase your insurer: $1,000.00 still waiting", though the insurer has never heard of it.
4. **If a quantity is lowered below a row's receipts, the order that they were typed in decides the sum.** Two $100 chairs, half worn, have receipts for $60 and $100. Lower the quantity to 1: $10.00 is claimable if the $60 was typed first, and otherwise $50.00. Nothing marks the receipt that's ignored, and a request lists both.
5. **A point in place of a thousands comma is taken in silence.** An overall limit of "50.000" is saved as $50, while the field still shows "50.000". A value of "1.200" is $1.20, even in a German browser. "1,133.333" and "1133,33" are refused.
6. **Ctrl+Z in the value's field is the browser's undo, and not the page's.** With 43% on the sofa, type a value, press Enter, then Ctrl+Z, and then Done. The row has neither the value nor the 43%.
