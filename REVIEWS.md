# Reviews

Since put right: the first review's bugs 1, 2, 4 and 7, the second's bug 1, and the questions on a damaged note, the example's price in a paste, and a forgotten draft. The other findings stand.

## 8 January 2027, at 4527b68

I drove the built page in Chromium, with real keys, clicks and files.

**These held.**
- 25 random invoices and their credit notes matched a separate model to the cent, and had the right columns.
- The largest prices and quantities added up, through a reload and two notes.
- 1,000 lines, and a backup of 700 invoices, took seconds.
- Sheets with odd text in many scripts fitted their paper, and each made one page of a PDF.
- Odd figures, double clicks, Undo in a field and in a dialog, a full store, and a cut or reformatted backup did no harm.

I didn't try another browser, or a crash of this one.

### Bugs, worst first

Each starts in a fresh browser on 8 January 2027, from Ada, in euros.

1. **A restore brings back an issued invoice's draft, so it can be billed twice.**
   - Input: draft 100.00 to Bo, and download a backup. Change the price to 200.00 and restore, which keeps both versions. Issue the one for 100.00. Restore the same file again.
   - Right: no draft for 100.00. README.md leaves out the backup's draft of an issued invoice, and a kept version too if it was issued word for word.
   - Seen: it's back as a draft, beside 2027-001. It's issued as 2027-002 with no warning, and €200.00 is waiting.
2. **Restoring older invoices sends the numbers backwards.**
   - Input: issue 2027-050 and a note CN-2027-010. The next invoice is offered 2027-051. Restore a backup that has 2027-001, dated 2 January, and CN-2027-001, dated 3 January.
   - Right: 2027-051 and CN-2027-011. README.md follows on from the number that was last given, and a restore gives none.
   - Seen: 2027-002 and CN-2027-002. If she had carried on by hand after losing a browser, clients already have those.
3. **A number that a restore left out is suggested again.**
   - Input: issue 2027-001, and 2027-002 for 200.00. In their backup, change `"due":200.00` to `"due":201.00`. Restore it in a fresh browser, and issue another invoice.
   - Or, with no damage: issue 2027-001 to Cy. Restore a backup that has another 2027-001 and its note, CN-2027-001, both of which are named as left out. Credit Cy's invoice.
   - Right: 2027-003, and CN-2027-002. README.md says that a number that has been given is never suggested, and the same damage in storage does give 2027-003.
   - Seen: 2027-002, which the warning about the file doesn't name, and CN-2027-001.
4. **A year that's typed as 27 is frozen as the year 27.**
   - Input: issue 2027-001 with "IBAN OLD". On the next draft, with "IBAN NEW", key 01, 08 and 27 into Date. Issue it as 2027-002, in place of the 27-001 that's offered.
   - Right: it's read as 2027, or refused. Nobody means the year 27, and the date can't be changed afterward.
   - Seen: the dialog and the sheet say "8 January 27", which looks right. The invoice is Overdue at once, and New invoice from it has "IBAN OLD", with a notice that her details have changed.
5. **Picking a past client fills in an old address.**
   - Input: issue an invoice to Bo at "2 New Street". Restore a backup with one from January 2026, to Bo at "1 Old Street". On a new invoice, type B and pick Bo. An unissued older draft with that address does the same, with no restore.
   - Right: "2 New Street", from Bo's latest invoice. The owner called it a fault when her own old address came back.
   - Seen: "1 Old Street", with no notice.
6. **"Bring it back" can lose the deleted draft.**
   - Input: draft 100.00, download a backup, and change the price to 200.00. Delete the draft, restore the backup, and press "Bring it back" within the ten seconds that it's offered.
   - Right: the draft for 200.00 comes back, beside the backup's.
   - Seen: the one for 100.00 opens with no warning, and the one for 200.00 is gone.
7. **A year that's joined to its count doesn't start again.**
   - Input: issue 2027001, INV20270042 or RE-202701-05, and date the next invoice 5 January 2028.
   - Right: a number for 2028, such as 2028001. README.md says that one with the year in it has a count for each year, and gives no such limit for four digits.
   - Seen: 2027002, INV20270043 and RE-202701-06.
8. **On a phone, large figures run together.**
   - Input: issue 160 hours at 7,500.00, less 10%, with 18% added and 10% off overall. Look at it 360 pixels wide. Such sums are ordinary in rupees.
   - Right: each figure stands apart, on the sheet.
   - Seen: the line has "18%1,080,000.00". The table of rates has "−108,000.00972,000.00174,960.001,146,960.00", which runs off the sheet.

### For the owner to decide

These look deliberate, or README.md names them, but each could hurt. I saw them all. Limits that the owner has already accepted aren't repeated.

- **Should an invoice with a damaged note be open to more credit?** Credit 25.00 and then 50.00 of 100.00, and damage the first note in storage. The second is set aside, and "Credit everything left" credits €100.00 more. After the next save, only All invoices warns of it. She may also type the set-aside note's number, and the next restore then erases that note.
- **Should an old tab be stopped from issuing?** When a tab from before the last release issued an invoice, another that had been issued with five columns got seven. Its backup was then left out as a different invoice.
- **Should a paste take what she didn't give it?** The row Design, 2, 50.00 gets 19% from the example's saved price of that name, so €119.00 is due from someone who charges no VAT. A heading with no figures, pasted into a line at 95.00, is charged 95.00.
- **Is `1,859` doubtful, as `1.859` is?** The row Diesel, 40, `1,859` comes to €74,360.00. A quantity of `1,250` is 1,250, even beside a price of `2,00`.
- **Should a refund count once the payment has bounced?** On a paid invoice of 100.00, credit and refund 25.00, and take the paid mark off. €75.00 is waiting, though she's 100.00 short.
- **May a blank line move the others?** With one on the first sheet, the line that was typed at the top of the second is printed on the first. The last ticket says that each line stays on its sheet.
- **Should the page say what's really in the way?** An invoice with 15 tax rates can't be issued, and she's told to shorten its text. A year of five digits, such as 20277, goes back to today's date with no notice.

## 8 January 2027, a second look, at 88fe41f

I drove the built page in Chromium, with real keys, clicks, files and the clipboard, and looked where the review above didn't. The code hasn't changed since then, so its bugs and questions stand.

**These held.**
- A browser that was killed just after issuing kept the invoice and its paid mark.
- A frozen tab, and one that Back returned to, caught up with the others. A tab whose save had failed overwrote nothing. With storage blocked, nothing was issued, and the page said why.
- Lines were dragged between sheets, by mouse and by keys, and Undo put them back.
- Forty lines typed without a pause, Japanese composed text, and typing across a page break lost no letter.
- Thai, Persian, Arabic and German settings changed no figure, and the date followed the time zone.
- Each sheet made one page of a PDF in dark mode, from a phone's width, and on the other size of paper.
- With 953 invoices of 15 lines, typing kept up, and issuing and restoring took seconds.

I didn't try another browser. There's no spreadsheet here, so I wrote the pasted text by hand. In it, `\t` is a tab and `\n` a line break.

### Bugs, worst first

Each starts in a fresh browser on 8 January 2027, with New invoice, from Ada to Bo, in euros.

1. **Ctrl+Z after a paste erases what was typed before it, and leaves the paste.**
   - Input: type Writing, 6 and 60.00, with Enter after each. In the new line, paste `Editing\t2\t45.00\nProofs\t1\t30.00`. Press Ctrl+Z.
   - Right: the two rows go, and €360.00 is due. README.md says that Undo takes a paste back, and the Undo button does. After a drag or a removal, so does Ctrl+Z.
   - Seen: both rows stay, and Writing's price becomes 0.00. €120.00 is due, and it's issued so with no warning. More presses erase Writing's quantity and description, and then the subject if she typed one.
2. **One damaged invoice stops all issuing and restoring, once storage is over half full.**
   - Input: have 526 invoices like the example, which is 55% of the room, and download a backup. In storage, change one's `"due":7798.86` to `"due":7798.87`, and reload. Issue a new invoice. Then restore the backup.
   - Right: both work, as issuing does with 382 invoices. README.md says that the next save ends the warning, and that a backup can bring the item back.
   - Seen: "This browser couldn't save the invoice", and then "This browser has no room for the backup". The warning is still there after a reload, and the page offers no way out.
3. **Two cells that are pasted into a figure are read as one large figure.**
   - Input: copy two prices from a spreadsheet's column, `95\n120`, and paste them into a line's price. Or paste `2\n100` into its quantity.
   - Right: it's refused, as two cells from a row are. README.md refuses anything doubtful, and these are two figures.
   - Seen: the price is 95,120.00, and it's issued so with no warning. The quantity is 2,100.
4. **Undo turns a date into the year 202.**
   - Input: key 01, 15 and 2027 into Date, click Subject, and press the Undo button once.
   - Right: 8 January 2027. In other fields, one Undo takes back all that was typed, and she never chose the year 202.
   - Seen: "15 January 202", and the years 20 and 2 on the next two presses. After one press, it's issued as 202-001, and is Overdue at once.
5. **An inch mark in one pasted row splits another row in two.**
   - Input: in the description of a line at 95.00, paste `"Writing\nFirst draft"\t2\t50.00\nPrint, 24" wide\t1\t30.00`. The first cell has two rows, and is quoted for that reason.
   - Right: two new lines and €225.00 due, or a refusal. It's read as two lines without the inch mark, or when that cell is quoted too. A bare inch mark is also read when no cell has two rows.
   - Seen: three new lines, `"Writing`, `First draft"` and the print. The extra one is charged 95.00, so €320.00 is due.
6. **A number with a tax year in it is followed by a year that doesn't exist.**
   - Input: issue `2026-27/045`, dated 20 December 2026. Start another, dated today, and press Issue.
   - Right: `2026-27/046`, or at least a real pair of years. README.md's limits on years are about a count that's mistaken for one, and this number has a count of its own.
   - Seen: `2027-27/001`. Likewise, `INV/27-28/045` is followed in January 2028 by `INV/28-28/001`.
7. **All invoices doesn't find a date or an amount as it's shown.**
   - Input: issue an invoice for 100.00. On All invoices, search for `January`, `8 January 2027` or `€100.00`.
   - Right: Bo's invoice, whose row has each of those.
   - Seen: "No results". `Jan` and `100.00` find it.

### For the owner to decide

These look deliberate, or README.md names them, but each could hurt. I saw them all.

- **Should a forgotten draft bring back a closed bank account?** Leave a draft with "IBAN OLD", and later issue an invoice with "IBAN NEW". The next visit opens on that draft, so New invoice has "IBAN OLD", with no notice. It also has it when she starts from the example.
- **Should a restore name the drafts that it leaves out, or keeps though they're issued?** Two browsers have one draft, for 100.00 to Bo. In both cases below, the first only says "Restored what this browser was missing".
  - The first issues it, and the second types it over as 500.00 to Cy. Restoring the second's backup in the first drops Cy's draft.
  - Or the second types "Thanks" in Notes and issues it. The first then has both the invoice and its own untouched draft, which could be billed again.
- **Should a saved price cross currencies?** Save Writing at 60.00 from a draft in euros, and then replace it with 5,400.00 from one in rupees. The first draft becomes €5,400.00. She's told that drafts will follow, but not that one is in another currency.
- **What should she do when the browser is full?** It holds about 950 invoices of 15 lines. Nothing warns her beforehand, and no invoice can be removed or put away. She's then told only that the invoice couldn't be saved.
- **Should numbers know about months, or about a count that comes first?** In January 2027, December's `2026-12-005` is followed by `2027-12-001`, and `045/2026-27`, of 5 January, by `045/2026-28`. A plain count that ends 2027 on `2027` is followed by `0001`.
