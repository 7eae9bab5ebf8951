# Reviews
Bugs 1, 3, 7, 8 and 9 have since been fixed, and the owner has settled 4 as the program stands. Bugs 2, 5, 6 and 10 are open.

## 2027-01-07, at 1a43a52
I ran the built program, on files and in a terminal. It has six bugs, worst first. Unless titles are shown, a file has Date, Description and Amount, and is loaded with `--purchases positive`.

### Bugs
**1. A credit's mark is ignored if the file also has a Type column, so a payment counts as a purchase.** Load this with no options:

    Date,Description,Type,Amount,
    2026-11-03,SHOP,Chip,10.00,
    2026-11-04,CAFE,Online,20.00,
    2026-11-05,FUEL,Chip,30.00,
    2026-11-06,THANK YOU,Transfer,500.00,CR

- Right: a total of -440.00, as the same file gives without its Type column. NOTES.md says that a word in an untitled column after the amount marks a line.
- Seen: "Added 4 lines.", no warning, and a total of 560.00.
- The same happens with the titles `Date,Description,Transaction Type,Type,Amount`, where Transaction Type has POS or ACH, and Type has Debit or Credit.

**2. Two stray quotes lose a line, if one of the rows has a quoted comma.** Here the memos are ditto marks:

    Date,Description,Amount,Memo
    2026-11-02,SHOP,1.00,holiday
    2026-11-03,"ACME, INC",10.00,"
    2026-11-04,CAFE,12.00,"
    2026-11-05,FUEL,13.00,

- Right: a refusal, as with `ACME INC`, or else a total of 36.00. NOTES.md refuses quotes that join whole rows, and its rule 6 counts every line.
- Seen: "Added 3 lines.", no warning, and a total of 24.00. CAFE is gone.
- A row is lost in the same way if the comma is in a date, as in `"Nov 3, 2026"`, or if the first stray quote is in the titles, as in `Date,Description,Amount,"Memo`.

**3. In a split, `1,200` is taken as 1.20.** Load 2026-11-03 SHOP 1500.00. Press `s`, type `1,200` or `1,200.00` for Groceries, move to Home and press Enter.

- Right: Groceries 1,200.00 and Home 300.00, or a refusal. The dialog's own title writes `1,500.00`, and both `e` and a file read `1,200` as a whole number.
- Seen: Groceries 1.20 and Home 1,498.80 are saved, and a rule is proposed from them. The field does show 1.20, but nothing says that keys were dropped.

**4. A corrected line is added again by a full statement that has it at the amount that was typed.** Load 2026-11-28 BISTRO 40.00 and 2026-11-28 FUEL 1.00, and correct them to 47.50 and 52.30. Then load a file with both at those amounts, and 2026-12-05 CAFE 10.00.

- Right: one line added, no warning, and 109.80 in all. The ticket says that such a line is "already in the book, and there's no warning", and README.md that the file "doesn't add it again".
- Seen: "Added 3 lines. Check for an overlap: another month has 2 lines just the same." November has 99.80 and December 109.80.
- It also happens if FUEL is on the 29th and only BISTRO is corrected. README.md does say that matches on one date are added again, so two rules meet here, and neither the ticket nor NOTES.md makes this an exception.

**5. A load with no terminal changes the book, and its warning is never shown.** Load 2026-11-03 SHOP 60.00 and 2026-11-05 BISTRO 40.00. Then load the same file with BISTRO at 47.50, with no terminal and without `--table`, as `ssh` without `-t` or `setsid` would.

- Right: the book is unchanged, or the warning of a repeat is printed. README.md says that a line whose amount has changed is added "with a warning".
- Seen: only "can't use the terminal", and exit 1, but the line was saved. Loading it again says "Added 0 lines. 2 lines were already in the book.", and the total is 147.50 with both BISTROs.

**6. Ordinary Hindi, Tamil and Thai words are refused as card names.** Try `--card वीज़ा`, `--card விசா` or `--card บัตร`.

- Right: a new card, since NOTES.md allows letters "of any script".
- Seen: "needs 1 to 12 letters, digits or hyphens". `R` refuses `บัตร` too, and `--card` refuses `Crédit` if its accent is a separate character.

### For the owner to decide
These follow README.md or NOTES.md, or neither rules them out. I saw each, and each could hurt.
- **A bank that calls its purchases Payment, and makes them positive,** has every sign reversed, even with `--purchases positive`. Payments of 10, 20 and 30 and a Refund of -10 come to -50.00, with no warning. README.md's limits name only the case of one returned payment, where a 10.00 purchase and 500.00 returned come to -490.00.
- **Debit and Credit under another title,** such as Direction or Transaction, are ignored. If the amounts have no signs, a 500.00 payment is then a purchase, with no warning.
- **An unmarked file of just three credits** is read as three purchases, with no warning.
- **A second fare on closing day is lost** if the two statements share a month, or the second was downloaded early. The notice calls it already in the book, or moved.
- **A correction beats the bank.** If the full statement really has 40.00 and you typed 47.50, the month stays 7.50 over it. The notice says so once, without naming the line. This is the open question in NOTES.md.
- **Correcting a split purchase can move its refund.** Split 60.00 into Groceries 45.00 and Home 15.00, and match a credit of 15.00, which goes to Home. Correct the purchase to 70.00, and the credit becomes Groceries -11.25 and Home -3.75. The notice doesn't mention it.
- **A load can't be undone,** so a file with the wrong signs has to be removed by its month or line by line.
- **`26-12-03`** goes under December 2003, with no question.
- **A file that's cut inside its last amount** loads, with what's left of that amount.
- **Typing `Car` and Enter after `c`** files the line under Card payment, which isn't spending. The new category is the second row.

### Tried, and found nothing
- 10,000 random loads over corrected lines, on two cards, with and without `--month`. A second load never changed the book, and a file that was wholly in it added nothing.
- 138 sessions of random keys, pastes and clicks, in windows down to four rows. None panicked, and every book opened again.
- Keys that arrive together, resizing, correcting twice and undoing, and a split, a rule and a refund at the largest amount.
- A byte order mark, Latin-1, control characters, semicolons, unclosed quotes, the years 0000 and 9999, and the program's own table and book as statements.
- An empty or cut book, and a book.json that's a link out of its folder, are refused and left alone. A second copy is refused through a link to the folder. Removing the folder shows NOT SAVED.
- 400,000 lines load in about 4 s, the first time and the second.

## 2027-01-07, at a574d66
A second review of the same code, which looked where the first didn't. It found four more bugs, worst first, and numbers them on from the six above. Files and options are as above.

### Bugs
**7. Lines above the row of titles are dropped, with no warning.** This file was sorted by description in a spreadsheet, titles and all:

    2026-11-01,AIRLINE,900.00
    2026-11-04,CAFE,20.00
    Date,Description,Amount
    2026-11-05,FUEL,30.00
    2026-11-06,GYM,25.00
    2026-11-03,SHOP,10.00

- Right: a refusal, or else a total of 985.00. Rule 6 of NOTES.md counts every line, and one row that can't be read "refuses the whole file".
- Seen: "Added 3 lines.", and a total of 65.00.
- A file of two sections loses all of the first in the same way, if that one has titles that the program doesn't know, such as `Trans Date,Description,Amount`. Alone, that section is refused.

**8. If the book's folder is replaced, a second copy can open it, and the first then wipes out its work.** Load three November lines with `--book b`, and leave the screen open. Run `mv b b.old; cp -a b.old b`, as restoring a backup would. Load three December lines with `--book b --table`. Then file a line in the first window, and quit.

- Right: the second copy is refused, or the first says that it can't save. NOTES.md says that "only one copy of the program can have a book open".
- Seen: the second says "Added 3 lines." and prints both months. The first exits with 0, and December is gone. Neither warns.
- It also happens if the folder is just moved away, and a change shows NOT SAVED. A load then makes the folder again, and the first copy's retry overwrites that book, with no key pressed.

**9. A line counts twice if a later file is taken to be in another encoding.** Load 2026-11-03 CAFÉ 10.00, 2026-11-04 SHOP 20.00 and 2026-11-05 FUEL 30.00, in UTF-8. Then load the same bytes with one more row, `2026-11-06,BOULANGERIE P\xC3,5.00`, where `\xC3` is one byte, as when a bank cuts a long name inside a letter.

- Right: one line added and a total of 65.00, or a refusal, by rule 6. CAFÉ's row is the same in both files, byte for byte.
- Seen: "Added 2 lines. 2 lines were already in the book.", no warning, and 75.00. The extra line is `CAFÃ` and a control character.
- It also happens to `JOE’S`, with a curly apostrophe, if the first file is saved again as Windows-1252. The total goes from 60.00 to 70.00. NOTES.md does say that a file is "UTF-8, or else Latin-1", but makes that no exception to rule 6.

**10. A merchant called THE and then a number gets no rule, and no partial refund.** Load `THE 5 POINT CAFE SEATTLE` three times: 2026-11-03 60.00, 2026-11-05 40.00 and 2026-11-09 -15.00. File the first under Eating out, and press `p` on it. Then press `r` on the credit.

- Right: a rule that catches the second line, and both purchases offered for the credit. That's what happens without the `5`, and the list shows the same name for both, `THE POINT CAFE SEATTLE`. SPEC.md proposes a rule from each choice, and NOTES.md offers a purchase that shares a word of its name.
- Seen: no rule, and `p` says "your rules already agree, or none could file this line". `r` says "No earlier purchase looks like this credit's.", so the credit can't be matched.

### For the owner to decide
These follow README.md or NOTES.md, or neither rules them out. I saw each, and each could hurt.
- **A rule's words match a town.** `NEW YORK TIMES` proposes "NEW YORK, any purchase", whose preview shows nothing amiss. Next month it files `HILTON NEW YORK NY` under Bills, and takes `STARBUCKS 0417 NEW YORK NY` from the rule for STARBUCKS. Neither line comes to you.
- **A merchant can be known by its town alone.** `7-11 33012 SALEM OR`, `CVS1234 SALEM OR` and `CHECKCARD 1103 76 SALEM OR` are all `SALEM OR`.
- **A line whose date or description changes when it's posted** is added again, with no warning. A hold that the full statement drops stays in the book, also with none.
- **A payment and one reversal swap signs,** if the Credit column writes credits as negative. A debit of 10.00, a payment of -500.00 and a reversal of 20.00 come to 490.00, and not -470.00.
- **`Dr.` and `Cr.`, with their points,** aren't marks, even under `Dr/Cr`. A 500.00 payment is then a purchase, with no warning.
- **A Type column that gives the kind of card,** as Credit, makes every purchase a credit, even with `--purchases positive`.
- **Every row with a date and an amount counts at face value.** That goes for a dated `Closing balance` and for a row whose Status is Declined. `$10.00`, `€5.00` and `¥1,500` come to 1,515.00.
- **`history.csv --table --month 2026-11`** moves all of a loaded history into November, though `--help` also calls that "the one to show". The notice says so, but loading it without `--month` doesn't put the lines back.
- **Loading a file again to put `--dates` right** adds every line again, and doesn't mention the misread ones.
- **Card payment can be renamed,** say to Pets to use its key, and what's filed there still isn't spending.
- **A tie lists only two of its rules,** and then `…`, however tall the window. With three, it can show just the two that agree.

### Tried, and found nothing
- 6,000 files with a few bytes changed. None panicked, no refused one made a book, and each of the 655 that loaded changed nothing the second time.
- A file joined to itself and UTF-16 are refused. Tabs, a `sep=;` line, times after dates and amounts such as `.50` load.
- A statement from a pipe or a link, options in any order, and the usual folder as a link.
- Clicks, the wheel and other pages' keys behind an open question. Editing a saved split, and category names in Persian or with emoji.
- Ranges that are proposed beside a choice one cent away. Amounts too wide for their column are cut with `…`.
- SIGHUP, SIGTERM, SIGKILL, Ctrl-C and closing the terminal, with a rule's preview open. The choice was saved each time, and the book opened again.
- On screen, with 60,000 lines and 1,000 rules, filing a line and adopting a rule each take about 0.2 s.
