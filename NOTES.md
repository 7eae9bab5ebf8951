# Notes

## Open questions
None.

## What must always hold
1. My category totals plus the undecided lines equal the statement total, to the cent.
2. A rule never overrides a choice that I made by hand.
3. When equally specific rules disagree, the line comes to me.
4. Adopting a rule does just what its preview showed.
5. A purchase is never refunded for more than it cost.
6. Every line of my statement is counted once, even if I load the file twice.
7. A choice that I've seen on the screen is saved, or else I'm told that it isn't.
8. A line that moves to another month is counted once, and keeps what I decided about it.
9. A purchase's refunds never take more from a category than the purchase put there, so a full return leaves nothing in any category.
10. Removing a line takes out just that line. Every other line keeps its month and its choice, and every refund stays with the same purchase, unless that's the one removed.
11. Loading a file that's wholly in the book never adds or removes a line, or changes a choice or a refund link. Doing any load twice in a row is the same as doing it once.
12. A refused file leaves the book as it was.
13. Nothing that I load or remove on one card adds, removes or moves a line of another, or changes my choice for it, except that a refund of a removed purchase is unlinked.
14. Each card's category totals plus its undecided lines equal the sum of its own lines, in every month. Each of the household's figures is the sum of the cards' figures, to the cent.
15. The view never changes where a line is filed, or what a rule or a refund does.
16. Correcting a line changes no other line's amount, card or month, no choice of mine for another line, and no rule.
17. Undoing a correction brings back the line exactly as it was, with its split.
18. No copy of the program ever saves over work that another copy saved and it hasn't seen.
19. A split is saved with just the amounts that I typed, and the rest where I put it, or else it isn't saved.
20. A row's description reads the same, whatever the file's other rows hold.

## Other rules
**Corrections**
- A correction is refused if a purchase's refunds would then come to more than it cost, by rule 5. That goes for lowering the purchase and for raising a refund.
- A typed amount may have commas as a file's does, so `1,234` is a whole number and `47,5` is 47.50. It has no currency sign.
- A line of 0.00 becomes a purchase.
- A split is scaled from what it is now, so a part that was left out only comes back by undo. Odd cents go to the parts that lost most by rounding, and then to the earlier category. Card payment is the earliest, though it's listed last.
- If a book was edited to give a split both positive and negative parts, its line has to be filed again before it can be corrected.
- The book remembers every amount that a line has had, and a file's line matches it at any of them. As many of the file's lines are matched as can be, one for one. The lines of the statement's month go first, then those that the file has at their present amount, then those loaded last.
- A file that has a corrected line at an old amount doesn't put that amount back, and the notice says so.
- If a file has both a line's present amount and an old one, and only one can be matched, the old one is added. An amount that the line never had is added with the usual warning.

**Splits**
- A split's field keeps every digit, comma and point, and takes no other character. It's read as a correction's amount is, except that a blank or a zero leaves its category out. A point alone isn't an amount.
- Enter gives the rest to the selected category, if its field is blank. If any field isn't an amount, the notice names its category and says why, nothing is filled in or saved, and the split stays open.

**Cards**
- A name's letters and digits may be of any script. Accents count, so `Credit` and `Crédit` are two cards.
- The notice only calls a card new if `--card` named it. It names every other card that has more than half of the file's lines.
- A card can be renamed to its own name in another case. If an edited book spells a card in two ways, its first line's spelling is kept.
- In a book with one card, the heading gives its name, unless that's Main.
- Undo goes back to the month and the line of the change. It goes back to that view too, unless all cards are shown.
- The Rules page lists every card's lines, whatever the view.

**Statements**
- These rules look only at the lines of the file's own card.
- A month is a statement, and not a calendar month. A statement stays whole, under the month of its last line.
- A statement's total is the sum of its lines, including payments and refunds.
- One row that can't be read, such as a footer with a total, refuses the whole file, with its line number.
- For a row above the titles, an amount column is any that has the title of an amount, a debit or a credit, even if the file's amounts come from another.
- A description with a line break that's followed by a date refuses the file, with the line where its row starts. So do quotes in any column that join lines which would each be a whole row, with a date and an amount. Other line breaks inside quotes load.
- Cells are parted by commas, semicolons, tabs or bars, whichever gives a row of titles.
- Each row is UTF-8 if all of its cells are valid, and otherwise Windows-1252, whose five unused bytes load too. A control character from U+0080 to U+009F is taken for the Windows-1252 character of that number, even in UTF-8 and in a saved book. So U+0092 is always a curly apostrophe.
- A file's titles and the names of its months are in English, and a year of two digits is in this century.
- An amount has at most two places, and is less than ten billion. `1,234` is a whole number, and `1.234` is refused.
- A description comes from Description, Transaction Description, Merchant, Merchant Name, Payee, Details, Transaction Details, Name or Memo, whichever is first in this list.
- Amounts come from debit and credit columns if there are both, and otherwise from Billing Amount or Billed Amount, then Amount, then Transaction Amount. If two columns have that title, as `Amount (JPY)` and `Amount (USD)` do, the file is refused unless the later one is blank or the same on every line.
- Purchases are shown as positive. A file's sign for them is the one given by `--purchases`, or else the one that most of its marked debits have, or else the one that most of its lines have, apart from marked credits. That last sign has to lead by three lines, or the file is refused. Lines of 0.00 don't count, and a file that has only marked credits needs no sign.
- A line is marked by a debit or a credit column, or else by the first mark that it has in this order: DR or CR on the amount itself, and then a word under a title such as Debit/Credit, in an untitled column after the amount, under Transaction Type, and under Type. A blank, or a word that's no mark, hides nothing.
- Debit, DR, D, DBIT, Purchase and Sale mark debits, and Credit, CR, C and CRDT mark credits. Payment, Refund and Return mark credits if most such lines are positive, and either way they come before a later column's word. Any other line goes by its sign.
- A marked line whose sign differs from most of its kind has been reversed, and counts the other way. If half of the credits are negative, those are the reversals.
- A file that covers more than 45 days is a history. Without `--month`, its lines go under their calendar months, and any that the book has are skipped. One old line is enough to make a history, so if it adds lines, the notice says where they went, and names `--month`.
- If a statement without `--month` adds lines to a month that has lines dated before the file's earliest, the notice counts those, and names `--month`.
- Without `--month`, a file that's wholly in the book changes nothing. Otherwise a statement's line is skipped if its month already has one with the same date, description and amount.
- The rest are matched, one for one, with such lines in other months. Where several could match, the one loaded last is taken. A line that has moved counts as loaded when it first came.
- With `--month`, a file that's wholly in the book ends up whole under that month, even if the lines that move share one date. No load mends a book that has a line twice.
- A new line is added with a warning if the book has a line that the file lacks, with the same date and description and another amount. Both then count.
- The notice says how many lines moved, and from which months. A month that's left with no lines disappears.

**Rules**
- A word with digits is usually dropped as a reference number, even if it's the name, so `123RF.COM LONDON` is known as `LONDON`.
- More words make a rule more specific, and then a narrower test of the amount. Two ranges are equally specific.
- A new rule reaches back into earlier months, and its preview shows those lines too.
- A proposed rule is for purchases or for credits, and never both, so a refund isn't filed by its purchase's rule.
- It's the broadest rule that would file the line as you did and contradicts the fewest of your choices, not counting refund links. It starts from the words of the name that similar choices share, then narrows the amounts, and then adds words.
- Its range goes from half the least of the similar amounts to twice the greatest, but only halfway to one that you filed elsewhere.
- A rule from a split divides other amounts in the same proportions, and leaves out a category whose share rounds to nothing. Two rules disagree about a line if they'd put any cent of it in different categories, or for a line of 0.00, if they name different ones.
- No rule is proposed if your rules already agree with the choice, if the line has no name, from a refund, or from a split that no rule could make, which only an edited book has. Nor is one proposed against a rule that has all of the line's words and its exact amount, which has to be removed first.

**Refunds**
- A purchase is offered if it's no later than the credit, has enough left to refund, and shares a word of its name or has just that amount left. Those on the credit's own card come before the rest. In each group, both come first, then the name alone, and the latest first among equals.
- A refund counts in its own month and on its own card, under its purchase's categories. It follows if the purchase is filed again, by hand or by a rule, and is undecided while the purchase is.
- A purchase's refunds count in date order, and in the order loaded within a date, whatever cards they're on and whatever order they were matched in.
- Each is set against what the earlier ones have left of each part. If just one part has exactly that amount left, it takes the whole refund. Otherwise the refund is shared in proportion to what's left. A refund lists only the categories that it takes something from.
- Odd cents go to the shares that lost most by rounding, and then to the earlier category.
- If a book was edited to give a purchase a negative part, only the refund that completes its return takes that part back.
- Removing a purchase, alone or with its month, unlinks its refunds. A removed refund no longer counts against its purchase.

**The book**
- Card payments count toward the statement total, but not toward spending.
- Categories can be added and renamed, but not removed. Only the first ten have keys, and two can't have names that differ only in case.
- The book doesn't remember that a line was removed, so a file that has it brings it back.
- After a line is removed, the next one is selected. If a removal leaves the month with no lines on any card, the book's latest month is shown. If the card that's shown disappears, all cards are. An empty book shows no month.
- A book that was edited by hand only has to add up.
- Mending a saved name can change its words, as from `JOE S` to `JOES`. Each rule that matched the old words then gets a copy with the new ones. A line that the rules would still put somewhere else, or leave undecided, is filed by hand where it was.
- Undo goes back to the start of the session, after its statement was loaded.
- Only one copy of the program can have a book open, though `--table` can read it meanwhile. A damaged book is refused and left as it is.
- A second copy does get in if the book's folder is moved or replaced. Whichever then finds that the book has changed under it leaves that alone, and its save fails. The same goes for a book that's edited or restored while the program is running. A book that has only gone missing from its folder is saved again.
- If a save fails, the screen says NOT SAVED and the save is tried again every two seconds. If it still fails on quitting, those changes are lost, and the program says so and exits with 1.
