# Notes

## Open questions
None.

## What must always hold
README.md's limits give the known cases in which a file's lines are misread, missed or counted twice.

1. In every month, each card's category totals plus its undecided lines equal the sum of its lines, to the cent. Each of the household's figures is the sum of the cards'.
2. A rule never overrides a choice that I made by hand.
3. When equally specific rules disagree, the line comes to me.
4. Adopting a rule does just what its preview showed.
5. A purchase is never refunded for more than it cost. Nor do its refunds take more from a category than it put there, so a full return leaves nothing in any.
6. Every line of my statement is counted once, and keeps what I decided about it, even if it moves to another month. So a file that's wholly in the book adds and removes no line, and changes no choice or refund link. Doing any load twice in a row is the same as doing it once.
7. A refused file leaves the book as it was.
8. A row's description reads the same, whatever the file's other rows hold.
9. Removing a line takes out just that line, and nothing that I load or remove on one card adds, removes or moves a line of another. The lines that are left alone keep their months, choices and refund links, except that a refund of a removed purchase is unlinked.
10. Correcting a line changes no rule, and no other line's amount, card, month or choice. Undoing it brings back the line exactly as it was, with its split.
11. A split is saved with just the amounts that I typed, and the rest where I put it, or else it isn't saved.
12. The view never changes where a line is filed, or what a rule or a refund does.
13. A choice that I've seen on the screen is saved, or else I'm told that it isn't. No copy of the program ever saves over work that another copy saved and it hasn't seen.

## Other rules
**Reading a file**
- Cells are parted by commas, semicolons, tabs or bars, whichever gives a row of titles. Titles and the names of months are in English, and a year of two digits is in this century.
- One row that can't be read, such as a footer with a total, refuses the whole file, with its line number.
- For a row above the titles, an amount column is any that has the title of an amount, a debit or a credit, even if the file's amounts come from another.
- Below the titles, a line break inside quotes refuses the file in two cases, with the line where its row starts. Either it's in a description and a date follows it, or two of the joined lines are whole rows, with a date and an amount, once they're cut at every separator. That misses a row with a separator inside a cell.
- A control character from U+0080 to U+009F is taken for the Windows-1252 character of that number, even in UTF-8 and in a saved book. So U+0092 is always a curly apostrophe. That encoding's five unused bytes load too.
- A description comes from Description, Transaction Description, Merchant, Merchant Name, Payee, Details, Transaction Details, Name or Memo, whichever is first in this list.
- Amounts come from debit and credit columns if there are both, and otherwise from Billing Amount or Billed Amount, then Amount, then Transaction Amount. If two columns have that title, as `Amount (JPY)` and `Amount (USD)` do, the file is refused unless the later one is blank or the same on every line.
- An amount has at most two places, and is less than ten billion. `1,234` is a whole number, and `1.234` is refused.

**Purchases and credits**
- A file's sign for purchases is the one given by `--purchases`, or else the one that most of its marked debits have, or else the one that leads by three among its lines, apart from marked credits. Lines of 0.00 don't count, and a file that has only marked credits needs no sign.
- A line is marked by a debit or a credit column, or else by the first mark that it has in this order: DR or CR on the amount itself, and then a word under a title such as Debit/Credit, in an untitled column after the amount, under Transaction Type, and under Type. A blank, or a word that's no mark, hides nothing.
- Debit, DR, D, DBIT, Purchase and Sale mark debits, and Credit, CR, C and CRDT mark credits. Payment, Refund and Return mark credits if most such lines are positive, and either way they come before a later column's word. Any other line goes by its sign.
- A marked line whose sign differs from most of its kind has been reversed, and counts the other way. If half of the credits are negative, those are the reversals.

**Loading**
- A statement's line is skipped if its month already has it. The rest are matched, one for one, with lines in other months. Where several could match, the one loaded last is taken, and a line that has moved counts as loaded when it first came.
- As many of a file's lines as can be are matched with corrected ones, one for one. The lines of the statement's month go first, then those that the file has at their present amount, then those loaded last. If the file has both a line's present amount and an old one, and only one can be matched, the old one is added.
- The warning of a changed amount is given if the card has a line that the file lacks, with a new line's date and description.
- The notice says how many lines moved, and from which months. It only calls a card new if `--card` named it. If the file adds lines, it names every other card that has more than half of the file.
- A month that's left with no lines disappears.

**Rules**
- A range includes both of its ends, and two ranges are equally specific.
- A new rule reaches back into earlier months, and its preview shows those lines too. The Rules page lists every card's lines, whatever the view.
- A proposed rule is for purchases or for credits, and never both, so a refund isn't filed by its purchase's rule.
- It's the broadest rule that would file the line as you did and contradicts the fewest of your choices, not counting refund links. It starts from the words of the name that similar choices share, then narrows the amounts, and then adds words.
- Its range goes from half the least of the similar amounts to twice the greatest, but only halfway to one that you filed elsewhere.
- A rule from a split leaves out a category whose share rounds to nothing. Two rules disagree about a line if they'd put any cent of it in different categories, or for a line of 0.00, if they name different ones.
- No rule is proposed if your rules already agree with the choice, if the line has no name apart from THE, from a refund, or from a split that no rule could make, which only an edited book has. Nor is one proposed against a rule that has all of the line's words and its exact amount, which has to be removed first.

**Splits and corrections**
- A split's field keeps every digit, comma and point, and takes no other character. A blank or a zero leaves its category out, and a point alone isn't an amount. Enter only fills in the selected field if it's blank, and if every field can be read.
- A corrected amount has no currency sign.
- A corrected split is scaled from what it is now, and loses any part that comes to nothing. That part only comes back by undo.
- In a corrected split or a shared refund, odd cents go to the parts that lost most by rounding, and then to the earlier category. Card payment is the earliest, though it's listed last.

**Refunds**
- A purchase is offered if it's no later than the credit, has enough left to refund, and shares a word of its name or has just that amount left. Its name is its first two words apart from THE, and ends sooner where a number or the like was stripped.
- Those on the credit's own card come before the rest. In each group, those with both likenesses come first, then the name alone, and the latest first among equals.
- A refund follows its purchase if that's filed again, by hand or by a rule.
- Each refund is set against what the earlier ones, on any card, have left of each part. If just one part has exactly that amount left, it takes the whole refund. Otherwise the refund is shared in proportion to what's left. A refund lists only the categories that it takes something from.
- If a book was edited to give a purchase a negative part, only the refund that completes its return takes that part back.

**Cards and categories**
- A card's name takes Unicode's letters and digits, within the limit that README.md gives. Accents count, so `Credit` and `Crédit` are two cards.
- A card can be renamed to its own name in another case, but not to another card's. If an edited book spells a card in two ways, its first line's spelling is kept.
- In a book with one card, the heading gives its name, unless that's Main. A book from before cards has all of its lines on Main.
- Categories can't be removed. Only the first ten have keys, and two can't have names that differ only in case.

**Removing and undoing**
- The book doesn't remember that a line was removed, so a file that has it brings it back.
- After a line is removed, the next one is selected. If a removal leaves the month with no lines on any card, the book's latest month is shown. If the card that's shown disappears, all cards are. An empty book shows no month.
- Undo goes back to the month and the line of the change. It goes back to that view too, unless all cards are shown.

**The saved book**
- A book that was edited by hand only has to add up. A damaged one is refused and left as it is.
- Mending a saved name can change its words, as from `JOE S` to `JOES`. Each rule that matched the old words then gets a copy with the new ones. A line that the rules would still put somewhere else, or leave undecided, is filed by hand where it was.
- A second copy of the program is refused while the first has the book open, though `--table` can read it meanwhile.
- A second copy does get in if the book's folder is moved or replaced. Whichever then finds that the book has changed under it leaves that alone, and its save fails. The same goes for a book that's edited or restored while the program is running. A book that has only gone missing from its folder is saved again.
- If a save fails, it's tried again every two seconds. If it still fails on quitting, those changes are lost, and the program says so and exits with 1.
