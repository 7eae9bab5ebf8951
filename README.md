# Sort the Month's Spending

A full-screen terminal program that works out what the lines on a card statement were for. It strips dates and reference numbers from merchant names, and presents each unexplained line for a category or a split. From each choice it proposes a rule, and shows what that would catch and which of your earlier choices disagree. Refunds are offered against likely purchases. The result is a monthly spending table for the household, with each card's own total.

## Running it
Build it with `stet release -o out/spending`, and give it the CSV file that your bank exports. To try it on the samples:

    out/spending samples/november.csv --book tmp/demo    # sort a statement
    out/spending samples/december.csv --book tmp/demo    # your rules sort much of the next one
    out/spending --book tmp/demo                         # carry on where you left off
    out/spending --book tmp/demo --table                 # print the table

Your lines, choices and rules are the *book*, which is saved after every change. Without `--book`, it's in ~/.local/share/spending.

If the book is changed from outside while the screen is open, as when its folder is restored and another window loads into it, the screen says NOT SAVED and leaves that work alone. Quit and start again to see it. Your unsaved changes are then lost.

The file needs a row of titles, with a date, a description, and either an amount or a debit and a credit. If its dates could be day-first or month-first, the program asks you to add `--dates`. If it doesn't mark its debits, the sign that most lines have is taken to mean a purchase, if it leads by at least three lines. Otherwise the program asks you to add `--purchases positive` or `negative`. A statement goes under the month of its last line, unless you add `--month 2026-12`.

You can load a download from mid-cycle, and the full statement later. Lines that went under another month move to the statement's, with your choices and refund links. If the lines that match all fall on one date, they may be separate fares on closing day, so they're added again, with a warning, even if you corrected them. So is a line whose amount has changed, as by a tip. Remove the extra line with `X`.

If you have the receipt, press `e` on the line and type its right amount, with no sign. The line keeps your choice and its refund links, and a split keeps its proportions. A file that has the line at that amount, or at any that it had before, matches it, and your amount stands. A correction is refused if a purchase would then be refunded for more than it cost.

Commas and points mean the same in a split as in a correction, so `1,200` is 1,200.00 and `47,5` is 47.50. Enter gives the rest to the selected category. If a field isn't an amount, it says why, and the split stays open.

If a statement went under the wrong month, load it again with `--month`. Its lines move there, and nothing is added. Without `--month`, a file that's wholly in the book changes nothing. The notice tells you when a file of more than 45 days went under calendar months, and when a statement joined a month that has earlier lines.

One book holds all of your cards, which share their categories and rules. Say which card a file is for with `--card Visa`. A name has 1 to 12 letters, digits or hyphens, in any case, and a new one makes a card. You can leave it out while the book has just one, which is Main until you name it. A file is only matched with its own card's lines, so the same fare on two cards counts twice. If it adds lines and another card has most of them, the notice says so. To take them off the wrong card, view that card and press `X` on Spending. A card with no lines disappears.

The program starts on the card given by `--card`, or else on all cards, and `--table` prints that view. A refund can be matched to a purchase on any card, and counts on its own.

| Where | Keys |
|-|-|
| Any page | Tab turns the page, ↑ ↓ select, ← → change the month, `v` steps through the cards, `u` undoes and `q` quits |
| Lines | `1` to `9` file the line, and `0` marks a card payment. `c` finds or makes a category, `s` splits, `e` corrects the amount, `r` matches a refund, `x` clears your choice, `X` removes the line, `p` proposes its rule again and `n` goes to the next undecided line |
| A proposed rule | Enter adopts it and Esc skips it. ← → and Space pick its words, and `a` changes its amounts |
| Spending | `r` renames a category, `R` renames the card if just one is shown, and `X` removes the month from the cards that are shown |
| Rules | `x` removes a rule |

A rule matches a line that has all of its words and one of its amounts. The rule with the most words wins. After that an exact amount beats a range, and a range beats any amount. If the winners disagree, the line is marked as a tie, and you decide.

## Limits
- **A closing-day fare.** If two statements each have the same fare on closing day, it counts once when they share a month. It also moves with the other lines, and so counts once, when the second statement was downloaded early too.
- **An unmarked file whose credits lead by three** or more is read with every sign reversed. Load it with `--purchases`.
- **A returned payment that's a file's only Payment** is read as a credit, if the file's purchases are positive.
- **Rows above the titles** are skipped, as an account number should be, unless one has a date in the titles' date column and an amount in an amount column. That refuses the file, with the first such line's number. So an earlier section whose columns are in another order is skipped, with no warning.
- **Other encodings.** Each row is read as UTF-8 if it's valid, and otherwise as Windows-1252. UTF-16 is refused. In any other encoding, such as Mac Roman or Shift JIS, a name that isn't plain ASCII comes out wrong, and its line counts twice if you also load it in another. The same goes for a UTF-8 row that's itself cut inside a letter, and for a Windows-1252 row that happens to be valid UTF-8, as `JOSÉ’S` is.
- **A two-digit year that comes first** is taken for the day, so `26-12-03` is 26 December 2003.
- **Lines that an older version misread** stay as they were saved, apart from Windows-1252 names such as `JOE’S`. Loading their file again adds them as they're read now, so remove the old ones with `X`.
- **An older version of the program** refuses a book that has a corrected line. One from before cards refuses any book that this one has saved.

## What's proved
The proofs are about what the book does with the lines, choices and amounts that it's given. Reading those from a file or from your keys is only tested, and so are cleaning up names, drawing the screen and the saved file's contents. So a table can add up and still differ from your bank's total, if a line was missed or its sign was misread. REVIEWS.md has such cases.

**The table**, for one card or for all
- Each category has one row, under its own name. Its amount for a month is the sum of the parts that the month's lines have under that category, and the undecided amount is the sum of the lines that have none.
- In each column, the categories other than card payments add up to the spending. That, card payments and the undecided amount equal the sum of the month's lines, to the cent.
- The household's amount for each category, its undecided amount and its statement total are each the sum of the cards'. With several cards, its table has one row for each, with the sum of that card's lines.
- Changing the view changes nothing in the book, and a line counts under the same categories in every view.

**Choices and rules**
- A line that you filed by hand goes where that choice says, whatever the rules are. Adopting or removing a rule changes no choice, and making a choice changes no other.
- A line with no choice is filed if, and only if, some rule matches it and all of the most specific ones agree. It then goes where they say. A range includes both of its ends, and a rule for "any purchase" matches no credit.
- A rule's shares add up to the line, and each is less than a cent from its exact proportion. Which shares get the odd cents is only tested.
- Adopting a rule does just what its open preview lists: those lines go where it says, and no other line moves. A preview is never out of date. It lists each line that the rule matches, once, and marks each one whose choice by hand differs from the rule.

**Refunds**
- A split adds up to its line, and a purchase's refunds never come to more than it cost. A credit that you match to a purchase is accepted if the purchase has that much left.
- A refund is undecided just when its purchase is. A purchase's refunds count by date, and then as they were loaded.
- Together, the lines that are matched to a purchase take no more from a category than the purchase put there, unless the book was edited to give it a negative part. A full return takes it all, even then.

**Corrections**
- Correcting a line changes no rule, and no other line's amount, card, month or choice. Refunds go by the new amount, so the refunds of the same purchase may then count under other categories.
- The line gets the new amount. A credit stays a credit, and any other line is a purchase. It keeps its card, month, date, description and refund links, and remembers each amount that it had.
- A split keeps its proportions, to within a cent, and loses any part that comes to nothing. Any other choice stays as it was.
- A valid amount is only refused if a purchase would be refunded for more than it cost, or if the book was edited to give the split parts of both signs. A refusal changes nothing in the book.

**Loading a statement.** Two lines are the same only if their cards, dates, descriptions and amounts all are. If a file has a corrected line at an old amount, the line can stand for that one instead. Pairing those up is only tested.
- After a file is loaded, the book has each of its lines, at least as many times as the file does. A file that's wholly in the book adds no line, even with `--month`. Doing the same load twice in a row is the same as doing it once, though that's only tested for a file that has a corrected line's old amount.
- A load only adds lines that the book already had if they all fall on one date, and it then raises a warning. That can happen to a corrected line too. That you see the warning is only tested.
- A statement that has anything new, or any file with `--month`, ends up whole under its month, which gains no other line. A history, which is a long file loaded without `--month`, puts its new lines under their calendar months, and moves none.
- Loading removes no line, and changes no line's card, date, description, amount, choice or refund link. It adds and moves lines only on the file's card. With several cards, a file needs `--card`.
- A file that's refused leaves the book as it was.

**Removing and renaming**
- Removing a month takes out just its lines on the cards that are shown, and is never refused. The others keep their order, cards, months, choices and links, except that a refund of a removed purchase is unlinked.
- Removing the selected line takes out just that line, and keeps the others in the same way.
- Renaming a card changes just that name on its lines, and never gives it exactly another card's name.

**Saving and undo**
- Each change that you make on the screen is one step for undo, which brings back the book exactly as it was. A load can't be undone, and nor can an earlier session's changes.
- A change stays marked as unsaved until a write of the book that has it succeeds. Each time the program goes to save, the book ends up saved or there's a failure for the screen to show.

## What's checked as it runs
- A choice, a rule or a saved book is refused if a split doesn't add up, a category doesn't exist, or a purchase would be refunded for more than it cost. It's proved that a book never holds any of those.
- Each save looks at the file that it would replace, and is refused unless that's a version which this copy has seen. It's proved that the check is made. Keeping track of those versions is only tested.
- The proofs are about calls that return, and don't rule out a panic. Indexes and sums that weren't proved safe are checked, and so is that a purchase's parts can cover its refunds.

## What's only tested
- Reading a statement, including which columns it uses, which lines are credits, each row's encoding, and when its signs, its quotes or a line above its titles get it refused. This is tried on random files, in many layouts.
- Cleaning up names, that a history is more than 45 days, and the warnings about a changed amount, a guessed month or a wrong card.
- Which card `--card` picks, that a card's name is the same in any case, and the order of the cards.
- Adding and renaming a category, which months get a column, and which lines a month lists.
- Which of several equal lines moves, and that a new statement's matches on one date are added and not moved. This is tried on random downloads, beside a plain model.
- That a file with corrected lines' old amounts adds none of them again, and that a second load of it changes nothing. This is tried on random files and corrections, beside a search of every way to pair the lines.
- Reading an amount that you type for a split or a correction, and that correcting a line to the amount that it has changes nothing.
- That a split is saved with just the amounts that you typed, and the rest where you put it. This is tried on random fields, beside what a correction makes of each.
- Which rule is proposed, and which purchases are offered for a refund, in what order.
- Which parts of a split each refund goes back to. This is tried on random returns, beside a plain model.
- That each other command changes the line, rule or month that's selected. Random steps file, split, refund, correct, adopt, load, remove a line or a month, change the view, rename a card, undo and restart, and every line and each view's cells are then compared with a plain model.
- The keys, the screen, the notices and the printed table.
- That a saved book reads back the same, that an older one opens on Main, and that the book is saved before the screen shows a change. This includes a kill, a power loss, a full disk and two copies at once.
- That no copy saves over another's work. This is tried on random windows and loads, while the book's folder is moved and replaced.
- That an older book's Windows-1252 names are mended, and that each line which its rules filed stays where it was.
- A book of 30,000 lines over ten years, with 1,000 rules, and as many lines again on a second card, whose purchases are then all corrected.
