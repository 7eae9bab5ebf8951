# Sort the Month's Spending

This is a terminal program that helps you work out what the lines on a card statement were for. You give it the CSV file that your bank exports, and it shows you each line with the dates and reference numbers stripped from its name. You press a key to choose a category. It then proposes a rule, so that next month it can file such lines for you. The result is a monthly table of what the household spent.

## Your first month
Build the program, and open the sample statement:

    stet release -o out/spending
    out/spending samples/november.csv --book tmp/demo

The first line, SAFEWAY, is selected, and the categories are listed below with their keys.

1. Press `1` to file it under Groceries. The program proposes a rule for SAFEWAY, and shows the lines that it would catch, and any of your choices that disagree. Press Enter to adopt it, and the next undecided line is selected.
2. File SHELL with `3`, BLUE BOTTLE with `2` and NETFLIX with `8`. Press Enter after each to adopt its rule.
3. TARGET was for two things, so press `s` to split it. Type `100` beside Groceries, press ↓ three times to reach Home, and press Enter to put the rest there. Press Esc to skip the rule.
4. File the remaining lines with `4`, `0`, `3`, `2`, `5` and `7`, pressing Enter after each. The `0` marks a card payment, which counts toward the statement's total but isn't spending.
5. Press `q` to quit, and then print the table:

       out/spending --book tmp/demo --table

It prints this:

    Category           2026-11
    Groceries           247.19
    Eating out           43.84
    Transport           122.95
    Home                 72.39
    Bills               118.63
    Clothing            149.00
    Fun                  15.49
    = Spending          769.49
    Card payment       -612.50
    Undecided             0.00
    = Statement total   156.99

When you open the next statement, your rules file all but four of its twelve lines:

    out/spending samples/december.csv --book tmp/demo

The selected line is a credit from REI. Press `r` and then Enter to match it to November's purchase, which takes it off Clothing.

Your lines, choices and rules are called the *book*, which is saved after every change. Without `--book`, it's kept in ~/.local/share/spending. Run the program with no file to carry on where you left off.

### Keys
| Where | Keys |
|-|-|
| Any page | Tab turns the page, ↑ ↓ select, ← → change the month, `v` steps through the cards, `u` undoes and `q` quits |
| Lines | `1` to `9` file the line, and `0` marks a card payment. `c` finds or makes a category, `s` splits, `e` corrects the amount, `r` matches a refund, `x` clears your choice, `X` removes the line, `p` proposes its rule again and `n` goes to the next undecided line |
| A proposed rule | Enter adopts it and Esc skips it. ← → and Space pick its words, and `a` changes its amounts |
| Spending | `r` renames a category, `R` renames the card if just one is shown, and `X` removes the month from the cards that are shown |
| Rules | `x` removes a rule |

Undo goes back to the start of the session. It can't take back the loading of a file.

## Using it further
### Your bank's file
The file needs a row of titles, with a date, a description, and either an amount or a debit and a credit. If its dates could be read two ways, the program asks you to add `--dates day-first` or `month-first`.

Purchases are shown as positive, and refunds and payments as negative. If the file doesn't mark its debits, the sign that most lines have is taken to mean a purchase, if it leads by at least three lines. Otherwise the program asks you to add `--purchases positive` or `negative`.

### Rules
A rule matches a line that has all of its words and one of its amounts. The rule with the most words wins. After that an exact amount beats a range, and a range beats any amount. If the winners disagree, the line is marked as a tie, and you decide. A rule that was made from a split divides other lines in the same proportions.

### Refunds
A refund counts in its own month and on its own card, under its purchase's categories, and is undecided while the purchase is. The purchase may be on any card. Its refunds count by date, and then in the order that they were loaded.

### Months
A month here means a statement, which stays whole under the month of its last line, unless you add `--month 2026-12`. A file of more than 45 days is a *history*, even if just one line is that old. Without `--month`, its new lines go under their calendar months. The notice after a load tells you when that happened, and when a statement joined a month that has earlier lines.

If a statement went under the wrong month, load it again with `--month`. All of its lines move there, even if it's a history, and nothing is added. Without `--month`, a file that's wholly in the book changes nothing.

### Early downloads
You can load a download from the middle of the month, and the full statement later. Two lines are the same if their cards, dates, descriptions and amounts all are. Lines that went under another month move to the statement's, with your choices and refund links.

If the lines that match there all fall on one date, they may be separate fares on closing day. So they're added again, with a warning, even if you corrected them. So is a line whose amount has changed, as by a tip. Remove any extra line with `X`.

### Correcting an amount
If you have the receipt, press `e` on the line and type its right amount, with no sign. A credit stays a credit, and any other line is a purchase. The line keeps your choice and its refund links, and a split keeps its proportions. A file that has the line at any amount that it had before still matches it, and the notice says that your amount stands.

A correction is refused if a purchase would then be refunded for more than it cost, or if the book was edited to give the split parts of both signs.

In a correction or a split, `1,200` is 1,200.00 and `47,5` is 47.50. If what you typed isn't an amount, the program says why, and the question stays open.

### Several cards
One book holds all of your cards, which share their categories and rules. Say which card a file is for with `--card Visa`. A name has 1 to 12 letters, digits or hyphens, in any case, and a new one makes a card. You can leave it out while the book has just one, which is Main until you name it. The program starts on the card that you give, or else on all cards, and `--table` prints that view.

A file is only matched with its own card's lines, so the same fare on two cards counts twice. The notice warns you if another card has most of a file that added lines. To take them off the wrong card, view that card and press `X` on Spending. A card with no lines disappears.

### If a save fails
The screen says NOT SAVED, and the program keeps trying. It also says that if the book was changed from outside, as when its folder is restored and another window loads into it. It leaves that work alone, so quit and start again to see it. Your unsaved changes are then lost.

## What's proved, and what's only tested
The compiler proves what the book does with the lines, choices and amounts that it's given. Reading those from a file or from your keys is only tested. So a table can add up and still differ from your bank's total, as the limits below show. The proofs are about calls that return, and don't rule out a panic. What wasn't proved safe, such as that a purchase's parts can cover its refunds, is checked as the program runs.

These things are proved:
- **The table.** For each card and for the household, the categories and the undecided amount add up to the month's lines, to the cent. Each category has just what was filed there, and the household's amounts are the sums of the cards'.
- **Rules.** A rule never overrides your choice. A line with no choice is filed just when a rule matches it and all of the most specific ones agree. Adopting a rule does just what its preview lists.
- **Splits and refunds.** A split adds up to its line, and a purchase's refunds never come to more than it cost. They take no more from a category than the purchase put there, unless the book was edited to give it a negative part. Each choice is checked as it's made, and refused if it doesn't add up or refunds too much.
- **Loading.** Afterward the card has every line of the file, and no line has lost its choice or changed its amount. A file that's wholly on the card adds nothing. A load only repeats lines that the card had if they all fall on one date, and it then raises a warning. Other cards are left alone, and a refused file changes nothing. How a file is matched at a corrected line's old amount is only tested.
- **Correcting and removing.** A correction changes no rule, and no other line's amount, card, month or choice. A removal takes out just the lines that you asked for. The rest keep their choices, except that a refund of a removed purchase is unlinked.
- **Saving and undo.** Undo brings back the book exactly as it was. A change stays marked as unsaved until a write that has it succeeds. Each save checks that the file it replaces is a version which this copy has seen. Keeping track of those versions is only tested.

Everything else is only tested, much of it on random input or beside a plain model. That includes:
- Reading a statement and the amounts that you type, and cleaning up names.
- Which rule is proposed, which purchases are offered for a refund, and which parts get a refund or an odd cent.
- Which card a file goes to, when it's a history, and which of several equal lines moves.
- The keys, the screen, the printed table, and the notices with their warnings.
- That a saved book reads back the same, and survives a kill, a power loss, a full disk and two copies at once.
- A book of over 60,000 lines on two cards, with 1,000 rules.

`stet prove --list-claims` lists each claim that's proved.

## Limits
Most of these give a wrong total or category with no warning, so compare each month's total with your bank's.

**Lines that are missed**
- Two stray quotes, such as ditto marks, can join two rows and lose one. That's usually refused, but not if one of the rows has a quoted comma, or if the first quote is in the titles.
- Rows above the titles are skipped, unless one has a date in the titles' date column and an amount in an amount column, which refuses the file. So an earlier section whose columns are in another order is lost.
- The same fare on closing day in two statements counts once if they share a month, or if the second was downloaded early too.

**Lines that count twice, or shouldn't count**
- A line is added again if its date or description changes when it's posted, or if you load its file again to put `--dates` right. So is one that an older version misread, apart from a Windows-1252 name. A hold that the full statement drops stays in the book.
- Every row with a date and an amount counts, even a closing balance or a declined purchase.
- With no terminal and no `--table`, a file is saved to the book and the program then exits with an error. Its warnings, such as of a repeat, are never shown.
- A row is read as UTF-8 if it's valid, and otherwise as Windows-1252, and UTF-16 is refused. A name that isn't plain ASCII comes out wrong in any other encoding, in a row that's cut inside a letter, and in a Windows-1252 row that happens to be valid UTF-8, as `JOSÉ’S` is. Its line counts twice if you also load it correctly.

**Wrong signs**
- An unmarked file whose credits lead by three or more has every sign reversed, unless you give `--purchases`.
- Debit and Credit aren't marks under a title such as Direction, and nor are `Dr.` and `Cr.` with their points. A payment with no sign is then a purchase.
- Even with `--purchases positive`, a purchase is read as a credit if the Type column says Credit for the kind of card, or if the bank calls its purchases Payment. So is a positive returned payment that's the file's only Payment.
- If the Credit column writes credits as negative, and has just a payment and a reversal, the two swap signs.

**Wrong amounts and dates**
- Currency signs are ignored, so dollars and euros are added together.
- A file that's cut inside its last amount loads with what's left of it.
- A two-digit year that comes first is taken for the day, so `26-12-03` is 26 December 2003.

**Wrong categories**
- A rule's words also match a town, so the rule NEW YORK, from `NEW YORK TIMES`, files `HILTON NEW YORK NY`.
- A word with digits is usually dropped, so `CVS1234 SALEM OR` and `7-11 33012 SALEM OR` are both known as `SALEM OR`.
- Correcting a split purchase can move its refunds to other categories.
- After `c`, Enter picks the first category that contains what you typed, so `Car` picks Card payment. What's filed there isn't spending, even if you rename it.

**Things that you can't do**
- A merchant called THE and then a number, such as `THE 5 POINT CAFE`, gets no proposed rule, and isn't offered for a partial refund.
- A card's name can't have a combining mark, which rules out most Hindi, Tamil and Thai words, and an accent that's a separate character.
- An older version of the program refuses a book that has a corrected line. One from before cards refuses any book that this one has saved.
