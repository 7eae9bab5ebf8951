# Sort the Month's Spending

A full-screen terminal program that works out what the lines on a card statement were for. It strips dates and reference numbers from merchant names, and presents each unexplained line for a category or a split. From each choice it proposes a rule, and shows what that would catch and which of your earlier choices disagree. Refunds are offered against likely purchases. The result is a monthly spending table.

## Running it
Build it with `stet release -o out/spending`, and give it the CSV file that your bank exports. To try it on the samples:

    out/spending samples/november.csv --book tmp/demo    # sort a statement
    out/spending samples/december.csv --book tmp/demo    # your rules sort much of the next one
    out/spending --book tmp/demo                         # carry on where you left off
    out/spending --book tmp/demo --table                 # print the table

Your lines, choices and rules are the *book*, which is saved after every change. Without `--book`, it's in ~/.local/share/spending.

The file needs a row of titles, with a date, a description, and either an amount or a debit and a credit. If its dates or signs could be read two ways, the program asks you to add `--dates` or `--purchases`. A statement goes under the month of its last line, unless you add `--month 2026-12`.

You can load a download from mid-cycle, and the full statement later. Lines that went under another month move to the statement's, with your choices and refund links. There are two limits. If the lines that match all fall on one date, they may be separate fares on closing day, so they're added again, with a warning. And a file that's wholly in the book changes nothing, so its lines stay where they are.

| Where | Keys |
|-|-|
| Any page | Tab turns the page, ↑ ↓ select, ← → change the month, `u` undoes and `q` quits |
| Lines | `1` to `9` file the line, and `0` marks a card payment. `c` finds or makes a category, `s` splits, `r` matches a refund, `x` clears your choice, `p` proposes its rule again and `n` goes to the next undecided line |
| A proposed rule | Enter adopts it and Esc skips it. ← → and Space pick its words, and `a` changes its amounts |
| Spending | `r` renames a category, and `X` removes a month that was loaded by mistake |
| Rules | `x` removes a rule |

A rule matches a line that has all of its words and one of its amounts. The rule with the most words wins. After that an exact amount beats a range, and a range beats any amount. If the winners disagree, the line is marked as a tie, and you decide.

## What's proved
- A month's category totals plus its undecided amount equal the sum of its lines, to the cent. That each part is added to the right category is only tested.
- A line that you filed by hand goes where you put it, whatever the rules are. Adopting or removing a rule changes no choice, and making a choice changes no other.
- A line with no choice is filed if, and only if, some rule matches it and all of the most specific ones agree. It then goes where they say. Whether an amount is in a rule's range, and a split's proportions, are only tested.
- A split adds up to its line, and a purchase's refunds never come to more than it cost. A choice or a saved file that would break either is refused when it's entered.
- When a purchase's refunds are shared out, together they take no more from any part than the purchase put there, and a full return takes all of every part. Each purchase lists just its own refunds, by date and then as they were loaded. That each refund's line then gets its own shares is only tested.
- Loading a statement removes no line, and changes no line's date, description, amount, choice or refund link.

## What's only tested
- Reading a statement, cleaning up names, and counting each line once when a file is loaded again.
- Which lines move to another month, and that they're then counted once. This is tried on random downloads, beside a plain model.
- Which rule is proposed, and which purchases are offered for a refund.
- Which parts of a split each refund goes back to. This is tried on random returns, beside a plain model.
- That adopting a rule does just what its preview showed. This is tried on random steps, beside a plain model of the rules.
- The screen, the printed table and undo.
- Saving, including a kill, a power loss, a full disk and two copies at once.
- A book of 30,000 lines over ten years, with 1,000 rules.
