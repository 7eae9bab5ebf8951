# Notes

## Open questions
- **Is a month a statement or a calendar month?** The totals have to equal the statement's, so a statement stays whole, under the month of its last line.
- **What makes a rule more specific?** Here it's more words, and then a narrower test of the amount: an exact amount, then a range, then any amount.
- **Does a new rule reach back into earlier months?** Here it does, and its preview shows those lines too.

## What must always hold
1. My category totals plus the undecided lines equal the statement total, to the cent.
2. A rule never overrides a choice that I made by hand.
3. When equally specific rules disagree, the line comes to me.
4. Adopting a rule does just what its preview showed.
5. A purchase is never refunded for more than it cost.
6. Every line of my statement is counted once, even if I load the file twice.
7. A choice that I've seen on the screen is saved, or else I'm told that it isn't.
