# Sort the Month's Spending

A full-screen terminal program that sorts the lines of a card statement into categories.
