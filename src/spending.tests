import ./samples { book_of, december, entry, file_under, groceries, home, november, part }

test "the table has a column for each month, which adds up to its statement" {
  var ledger = book_of([("TARGET", 1500), ("PAYMENT", -80), ("WHO KNOWS", 7.25), ("SAFEWAY", -5)])
  ledger.add_line(november, entry("2026-11-05", "SAFEWAY", 80), cards.main)
  ledger.file(0, [part(groceries, 300), part(home, 1200)])
  file_under(edit ledger, 1, book.card_payment)
  file_under(edit ledger, 4, groceries)
  ledger.link_refund(3, 4)
  expect as_text(ledger, [november, december], :household) == """
    Category           2026-11   2026-12
    Groceries            80.00    295.00
    Home                  0.00  1,200.00
    = Spending           80.00  1,495.00
    Card payment          0.00    -80.00
    Undecided             0.00      7.25
    = Statement total    80.00  1,422.25

    """
}

test "a category is printed even if its months cancel out" {
  var ledger = book_of([("IKEA", -80)])
  ledger.add_line(november, entry("2026-11-05", "IKEA", 80), cards.main)
  file_under(edit ledger, 1, home)
  ledger.link_refund(0, 1)
  expect as_text(ledger, [november, december], :household)
    .contains("Home                 80.00   -80.00\n")
}

test "the household's table gives each card's total, and a card's has just its own lines" {
  var ledger = samples.two_cards()
  ledger.add_line(december, entry("2026-12-04", "SHOP", -30), samples.amex)
  file_under(edit ledger, 0, home)
  ledger.link_refund(8, 0)
  expect as_text(ledger, [november, december], :household) == """
    Category           2026-11  2026-12
    Home                 60.00   -30.00
    = Spending           60.00   -30.00
    Undecided            72.00     0.00
    = Statement total   132.00   -30.00
    on Amex              57.00   -30.00
    on Visa              75.00     0.00

    """
  expect as_text(ledger, [november, december], :only(samples.visa)) == """
    Category           2026-11  2026-12
    Home                 60.00     0.00
    = Spending           60.00     0.00
    Undecided            15.00     0.00
    = Statement total    75.00     0.00

    """
}
