import ./samples { book_of, december, entry, file_under, groceries, home, november, part }

test "each part counts under its category, and the rest is undecided" {
  var ledger = book_of([("TARGET", 50), ("SAFEWAY", 12.34), ("WHO KNOWS", 7), ("TARGET", -2)])
  ledger.add_line(november, entry("2026-11-05", "SAFEWAY", 1000), cards.main)
  ledger.file(0, [part(groceries, 30), part(home, 20)])
  file_under(edit ledger, 1, groceries)
  file_under(edit ledger, 4, groceries)
  expect of(ledger, december, :household) == Totals {
    by_category: [0, 42.34, 0, 0, 20, 0, 0, 0, 0, 0],
    undecided: 5,
    undecided_lines: 2,
    statement: 67.34,
  }

  expect ledger.months() == [november, december]
}
