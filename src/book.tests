import ./samples { book_of, groceries, home, part }

test "a split has to add up to its line, to the cent" {
  var ledger = book_of([("TARGET", 50)])
  expect ledger.file(0, [part(groceries, 30), part(home, each(19.99, 20.01))]) fails :wrong_total
  expect ledger.file(0, [part(99, 50)]) fails :no_such_category
  expect ledger.lines[0].choice == :unmade

  ledger.file(0, [part(home, 20), part(groceries, 30)])
  expect ledger.lines[0].choice == :filed([part(groceries, 30), part(home, 20)])
  ledger.clear_choice(0)
  expect ledger.lines[0].choice == :unmade
}

test "a line for nothing still needs a category" {
  var ledger = book_of([("CARD CHECK", 0)])
  expect ledger.file(0, []) fails :wrong_total
  ledger.file(0, [part(home, 0)])
}
