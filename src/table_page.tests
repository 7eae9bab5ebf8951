import ./samples { book_of, entry, file_under, groceries, home, november }
import ./screen { Screen, escape, left }

test "the table shows this month beside the earlier ones" {
  var ledger = book_of([("SAFEWAY", 50), ("IKEA", 100), ("WHO KNOWS", 7)])
  ledger.add_line(november, entry("2026-11-05", "SAFEWAY", 80))
  file_under(edit ledger, 0, groceries)
  file_under(edit ledger, 1, home)
  file_under(edit ledger, 3, groceries)
  var screen = Screen.new(ledger)
  shown = screen.press("\t")
  expect shown.contains("Category 2026-11 2026-12\nGroceries 80.00 50.00 ▇▇▇▇▇▇▇\n")
  expect shown.contains("Undecided – 7.00\n= Statement total 80.00 157.00")
  expect not screen.press(left).contains("2026-12")
}

test "a month is removed only after y, and can be brought back" {
  var screen = Screen.new(book_of([("SAFEWAY", 50)]))
  expect screen.press("\tX{escape}").contains("statement 50.00")
  expect screen.press("Xy").contains("statement 0.00")
  expect screen.press("\t\t1snu").contains("SAFEWAY 50.00 ?")
}
