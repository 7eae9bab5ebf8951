import time { YearMonth }
import ./book { Book }
import ./cards
import ./samples { book_of, entry, file_under, groceries, home, november, part }
import ./screen { Screen, escape, left }

test "the table shows this month beside the earlier ones" {
  var ledger = book_of([("SAFEWAY", 50), ("IKEA", 100), ("WHO KNOWS", 7)])
  ledger.add_line(november, entry("2026-11-05", "SAFEWAY", 80), cards.main)
  file_under(edit ledger, 0, groceries)
  file_under(edit ledger, 1, home)
  file_under(edit ledger, 3, groceries)
  var screen = Screen.new(ledger)
  shown = screen.press("\t")
  expect shown.contains("Category 2026-11 2026-12\nGroceries 80.00 50.00 ▇▇▇▇▇▇▇\n")
  expect shown.contains("Undecided – 7.00\n= Statement total 80.00 157.00")
  expect not screen.press(left).contains("2026-12")
}

test "a month is removed only after y, and can be brought back" {
  var screen = Screen.new(book_of([("SAFEWAY", 50)]))
  expect screen.press("\tX{escape}").contains("statement 50.00")
  expect screen.press("Xy").contains("statement 0.00")
  expect screen.press("\t\t1snu").contains("SAFEWAY 50.00 ?")
}

test "credits keep their sign, on the line, in the heading and in the table" {
  var ledger = book_of([("TARGET", -50), ("WHO KNOWS", -7)])
  ledger.file(0, [part(groceries, -30), part(home, -20)])
  var screen = Screen.new(ledger, (120, 24))
  expect screen.press("").contains("TARGET -50.00 Groceries -30.00 + Home -20.00 hand")
  shown = screen.press("\t")
  expect shown.contains("Filed -50.00 + undecided -7.00 (1 line) = statement -57.00")
  expect shown.contains("Groceries -30.00\n") and shown.contains("Home -20.00\n")
  expect shown.contains(
    "= Spending -50.00\nCard payment –\nUndecided -7.00\n= Statement total -57.00"
  )
}

test "if the months don't all fit, the latest are shown" {
  var ledger = Book.new()
  for month in 1..=12 {
    ledger.add_line(
      YearMonth { year: 2026, month },
      entry("2026-01-01", "RENT", Money(month)),
      cards.main,
    )
  }

  var screen = Screen.new(ledger)
  shown = screen.press("\t")
  expect shown.contains("Category 2026-10 2026-11 2026-12\n")
  expect shown.contains("= Statement total 10.00 11.00 12.00")
}

test "a month is removed from just the cards that are shown, and stays while another has it" {
  var ledger = samples.two_cards()
  ledger.add_line(samples.december, entry("2026-12-04", "GARAGE", 30), samples.visa)
  var screen = Screen.in_november(ledger, :only(samples.visa))
  expect screen.press("\tX").contains("That's 4 lines on Visa,")
  shown = screen.press("y")
  expect shown.starts_with("November 2026 → · Visa") and shown.contains("statement 0.00")
  expect screen.press("v").contains("statement 57.00")
  expect screen.press("uX").contains("That's 8 lines on Amex and Visa,")
  expect screen.press("y").starts_with("December 2026 · Visa")
}

test "R renames the card that's shown, as one step for undo" {
  var screen = Screen.in_november(samples.two_cards())
  expect not screen.press("\tR").contains("Rename")
  expect screen.press("vvR").contains("Rename the card Visa")
  name = each("Joint", "VISA")
  shown = screen.press("{name}\r")
  expect shown.starts_with("November 2026 · {name}") and shown.contains("statement 75.00")
  expect screen.press("u").starts_with("November 2026 · Visa")
  expect screen.state.book.value == samples.two_cards()
}

test "a card can't be given another's name, or a bad one" {
  var screen = Screen.in_november(samples.two_cards(), :only(samples.visa))
  (name, reason) =
    each(("amex", "Another card has that name."), ("My card", "1 to 12"), ("", "1 to 12"))
  expect screen.press("\tR{name}\r").contains(reason)
  expect screen.state.book.value == samples.two_cards() and not screen.state.has_unsaved_changes
}
