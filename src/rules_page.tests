import ./samples { book_of, file_under, groceries, home, rule, transport }
import ./screen { Screen, down }

test "removing a rule gives its lines back, and leaves the hand choices" {
  var ledger = book_of([("SHELL", 40), ("SHELL", 5), ("SAFEWAY", 9)])
  file_under(edit ledger, 1, home)
  ledger.adopt(rule("SAFEWAY", groceries))
  ledger.adopt(rule("SHELL", transport))
  var screen = Screen.new(ledger)
  expect screen.press("\t\t{down}").contains("2 lines.\n2026-12-02 SHELL 5.00 → Home")
  expect screen.press("x").contains("Filed 14.00 + undecided 40.00")
  expect screen.press("x").contains("There are no rules yet.")
  expect screen.press("uu").contains("Filed 54.00")
}
