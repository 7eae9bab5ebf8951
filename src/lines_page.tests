import ./samples { book_of, december, eating_out, entry, groceries, november, rule, transport }
import ./screen { Screen, down, left, right, up }

fn three_lines() -> Book {
  book_of([("SAFEWAY #1234", 12.34), ("SQ *CORNER CAFE 12/02", 4.50), ("SHELL 5744", 40)])
}

test "a digit files the line, and the next undecided one is presented" {
  var screen = Screen.new(three_lines())
  expect screen.press("").contains("2026-12-01 12.34 SAFEWAY #1234\nWhat was this for?")
  shown = screen.file("1")
  expect shown.contains("01 Dec SAFEWAY 12.34 Groceries hand\n02 Dec CORNER CAFE 4.50 ?")
  expect shown.contains("Filed 12.34 + undecided 44.50 (2 lines) = statement 56.84")
  expect shown.contains("4.50 SQ *CORNER CAFE 12/02")
}

test "lines that were skipped come round again" {
  var screen = Screen.new(three_lines())
  expect screen.file("nn3").contains("12.34 SAFEWAY #1234")
  _ = screen.file("1")
  expect screen.file("2").contains("Every line of this month is decided.")
  expect not screen.press(up).contains("Every line")
}

test "a choice can be changed, cleared and undone" {
  var screen = Screen.new(three_lines())
  _ = screen.file("1")
  expect screen.file("{up}4").contains("SAFEWAY 12.34 Home")
  expect screen.press("{up}x").contains("SAFEWAY 12.34 ?")
  expect screen.press("{down}uu").contains("You chose Groceries.")
  expect screen.press("uu").contains("There's nothing to undo.")
  expect screen.state.book.value == three_lines()
}

test "the arrows move between months" {
  var ledger = three_lines()
  ledger.add_line(november, entry("2026-11-05", "BAKERY", 3))
  var screen = Screen.new(ledger)
  expect screen.press(left).contains("November 2026 →") and screen.press(left).contains("BAKERY")
  expect screen.press(right).contains("← December 2026")
}

test "a line that a rule explains is passed over, and a tie is presented with its rules" {
  var ledger = three_lines()
  ledger.adopt(rule("SAFEWAY", groceries))
  ledger.adopt(rule("CAFE", eating_out))
  ledger.adopt(rule("CORNER", transport))
  var screen = Screen.new(ledger)
  shown = screen.press("")
  expect shown.contains("SAFEWAY 12.34 Groceries rule\n02 Dec CORNER CAFE 4.50 ? tie")
  expect shown.contains("you:\nCAFE, any purchase → Eating out\nCORNER, any purchase → Transport")
  expect screen.press(up).contains("Filed by the rule SAFEWAY, any purchase → Groceries.")
}

test "lines are listed by date, and a key files the one that's shown" {
  var ledger = three_lines()
  ledger.add_line(december, entry("2026-11-30", "BAKERY", 3))
  var screen = Screen.new(ledger)
  expect screen.file("1").contains("30 Nov BAKERY 3.00 Groceries hand\n01 Dec SAFEWAY 12.34 ?")
}

test "undo goes back to the month of the change" {
  var ledger = three_lines()
  ledger.add_line(november, entry("2026-11-05", "BAKERY", 3))
  var screen = Screen.new(ledger)
  _ = screen.file("1")
  expect screen.press("{left}u").contains("01 Dec SAFEWAY 12.34 ?")
}
