import ./cards
import ./samples { book_of, december, eating_out, entry, groceries, november, rule, transport }
import ./screen { Screen, down, escape, left, right, up }

fn three_lines() -> Book {
  book_of([("SAFEWAY #1234", 12.34), ("SQ *CORNER CAFE 12/02", 4.50), ("SHELL 5744", 40)])
}

test "a digit files the line, and the next undecided one is presented" {
  var screen = Screen.new(three_lines())
  expect screen.press("").contains("2026-12-01 12.34 SAFEWAY #1234\nWhat was this for?")
  shown = screen.file("1")
  expect shown.contains("01 Dec SAFEWAY 12.34 Groceries hand\n02 Dec CORNER CAFE 4.50 ?")
  expect shown.contains("Filed 12.34 + undecided 44.50 (2 lines) = statement 56.84")
  expect shown.contains("4.50 SQ *CORNER CAFE 12/02")
}

test "lines that were skipped come round again" {
  var screen = Screen.new(three_lines())
  expect screen.file("nn3").contains("12.34 SAFEWAY #1234")
  _ = screen.file("1")
  expect screen.file("2").contains("Every line of this month is decided.")
  expect not screen.press(up).contains("Every line")
}

test "a choice can be changed, cleared and undone" {
  var screen = Screen.new(three_lines())
  _ = screen.file("1")
  expect screen.file("{up}4").contains("SAFEWAY 12.34 Home")
  expect screen.press("{up}x").contains("SAFEWAY 12.34 ?")
  expect screen.press("{down}uu").contains("You chose Groceries.")
  expect screen.press("uu").contains("There's nothing to undo.")
  expect screen.state.book.value == three_lines()
}

test "x says so if there's no choice to clear, and changes nothing" {
  ledger = samples.november_book([
    ("03", "SHOP", 60),
    ("04", "CAFE", 15),
    ("05", "SHOP", 15),
    ("09", "SHOP", -15),
  ])
  var screen = Screen.in_november(ledger)
  expect screen.press("x").contains("This line has no choice of yours to clear.")
  expect screen.state.book.value == ledger and not screen.state.has_unsaved_changes
}

test "the arrows move between months" {
  var ledger = three_lines()
  ledger.add_line(november, entry("2026-11-05", "BAKERY", 3), cards.main)
  var screen = Screen.new(ledger)
  expect screen.press(left).contains("November 2026 →") and screen.press(left).contains("BAKERY")
  expect screen.press(right).contains("← December 2026")
}

test "a line that a rule explains is passed over, and a tie is presented with its rules" {
  var ledger = three_lines()
  ledger.adopt(rule("SAFEWAY", groceries))
  ledger.adopt(rule("CAFE", eating_out))
  ledger.adopt(rule("CORNER", transport))
  var screen = Screen.new(ledger)
  shown = screen.press("")
  expect shown.contains("SAFEWAY 12.34 Groceries rule\n02 Dec CORNER CAFE 4.50 ? tie")
  expect shown.contains("you:\nCAFE, any purchase → Eating out\nCORNER, any purchase → Transport")
  expect screen.press(up).contains("Filed by the rule SAFEWAY, any purchase → Groceries.")
}

test "lines are listed by date, and a key files the one that's shown" {
  var ledger = three_lines()
  ledger.add_line(december, entry("2026-11-30", "BAKERY", 3), cards.main)
  var screen = Screen.new(ledger)
  expect screen.file("1").contains("30 Nov BAKERY 3.00 Groceries hand\n01 Dec SAFEWAY 12.34 ?")
}

test "undo goes back to the month of the change" {
  var ledger = three_lines()
  ledger.add_line(november, entry("2026-11-05", "BAKERY", 3), cards.main)
  var screen = Screen.new(ledger)
  _ = screen.file("1")
  expect screen.press("{left}u").contains("01 Dec SAFEWAY 12.34 ?")
}

test "X names the line, which is removed only after y, and can be brought back" {
  var screen = Screen.new(three_lines())
  asked = screen.press("{down}X")
  expect asked.contains("Remove this line?") and asked.contains("2026-12-02 CORNER CAFE 4.50")
  expect screen.press(escape).contains("statement 56.84") and not screen.state.has_unsaved_changes

  // Other keys can't change which line the question is about.
  shown = screen.press("X{up}ny")
  expect shown.contains("statement 52.34") and shown.contains("40.00 SHELL 5744")
  expect screen.press("u").contains("4.50 SQ *CORNER CAFE 12/02")
  expect screen.state.book.value == three_lines()
}

test "a month goes with its last line" {
  var ledger = three_lines()
  ledger.add_line(november, entry("2026-11-05", "BAKERY", 3), cards.main)
  var screen = Screen.new(ledger)
  shown = screen.press("{down}{down}XyXyXy")
  expect shown.starts_with("November 2026 Lines") and shown.contains("BAKERY")
  expect screen.press("u").contains("01 Dec SAFEWAY")
}

test "removing lines around a purchase's refunds" {
  var screen = Screen.new(book_of([("CAFE", 5), ("STORE", 100), ("STORE", -30), ("STORE", -30)]))
  _ = screen.file("{down}s70{down}{down}{down}\r")
  _ = screen.press("r\rr\r")
  for (keys, groceries_row, total) in [
    ("", "40.00", "45.00"),
    ("Xy", "40.00", "40.00"),
    ("{down}Xy", "70.00", "70.00"),
  ] {
    _ = screen.press(keys)
    shown = screen.spending_page()
    expect shown.contains("Groceries {groceries_row}") and shown.contains("Home –")
    expect shown.contains("= Statement total {total}")
  }

  expect screen.press("{up}Xy").contains("Filed 0.00 + undecided -30.00 (1 line)")
  expect screen.state.book.lines.map(line => line.choice) == [:unmade]
  expect screen.press("Xy").starts_with("The book is empty")
  expect not screen.press("Xy\tX").contains("2026") and screen.state.book.months() == []
  expect screen.press("u").starts_with("December 2026")
}

test "every key is listed in a window of the usual width" {
  var ledger = book_of([("GAP", -5)])
  if each(true, false) {
    ledger.add_line(november, entry("2026-11-05", "BUS", 3), samples.visa)
  }

  var screen = Screen.new(ledger)
  shown = screen.file("1")
  expect shown.contains("shift+x remove") and shown.contains("q quit")
}

test "each line says which card it's on, if several are shown" {
  var screen = Screen.in_november(samples.two_cards())
  expect screen.press("")
    .contains("By Card\n03 Nov SHOP 60.00 ? Visa\n05 Nov BUS 2.50 ? Visa\n05 Nov BUS 2.50 ? Amex")
  expect screen.press("v").contains("By\n05 Nov BUS 2.50 ?\n")
}

test "a card goes with its last line, and then all cards are shown" {
  var ledger = samples.two_cards()
  ledger.add_line(november, entry("2026-11-05", "BUS", 2.50), "Diners")
  var screen = Screen.in_november(ledger, :only("Diners"))
  expect screen.press("X").contains("2026-11-05 BUS 2.50 on Diners")
  expect screen.press("y").starts_with("November 2026 · All cards")
  expect screen.state.book.value == samples.two_cards()
}
