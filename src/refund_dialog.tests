import ./book { Book }
import ./cards
import ./samples {
  amex, book_of, entry, file_under, groceries, home, november, november_book, part, visa,
}
import ./screen { Screen, down, escape, up }

// The credit is December's first line, and the likeliest purchase is November's.
fn with_a_credit() -> Book {
  var ledger = book_of([("TARGET RETURN", -20)])
  ledger.add_line(november, entry("2026-11-05", "TARGET 0042", 20), cards.main)
  ledger.add_line(november, entry("2026-11-09", "TARGET 0042", 75), cards.main)
  file_under(edit ledger, 1, home)
  ledger
}

test "a credit is offered against a purchase from an earlier month" {
  var screen = Screen.new(with_a_credit())
  expect screen.press("").contains("Is it a refund of 2026-11-05 TARGET 20.00? Press r.")
  expect screen.press("r").contains("2026-11-05 TARGET 20.00 Home name, amount")
  shown = screen.press("\r")
  expect shown.contains("-20.00 Home refund") and shown.contains("Filed -20.00 + undecided 0.00")
}

test "another purchase can be picked, or none" {
  var screen = Screen.new(with_a_credit())
  _ = screen.press("r{escape}")
  expect screen.state.book.value == with_a_credit()
  expect screen.press("r{down}\r").contains("TARGET 75.00. It's undecided until")
}

test "it says so if there's nothing to offer" {
  var screen = Screen.new(book_of([("PAYMENT THANK YOU", -500)]))
  expect screen.press("r").contains("No earlier purchase looks like this credit's.")
}

test "each offer says how it's like the credit" {
  var screen = Screen.in_november(november_book([
    ("03", "SHOP", 60),
    ("04", "CAFE", 15),
    ("05", "SHOP", 15),
    ("09", "SHOP", -15),
  ]))
  expect screen.press("nnnr").contains("""
    │ 2026-11-05 SHOP 15.00 ? name, amount │
    │ 2026-11-03 SHOP 60.00 ? name │
    │ 2026-11-04 CAFE 15.00 ? amount │
    """)
}

test "a refund that's corrected leaves less of its purchase to offer" {
  var screen = Screen.in_november(november_book([
    ("03", "SHOP", 60),
    ("05", "SHOP", -20),
    ("06", "SHOP", -10),
    ("09", "SHOP", -30),
  ]))
  expect screen.press("nr\rr\rr").contains("2026-11-03 SHOP 60.00 ? name, amount")
  _ = screen.press(escape)
  expect screen.press("{up}{up}e20.01\r").contains("Corrected from -20.00 to -20.01.")
  expect screen.press("{down}{down}r").contains("No earlier purchase looks like this credit's.")
}

test "a refund counts on its own card, under its purchase's categories" {
  var ledger = samples.two_cards()
  ledger.file(0, [part(groceries, 45), part(home, 15)])
  ledger.add_line(november, entry("2026-11-25", "SHOP", -15), amex)
  ledger.add_line(november, entry("2026-11-27", "SHOP", -15), visa)
  var screen = Screen.in_november(ledger, :only(amex))
  expect screen.press("nnnn").contains("Is it a refund of 2026-11-12 SHOP 40.00 on Amex?")
  offered = screen.press("r")
  expect offered.cut_text("name Amex").1?.contains("name Visa") == true
  expect screen.press("{down}\rvnnn").contains("Is it a refund of 2026-11-03 SHOP 60.00 on Visa?")
  expect screen.press("r").cut_text("name Visa").1?.contains("name Amex") == true
  for (keys, groceries_row, home_row, total) in [
    ("\r\t", "30.00", "15.00", "60.00"),
    ("v", "30.00", "–", "102.00"),
    ("v", "–", "-15.00", "42.00"),
  ] {
    shown = screen.press(keys)
    expect shown.contains("Groceries {groceries_row}") and shown.contains("Home {home_row}")
    expect shown.contains("= Statement total {total}")
  }

  expect screen.press("vXy").contains("Filed 0.00 + undecided 42.00 (5 lines) = statement 42.00")
  expect screen.state.book.cards() == [amex]
}
