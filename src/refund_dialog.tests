import ./book { Book }
import ./samples { book_of, entry, file_under, home, november }
import ./screen { Screen, down, escape }

// The credit is December's first line, and the likeliest purchase is November's.
fn with_a_credit() -> Book {
  var ledger = book_of([("TARGET RETURN", -20)])
  ledger.add_line(november, entry("2026-11-05", "TARGET 0042", 20))
  ledger.add_line(november, entry("2026-11-09", "TARGET 0042", 75))
  file_under(edit ledger, 1, home)
  ledger
}

test "a credit is offered against a purchase from an earlier month" {
  var screen = Screen.new(with_a_credit())
  expect screen.press("").contains("Is it a refund of 2026-11-05 TARGET 20.00? Press r.")
  expect screen.press("r").contains("2026-11-05 TARGET 20.00 Home name, amount")
  shown = screen.press("\r")
  expect shown.contains("-20.00 Home refund") and shown.contains("Filed -20.00 + undecided 0.00")
}

test "another purchase can be picked, or none" {
  var screen = Screen.new(with_a_credit())
  _ = screen.press("r{escape}")
  expect screen.state.book.value == with_a_credit()
  expect screen.press("r{down}\r").contains("TARGET 75.00. It's undecided until")
}

test "it says so if there's nothing to offer" {
  var screen = Screen.new(book_of([("PAYMENT THANK YOU", -500)]))
  expect screen.press("r").contains("No earlier purchase looks like this credit's.")
}
