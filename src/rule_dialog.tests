import ./samples { book_of, eating_out, file_under, groceries, home, rule }
import ./screen { Screen, down, escape, left, right, up }

fn fuel() -> Screen {
  Screen.new(book_of([
    ("SHELL OIL 5744 SALEM", 40),
    ("SHELL OIL 0019 BEND", 4.50),
    ("SHELL OIL 5744 SALEM", 38),
    ("BAKERY", 3),
  ]))
}

test "a choice proposes a rule, and nothing else is filed until it's adopted" {
  var screen = fuel()
  shown = screen.press("3")
  expect shown.contains("SHELL OIL, any purchase → Transport")
  expect shown.contains("Catches 2 undecided lines.")
  expect shown.contains("2026-12-02 SHELL OIL BEND 4.50 goes to Transport")
  expect shown.contains("Filed 40.00 +")

  adopted = screen.press("\r")
  expect adopted.contains("Filed 82.50 +") and adopted.contains("3.00 BAKERY")
  expect screen.press("u").contains("Filed 40.00 +") and screen.state.book.rules.is_empty()
}

test "a rule that's skipped leaves the choice, and can be asked for again" {
  var screen = fuel()
  expect screen.press("3{escape}").contains("4.50 SHELL OIL 0019 BEND")
  expect screen.state.book.rules.is_empty()
  expect screen.press("{up}p").contains("Catches 2 undecided lines.")
}

test "the preview follows the words that are picked, and one word always stays" {
  var screen = fuel()
  shown = screen.press("3{left} ")
  expect shown.contains("Words: [SHELL] [OIL] [SALEM]") and shown.contains("Catches 1 undecided")
  expect screen.press(" {right} {right} ").contains("Words: SHELL [OIL] SALEM")
}

test "earlier choices that disagree are shown, and they stay" {
  var screen = fuel()
  _ = screen.press("3{escape}")
  expect screen.press("2").contains("SHELL OIL, from 2.25 to 9.00 → Eating out")
  shown = screen.press("aa")
  expect shown.contains("Disagrees with 1 choice of yours. Catches 1 undecided line.")
  expect shown.contains("40.00 keeps your Transport")
  adopted = screen.press("\r")
  expect adopted.contains("40.00 Transport hand") and adopted.contains("38.00 Eating out rule")
}

test "the book can't change under a preview" {
  var screen = fuel()
  shown = screen.press("3")
  expect screen.press(each("u", "x", "1", "s")) == shown

  // No key does this, but if the book does change, there's no preview left to adopt.
  screen.state.undo()
  screen.state.adopt_rule()
  expect screen.state.book.value == fuel().state.book.value
}

test "it says so if there's no rule to propose" {
  var screen = Screen.new(book_of([("***", 4)]))
  expect screen.press("1p").contains("There's no rule to propose")
}

test "every effect of a rule is counted and listed" {
  var ledger = book_of([
    ("SHELL OIL", 40),
    ("SHELL OIL", 41),
    ("SHELL OIL CAR WASH", 9),
    ("SHELL OIL SALEM", 42),
    ("SHELL OIL MART BEND", 3),
    ("SHELL OIL", 40),
  ])
  file_under(edit ledger, 5, eating_out)
  ledger.adopt(rule("OIL CAR WASH", home))
  ledger.adopt(rule("SALEM", home))
  ledger.adopt(rule("MART BEND", groceries))
  var screen = Screen.new(ledger, (120, 30))
  shown = screen.press("3").replace("│ ", "").replace(" │", "").replace("│", "")
  expect shown.contains(
    "Disagrees with 1 choice of yours. Sends 1 line to you. Moves 1 line. Catches 1 undecided line."
  )
  expect shown.contains(
    each(
      "2026-12-06 SHELL OIL 40.00 keeps your Eating out",
      "2026-12-05 SHELL OIL MART BEND 3.00 a tie, so you decide",
      "2026-12-04 SHELL OIL SALEM 42.00 moves from Home",
      "2026-12-02 SHELL OIL 41.00 goes to Transport",
      "2026-12-03 SHELL OIL CAR WASH 9.00 another rule keeps Home",
      "2026-12-01 SHELL OIL 40.00 already Transport",
    )
  )
}

test "a rule is previewed and adopted for every card, whatever the view" {
  var screen = Screen.in_november(samples.two_cards())
  _ = screen.file("v{down}{down}9")
  listed = screen.press("v{down}3")
  for row in [
    "05 BUS 2.50 already Transport Visa",
    "09 BUS 2.50 goes to Transport Visa",
    "05 BUS 2.50 goes to Transport Amex",
    "09 BUS 2.50 goes to Transport Amex",
  ] {
    expect listed.contains(row)
  }

  for (keys, fares, undecided) in [
    ("\r\t", "5.00", "70.00"),
    ("v", "10.00", "82.00"),
    ("v", "5.00", "12.00"),
  ] {
    shown = screen.press(keys)
    expect shown.contains("Transport {fares}") and shown.contains("Undecided {undecided}")
  }

  expect screen.press("\t").contains("2026-11-05 BUS 2.50 on Visa → Transport")
}

test "a proposal weighs a choice on a card that isn't shown" {
  var screen = Screen.in_november(samples.two_cards())
  _ = screen.file("v{down}{down}9")
  expect screen.press("v4").contains("SHOP, from 50.00 to 120.00 → Home")
}
