// Corrects amounts from the keyboard.
import ./book { Book }
import ./money { Amount }
import ./samples { amex, entry, groceries, home, november, part, visa }
import ./screen { Screen, backspace, down, escape, up }
import ./cards

fn add_statement(edit ledger: Book, card: cards.CardName) {
  lines: List<(Str, Str, Amount)> = [
    ("03", "SHOP", 60),
    ("05", "BISTRO", 40),
    ("09", "FUEL", 1),
    ("12", "SHOP", -15),
  ]
  for (day, description, amount) in lines {
    ledger.add_line(november, entry("2026-11-{day}", description, amount), card)
  }
}

fn one_card() -> Book {
  var ledger = Book.new()
  add_statement(edit ledger, cards.main)
  ledger
}

test "a tip is added to a line, which keeps its choice and stays selected" {
  var screen = Screen.in_november(one_card())
  expect screen.file("{down}2").contains("e change amount")
  expect screen.press("{up}e").contains("2026-11-05 BISTRO 40.00")
  shown = screen.press("47.5\r")
  expect shown.contains("Corrected from 40.00 to 47.50.") and screen.state.dialog is :closed
  expect shown.contains("SHOP 60.00 ?\n05 Nov BISTRO 47.50 Eating out hand\n09 Nov FUEL")
  expect shown.contains("2026-11-05 47.50 BISTRO\nYou chose Eating out.")
  expect shown.contains("Filed 47.50 + undecided 46.00 (3 lines) = statement 93.50")
}

test "a split keeps its proportions, and undo brings it back" {
  var screen = Screen.in_november(one_card())
  _ = screen.file("s45{down}{down}{down}\r")
  before = copy screen.state.book.value
  expect screen.press("{up}e70.02\r").contains("You chose Groceries 52.52 + Home 17.50.")
  _ = screen.press("e0.01\r")
  expect screen.state.book.lines[0].choice == :filed([part(groceries, 0.01)])
  _ = screen.press("uu")
  expect screen.state.book.lines[0].choice == :filed([part(groceries, 45), part(home, 15)])
  expect screen.state.book.value == before
}

test "rules go by the new amount, and stay as they were" {
  var screen = Screen.in_november(one_card())
  _ = screen.press("{down}{down}3")
  for _ in 0..3 {
    if screen.press("").contains("exactly 1.00") { break }
    _ = screen.press("a")
  }

  expect screen.press("\r{up}x").contains("FUEL 1.00 Transport rule")
  shown = screen.press("e52.30\r")
  expect shown.contains("FUEL 52.30 ?\n")
  expect shown.contains("Filed 0.00 + undecided 137.30 (4 lines) = statement 137.30")
  expect screen.state.book.rules.map(rule => rule.amounts) == [:exactly(1)]
}

// Files the SHOP purchase under Home, matches the credit to it, and selects the credit.
fn with_refund() -> Screen {
  var screen = Screen.in_november(one_card())
  _ = screen.file("4")
  expect screen.press("{down}{down}r\r{down}{down}").contains("A refund of 2026-11-03 SHOP 60.00")
  screen
}

test "a refund and its purchase stay linked when either is corrected" {
  var screen = with_refund()
  expect screen.press("e20\r").contains("Corrected from -15.00 to -20.00.")
  expect screen.spending_page().contains("Home 40.00")
  _ = screen.press("{up}{up}{up}e66.00\r")
  shown = screen.spending_page()
  expect shown.contains("Home 46.00") and shown.contains("= Statement total 87.00")
}

test "an amount that would refund more than the purchase cost is refused" {
  var screen = with_refund()
  before = copy screen.state.book.value
  shown = screen.press(each("e60.01\r", "{up}{up}{up}e14.99\r"))
  expect shown.contains("That would refund more than the purchase cost.")
  expect screen.state.dialog is :correct and screen.state.book.value == before
}

test "a refusal says why, and leaves the question open" {
  var screen = Screen.in_november(one_card())
  (typed, reason) = each(
    ("0", "more than zero"),
    ("-5", "no sign"),
    ("1.234", "at most two places"),
    ("abc", "an amount such as"),
    ("10000000000", "less than ten billion"),
    ("", "Type an amount"),
  )
  _ = screen.press("{down}e")
  expect screen.press("{typed}\r").lines().last() is some(notice) and notice.contains(reason)
  expect screen.state.dialog is :correct and screen.state.book.value == one_card()

  // The amount that the line already has closes the question, and so does Esc.
  _ = screen.press("{backspace.repeat(typed.size)}40\r")
  expect screen.state.dialog is :closed
  expect screen.press("e50{escape}").contains("statement 86.00") and screen.state.dialog is :closed
  expect screen.press("u").contains("There's nothing to undo.")
  expect screen.state.book.value == one_card() and not screen.state.has_unsaved_changes
}

test "a credit's own amount changes nothing, and other keys can't change which line is meant" {
  var screen = Screen.in_november(one_card())
  _ = screen.press("{down}{down}{down}e15\r")
  expect screen.state.dialog is :closed and not screen.state.has_unsaved_changes
  expect screen.press("e{up}\t16\r").contains("Corrected from -15.00 to -16.00.")
}

test "a correction keeps to its card" {
  var ledger = Book.new()
  for card in [visa, amex] { add_statement(edit ledger, card) }
  var screen = Screen.in_november(ledger)
  expect screen.press("{down}{down}{down}e").contains("2026-11-05 BISTRO 40.00 on Amex")
  _ = screen.press("47.50\r")
  expect screen.spending_page().contains("= Statement total 179.50\non Amex 93.50\non Visa 86.00")
}
