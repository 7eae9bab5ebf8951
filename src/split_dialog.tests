import ./money { Amount }
import ./samples { book_of, eating_out, groceries, home, part }
import ./screen { Screen, down, escape, up }

test "Enter gives the rest to the selected category, and a rule is proposed" {
  var screen = Screen.new(book_of([("COSTCO", 200), ("COSTCO", 10.01)]))
  expect screen.press("s150{down}").contains("50.00 is left.")
  expect screen.press("\r").contains("COSTCO, any purchase → Groceries 75% + Eating out 25%")
  expect screen.state.book.lines[0].choice == :filed([part(groceries, 150), part(eating_out, 50)])
  expect screen.press("\r").contains("Filed 210.01 + undecided 0.00")
}

test "a split that's a cent out isn't taken" {
  var screen = Screen.new(book_of([("COSTCO", 20)]))
  expect screen.press("s10{down}10.01\r").contains("That's 0.01 too much.")
  expect screen.press("{"\x7f".repeat(5)}9,99\r").contains("0.01 is left.")
  _ = screen.press(escape)
  expect screen.state.book.lines[0].choice == :unmade
}

test "only an amount can be typed" {
  var screen = Screen.new(book_of([("COSTCO", 20)]))
  expect screen.press("s.1.25-x").contains("Groceries .12_")
  expect screen.press("{down}{"9".repeat(30)}").contains("Eating out 9999999999_")
}

test "a credit is split without typing its sign, and a split can be edited" {
  var screen = Screen.new(book_of([("COSTCO", -20)]))
  _ = screen.press("s5{down}\r{escape}")
  expect screen.state.book.lines[0].choice == :filed([part(groceries, -5), part(eating_out, -15)])
  expect screen.press("s{down}{up}").contains("Groceries 5.00_")
}

const to_home = down.repeat(3)

test "a comma in a split means what it does in a correction" {
  var screen = Screen.new(book_of([("SHOP", 1500)]))
  (typed, size) = each(("1,200", Amount(1200)), ("1,200.00", 1200), ("1200", 1200), ("47,5", 47.50))
  _ = screen.press("s{typed}{to_home}\r")
  expect screen.state.book.lines[0].choice
    == :filed([part(groceries, size), part(home, 1500 - size)])
}

test "a field that isn't an amount is refused, and the split stays open" {
  var screen = Screen.new(book_of([("SHOP", 1500)]))
  shown = screen.press("s1.234{to_home}\r")
  expect screen.state.book.lines[0].choice is :unmade and not screen.state.has_unsaved_changes
  expect shown.contains("Groceries 1.234") and shown.contains("Home _")
  expect shown.contains("Groceries: Type an amount such as 47.50")

  _ = screen.press("{up.repeat(3)}\x7f{to_home}\r")
  expect screen.state.book.lines[0].choice == :filed([part(groceries, 1.23), part(home, 1498.77)])
}
