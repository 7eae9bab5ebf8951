import ./money { Amount }
import ./samples { book_of, eating_out, groceries, home, part }
import ./screen { Screen, backspace, down, escape, up }

test "Enter gives the rest to the selected category, and a rule is proposed" {
  var screen = Screen.new(book_of([("COSTCO", 200), ("COSTCO", 10.01)]))
  expect screen.press("s150{down}").contains("50.00 is left.")
  expect screen.press("\r").contains("COSTCO, any purchase → Groceries 75% + Eating out 25%")
  expect screen.state.book.lines[0].choice == :filed([part(groceries, 150), part(eating_out, 50)])
  expect screen.press("\r").contains("Filed 210.01 + undecided 0.00")
}

test "a split that's a cent out isn't taken" {
  var screen = Screen.new(book_of([("COSTCO", 20)]))
  expect screen.press("s10{down}10.01\r").contains("That's 0.01 too much.")
  expect screen.press("{backspace.repeat(5)}9,99\r").contains("0.01 is left.")
  _ = screen.press(escape)
  expect screen.state.book.lines[0].choice == :unmade
}

test "only digits, commas and points can be typed, and each is shown" {
  var screen = Screen.new(book_of([("COSTCO", 20)]))
  shown = screen.press("s.1.25-x")
  expect shown.contains("Groceries .1.25_") and shown.contains("isn't an amount, under Groceries.")
  huge = "9".repeat(30)
  expect screen.press("{backspace.repeat(5)}{down}{huge}").contains("Eating out {huge}_")
  expect screen.press("\r").contains("Eating out: An amount must be more than zero, and less than")
}

test "a credit is split without typing its sign, and a split can be edited" {
  var screen = Screen.new(book_of([("COSTCO", -20)]))
  _ = screen.press("s5{down}\r{escape}")
  expect screen.state.book.lines[0].choice == :filed([part(groceries, -5), part(eating_out, -15)])
  expect screen.press("s{down}{up}").contains("Groceries 5.00_")
}

const to_home = down.repeat(3)

test "a comma in a split means what it does in a correction" {
  var screen = Screen.new(book_of([("SHOP", 1500)]))
  (typed, size) = each(("1,200", Amount(1200)), ("1,200.00", 1200), ("1200", 1200), ("47,5", 47.50))
  _ = screen.press("s{typed}{to_home}\r")
  expect screen.state.book.lines[0].choice
    == :filed([part(groceries, size), part(home, 1500 - size)])
}

test "a field that isn't an amount is refused, and the split stays open" {
  var screen = Screen.new(book_of([("SHOP", 1500)]))
  shown = screen.press("s1.234{to_home}\r")
  expect screen.state.book.lines[0].choice is :unmade and not screen.state.has_unsaved_changes
  expect shown.contains("Groceries 1.234") and shown.contains("Home _")
  expect shown.contains("Groceries: Type an amount such as 47.50")

  _ = screen.press("{up.repeat(3)}{backspace}{to_home}\r")
  expect screen.state.book.lines[0].choice == :filed([part(groceries, 1.23), part(home, 1498.77)])
}

table Keys | text: Str {
  zero     | "0"
  one      | "1"
  cents    | "45"
  hundreds | "200"
  comma    | ","
  point    | "."
}

type Field = List<Keys> where it.size <= 4

// Returns what the text comes to in a correction, but with a blank or a zero as nothing.
fn as_corrected(text: Str) -> Amount? {
  var screen = Screen.new(book_of([("SHOP", 9.99)]))
  is_refused = screen.press("e{text}\r").contains("Correct the amount")
  if not is_refused { return screen.state.book.lines[0].entry.amount }
  is_zero = screen.state.notice.contains("more than zero") and text.trim_chars(zeros).is_empty()
  if text.is_empty() or is_zero { 0 } else { none }
}

const zeros = ascii_set("0.,")

test "a split is saved with just what was typed, and the rest where it's put, or else it isn't" (
  fields: [Field; 2],
  is_credit: Bool,
) {
  (whole, sign) = (Amount(2_000_000), if is_credit { -1 } else { 1 })
  var screen = Screen.new(book_of([("SHOP", whole * sign)]))
  _ = screen.press("s")
  typed = fields.map(field => field.map(keys => keys.text).join("")) + [""]
  for at, text in typed {
    name = copy screen.state.book.categories[at + 1]
    expect screen.press(text).contains("{name} {text}_")
    _ = screen.press(down)
  }

  last = each(0..typed.size)
  _ = screen.press("{up.repeat(typed.size - last)}\r")
  var sizes = typed.filter_map(text => as_corrected(text))
  are_amounts = sizes.size == typed.size
  if are_amounts and typed[last].is_empty() and sizes.sum() < whole {
    sizes[last] = whole - sizes.sum()
  }

  if are_amounts and sizes.sum() == whole {
    split = List.filled_by(sizes.size, at => part(at + 1, sizes[at] * sign))
    expect screen.state.book.lines[0].choice == :filed(split.filter(each => each.amount != 0))
  } else {
    expect not screen.state.has_unsaved_changes and not screen.state.notice.is_empty()
    expect screen.state.dialog is :split(draft) and draft.typed[1..=typed.size] == typed
  }
}
