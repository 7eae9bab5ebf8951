import ./samples { book_of, file_under, groceries }
import ./screen { Screen, down, escape }

test "a category is found by part of its name" {
  var screen = Screen.new(book_of([("DENTIST", 90)]))
  expect screen.press("c{down}{down}HEAL\r").contains("DENTIST, any purchase → Health")
}

test "a new category is made and used in one step, which can be undone" {
  var screen = Screen.new(book_of([("VET", 90)]))
  expect screen.press("c Quails ").contains("New category: Quails")
  expect screen.press("\r{escape}").contains("VET 90.00 Quails hand")
  _ = screen.press("u")
  expect screen.state.book.value == book_of([("VET", 90)])
}

test "a new name may be part of an old one, and then comes first" {
  var screen = Screen.new(book_of([("GARAGE", 90)]))
  expect screen.press("cCar{down}\r{escape}").contains("GARAGE 90.00 Car hand")
  expect not screen.press("ccar").contains("New category")
  expect screen.press("\r").contains("GARAGE, any purchase → Car ")
}

test "a category is renamed from the table, but not to nothing or to another's name" {
  var ledger = book_of([("SAFEWAY", 9)])
  file_under(edit ledger, 0, groceries)
  var screen = Screen.new(ledger)
  expect screen.press("\tr \r").contains("A name needs some ordinary characters.")
  expect screen.press("home\r").contains("Another category has that name.")
  expect screen.press(" food\r").contains("home food 9.00")
}
