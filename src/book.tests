import ./samples { book_of, december, entry, groceries, home, november, part }

test "a split has to add up to its line, to the cent" {
  var ledger = book_of([("TARGET", 50)])
  expect ledger.file(0, [part(groceries, 30), part(home, each(19.99, 20.01))]) fails :wrong_total
  expect ledger.file(0, [part(99, 50)]) fails :no_such_category
  expect ledger.lines[0].choice == :unmade

  ledger.file(0, [part(home, 20), part(groceries, 30)])
  expect ledger.lines[0].choice == :filed([part(groceries, 30), part(home, 20)])
  ledger.clear_choice(0)
  expect ledger.lines[0].choice == :unmade
}

test "a line for nothing still needs a category" {
  var ledger = book_of([("CARD CHECK", 0)])
  expect ledger.file(0, []) fails :wrong_total
  ledger.file(0, [part(home, 0)])
}

test "refunds can add up to a purchase, and no further" {
  var ledger = book_of([("GAP", 50), ("GAP", -30), ("GAP", -20), ("GAP", -0.01)])
  ledger.link_refund(1, 0)
  ledger.link_refund(2, 0)
  ledger.link_refund(2, 0)
  expect ledger.link_refund(3, 0) fails :over_refunded
  ledger.clear_choice(1)
  ledger.link_refund(3, 0)
}

test "a refund that's matched again, or filed, leaves its purchase's list" {
  var ledger = book_of([("GAP", 50), ("GAP", 40), ("GAP", -5), ("GAP", -6)])
  for id in [3, 2, 2] { ledger.link_refund(id, 0) }
  expect ledger.lines[0].refunds == [2, 3]

  ledger.link_refund(2, 1)
  ledger.file(3, [part(home, -6)])
  expect ledger.lines[0].refunds == [] and ledger.lines[1].refunds == [2]
}

test "only a credit refunds, and only a purchase is refunded" {
  var ledger = book_of([("GAP", 50), ("GAP", 20), ("GAP", -20), ("GAP", -5)])
  (id, purchase) = each((1, 0), (3, 2), (3, 3), (3, 4))
  expect ledger.link_refund(id, purchase) fails :not_a_refund
}

test "a new category can't have an old one's name, in any case" {
  var ledger = Book.new()
  expect ledger.add_category(each("Home", "HOME", " home ")) fails :name_taken
  expect ledger == Book.new()
}

test "cards are in alphabetical order, and one goes with its last line" {
  var ledger = Book.new()
  for card in ["Visa", "Élan", "amex", "Visa", "Diners"] {
    ledger.add_line(november, entry("2026-11-05", "BUS", 2.50), card)
  }

  expect ledger.cards() == ["amex", "Diners", "Élan", "Visa"]
  ledger.remove_line(1)
  expect ledger.cards() == ["amex", "Diners", "Visa"]
}

test "a corrected credit stays a credit, and any other line is a purchase" {
  (before, after) = each((Amount(-15), Amount(-20)), (0, 20), (15, 20))
  var ledger = book_of([("SHOP", before)])
  samples.file_under(edit ledger, 0, home)
  ledger.correct(0, 20)
  expect ledger.lines[0].entry.amount == after
  expect ledger.lines[0].choice == :filed([part(home, after)])
}

test "a corrected split's odd cent goes to the part that lost most, and then to the earlier" {
  var ledger = book_of([("SHOP", 60)])
  ledger.file(0, [part(home, 15), part(groceries, 45)])
  split = each<List<Part>>(
    [part(groceries, 52.52), part(home, 17.50)],
    [part(groceries, 52.52), part(home, 17.51)],
    [part(groceries, 0.01)],
    [part(groceries, 7_499_999_999.99), part(home, 2_500_000_000)],
  )
  ledger.correct(0, parts.total(split))
  expect ledger.lines[0].choice == :filed(split)
}

test "no correction leaves a purchase refunded for more than it cost" {
  var ledger = book_of([("GAP", 60), ("GAP", -15), ("GAP", -5)])
  for refund in [1, 2] { ledger.link_refund(refund, 0) }
  before = copy ledger
  (id, refused, limit) = each((0, Money(19.99), Money(20)), (1, 55.01, 55))
  expect ledger.correct(id, refused) fails :over_refunded
  expect ledger == before

  ledger.correct(id, limit)
  expect ledger.lines.sum(line => line.entry.amount) == 0 and ledger.lines[0].refunds == [1, 2]
}

test "an edited split with a negative part isn't scaled" {
  var ledger = book_of([("SHOP", 50)])
  ledger.file(0, [part(groceries, 60), part(home, -10)])
  expect ledger.correct(0, 55) fails :mixed_split
}
