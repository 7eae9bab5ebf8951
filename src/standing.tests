import ./book_file
import ./cards
import ./money { Amount, Money }
import ./samples {
  book_of, clothing, december, eating_out, entry, file_under, groceries, home, november, part, rule,
  transport,
}
import ./totals

test "a rule files a line, until the user says otherwise" {
  var ledger = book_of([("UBER TRIP 8842", 12)])
  ledger.adopt(rule("UBER", transport))
  expect in_book(ledger, 0) == Standing { reason: :by_rule(0), parts: [part(transport, 12)] }

  file_under(edit ledger, 0, home)
  ledger.adopt(rule("UBER TRIP", eating_out, :exactly(12)))
  expect in_book(ledger, 0) == Standing { reason: :by_hand, parts: [part(home, 12)] }

  ledger.clear_choice(0)
  expect in_book(ledger, 0).parts == [part(eating_out, 12)]
}

test "a line that equal rules disagree about is undecided, until one is removed" {
  var ledger = book_of([("UBER EATS", 12)])
  ledger.adopt(rule("UBER", transport))
  ledger.adopt(rule("EATS", eating_out))
  expect in_book(ledger, 0) == Standing { reason: :rules_disagree }
  ledger.remove_rule(0)
  expect in_book(ledger, 0).parts == [part(eating_out, 12)]
}

test "a refund follows its purchase, whatever the rules say about credits" {
  var ledger = book_of([("TARGET", 50), ("TARGET", -10)])
  ledger.adopt(rule("TARGET", transport, :any_credit))
  ledger.link_refund(1, 0)
  expect in_book(ledger, 1) == Standing { reason: :as_refund(0) }
  ledger.adopt(rule("TARGET", home))
  expect in_book(ledger, 1).parts == [part(home, -10)]
}

test "a refund of a split is shared out, unless it's what's left of one part" {
  var ledger = book_of([("TARGET", 50), ("TARGET", -10), ("TARGET", -20)])
  ledger.file(0, [part(groceries, 30), part(home, 20)])
  ledger.link_refund(1, 0)
  ledger.link_refund(2, 0)
  expect in_book(ledger, 1).parts == [part(groceries, -6), part(home, -4)]
  expect in_book(ledger, 2).parts == [part(groceries, -12), part(home, -8)]
  ledger.clear_choice(1)
  expect in_book(ledger, 2).parts == [part(home, -20)]
}

const order: List<Part> = [part(groceries, 30), part(clothing, 70)]

// Returns November with a split purchase as line 0, and then its refunds, each given as a day and a
// size. They're matched last first.
fn with_refunds(split: [Part], refunds: [(Int, Amount)]) -> Book {
  var ledger = Book.new()
  ledger.add_line(november, entry("2026-11-01", "TARGET", parts.total(split)), cards.main)
  ledger.file(0, split)
  for (day, size) in refunds {
    ledger.add_line(november, entry("2026-11-{day.zero_pad(2)}", "TARGET", -size), cards.main)
  }

  for id in reverse 1..ledger.lines.size { ledger.link_refund(id, 0) }
  ledger
}

fn groceries_and_clothing(ledger: Book) -> (Money, Money) {
  sums = totals.of(ledger, november, :household).by_category
  (sums[groceries], sums[clothing])
}

test "an order that's returned item by item leaves nothing" {
  ledger = with_refunds(order, [(2, 30), (3, 35), (4, 35)])
  expect groceries_and_clothing(ledger) == (0, 0)
  expect in_book(ledger, 1).parts == [part(groceries, -30)]
  expect in_book(ledger, each(2, 3)).parts == [part(clothing, -35)]
}

test "a part isn't returned twice" {
  expect groceries_and_clothing(with_refunds(order, [(2, 30), (each(2, 3), 30)])) == (0, 40)
}

test "refunds count by date and then as they were loaded, however they were matched" {
  (ledger, first, second) = each(
    (with_refunds(order, [(2, 10), (3, 27)]), 1, 2),
    (with_refunds(order, [(3, 27), (2, 10)]), 2, 1),
    (with_refunds(order, [(2, 10), (2, 27)]), 1, 2),
  )
  expect groceries_and_clothing(ledger) == (0, 63)
  expect in_book(ledger, first).parts == [part(groceries, -3), part(clothing, -7)]
  expect in_book(ledger, second).parts == [part(groceries, -27)]
}

test "a full return leaves no odd cent" {
  halves = [part(groceries, 5), part(clothing, 5)]
  expect groceries_and_clothing(with_refunds(halves, [(2, 3.33), (3, 3.33), (4, 3.34)])) == (0, 0)
}

test "saved refunds follow a rule's split, each in its own month" {
  var saved = with_refunds([part(home, 100)], [(2, 30)])
  saved.add_line(december, entry("2026-12-01", "TARGET", -35), cards.main)
  saved.link_refund(2, 0)

  var ledger = book_file.decode(book_file.encode(saved))
  ledger.adopt(Rule { words: ["TARGET"], amounts: :any_purchase, like: order })
  expect in_book(ledger, 2).parts == [part(home, -35)]
  ledger.clear_choice(0)
  expect groceries_and_clothing(ledger) == (0, 70)
  expect totals.of(ledger, december, :household).by_category[clothing] == -35
}

// Such a split can't be typed, but a book that was edited to have one is read.
test "a full return also undoes a part that's negative" {
  split = [part(groceries, -20), part(clothing, 120)]
  expect groceries_and_clothing(with_refunds(split, [(2, 40)])) == (-20, 80)
  expect groceries_and_clothing(with_refunds(split, [(2, 40), (3, 60)])) == (0, 0)
}
