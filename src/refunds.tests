import ./cards
import ./samples { book_of }

fn offered(ledger: Book, credit: LineId) -> List<LineId> {
  offers(ledger, credit).map(offer => offer.purchase)
}

test "the same merchant and amount come first, then the latest from there, then the amount alone" {
  ledger = book_of([
    ("TARGET 0042 SALEM", 20),
    ("TARGET 0042 SALEM", 35),
    ("TARGET 0077 BEND", 90),
    ("BAKERY 12 SALEM", 20),
    ("RETURN TARGET 0042 SALEM", -20),
  ])
  expect offered(ledger, 4) == [0, 2, 1, 3]
}

test "a purchase isn't offered if it's too small, later, or only in the same town" {
  ledger = book_of([
    ("THE GAP 1 SALEM", 19.99),
    ("THE BAKERY 12 SALEM", 30),
    ("THE GAP 1 SALEM", -20),
    ("THE GAP 1 SALEM", 20),
  ])
  expect offered(ledger, each(2, 3)) == []
}

test "only what's left of a purchase is offered" {
  var ledger = book_of([("GAP", 50), ("GAP", -30), ("GAP", -20.01), ("GAP", -20)])
  ledger.link_refund(1, 0)
  expect offered(ledger, 1) == [0] and offered(ledger, 2) == []
  expect offers(ledger, 3) == [Offer { purchase: 0, shared_words: 1, is_same_amount: true }]
}

test "a purchase on the credit's own day is offered" {
  var ledger = book_of([("GAP", -20)])
  ledger.add_line(samples.december, samples.entry("2026-12-01", "GAP", 20), cards.main)
  expect offered(ledger, 0) == [1]
}

test "the credit's own card comes first, even if another's purchase is likelier" {
  var ledger = book_of([("GAP", 20), ("GAP", 50), ("CAFE", 20)])
  for line in copy ledger.lines { ledger.add_line(line.month, line.entry, samples.visa) }
  ledger.add_line(samples.december, samples.entry("2026-12-09", "GAP", -20), cards.main)
  expect offered(ledger, 6) == [0, 1, 2, 3, 4, 5]
}

test "what's left of a purchase depends on its refunds on all cards" {
  var ledger = book_of([("GAP", 50), ("GAP", -20.01)])
  ledger.add_line(samples.december, samples.entry("2026-12-09", "GAP", -30), samples.visa)
  ledger.link_refund(2, 0)
  expect offered(ledger, 1) == []
}
