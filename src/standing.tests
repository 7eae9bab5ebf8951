import ./samples { book_of, eating_out, file_under, groceries, home, part, rule, transport }

test "a rule files a line, until the user says otherwise" {
  var ledger = book_of([("UBER TRIP 8842", 12)])
  ledger.adopt(rule("UBER", transport))
  expect in_book(ledger, 0) == Standing { reason: :by_rule(0), parts: [part(transport, 12)] }

  file_under(edit ledger, 0, home)
  ledger.adopt(rule("UBER TRIP", eating_out, :exactly(12)))
  expect in_book(ledger, 0) == Standing { reason: :by_hand, parts: [part(home, 12)] }

  ledger.clear_choice(0)
  expect in_book(ledger, 0).parts == [part(eating_out, 12)]
}

test "a line that equal rules disagree about is undecided, until one is removed" {
  var ledger = book_of([("UBER EATS", 12)])
  ledger.adopt(rule("UBER", transport))
  ledger.adopt(rule("EATS", eating_out))
  expect in_book(ledger, 0) == Standing { reason: :rules_disagree }
  ledger.remove_rule(0)
  expect in_book(ledger, 0).parts == [part(eating_out, 12)]
}

test "a refund follows its purchase, whatever the rules say about credits" {
  var ledger = book_of([("TARGET", 50), ("TARGET", -10)])
  ledger.adopt(rule("TARGET", transport, :any_credit))
  ledger.link_refund(1, 0)
  expect in_book(ledger, 1) == Standing { reason: :as_refund(0) }
  ledger.adopt(rule("TARGET", home))
  expect in_book(ledger, 1).parts == [part(home, -10)]
}

test "a refund of a split is shared out, unless it's the size of one part" {
  var ledger = book_of([("TARGET", 50), ("TARGET", -10), ("TARGET", -20)])
  ledger.file(0, [part(groceries, 30), part(home, 20)])
  ledger.link_refund(1, 0)
  ledger.link_refund(2, 0)
  expect in_book(ledger, 1).parts == [part(groceries, -6), part(home, -4)]
  expect in_book(ledger, 2).parts == [part(home, -20)]
}
