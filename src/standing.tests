import ./samples { book_of, eating_out, file_under, home, part, rule, transport }

test "a rule files a line, until the user says otherwise" {
  var ledger = book_of([("UBER TRIP 8842", 12)])
  ledger.adopt(rule("UBER", transport))
  expect in_book(ledger, 0) == Standing { reason: :by_rule(0), parts: [part(transport, 12)] }

  file_under(edit ledger, 0, home)
  ledger.adopt(rule("UBER TRIP", eating_out, :exactly(12)))
  expect in_book(ledger, 0) == Standing { reason: :by_hand, parts: [part(home, 12)] }

  ledger.clear_choice(0)
  expect in_book(ledger, 0).parts == [part(eating_out, 12)]
}

test "a line that equal rules disagree about is undecided, until one is removed" {
  var ledger = book_of([("UBER EATS", 12)])
  ledger.adopt(rule("UBER", transport))
  ledger.adopt(rule("EATS", eating_out))
  expect in_book(ledger, 0) == Standing { reason: :rules_disagree }
  ledger.remove_rule(0)
  expect in_book(ledger, 0).parts == [part(eating_out, 12)]
}
