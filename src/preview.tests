import ./samples { book_of, eating_out, file_under, groceries, home, rule, transport }

fn effects(ledger: Book, proposed: Rule) -> List<(LineId, Effect)> {
  of(ledger, proposed).map(outcome => (outcome.line, outcome.effect))
}

test "each line that a rule matches is listed, with disagreements first" {
  var ledger = book_of([
    ("SHELL OIL", 40),
    ("SHELL OIL", 41),
    ("SHELL OIL CAR WASH", 9),
    ("SHELL OIL SALEM", 42),
    ("SHELL OIL MART BEND", 3),
    ("SHELL OIL", 4),
    ("BAKERY", 5),
  ])
  file_under(edit ledger, 0, transport)
  file_under(edit ledger, 5, eating_out)
  ledger.adopt(rule("OIL CAR WASH", home))
  ledger.adopt(rule("SALEM", home))
  ledger.adopt(rule("MART BEND", groceries))
  expect effects(ledger, rule("SHELL OIL", transport))
    == [(5, :disagrees), (4, :ties), (3, :moves), (1, :catches), (2, :outranked), (0, :agrees)]
}

test "a refund is listed if it would follow its purchase" {
  var ledger = book_of([("GAP", 40), ("RETURN", -10)])
  ledger.link_refund(1, 0)
  expect effects(ledger, rule("GAP", home)) == [(1, :catches), (0, :catches)]
  file_under(edit ledger, 0, home)
  expect effects(ledger, rule("GAP", home)) == [(0, :agrees)]
}
