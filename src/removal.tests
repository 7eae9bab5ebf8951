import ./samples { book_of, december, entry, home, november, part }

test "removing a month keeps the other months' choices and refunds" {
  var ledger = book_of([("GAP", 50), ("GAP", -5)])
  for amount in [Amount(70), -7, -8] {
    ledger.add_line(november, entry("2026-11-05", "GAP", amount), cards.main)
  }

  ledger.file(2, [part(home, 70)])
  ledger.link_refund(3, 2)
  ledger.link_refund(4, 0)
  ledger.remove_month(december, :household)
  expect ledger.lines.map(line => line.choice) == [:filed([part(home, 70)]), :refund_of(0), :unmade]
}

test "removing a line keeps each refund with its purchase, unless that's the line" {
  var ledger = book_of([("CAFE", 5), ("GAP", -7), ("GAP", 50), ("GAP", 50), ("GAP", -8)])
  ledger.file(3, [part(home, 50)])
  ledger.link_refund(1, 3)
  ledger.link_refund(4, 2)
  filed = Choice.filed([part(home, 50)])
  ledger.remove_line(0)
  expect ledger.lines.map(line => line.choice) == [:refund_of(2), :unmade, filed, :refund_of(1)]
  ledger.remove_line(1)
  expect ledger.lines.map(line => line.choice) == [:refund_of(1), filed, :unmade]
}

test "a removed refund leaves room for another" {
  var ledger = book_of([("GAP", 50), ("GAP", -50), ("GAP", -30)])
  ledger.link_refund(1, 0)
  expect ledger.link_refund(2, 0) fails :over_refunded
  ledger.remove_line(1)
  ledger.link_refund(1, 0)
}

test "a line remembers its old amounts, even when another is removed" {
  var ledger = book_of([("CAFE", 5), ("BISTRO", 40)])
  ledger.correct(1, 45)
  ledger.correct(1, 47.50)
  ledger.remove_line(0)
  expect ledger.lines[0].old_amounts == [40, 45]
}
