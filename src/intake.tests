import ./samples { amex, clothing, december, entry, groceries, home, november, part, visa }
import ./totals
import ./wording

const fare = entry("2026-11-14", "BUS", 2.50)
const shoes = entry("2026-11-20", "SHOES", 80)
const bread = entry("2026-12-10", "BAKERY", 4)

fn load(
  edit ledger: Book,
  file: [Entry],
  month: YearMonth? = none,
  card: CardName = cards.main,
) -> Receipt {
  add(edit ledger, file, month, card)
}

test "a statement stays whole, in date order, under the month of its last line" {
  var ledger = Book.new()
  expect load(edit ledger, [bread, shoes])
    == Receipt { month: december, added: 2, known: 0, lookalikes: 0 }
  expect ledger.lines.map(line => (line.month, line.entry))
    == [(december, shoes), (december, bread)]
}

test "a file that's loaded again adds nothing, even if it was put under another month" {
  var ledger = Book.new()
  _ = load(edit ledger, [shoes, bread, bread], each(none, some(november)))
  expect load(edit ledger, [shoes, bread, bread]).known == 3 and ledger.lines.size == 3
}

test "a later export of the same month adds only what's new" {
  var ledger = Book.new()
  _ = load(edit ledger, [shoes, bread])
  expect load(edit ledger, [shoes, bread, bread]).added == 1
  expect totals.of(ledger, december, :household).statement == 88
}

test "identical lines on two statements both count, and are pointed out" {
  var ledger = Book.new()
  _ = load(edit ledger, [fare])
  expect load(edit ledger, [fare, bread]).lookalikes == 1
  expect totals.of(ledger, november, :household).statement == 2.50
  expect totals.of(ledger, december, :household).statement == 6.50
}

test "an early download's lines move to the full statement, with their choices" {
  early = [entry("2026-11-16", "SAFEWAY", 10), entry("2026-11-28", "TARGET", 20)]
  full = [early[0], early[1], entry("2026-12-10", "NETFLIX", 5)]
  var ledger = Book.new()
  _ = load(edit ledger, early)
  ledger.file(1, [part(groceries, 12), part(home, 8)])
  _ = load(edit ledger, full)

  sums = totals.of(ledger, december, :household)
  expect ledger.months() == [december]
  expect sums.by_category[groceries] == 12 and sums.by_category[home] == 8
  expect sums.undecided == 15 and sums.statement == 35

  before = copy ledger
  _ = if each(true, false) { load(edit ledger, early) } else { load(edit ledger, full) }
  expect ledger == before
}

test "a refund that moves stays matched to its purchase" {
  (purchase, credit) = (14, 16)  // the two REI lines
  var ledger = Book.new()
  _ = load(edit ledger, statement.read(samples.november_file))
  samples.file_under(edit ledger, purchase, clothing)
  _ = load(edit ledger, statement.read(samples.early_december_file))
  ledger.link_refund(credit, purchase)
  _ = load(edit ledger, statement.read(samples.december_file))
  expect totals.of(ledger, november, :household).by_category[clothing] == 149
  expect totals.of(ledger, december, :household).by_category[clothing] == -149
}

test "of the lines that could match, the one loaded last moves" {
  var ledger = Book.new()
  _ = load(edit ledger, [fare, fare, shoes])
  _ = load(edit ledger, [fare, shoes, bread])
  expect ledger.lines.map(line => line.month) == [november, december, december, december]
}

test "matches on one date don't move, even beside a line that the month already has" {
  var ledger = Book.new()
  _ = load(edit ledger, [fare, fare, shoes])
  _ = load(edit ledger, [shoes, bread])
  expect load(edit ledger, [fare, fare, shoes, bread, bread])
    == Receipt { month: december, added: 3, known: 2, lookalikes: 2 }
}

test "the notice names each month that lines moved from" {
  var ledger = Book.new()
  _ = load(edit ledger, [fare], YearMonth { year: 2026, month: 10 })
  _ = load(edit ledger, [shoes, shoes])
  _ = load(edit ledger, [bread])
  expect wording.receipt(load(edit ledger, [fare, shoes, shoes, bread, bread]))
    == "Added 1 line. 3 lines moved from October 2026 and November 2026."
      + " 1 line was already in the book."
}

test "a history goes under calendar months, and skips what any statement has" {
  var ledger = Book.new()
  _ = load(edit ledger, [shoes, bread])
  expect load(edit ledger, [entry("2026-10-01", "RENT", 900), fare, shoes, bread]).added == 2
  expect ledger.months().map(month => totals.of(ledger, month, :household).statement)
    == [900, 2.50, 84]
}

test "any statement is counted exactly once" (first: Entry, others: List<Entry>) {
  entries = others + [first] + others
  var ledger = Book.new()
  for _ in 0..2 {
    _ = load(edit ledger, entries)
    expect ledger.lines.size == entries.size
    expect ledger.lines.sum(line => line.entry.amount) == entries.sum(each => each.amount)
  }
}

test "a file of 45 days is a statement, and one of 46 is a history" {
  (start, months) = each(("2026-10-26", 1), ("2026-10-25", 2))
  var ledger = Book.new()
  _ = load(edit ledger, [entry(start, "RENT", 900), bread])
  expect ledger.months().size == months
}

test "another amount is only a repeat on the same date, with the same description" {
  var ledger = Book.new()
  _ = load(edit ledger, [fare])
  other = each(entry("2026-11-15", "BUS", 3), entry("2026-11-14", "TRAM", 3))
  expect load(edit ledger, [other, bread]).repriced == []
}

test "a month that's given counts its own lines first, and then takes the last loaded" {
  october = YearMonth { year: 2026, month: 10 }
  var ledger = Book.new()
  for month in [december, november, october] { ledger.add_line(month, fare, cards.main) }
  expect wording.receipt(load(edit ledger, [fare, fare], december))
    == "Added 0 lines. 1 line moved from October 2026. 1 line was already in the book."
  expect ledger.lines.map(line => line.month) == [december, november, december]
}

test "earlier lines are counted in the guessed month alone, and only if a line is added" {
  var ledger = Book.new()
  ledger.add_line(november, fare, cards.main)
  for known in [fare, shoes, bread] { ledger.add_line(december, known, cards.main) }
  expect load(edit ledger, [shoes, bread]).guess is none
  expect load(edit ledger, [bread, bread, shoes]).guess == :earlier_lines(1)
  expect load(edit ledger, [shoes, shoes, bread], december).guess is none
}

test "another card's lines aren't skipped, moved or warned of" {
  var ledger = Book.new()
  ledger.add_line(november, fare, visa)
  ledger.add_line(december, entry("2026-11-01", "RENT", 900), visa)
  ledger.add_line(december, Entry { ..shoes, amount: 70 }, visa)
  expect load(edit ledger, [fare, shoes, bread], card: amex)
    == Receipt { month: december, added: 3, known: 0, lookalikes: 0 }
}

test "the notice names the cards that have more than half of the file, one for one" {
  var ledger = Book.new()
  for card in [visa, amex, "Diners"] { _ = load(edit ledger, [fare, shoes], card: card) }
  expect load(edit ledger, [fare, shoes], december, visa).also_on == []
  expect wording.receipt(load(edit ledger, [fare, shoes, bread], card: "Store"))
    == "Added 3 lines. Check the card: most of this file is also on Amex, Diners and Visa."
  expect load(edit ledger, [fare, fare, fare, shoes], card: "Travel").also_on == []

  // The lines that were skipped count too.
  expect load(edit ledger, [fare, fare, fare, bread], card: "Store").also_on == ["Travel"]
}
