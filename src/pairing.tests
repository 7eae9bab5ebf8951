import ./book { Book }
import ./intake
import ./money { Amount }
import ./samples { amex, december, entry, november, visa }
import ./wording

// Returns a file of lines that differ only in their amounts.
fn rounds(amounts: [Amount]) -> List<Entry> {
  amounts.map(amount => entry("2026-11-14", "BAR", amount))
}

fn load(edit ledger: Book, file: [Entry], month: YearMonth? = none, card: CardName = visa) -> Text {
  wording.receipt(intake.add(edit ledger, file, month, card))
}

fn listed(ledger: Book) -> Text {
  ledger.lines.map(line => "{line.month.month}: {line.entry.amount}").join(", ")
}

// Returns a book of the file, with its first line corrected to 12.00.
fn corrected_book(file: [Entry]) -> Book {
  var ledger = Book.new()
  _ = load(edit ledger, file)
  ledger.correct(0, 12)
  ledger
}

test "a file that has a line at any of its old amounts changes nothing, and the notice says so" {
  var ledger = corrected_book(rounds([10]))
  ledger.correct(0, 13)
  before = copy ledger
  expect load(edit ledger, rounds([each(10, 12)]), each(none, some(november)))
    == "Added 0 lines. 1 line was already in the book."
      + " Your correction stands for 1 line that the file has at an old amount."
  expect ledger == before
}

test "an amount that the line never had is added, with a warning" {
  var ledger = corrected_book(rounds([10]))
  expect load(edit ledger, rounds([11])).starts_with("Added 1 line. Check for a repeat")
}

test "a corrected line accounts for just one of a file's" {
  var ledger = corrected_book(rounds([10]))
  expect load(edit ledger, rounds([10, each(10, 12)])).starts_with("Added 1 line.")
  expect listed(ledger) == "11: 12.00, 11: 10.00"
}

test "a line that was corrected to another's old amount doesn't take its place" {
  (low, high) = each((0, 1), (1, 0))
  file = if low == 0 { rounds([10, 12]) } else { rounds([12, 10]) }
  var ledger = Book.new()
  _ = load(edit ledger, file)
  ledger.correct(low, 12)
  if each(true, false) { ledger.correct(high, 14) }
  expect load(edit ledger, file).starts_with("Added 0 lines.")
}

test "a corrected line moves with its statement" {
  early = rounds([10]) + [entry("2026-11-20", "CAFE", 5)]
  var ledger = corrected_book(early)
  expect load(edit ledger, early + [entry("2026-12-10", "SHOP", 20)])
    .starts_with("Added 1 line. 2 lines moved")
  expect listed(ledger) == "12: 12.00, 12: 5.00, 12: 20.00"
  _ = load(edit ledger, rounds([10]), november)
  expect listed(ledger) == "11: 12.00, 12: 5.00, 12: 20.00"
}

test "a separate charge on closing day doesn't get the other statement's correction" {
  var ledger = corrected_book(rounds([10]))
  next = rounds([10]) + [entry("2026-12-10", "SHOP", 20)]
  expect load(edit ledger, next)
    == "Added 2 lines. Check for an overlap: another month has 1 line just the same."
  expect listed(ledger) == "11: 12.00, 12: 10.00, 12: 20.00"

  // Each statement still finds its own.
  _ = load(edit ledger, rounds([10]), november)
  _ = load(edit ledger, next, december)
  expect listed(ledger) == "11: 12.00, 12: 10.00, 12: 20.00"
}

test "a correction keeps to its card, and doesn't hide a file that went to the wrong one" {
  var ledger = corrected_book(rounds([10]))
  expect load(edit ledger, rounds([10]), card: amex)
    == "Added 1 line. Check the card: most of this file is also on Visa."
  expect listed(ledger) == "11: 12.00, 11: 10.00"
}

test "the line that moves is the one that had the file's amount" {
  var ledger = corrected_book(rounds([10, 12]))
  _ = load(edit ledger, rounds([10]), december)
  expect ledger.lines.map(line => line.month) == [december, november]
}

test "a line at its present amount is matched before one at an old amount" {
  var ledger = Book.new()
  _ = load(edit ledger, rounds([10, 10, 12]))
  ledger.correct(1, 12)
  expect load(edit ledger, rounds([10, 12])) == "Added 0 lines. 2 lines were already in the book."
}
