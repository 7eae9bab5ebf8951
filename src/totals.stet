// Adds up a month.
import time { YearMonth }
import ./book { Book }
import ./money { Money }
import ./parts { Part }
import ./standing

// `statement` is added up from the lines themselves, and not from the other fields.
pub data Totals {
  by_category: List<Money>,
  undecided: Money = 0,
  undecided_lines: Size = 0,
  statement: Money = 0,
}

pub fn of(ledger: Book, month: YearMonth) -> Totals {
  // Category totals plus undecided lines equal the statement total, to the cent.
  claim result.by_category.sum() + result.undecided == result.statement
  claim result.statement
    == ledger.lines.sum(line => if line.month == month { line.entry.amount } else { 0 })

  var totals = Totals { by_category: List.filled(ledger.categories.size, Money(0)) }
  for id, line in ledger.lines {
    if line.month != month { continue }
    now = standing.in_book(ledger, id)
    totals.statement += line.entry.amount
    if now.is_undecided() {
      totals.undecided += line.entry.amount
      totals.undecided_lines += 1
    }

    add_parts(edit totals.by_category, now.parts)
  }

  totals
}

fn add_parts(edit by_category: List<Money>, split: [Part]) {
  claim by_category.sum() == (old by_category).sum() + split.sum(part => part.amount)

  for part in split { by_category[part.category] += part.amount }
}
