// Adds up a month.
import time { YearMonth }
import ./book { Book }
import ./money { Money }
import ./parts { Part }
import ./standing

// `statement` is added up from the lines themselves, and not from the other fields.
pub data Totals {
  by_category: List<Money>,
  undecided: Money = 0,
  undecided_lines: Size = 0,
  statement: Money = 0,
}

pub fn of(ledger: Book, month: YearMonth) -> Totals {
  // Category totals plus undecided lines equal the statement total, to the cent.
  claim result.by_category.sum() + result.undecided == result.statement
  claim result.statement == statement_total(ledger, month)

  // Each category has just the parts that the month's lines have under it.
  claim result.by_category.size == ledger.categories.size
  claim every category, total in result.by_category {
    total == filed_under(ledger, month, category)
  }

  claim result.undecided == undecided_total(ledger, month)
  claim result.undecided_lines == ids(ledger).count(id => is_undecided_in(ledger, month, id))

  var totals = Totals { by_category: List.filled(ledger.categories.size, Money(0)) }
  for id, line in ledger.lines {
    if line.month != month { continue }
    now = standing.in_book(ledger, id)
    totals.statement += line.entry.amount
    if now.is_undecided() {
      totals.undecided += line.entry.amount
      totals.undecided_lines += 1
    }

    add_parts(edit totals.by_category, now.parts)
  }

  totals
}

pub spec fn statement_total(ledger: Book, month: YearMonth) -> Money {
  ledger.lines.sum(line => if line.month == month { line.entry.amount } else { 0 })
}

pub spec fn filed_under(ledger: Book, month: YearMonth, category: Int) -> Money {
  ids(ledger).sum(id => if ledger.lines[id].month == month {
    parts.amount_under(standing.in_book(ledger, id).parts, category)
  } else {
    0
  })
}

pub spec fn undecided_total(ledger: Book, month: YearMonth) -> Money {
  ids(ledger)
    .sum(id => if is_undecided_in(ledger, month, id) { ledger.lines[id].entry.amount } else { 0 })
}

spec fn is_undecided_in(ledger: Book, month: YearMonth, id: Int) -> Bool {
  0 <= id < ledger.lines.size
    and ledger.lines[id].month == month
    and standing.in_book(ledger, id).parts.is_empty()
}

spec fn ids(ledger: Book) -> [Int] { range_list(0, ledger.lines.size) }

fn add_parts(edit by_category: List<Money>, split: [Part]) {
  claim by_category.size == (old by_category).size
  claim every category, before in old by_category {
    by_category[category] == before + parts.amount_under(split, category)
  }

  claim by_category.sum() == (old by_category).sum() + split.sum(part => part.amount)

  for part in split { by_category[part.category] += part.amount }
}
