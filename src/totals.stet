// Adds up a month, for one card or for the household.
part proofs/totals

import time { YearMonth }
import ./book { Book }
import ./cards { CardName, CardView }
import ./money { Money }
import ./parts { Part }
import ./standing

// `statement` is added up from the lines themselves, and not from the other fields.
pub data Totals {
  by_category: List<Money>,
  undecided: Money = 0,
  undecided_lines: Size = 0,
  statement: Money = 0,
}

pub fn of(ledger: Book, month: YearMonth, view: CardView) -> Totals {
  // Category totals plus undecided lines equal the statement total, to the cent.
  claim result.by_category.sum() + result.undecided == result.statement
  claim result.statement == statement_total(ledger, month, view)

  // Each category has just the parts that the month's lines have under it.
  claim result.by_category.size == ledger.categories.size
  claim every category, total in result.by_category {
    total == filed_under(ledger, month, view, category)
  }

  claim result.undecided == undecided_total(ledger, month, view)
  claim result.undecided_lines == ids(ledger).count(id => is_undecided_in(ledger, month, view, id))

  var totals = Totals { by_category: List.filled(ledger.categories.size, Money(0)) }
  for id, line in ledger.lines {
    if not line.is_in(month, view) { continue }
    now = standing.in_book(ledger, id)
    totals.statement += line.entry.amount
    if now.is_undecided() {
      totals.undecided += line.entry.amount
      totals.undecided_lines += 1
    }

    add_parts(edit totals.by_category, now.parts)
  }

  totals
}

// Returns just a card's statement total, which needs none of its lines to be filed.
pub fn on_card(ledger: Book, month: YearMonth, card: CardName) -> Money {
  claim result == statement_total(ledger, month, :only(card))

  ledger.lines.sum(line => if line.month == month and line.card == card {
    line.entry.amount
  } else {
    0
  })
}

// Each of the household's figures is the sum of the cards' figures, to the cent.
pub proof fn cards_add_up(ledger: Book, month: YearMonth, category: Int) {
  require ledger.cards() returns _
  require every id in 0..ledger.lines.size { standing.in_book(ledger, id) returns _ }

  spec names = ledger.cards()
  claim statement_total(ledger, month, :household)
    == names.sum(card => statement_total(ledger, month, :only(card)))
  claim undecided_total(ledger, month, :household)
    == names.sum(card => undecided_total(ledger, month, :only(card)))
  claim filed_under(ledger, month, :household, category)
    == names.sum(card => filed_under(ledger, month, :only(card), category))

  prove every view: CardView {
    undecided_total(ledger, month, view).units == sum_in(
      ledger.lines,
      month,
      view,
      ledger.lines.size,
      id => undecided_amount(ledger, id).units,
    )
  }

  sum_by_card(
    ledger.lines,
    names,
    month,
    ledger.lines.size,
    id => (ledger.lines.get(id)?.entry.amount else 0).units,
  )
  sum_by_card(
    ledger.lines,
    names,
    month,
    ledger.lines.size,
    id => undecided_amount(ledger, id).units,
  )
  sum_by_card(ledger.lines, names, month, ledger.lines.size, id => if 0 <= id < ledger.lines.size {
    parts.amount_under(standing.in_book(ledger, id).parts, category).units
  } else {
    0
  })
}

pub spec fn statement_total(ledger: Book, month: YearMonth, view: CardView) -> Money {
  ledger.lines.sum(line => if line.is_in(month, view) { line.entry.amount } else { 0 })
}

pub spec fn filed_under(ledger: Book, month: YearMonth, view: CardView, category: Int) -> Money {
  ids(ledger).sum(id => if ledger.lines[id].is_in(month, view) {
    parts.amount_under(standing.in_book(ledger, id).parts, category)
  } else {
    0
  })
}

pub spec fn undecided_total(ledger: Book, month: YearMonth, view: CardView) -> Money {
  ids(ledger).sum(id => if is_undecided_in(ledger, month, view, id) {
    ledger.lines[id].entry.amount
  } else {
    0
  })
}

spec fn is_undecided_in(ledger: Book, month: YearMonth, view: CardView, id: Int) -> Bool {
  0 <= id < ledger.lines.size
    and ledger.lines[id].is_in(month, view)
    and standing.in_book(ledger, id).parts.is_empty()
}

spec fn ids(ledger: Book) -> [Int] { range_list(0, ledger.lines.size) }

fn add_parts(edit by_category: List<Money>, split: [Part]) {
  claim by_category.size == (old by_category).size
  claim every category, before in old by_category {
    by_category[category] == before + parts.amount_under(split, category)
  }

  claim by_category.sum() == (old by_category).sum() + split.sum(part => part.amount)

  for part in split { by_category[part.category] += part.amount }
}
