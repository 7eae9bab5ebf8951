// Lemmas that turn a sum over the household's lines into a sum for each card.
part of totals

// Adds up a term for each of the first `count` lines that's in the month and the view.
spec fn sum_in(
  lines: [Frozen<book.Line>],
  month: YearMonth,
  view: CardView,
  count: Int,
  term: fn(Int) -> Int,
) -> Int {
  range_list(0, count)
    .sum(id => if lines.get(id) is some(line) and line.is_in(month, view) { term(id) } else { 0 })
}

proof fn sum_by_card(
  lines: [Frozen<book.Line>],
  names: [CardName],
  month: YearMonth,
  count: Int,
  term: fn(Int) -> Int,
) {
  require 0 <= count <= lines.size
  require every line in lines { names.count_of(line.card) == 1 }

  claim sum_in(lines, month, :household, count, term)
    == names.sum(card => sum_in(lines, month, :only(card), count, term))

  if count > 0 {
    sum_by_card(lines, names, month, count - 1, term)
    if names.find(lines[count - 1].card) is some(at) {
      sum_differs_at(
        names,
        at,
        card => sum_in(lines, month, :only(card), count, term),
        card => sum_in(lines, month, :only(card), count - 1, term),
      )
    }
  }
}

spec fn undecided_amount(ledger: Book, id: Int) -> Money {
  line = ledger.lines.get(id) else return 0
  if standing.in_book(ledger, id).parts.is_empty() { line.entry.amount } else { 0 }
}
