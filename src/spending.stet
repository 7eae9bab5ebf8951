// The monthly spending table, for the screen and for printing.
import time { YearMonth }
import unicode
import ./book { Book }
import ./cards { CardName, CardView }
import ./money { Money }
import ./parts { Category }
import ./totals { Totals }

// `spending` adds up the categories, apart from card payments.
pub type Heading = category(Category) | spending | undecided | statement | card(CardName)

// A row has an amount for each month.
pub data Row { heading: Heading, title: Text, amounts: List<Money> }

pub fn rows(ledger: Book, months: [YearMonth], view: CardView) -> List<Row> {
  spec count = ledger.categories.size

  claim are_in_order(result.map(row => row.heading), count)
  claim every row in result {
    if row.heading is :category(category) { row.title == ledger.categories[category] }
  }

  // If several cards are shown, each one's total comes after the statement's.
  claim result[count + 3..].map(row => row.heading)
    == if ledger.cards_in(view).size > 1 {
      ledger.cards_in(view).map(card => Heading.card(card))
    } else {
      []
    }

  // Each cell has what the lines of its month have under its heading, and each column adds up.
  claim every row in result {
    row.amounts.size == months.size
      and every at, month in months { is_due(row.amounts[at], ledger, month, view, row.heading) }
  }

  claim every at in 0..months.size { adds_up(result.map(row => row.in_column(at)), count) }

  var headings = ledger.category_order().map(category => Heading.category(category))
  headings.insert(headings.size - 1, :spending)
  headings.extend([Heading.undecided, Heading.statement])
  shown = ledger.cards_in(view)
  if shown.size > 1 { headings += shown.map(card => Heading.card(card)) }
  prove are_in_order(headings, count)
  columns = months.map(month => month_column(ledger, month, view, headings))
  found = List.filled_by(headings.size, at => Row {
    heading: headings[at],
    title: title(ledger, headings[at]),
    amounts: columns.map(amounts => amounts[at]),
  })

  prove every at in 0..months.size { found.map(row => row.in_column(at)) == columns[at] }
  found
}

// Each category has one row. Card payments come after the spending, which leaves them out.
spec fn are_in_order(headings: [Heading], count: Size) -> Bool {
  count > 0
    and headings.size >= count + 3
    and (every at in 0..count - 1 { headings[at] == :category(at + 1) })
    and headings[count - 1] is :spending
    and headings[count] == :category(book.card_payment)
    and headings[count + 1] is :undecided
    and headings[count + 2] is :statement
}

// The categories add up to the spending. With card payments and what's undecided, that comes to the
// statement total.
spec fn adds_up(column: [Money], count: Size) -> Bool {
  spending = count - 1
  0 <= spending <= column.size - 4
    and column[..spending].sum() == column[spending]
    and column[spending] + column[spending + 1] + column[spending + 2] == column[spending + 3]
}

fn month_column(
  ledger: Book,
  month: YearMonth,
  view: CardView,
  headings: [Heading],
) -> List<Money> {
  proved require are_in_order(headings, ledger.categories.size)

  claim result.size == headings.size and adds_up(result, ledger.categories.size)
  claim every at, heading in headings { is_due(result[at], ledger, month, view, heading) }

  sums = totals.of(ledger, month, view)
  amounts = headings.map(heading => amount(ledger, month, sums, heading))
  prove amounts[..ledger.categories.size - 1] == sums.by_category[1..]
  amounts
}

spec fn Row.in_column(self, at: Int) -> Money { @amounts.get(at) else 0 }

spec fn is_due(
  cell: Money,
  ledger: Book,
  month: YearMonth,
  view: CardView,
  heading: Heading,
) -> Bool {
  match heading {
    :category(category) => cell == totals.filed_under(ledger, month, view, category)
    :spending => true  // `adds_up` says what this is.
    :undecided => cell == totals.undecided_total(ledger, month, view)
    :statement => cell == totals.statement_total(ledger, month, view)
    :card(card) => cell == totals.statement_total(ledger, month, :only(card))
  }
}

fn title(ledger: Book, heading: Heading) -> Text {
  match heading {
    :category(category) => ledger.categories[category]
    :spending => "= Spending"
    :undecided => "Undecided"
    :statement => "= Statement total"
    :card(card) => "on {card}"
  }
}

fn amount(ledger: Book, month: YearMonth, column: Totals, heading: Heading) -> Money {
  match heading {
    :category(category) => column.by_category[category]
    :spending => column.by_category.sum() - column.by_category[book.card_payment]
    :undecided => column.undecided
    :statement => column.statement
    :card(card) => totals.on_card(ledger, month, card)
  }
}

// Leaves out the categories that have nothing in any of the months.
pub fn as_text(ledger: Book, months: [YearMonth], view: CardView) -> Text {
  var cells: List<List<Text>> = [["Category"] + months.map(month => "{month}")]
  for row in rows(ledger, months, view) {
    if row.heading is :category(_) and row.amounts.all(each => each == 0) { continue }
    cells.push([copy row.title] + row.amounts.map(each => money.show(each)))
  }

  alignments = [unicode.Align.left] + months.map(_ => unicode.Align.right)
  unicode.format_table(cells, alignments)
}
