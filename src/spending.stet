// The monthly spending table, for the screen and for printing.
import time { YearMonth }
import unicode
import ./book { Book }
import ./money { Money }
import ./parts { Category }
import ./totals { Totals }

// `spending` adds up the categories, apart from card payments.
pub type Heading = category(Category) | spending | undecided | statement

// A row has an amount for each month.
pub data Row { heading: Heading, title: Text, amounts: List<Money> }

pub fn rows(ledger: Book, months: [YearMonth]) -> List<Row> {
  spec count = ledger.categories.size

  claim are_in_order(result.map(row => row.heading), count)
  claim every row in result {
    if row.heading is :category(category) { row.title == ledger.categories[category] }
  }

  // Each cell has what the lines of its month have under its heading, and each column adds up.
  claim every row in result {
    row.amounts.size == months.size
      and every at, month in months { is_due(row.amounts[at], ledger, month, row.heading) }
  }

  claim every at in 0..months.size { adds_up(result.map(row => row.in_column(at))) }

  var headings = ledger.category_order().map(category => Heading.category(category))
  headings.insert(headings.size - 1, :spending)
  headings.extend([Heading.undecided, Heading.statement])
  prove are_in_order(headings, count)
  columns = months.map(month => month_column(ledger, month, headings))
  found = List.filled_by(headings.size, at => Row {
    heading: headings[at],
    title: title(ledger, headings[at]),
    amounts: columns.map(amounts => amounts[at]),
  })

  prove every at in 0..months.size { found.map(row => row.in_column(at)) == columns[at] }
  found
}

// Each category has one row. Card payments come after the spending, which leaves them out.
spec fn are_in_order(headings: [Heading], count: Size) -> Bool {
  count > 0
    and headings.size == count + 3
    and (every at in 0..count - 1 { headings[at] == :category(at + 1) })
    and headings[count - 1] is :spending
    and headings[count] == :category(book.card_payment)
    and headings[count + 1] is :undecided
    and headings[count + 2] is :statement
}

// The categories add up to the spending. With card payments and what's undecided, that comes to the
// statement total.
spec fn adds_up(column: [Money]) -> Bool {
  spending = column.size - 4
  spending >= 0
    and column[..spending].sum() == column[spending]
    and column[spending] + column[spending + 1] + column[spending + 2] == column[spending + 3]
}

fn month_column(ledger: Book, month: YearMonth, headings: [Heading]) -> List<Money> {
  proved require are_in_order(headings, ledger.categories.size)

  claim result.size == headings.size and adds_up(result)
  claim every at, heading in headings { is_due(result[at], ledger, month, heading) }

  sums = totals.of(ledger, month)
  amounts = headings.map(heading => amount(sums, heading))
  prove amounts[..ledger.categories.size - 1] == sums.by_category[1..]
  amounts
}

spec fn Row.in_column(self, at: Int) -> Money { @amounts.get(at) else 0 }

spec fn is_due(cell: Money, ledger: Book, month: YearMonth, heading: Heading) -> Bool {
  match heading {
    :category(category) => cell == totals.filed_under(ledger, month, category)
    :spending => true  // `adds_up` says what this is.
    :undecided => cell == totals.undecided_total(ledger, month)
    :statement => cell == totals.statement_total(ledger, month)
  }
}

fn title(ledger: Book, heading: Heading) -> Text {
  match heading {
    :category(category) => ledger.categories[category]
    :spending => "= Spending"
    :undecided => "Undecided"
    :statement => "= Statement total"
  }
}

fn amount(column: Totals, heading: Heading) -> Money {
  match heading {
    :category(category) => column.by_category[category]
    :spending => column.by_category.sum() - column.by_category[book.card_payment]
    :undecided => column.undecided
    :statement => column.statement
  }
}

// Leaves out the categories that have nothing in any of the months.
pub fn as_text(ledger: Book, months: [YearMonth]) -> Text {
  var cells: List<List<Text>> = [["Category"] + months.map(month => "{month}")]
  for row in rows(ledger, months) {
    if row.heading is :category(_) and row.amounts.all(each => each == 0) { continue }
    cells.push([copy row.title] + row.amounts.map(each => money.show(each)))
  }

  alignments = [unicode.Align.left] + months.map(_ => unicode.Align.right)
  unicode.format_table(cells, alignments)
}
