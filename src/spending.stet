// The monthly spending table, for the screen and for printing.
import time { YearMonth }
import unicode
import ./book { Book }
import ./money { Money }
import ./parts { Category }
import ./totals { Totals }

// `spending` adds up the categories, apart from card payments.
pub type Heading = category(Category) | spending | undecided | statement

// A row has an amount for each month.
pub data Row { heading: Heading, title: Text, amounts: List<Money> }

pub fn rows(ledger: Book, months: [YearMonth]) -> List<Row> {
  columns = months.map(month => totals.of(ledger, month))
  var headings = ledger.category_order().map(category => Heading.category(category))
  headings.insert(headings.size - 1, :spending)
  headings.extend([Heading.undecided, Heading.statement])
  headings.map(heading => Row {
    heading,
    title: title(ledger, heading),
    amounts: columns.map(column => amount(column, heading)),
  })
}

fn title(ledger: Book, heading: Heading) -> Text {
  match heading {
    :category(category) => ledger.categories[category]
    :spending => "= Spending"
    :undecided => "Undecided"
    :statement => "= Statement total"
  }
}

fn amount(column: Totals, heading: Heading) -> Money {
  match heading {
    :category(category) => column.by_category[category]
    :spending => column.by_category.sum() - column.by_category[book.card_payment]
    :undecided => column.undecided
    :statement => column.statement
  }
}

// Leaves out the categories that have nothing in any of the months.
pub fn as_text(ledger: Book, months: [YearMonth]) -> Text {
  var cells: List<List<Text>> = [["Category"] + months.map(month => "{month}")]
  for row in rows(ledger, months) {
    if row.heading is :category(_) and row.amounts.all(each => each == 0) { continue }
    cells.push([copy row.title] + row.amounts.map(each => money.show(each)))
  }

  alignments = [unicode.Align.left] + months.map(_ => unicode.Align.right)
  unicode.format_table(cells, alignments)
}
