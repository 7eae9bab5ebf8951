// Reads a row's amount, and any mark that calls it a debit or a credit. signs.stet says what those
// marks mean.
import ./csv_rows { Row }
import ./money
import ./signs { Written }
import ./titles { AmountColumns }

pub fn in_row(row: Row, columns: AmountColumns) -> Written {
  match columns {
    :one(column, mark_columns) => {
      (number, own_mark) = cut_mark(row.cells[column])
      if own_mark is not :unmarked { return written(row, number, own_mark) }
      marks = mark_columns.map(other => signs.mark_of(row.cells[other].lower_ascii()))
      written(row, number, marks.first_where(mark => mark is not :unmarked) else :unmarked)
    }
    :two(debit_column, credit_column) => {
      (debit, credit) = (row.cells[debit_column], row.cells[credit_column])
      if debit.is_empty() or (money.parse(debit) == 0 and not credit.is_empty()) {
        return written(row, credit, :credit)
      }

      if not credit.is_empty() and money.parse(credit) != 0 {
        fail row.problem("it has both a debit and a credit")
      }

      written(row, debit, :debit)
    }
  }
}

pub fn is_amount(cell: Str) -> Bool { money.parse(cut_mark(cell).0) is not none }

// Separates an amount from any CR or DR that follows it.
fn cut_mark(cell: Str) -> (Str, signs.Mark) {
  if cell.strip_suffix("CR") is some(number) { return (number, :credit) }
  if cell.strip_suffix("DR") is some(number) { return (number, :debit) }
  (cell, :unmarked)
}

fn written(row: Row, cell: Str, mark: signs.Mark) -> Written {
  Written {
    amount: money.parse(cell) else fail row.problem("can't read the amount '{cell}'"),
    mark,
  }
}
