// Tells from a row of titles what each of a statement's columns holds.
import ./csv_rows { Row }
import ./signs

// The titles that banks give each column, with the best first.
const date_titles = [
  "transaction date",
  "trans. date",
  "date",
  "posted date",
  "post date",
  "posting date",
]

const description_titles = [
  "description",
  "transaction description",
  "merchant",
  "merchant name",
  "payee",
  "details",
  "transaction details",
  "name",  // Beside any of those, this may be the cardholder.
  "memo",
]

const amount_titles = ["billing amount", "billed amount", "amount", "transaction amount"]
const debit_titles = ["debit", "debit amount", "charges", "money out", "paid out"]
const credit_titles = ["credit", "credit amount", "credits", "money in", "paid in"]
const type_titles = ["transaction type", "type"]
const title_separators = ascii_set("/-_ ")

// Where each column is in a row.
pub data Header { row: Row, date: Size, description: Size, amounts: AmountColumns }

// `marks` has the columns that may mark a line as a debit or a credit, with the best first.
pub type AmountColumns = one(amount: Size, marks: List<Size>) | two(debit: Size, credit: Size)

// Returns none unless the row has titles for a date, a description and an amount.
pub fn Header.of(row: Row) -> Header? {
  Header {
    row,
    date: try find_title(row, date_titles),
    description: try find_title(row, description_titles),
    amounts: try amount_columns(row),
  }
}

// Returns each column that has the title of an amount, a debit or a credit, even if it isn't used.
pub fn Header.every_amount_column(self) -> List<Size> {
  columns_where(
    @row,
    title => amount_titles.has(title) or debit_titles.has(title) or credit_titles.has(title),
  )
}

// Returns the columns whose title is the same as this one's, apart from any note.
pub fn Header.twins_of(self, column: Size) -> List<Size> {
  own = titles_in(@row)[column]
  columns_where(@row, title => title == own)
}

// Debit and credit columns come first, since an amount beside them may have no sign.
fn amount_columns(row: Row) -> AmountColumns? {
  if (find_title(row, debit_titles), find_title(row, credit_titles))
      is (some(debit), some(credit)) {
    return :two(debit, credit)
  }

  amount = try find_title(row, amount_titles)
  var marks = columns_where(row, names_both_directions)
  if row.cells.get(amount + 1) == "" { marks.push(amount + 1) }
  for name in type_titles { marks += columns_where(row, title => title == name) }
  :one(amount, marks)
}

// Says whether it's a title such as Debit/Credit, CR/DR or Credit Debit Indicator.
fn names_both_directions(title: Text) -> Bool {
  marks = title.split_in(title_separators).map(word => signs.mark_of(word))
  marks.has(:debit) and marks.has(:credit)
}

// A title may be followed by a note, as in "Amount (USD)".
fn titles_in(row: Row) -> List<Text> { row.cells.map(cell => cell.cut('(').0.trim().lower_ascii()) }

fn find_title(row: Row, wanted: [Str]) -> Size? {
  titles = titles_in(row)
  for name in wanted {
    if titles.find_where(title => title == name) is some(column) { return column }
  }

  none
}

fn columns_where(row: Row, is_wanted: fn(Text) -> Bool) -> List<Size> {
  var columns = List<Size>()
  for column, title in titles_in(row) {
    if is_wanted(title) { columns.push(column) }
  }

  columns
}
