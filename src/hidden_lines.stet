// Refuses a file that has a line where it wouldn't be read: above the titles, or inside quotes.
import csv
import ./csv_rows { Row, Unreadable }
import ./dates
import ./marked_amounts
import ./titles { Header }

const line_breaks = ascii_set("\r\n")

pub fn check_above_titles(rows: [Row], header: Header) {
  if rows.first_where(row => may_be_line(row, header)) is some(stray) {
    fail stray.problem("it's above the titles: move them to the top")
  }
}

pub fn check_quotes(rows: [Row], header: Header, separator: csv.Separator) {
  between_cells = "{Char(separator)}"
  if rows.first_where(row => joins_rows(row, header, between_cells)) is some(joined) {
    fail joined.problem("a quote joins it to the next row: remove the stray quotes")
  }
}

// Two stray quotes make one valid cell of everything between them, which hides a row.
fn joins_rows(row: Row, header: Header, separator: Str) -> Bool {
  if row.untrimmed.all(cell => cell.find_in(line_breaks) is none) { return false }
  description = row.untrimmed.get(header.description) else return false
  later_lines = description.split_in(line_breaks).list()[1..]
  if later_lines.any(line => is_date(line.replace(separator, " "))) { return true }

  // The quotes may be in another column, or the date may not come first.
  text = row.untrimmed.join(separator)
  unquoted =
    text.split_in(line_breaks).map(line => line.split_text(separator).map(cell => copy cell))
  unquoted.count(cells => is_whole_line(Row.new(row.line, cells), header)) > 1
}

// This is the strict test, for text inside quotes. That's most often a note with line breaks, which
// mustn't get a good file refused. So it needs every cell, and an amount that could be loaded.
fn is_whole_line(row: Row, header: Header) -> Bool {
  if row.cells.size < header.row.cells.size { return false }
  _ = marked_amounts.in_row(row, header.amounts) catch Unreadable(_) { return false }
  is_date(row.cells[header.date])
}

// This is the loose test, for a row above the titles. One that fails it is skipped as a heading,
// and a line mustn't be, even if it's damaged. So any width and any amount column will do.
fn may_be_line(row: Row, header: Header) -> Bool {
  if not is_date(row.cells.get(header.date) else return false) { return false }
  header.every_amount_column()
    .any(column => row.cells.get(column) is some(cell) and marked_amounts.is_amount(cell))
}

fn is_date(text: Str) -> Bool {
  dates.Order.all.any(order => dates.parse(text.trim(), order) is not none)
}
