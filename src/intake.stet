// Adds a statement to the book, without counting any line twice.
import time { YearMonth }
import ./book { Book, Line }
import ./statement { Entry }

// A file that covers more days than this is a history, and not one month's statement.
const longest_statement_days = 45

// `lookalikes` counts the added lines that are the same as a line on another month's statement.
pub data Receipt { month: YearMonth, added: Size, known: Size, lookalikes: Size }

// A statement stays whole, under the month that's given or else the month of its last line. The
// lines of a history go under the months of their dates.
pub fn add(edit ledger: Book, entries: [Entry], given_month: YearMonth? = none) -> Receipt {
  require not entries.is_empty()

  by_date = entries.sorted_by(entry => entry.date)
  (first, last) = (by_date[0].date, by_date[by_date.size - 1].date)
  month = given_month else last.year_month()
  is_history = given_month is none and time.days_between(first, last) > longest_statement_days

  // Two bus fares on the day that a statement closes can fall on different statements. So a match
  // in another month only counts if the whole file is already there.
  unseen = missing_from(ledger.lines, by_date)
  fresh = if is_history or unseen.is_empty() {
    copy unseen
  } else {
    missing_from(ledger.lines.filter(line => line.month == month), by_date)
  }

  for entry in fresh {
    ledger.add_line(if is_history { entry.date.year_month() } else { month }, entry)
  }

  Receipt {
    month,
    added: fresh.size,
    known: entries.size - fresh.size,
    lookalikes: fresh.size - unseen.size,
  }
}

// Each line accounts for one entry, so two identical coffees are both kept.
fn missing_from(lines: [Frozen<Line>], entries: [Entry]) -> List<Entry> {
  var unmatched = Map<Entry, Int>(), missing = List<Entry>()
  for line in lines { unmatched.increment(line.entry) }
  for entry in entries {
    edit count = unmatched.get_or_insert(entry, 0)
    if count > 0 { count -= 1 } else { missing.push(entry) }
  }

  missing
}
