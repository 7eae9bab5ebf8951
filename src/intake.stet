// Adds a statement to the book, without counting any line twice.
import time { YearMonth }
import ./book { Book, Line, LineId }
import ./statement { Entry }

// A file that covers more days than this is a history, and not one month's statement.
const longest_statement_days = 45

// `lookalikes` counts the added lines that are the same as a line on another month's statement.
// `moved_from` has the months that the `moved` lines were in, earliest first.
pub data Receipt {
  month: YearMonth,
  added: Size,
  known: Size,
  lookalikes: Size,
  moved: Size = 0,
  moved_from: List<YearMonth> = [],
}

// A statement stays whole, under the month that's given or else the month of its last line. The
// lines of a history go under the months of their dates.
pub fn add(edit ledger: Book, entries: [Entry], given_month: YearMonth? = none) -> Receipt {
  require not entries.is_empty()

  // No line is lost, and each keeps its choice. Its id stays too, so refunds keep their purchases.
  claim ledger.lines.size == (old ledger.lines).size + result.added
  claim every id, line in old ledger.lines {
    ledger.lines[id].entry == line.entry and ledger.lines[id].choice == line.choice
  }

  by_date = entries.sorted_by(entry => entry.date)
  (first, last) = (by_date[0].date, by_date[by_date.size - 1].date)
  month = given_month else last.year_month()
  is_history = given_month is none and time.days_between(first, last) > longest_statement_days

  var fresh = missing_from(ledger.lines, by_date), moving = List<LineId>(), lookalikes = 0
  if not is_history and not fresh.is_empty() {
    rest = missing_from(ledger.lines.filter(line => line.month == month), by_date)
    matches = matches_outside(month, ledger.lines, rest)

    // Two bus fares on the day that a statement closes can fall on different statements. So matches
    // in other months are only taken for the same lines if they have more than one date.
    if Set.of(matches.map(id => ledger.lines[id].entry.date)).size > 1 {
      moving = matches
    } else {
      (fresh, lookalikes) = (rest, matches.size)
    }
  }

  moved_from = Set.of(moving.map(id => ledger.lines[id].month)).keys().sorted()
  for id in moving { ledger.move_line(id, month) }
  for entry in fresh {
    ledger.add_line(if is_history { entry.date.year_month() } else { month }, entry)
  }

  Receipt {
    month,
    added: fresh.size,
    known: entries.size - fresh.size - moving.size,
    lookalikes,
    moved: moving.size,
    moved_from,
  }
}

// Each line accounts for one entry, so two identical coffees are both kept.
fn missing_from(lines: [Frozen<Line>], entries: [Entry]) -> List<Entry> {
  var unmatched = Map<Entry, Int>(), missing = List<Entry>()
  for line in lines { unmatched.increment(line.entry) }
  for entry in entries {
    edit count = unmatched.get_or_insert(entry, 0)
    if count > 0 { count -= 1 } else { missing.push(entry) }
  }

  missing
}

// Matches entries, one for one, with lines of other months, taking those that were loaded last.
fn matches_outside(month: YearMonth, lines: [Frozen<Line>], entries: [Entry]) -> List<LineId> {
  var unmatched = Map<Entry, Int>(), matches = List<LineId>()
  for entry in entries { unmatched.increment(entry) }
  for id, line in reverse lines {
    edit count = unmatched.get(line.entry) else continue
    if count > 0 and line.month != month {
      count -= 1
      matches.push(id)
    }
  }

  matches
}
