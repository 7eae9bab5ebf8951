// Adds a statement to one of the book's cards, without counting any of that card's lines twice.
import time { Date, YearMonth }
import ./book { Book, Line, LineId }
import ./cards { CardName }
import ./corrections
import ./statement { Entry }

// A file that covers more days than this is a history, and not one month's statement.
const longest_statement_days = 45

// `lookalikes` counts the added lines that are the same as a line on another month's statement.
// `moved_from` has the months that the `moved` lines were in, earliest first.
// `repriced` has the added lines that the book seems to have already, with another amount.
// `guess` is what the user should know about how the added lines' months were chosen.
// `also_on` has the other cards that have most of the file, if it added lines.
// `outdated` counts the corrected lines that the file has at an old amount.
pub data Receipt {
  month: YearMonth,
  added: Size,
  known: Size,
  lookalikes: Size,
  moved: Size = 0,
  moved_from: List<YearMonth> = [],
  repriced: List<Entry> = [],
  guess: Guess? = none,
  also_on: List<CardName> = [],
  outdated: Size = 0,
}

// `earlier_lines` counts the month's lines from before the file, which may be another statement's.
pub type Guess = calendar_months | earlier_lines(Size)

// A statement stays whole, under the month that's given or else the month of its last line. The
// lines of a history go under the months of their dates. A file that has nothing new only moves
// lines if a month is given.
pub fn add(
  edit ledger: Book,
  entries: [Entry],
  given_month: YearMonth? = none,
  card: CardName = cards.main,
) -> Receipt {
  require not entries.is_empty()

  // No line is lost, and each keeps its choice. Its id stays too, so refunds keep their purchases.
  claim ledger.lines.size == (old ledger.lines).size + result.added
  claim every id, line in old ledger.lines {
    ledger.lines[id].value == Line { ..line.value, month: ledger.lines[id].month }
  }

  claim book.has_same_setup(ledger, old ledger)

  // The other cards' lines are just as they were.
  claim every id, line in old ledger.lines {
    ledger.lines[id].card == line.card
      and (line.card == card or ledger.lines[id].value == line.value)
  }

  // The claims that follow count a corrected line at the amount that the file has it at.
  spec before =
    corrections.as_in_file((old ledger).lines, card, entries, month_for(entries, given_month))

  // If the file has no line's old amount, those are just the book's lines.
  claim if has_no_old_amount(old ledger.lines, card, entries) {
    before == old ledger.lines
      and as_seen(ledger.lines, before) == ledger.lines
      and has_no_old_amount(ledger.lines, card, entries)
  }

  // Afterward the card has every line of the file, so the same load again changes nothing.
  claim is_loaded(as_seen(ledger.lines, before), card, entries, given_month)
  claim if is_loaded(before, card, entries, given_month) { identical(ledger, old ledger) }

  // A file that's wholly on the card adds nothing, whatever month is given.
  claim if has_all(before, card, entries) { result.added == 0 }

  // No line is added that the card already had, unless there's a warning. Such lines share a date.
  claim if result.lookalikes == 0 {
    every entry: Entry {
      extra_copies(before, card, entries, as_seen(ledger.lines, before), entry) == 0
    }
  }

  claim every one: Entry {
    every other: Entry {
      if extra_copies(before, card, entries, as_seen(ledger.lines, before), one) > 0
          and extra_copies(before, card, entries, as_seen(ledger.lines, before), other) > 0 {
        one.date == other.date
      }
    }
  }

  // A statement's month has each of its lines once, whether that line was there, moved or is new.
  claim result.month == (given_month else entries.map(entry => entry.date).max()?.year_month())
  claim if given_month is not none
      or (is_statement(entries, given_month) and not has_all(before, card, entries)) {
    every entry: Entry {
      copies_in(as_seen(ledger.lines, before), card, result.month, entry)
        == max(copies_in(before, card, result.month, entry), entries.count_of(entry))
    }
  }

  // A line only ever moves to a statement's month. A new one has no choice yet.
  claim every id, line in old ledger.lines {
    ledger.lines[id].month == line.month
      or (ledger.lines[id].month == result.month and is_statement(entries, given_month))
  }

  claim every line in ledger.lines[(old ledger.lines).size..] {
    line.choice is :unmade
      and line.card == card
      and line.month
        == if is_statement(entries, given_month) {
          result.month
        } else {
          line.entry.date.year_month()
        }
  }

  by_date = entries.sorted_by(entry => entry.date)
  (first, last) = (by_date[0].date, by_date[by_date.size - 1].date)
  month = month_for(entries, given_month)
  kind: Kind = if given_month is not none {
    :month_given
  } else if time.days_between(first, last) > longest_statement_days {
    :history
  } else {
    :month_guessed
  }

  prove (kind is :history) == not is_statement(entries, given_month)

  seen = corrections.as_in_file(ledger.lines, card, entries, month)
  Plan { fresh, moving, lookalikes } = plan(seen, card, by_date, month, kind)
  prove if moving.first() is some(id) {
    copies_among(seen, moving, seen[id].entry) > 0 and entries.has(seen[id].entry)
  }

  prove identical(seen, before)

  moved_from = Set.of(moving.map(id => ledger.lines[id].month)).keys().sorted()
  repriced = repriced_in(seen, card, by_date)
  outdated = count_outdated(ledger.lines, seen, if lookalikes > 0 { month } else { none })
  guess = if fresh.is_empty() { none } else { guess_for(kind, ledger.lines, card, month, first) }
  also_on = if fresh.is_empty() {
    List<CardName>()
  } else {
    others_with_most(ledger, card, entries, month)
  }

  move_lines(edit ledger, card, moving, month)
  spec moved = with_months_of(ledger.lines, seen)
  proof moves_keep_count(seen, moved, card, moving, month)
  add_lines(edit ledger, card, fresh, if kind is :history { none } else { month })
  spec after = as_seen(ledger.lines, before)
  prove after == moved + ledger.lines[seen.size..]
  prove every entry: Entry {
    copies(after, card, entry) == copies(before, card, entry) + fresh.count_of(entry)
  }

  prove if kind is not :history {
    every entry: Entry {
      copies_in(after, card, month, entry)
        == copies_in(before, card, month, entry)
          + copies_among(before, moving, entry)
          + fresh.count_of(entry)
    }
  }

  Receipt {
    month,
    added: fresh.size,
    known: entries.size - fresh.size - moving.size,
    lookalikes,
    moved: moving.size,
    moved_from,
    repriced,
    guess,
    also_on,
    outdated,
  }
}

fn month_for(entries: [Entry], given_month: YearMonth?) -> YearMonth {
  last = entries.map(entry => entry.date).max() else panic("a file has lines")
  given_month else last.year_month()
}

// A file is a history, or else a statement whose month was given or guessed.
type Kind = month_given | month_guessed | history

fn guess_for(
  kind: Kind,
  lines: [Frozen<Line>],
  card: CardName,
  month: YearMonth,
  earliest: Date,
) -> Guess? {
  match kind {
    :month_given => none
    :history => :calendar_months
    :month_guessed => {
      earlier = lines.count(
        line => line.card == card and line.month == month and line.entry.date < earliest
      )
      if earlier > 0 { :earlier_lines(earlier) } else { none }
    }
  }
}

// Returns the other cards that have more than half of the entries, matched one for one.
fn others_with_most(
  ledger: Book,
  card: CardName,
  entries: [Entry],
  month: YearMonth,
) -> List<CardName> {
  ledger.cards().filter(other => {
    if other == card { return false }
    seen = corrections.as_in_file(ledger.lines, other, entries, month)
    missing_from(seen, other, entries).size * 2 < entries.size
  })
}

// Counts the lines that were seen at an old amount. If other months' lines only look like the
// file's, just those of `only_month` count.
fn count_outdated(lines: [Frozen<Line>], seen: [Frozen<Line>], only_month: YearMonth?) -> Size {
  var count: Size = 0
  for id, line in lines {
    is_matched = only_month is none or only_month == line.month
    if is_matched and seen[id].entry.amount != line.entry.amount { count += 1 }
  }

  count
}

// The entries to add, and the lines to move to the statement's month.
data Plan { fresh: List<Entry>, moving: List<LineId> = [], lookalikes: Size = 0 }

fn plan(
  lines: [Frozen<Line>],
  card: CardName,
  entries: [Entry],
  month: YearMonth,
  kind: Kind,
) -> Plan {
  claim can_move(lines, card, result.moving, month)
  claim if has_all(lines, card, entries) { result.fresh.is_empty() and result.lookalikes == 0 }
  claim if kind is :history or (kind is :month_guessed and has_all(lines, card, entries)) {
    result.moving.is_empty() and result.lookalikes == 0
  }

  claim every entry: Entry { surplus(lines, card, entries, result, entry) >= 0 }
  claim if result.lookalikes == 0 {
    every entry: Entry { surplus(lines, card, entries, result, entry) == 0 }
  }

  claim every one: Entry {
    every other: Entry {
      if surplus(lines, card, entries, result, one) > 0
          and surplus(lines, card, entries, result, other) > 0 {
        one.date == other.date
      }
    }
  }

  claim if kind is :month_given or (kind is :month_guessed and not has_all(lines, card, entries)) {
    every entry: Entry {
      copies_among(lines, result.moving, entry) + result.fresh.count_of(entry)
        == max(entries.count_of(entry) - copies_in(lines, card, month, entry), 0)
    }
  }

  fresh = missing_from(lines, card, entries)
  prove if not fresh.is_empty() { fresh.count_of(fresh[0]) > 0 and entries.has(fresh[0]) }
  if kind is :history or (kind is :month_guessed and fresh.is_empty()) { return Plan { fresh } }

  in_month = lines.filter(line => line.card == card and line.month == month)
  prove every entry: Entry {
    copies(in_month, card, entry) == copies_in(lines, card, month, entry)
  }

  rest = missing_from(in_month, card, entries)
  matches = matches_outside(month, lines, card, rest)
  if fresh.is_empty() { return Plan { fresh, moving: matches } }

  // Two bus fares on the day that a statement closes can fall on different statements. So matches
  // in other months are only taken for the same lines if they have more than one date.
  dates = matches.map(id => lines[id].entry.date)
  if dates.any(date => date != dates[0]) { return Plan { fresh, moving: matches } }
  prove every entry: Entry {
    if copies_among(lines, matches, entry) > 0 { dates.first() == entry.date }
  }

  Plan { fresh: rest, lookalikes: matches.size }
}

spec fn surplus(
  lines: [Frozen<Line>],
  card: CardName,
  entries: [Entry],
  planned: Plan,
  entry: Entry,
) -> Int {
  planned.fresh.count_of(entry) - max(entries.count_of(entry) - copies(lines, card, entry), 0)
}

spec fn is_statement(entries: [Entry], given_month: YearMonth?) -> Bool {
  given_month is not none or every first in entries {
    every last in entries {
      time.days_between(first.date, last.date) <= longest_statement_days
    }
  }
}

spec fn has_no_old_amount(lines: [Frozen<Line>], card: CardName, entries: [Entry]) -> Bool {
  every line in lines {
    line.card != card or every entry in entries { not corrections.used_to_be(line, entry) }
  }
}

// Returns the lines after a load, with the older ones at the amounts that they were `seen` at.
spec fn as_seen(lines: [Frozen<Line>], seen: [Frozen<Line>]) -> [Frozen<Line>] {
  with_months_of(lines, seen) + lines[min(seen.size, lines.size)..]
}

// Returns the lines as they were `seen`, in the months that they have now.
spec fn with_months_of(lines: [Frozen<Line>], seen: [Frozen<Line>]) -> [Frozen<Line>] {
  claim result.size == seen.size and every id, line in seen {
    result[id].value == Line { ..line.value, month: lines.get(id)?.month else line.month }
  }

  range_list(0, seen.size).map(id => Frozen.of(Line {
    ..seen[id].value,
    month: lines.get(id)?.month else seen[id].month,
  }))
}

spec fn copies(lines: [Frozen<Line>], card: CardName, entry: Entry) -> Int {
  lines.count(line => line.card == card and line.entry == entry)
}

spec fn copies_in(lines: [Frozen<Line>], card: CardName, month: YearMonth, entry: Entry) -> Int {
  lines.count(line => line.card == card and line.month == month and line.entry == entry)
}

spec fn copies_among(lines: [Frozen<Line>], ids: [LineId], entry: Entry) -> Int {
  ids.count(id => lines.get(id)?.entry == entry)
}

spec fn has_all(lines: [Frozen<Line>], card: CardName, entries: [Entry]) -> Bool {
  every entry in entries { copies(lines, card, entry) >= entries.count_of(entry) }
}

// The card has all of the entries, and has them under the month if one is given.
spec fn is_loaded(
  lines: [Frozen<Line>],
  card: CardName,
  entries: [Entry],
  given_month: YearMonth?,
) -> Bool {
  has_all(lines, card, entries)
    and if given_month is some(month) {
      every entry in entries {
        copies_in(lines, card, month, entry) >= entries.count_of(entry)
      }
    }
}

// Returns how many more of a line the card has than either it or the file had before.
spec fn extra_copies(
  before: [Frozen<Line>],
  card: CardName,
  file: [Entry],
  after: [Frozen<Line>],
  entry: Entry,
) -> Int {
  copies(after, card, entry) - max(copies(before, card, entry), file.count_of(entry))
}

// The ids are of the card's lines in other months, and none is repeated.
spec fn can_move(lines: [Frozen<Line>], card: CardName, ids: [LineId], month: YearMonth) -> Bool {
  every at, id in ids {
    id < lines.size
      and lines[id].card == card
      and lines[id].month != month
      and every earlier in 0..at { ids[earlier] > id }
  }
}

fn move_lines(edit ledger: Book, card: CardName, ids: [LineId], month: YearMonth) {
  proved require can_move(ledger.lines, card, ids, month)

  spec before = (old ledger).lines
  claim book.has_same_setup(ledger, old ledger)
    and (not ids.is_empty() or identical(ledger, old ledger))
  claim ledger.lines.size == before.size and every id, line in before {
    ledger.lines[id].value
      == Line { ..line.value, month: if ids.has(id) { month } else { line.month } }
  }

  for at, id in ids {
    invariant ledger.lines.size == before.size and every each, line in before {
      ledger.lines[each].value
        == Line { ..line.value, month: if ids[..at].has(each) { month } else { line.month } }
    }

    ledger.move_line(id, month)
  }
}

proof fn moves_keep_count(
  before: [Frozen<Line>],
  after: [Frozen<Line>],
  card: CardName,
  ids: [LineId],
  month: YearMonth,
) {
  require can_move(before, card, ids, month)
  require after.size == before.size and every id, line in before {
    after[id].value == Line { ..line.value, month: if ids.has(id) { month } else { line.month } }
  }

  claim every entry: Entry { copies(after, card, entry) == copies(before, card, entry) }
  claim every entry: Entry {
    copies_in(after, card, month, entry)
      == copies_in(before, card, month, entry) + copies_among(before, ids, entry)
  }

  if ids.last() is some(last) {
    moves_keep_count(
      before,
      after.with_item_at(last, before[last]),
      card,
      ids[..ids.size - 1],
      month,
    )
  }
}

// With no month, each line goes under the month of its date.
fn add_lines(edit ledger: Book, card: CardName, entries: [Entry], month: YearMonth?) {
  spec before = (old ledger).lines
  claim book.has_same_setup(ledger, old ledger)
    and (not entries.is_empty() or identical(ledger, old ledger))
  claim ledger.lines.size == before.size + entries.size
    and identical(ledger.lines[..before.size], before)
  claim every entry: Entry {
    copies(ledger.lines[before.size..], card, entry) == entries.count_of(entry)
  }

  claim every line in ledger.lines[before.size..] {
    line.choice is :unmade
      and line.old_amounts.is_empty()
      and line.card == card
      and line.month == (month else line.entry.date.year_month())
  }

  claim if month is some(given) {
    every entry: Entry {
      copies_in(ledger.lines[before.size..], card, given, entry) == entries.count_of(entry)
    }
  }

  for entry in entries {
    ledger.add_line(month else entry.date.year_month(), entry, card)
  }
}

// Each line accounts for one entry, so two identical coffees are both kept.
fn missing_from(lines: [Frozen<Line>], card: CardName, entries: [Entry]) -> List<Entry> {
  claim every entry: Entry {
    result.count_of(entry) == max(entries.count_of(entry) - copies(lines, card, entry), 0)
  }

  var unmatched = Map<Entry, Int>(), missing = List<Entry>()
  for at, line in lines {
    invariant every each: Entry {
      (unmatched.get(each) else 0) == copies(lines[..at], card, each)
    }

    if line.card == card { unmatched.increment(line.entry) }
  }

  for at, entry in entries {
    invariant every each: Entry {
      (unmatched.get(each) else 0)
        == max(copies(lines, card, each) - entries[..at].count_of(each), 0)
    }

    invariant every each: Entry {
      missing.count_of(each) == max(entries[..at].count_of(each) - copies(lines, card, each), 0)
    }

    edit count = unmatched.get_or_insert(entry, 0)
    if count > 0 { count -= 1 } else { missing.push(entry) }
  }

  missing
}

// Returns the new entries that share a date and a description with a line that the file lacks. An
// earlier download may have had that line before its tip, or been read with the wrong signs.
fn repriced_in(lines: [Frozen<Line>], card: CardName, entries: [Entry]) -> List<Entry> {
  var spare = Map<Entry, Int>(), suspects = Set<(Date, Text)>()
  for line in lines {
    if line.card == card { spare.increment(line.entry) }
  }

  for entry in entries { spare.get_or_insert(entry, 0) -= 1 }
  for entry, count in spare {
    if count > 0 { _ = suspects.add((entry.date, entry.description)) }
  }

  missing_from(lines, card, entries).filter(entry => suspects.has((entry.date, entry.description)))
}

// Matches entries, one for one, with lines of other months, taking those that were loaded last.
fn matches_outside(
  month: YearMonth,
  lines: [Frozen<Line>],
  card: CardName,
  entries: [Entry],
) -> List<LineId> {
  claim can_move(lines, card, result, month)
  claim every entry: Entry {
    copies_among(lines, result, entry) == min(
      entries.count_of(entry),
      copies(lines, card, entry) - copies_in(lines, card, month, entry),
    )
  }

  var unmatched = Map<Entry, Int>(), matches = List<LineId>()
  for at, entry in entries {
    invariant every each: Entry { (unmatched.get(each) else 0) == entries[..at].count_of(each) }

    unmatched.increment(entry)
  }

  for id, line in reverse lines {
    invariant can_move(lines, card, matches, month) and every each in matches { each >= id }
    invariant every each: Entry {
      (unmatched.get(each) else 0) == entries.count_of(each) - copies_among(lines, matches, each)
    }

    invariant every each: Entry {
      copies_among(lines, matches, each) == min(
        entries.count_of(each),
        copies(lines[id..], card, each) - copies_in(lines[id..], card, month, each),
      )
    }

    edit count = unmatched.get(line.entry) else continue
    if count > 0 and line.card == card and line.month != month {
      count -= 1
      matches.push(id)
    }
  }

  matches
}
