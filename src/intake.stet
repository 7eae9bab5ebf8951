// Adds a statement to one of the book's cards, without counting any of that card's lines twice.
part proofs/intake

import time { YearMonth }
import ./book { Book, Line, LineId }
import ./cards { CardName }
import ./pairing
import ./load_plan {
  Download, Plan, can_move, copies, copies_among, copies_in, has_all, is_loaded, is_statement,
}
import ./load_receipt { Receipt }
import ./statement { Entry }

// A statement stays whole, under the month that's given or else the month of its last line. The
// lines of a history go under the months of their dates. A file that has nothing new only moves
// lines if a month is given.
pub fn add(
  edit ledger: Book,
  entries: [Entry],
  given_month: YearMonth?,
  card: CardName,
) -> Receipt {
  require not entries.is_empty()

  // No line is lost, and each keeps its choice. Its id stays too, so refunds keep their purchases.
  claim ledger.lines.size == (old ledger.lines).size + result.added
  claim every id, line in old ledger.lines {
    ledger.lines[id].value == Line { ..line.value, month: ledger.lines[id].month }
  }

  claim book.has_same_setup(ledger, old ledger)

  // The other cards' lines are just as they were.
  claim every id, line in old ledger.lines {
    ledger.lines[id].card == line.card
      and (line.card == card or ledger.lines[id].value == line.value)
  }

  // The claims that follow count a corrected line at the amount that the file has it at.
  spec before =
    pairing.as_in_file((old ledger).lines, card, entries, month_for(entries, given_month))

  // If the file has no line's old amount, those are just the book's lines.
  claim if has_no_old_amount(old ledger.lines, card, entries) {
    before == old ledger.lines
      and as_seen(ledger.lines, before) == ledger.lines
      and has_no_old_amount(ledger.lines, card, entries)
  }

  // Afterward the card has every line of the file, so the same load again changes nothing.
  claim is_loaded(as_seen(ledger.lines, before), card, entries, given_month)
  claim if is_loaded(before, card, entries, given_month) { identical(ledger, old ledger) }

  // A file that's wholly on the card adds nothing, whatever month is given.
  claim if has_all(before, card, entries) { result.added == 0 }

  // No line is added that the card already had, unless there's a warning. Such lines share a date.
  claim if result.lookalikes == 0 {
    every entry: Entry {
      extra_copies(before, card, entries, as_seen(ledger.lines, before), entry) == 0
    }
  }

  claim every one: Entry {
    every other: Entry {
      if extra_copies(before, card, entries, as_seen(ledger.lines, before), one) > 0
          and extra_copies(before, card, entries, as_seen(ledger.lines, before), other) > 0 {
        one.date == other.date
      }
    }
  }

  // A statement's month has each of its lines once, whether that line was there, moved or is new.
  claim result.month == (given_month else entries.map(entry => entry.date).max()?.year_month())
  claim if given_month is not none
      or (is_statement(entries, given_month) and not has_all(before, card, entries)) {
    every entry: Entry {
      copies_in(as_seen(ledger.lines, before), card, result.month, entry)
        == max(copies_in(before, card, result.month, entry), entries.count_of(entry))
    }
  }

  // A line only ever moves to a statement's month. A new one has no choice yet.
  claim every id, line in old ledger.lines {
    ledger.lines[id].month == line.month
      or (ledger.lines[id].month == result.month and is_statement(entries, given_month))
  }

  claim every line in ledger.lines[(old ledger.lines).size..] {
    line.choice is :unmade
      and line.card == card
      and line.month
        == if is_statement(entries, given_month) {
          result.month
        } else {
          line.entry.date.year_month()
        }
  }

  download = Download.new(card, entries, given_month)
  seen = pairing.as_in_file(ledger.lines, card, entries, download.month)
  plan = load_plan.of(seen, download)
  receipt = load_receipt.of(ledger, seen, download, plan)
  carry_out(edit ledger, download, plan)
  proof load_keeps_count(seen, ledger.lines, download, plan)
  receipt
}

fn carry_out(edit ledger: Book, download: Download, plan: Plan) {
  proved require can_move(ledger.lines, download.card, plan.moving, download.month)

  move_lines(edit ledger, download.card, plan.moving, download.month)
  month = if download.kind is :history { none } else { some(download.month) }
  add_lines(edit ledger, download.card, plan.fresh, month)
}

fn move_lines(edit ledger: Book, card: CardName, ids: [LineId], month: YearMonth) {
  proved require can_move(ledger.lines, card, ids, month)

  spec before = (old ledger).lines
  claim book.has_same_setup(ledger, old ledger)
    and (not ids.is_empty() or identical(ledger, old ledger))
  claim ledger.lines.size == before.size and every id, line in before {
    ledger.lines[id].value
      == Line { ..line.value, month: if ids.has(id) { month } else { line.month } }
  }

  for at, id in ids {
    invariant ledger.lines.size == before.size and every each, line in before {
      ledger.lines[each].value
        == Line { ..line.value, month: if ids[..at].has(each) { month } else { line.month } }
    }

    ledger.move_line(id, month)
  }
}

// With no month, each line goes under the month of its date.
fn add_lines(edit ledger: Book, card: CardName, entries: [Entry], month: YearMonth?) {
  spec before = (old ledger).lines
  claim book.has_same_setup(ledger, old ledger)
    and (not entries.is_empty() or identical(ledger, old ledger))
  claim ledger.lines.size == before.size + entries.size
    and identical(ledger.lines[..before.size], before)
  claim every entry: Entry {
    copies(ledger.lines[before.size..], card, entry) == entries.count_of(entry)
  }

  claim every line in ledger.lines[before.size..] {
    line.choice is :unmade
      and line.old_amounts.is_empty()
      and line.card == card
      and line.month == (month else line.entry.date.year_month())
  }

  claim if month is some(given) {
    every entry: Entry {
      copies_in(ledger.lines[before.size..], card, given, entry) == entries.count_of(entry)
    }
  }

  for entry in entries {
    ledger.add_line(month else entry.date.year_month(), entry, card)
  }
}

spec fn month_for(entries: [Entry], given_month: YearMonth?) -> YearMonth {
  require not entries.is_empty()

  given_month else (entries.map(entry => entry.date).max() else entries[0].date).year_month()
}

spec fn has_no_old_amount(lines: [Frozen<Line>], card: CardName, entries: [Entry]) -> Bool {
  every line in lines {
    line.card != card or every entry in entries { not pairing.used_to_be(line, entry) }
  }
}

// Returns the lines after a load, with the older ones at the amounts that they were `seen` at.
spec fn as_seen(lines: [Frozen<Line>], seen: [Frozen<Line>]) -> [Frozen<Line>] {
  with_months_of(lines, seen) + lines[min(seen.size, lines.size)..]
}

// Returns the lines as they were `seen`, in the months that they have now.
spec fn with_months_of(lines: [Frozen<Line>], seen: [Frozen<Line>]) -> [Frozen<Line>] {
  claim result.size == seen.size and every id, line in seen {
    result[id].value == Line { ..line.value, month: lines.get(id)?.month else line.month }
  }

  range_list(0, seen.size).map(id => Frozen.of(Line {
    ..seen[id].value,
    month: lines.get(id)?.month else seen[id].month,
  }))
}

// Returns how many more of a line the card has than either it or the file had before.
spec fn extra_copies(
  before: [Frozen<Line>],
  card: CardName,
  file: [Entry],
  after: [Frozen<Line>],
  entry: Entry,
) -> Int {
  copies(after, card, entry) - max(copies(before, card, entry), file.count_of(entry))
}
