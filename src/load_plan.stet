// Decides which of a file's lines are new, and which of the book's should move to its month.
import time { YearMonth }
import ./book { Line, LineId }
import ./cards { CardName }
import ./statement { Entry }

// A file that covers more days than this is a history, and not one month's statement.
const longest_statement_days = 45

// A file is a history, or else a statement whose month was given or guessed.
pub type Kind = month_given | month_guessed | history

// A file's entries in date order, and where they belong. For a history, `month` is just its last.
pub data Download { card: CardName, entries: List<Entry>, month: YearMonth, kind: Kind }

pub fn Download.new(card: CardName, file: [Entry], given_month: YearMonth?) -> Download {
  require not file.is_empty()

  claim result.card == card and is_permutation(result.entries, file)
  claim result.month == (given_month else file.map(entry => entry.date).max()?.year_month())
  claim (result.kind is :month_given) == (given_month is not none)
  claim (result.kind is :history) == not is_statement(file, given_month)

  entries = file.sorted_by(entry => entry.date)
  (first, last) = (entries[0].date, entries[entries.size - 1].date)
  kind: Kind = if given_month is not none {
    :month_given
  } else if time.days_between(first, last) > longest_statement_days {
    :history
  } else {
    :month_guessed
  }

  Download { card, entries, month: given_month else last.year_month(), kind }
}

// `fresh` has the entries to add, and `moving` the lines to move to the statement's month.
// `lookalikes` counts the fresh entries that are the same as a line in another month. If there are
// any, just the lines of the month in `only_matches_in` were taken to be the file's.
pub data Plan {
  fresh: List<Entry>,
  moving: List<LineId> = [],
  lookalikes: Size = 0,
  only_matches_in: YearMonth? = none,
}

// `lines` are the book's, with each corrected one at the amount that the file has it at.
pub fn of(lines: [Frozen<Line>], download: Download) -> Plan {
  spec card = download.card
  spec entries = download.entries
  spec month = download.month
  spec kind = download.kind

  claim can_move(lines, card, result.moving, month)
  claim if has_all(lines, card, entries) { result.fresh.is_empty() and result.lookalikes == 0 }
  claim if is_loaded(lines, card, entries, month) { result.moving.is_empty() }
  claim if kind is :history or (kind is :month_guessed and has_all(lines, card, entries)) {
    result.moving.is_empty() and result.lookalikes == 0
  }

  claim every entry: Entry { surplus(lines, card, entries, result, entry) >= 0 }
  claim if result.lookalikes == 0 {
    every entry: Entry { surplus(lines, card, entries, result, entry) == 0 }
  }

  claim every one: Entry {
    every other: Entry {
      if surplus(lines, card, entries, result, one) > 0
          and surplus(lines, card, entries, result, other) > 0 {
        one.date == other.date
      }
    }
  }

  claim if kind is :month_given or (kind is :month_guessed and not has_all(lines, card, entries)) {
    every entry: Entry {
      copies_among(lines, result.moving, entry) + result.fresh.count_of(entry)
        == max(entries.count_of(entry) - copies_in(lines, card, month, entry), 0)
    }
  }

  fresh = missing_from(lines, download.card, download.entries)
  prove if not fresh.is_empty() { fresh.count_of(fresh[0]) > 0 and entries.has(fresh[0]) }
  if download.kind is :history or (download.kind is :month_guessed and fresh.is_empty()) {
    return Plan { fresh }
  }

  in_month = lines.filter(line => line.card == download.card and line.month == download.month)
  prove every entry: Entry {
    copies(in_month, card, entry) == copies_in(lines, card, month, entry)
  }

  rest = missing_from(in_month, download.card, download.entries)
  matches = matches_outside(download.month, lines, download.card, rest)
  prove if matches.first() is some(id) {
    copies_among(lines, matches, lines[id].entry) > 0 and entries.has(lines[id].entry)
  }

  if fresh.is_empty() or matches.is_empty() { return Plan { fresh, moving: matches } }

  // Two bus fares on the day that a statement closes can fall on different statements. So matches
  // in other months are only taken for the same lines if they have more than one date.
  dates = matches.map(id => lines[id].entry.date)
  if dates.any(date => date != dates[0]) { return Plan { fresh, moving: matches } }
  prove every entry: Entry {
    if copies_among(lines, matches, entry) > 0 { dates.first() == entry.date }
  }

  Plan { fresh: rest, lookalikes: matches.size, only_matches_in: download.month }
}

// Each line accounts for one entry, so two identical coffees are both kept.
pub fn missing_from(lines: [Frozen<Line>], card: CardName, entries: [Entry]) -> List<Entry> {
  claim every entry: Entry {
    result.count_of(entry) == max(entries.count_of(entry) - copies(lines, card, entry), 0)
  }

  var unmatched = Map<Entry, Int>(), missing = List<Entry>()
  for at, line in lines {
    invariant every each: Entry {
      (unmatched.get(each) else 0) == copies(lines[..at], card, each)
    }

    if line.card == card { unmatched.increment(line.entry) }
  }

  for at, entry in entries {
    invariant every each: Entry {
      (unmatched.get(each) else 0)
        == max(copies(lines, card, each) - entries[..at].count_of(each), 0)
    }

    invariant every each: Entry {
      missing.count_of(each) == max(entries[..at].count_of(each) - copies(lines, card, each), 0)
    }

    edit count = unmatched.get_or_insert(entry, 0)
    if count > 0 { count -= 1 } else { missing.push(entry) }
  }

  missing
}

// Matches entries, one for one, with lines of other months, taking those that were loaded last.
fn matches_outside(
  month: YearMonth,
  lines: [Frozen<Line>],
  card: CardName,
  entries: [Entry],
) -> List<LineId> {
  claim can_move(lines, card, result, month)
  claim every entry: Entry {
    copies_among(lines, result, entry) == min(
      entries.count_of(entry),
      copies(lines, card, entry) - copies_in(lines, card, month, entry),
    )
  }

  var unmatched = Map<Entry, Int>(), matches = List<LineId>()
  for at, entry in entries {
    invariant every each: Entry { (unmatched.get(each) else 0) == entries[..at].count_of(each) }

    unmatched.increment(entry)
  }

  for id, line in reverse lines {
    invariant can_move(lines, card, matches, month) and every each in matches { each >= id }
    invariant every each: Entry {
      (unmatched.get(each) else 0) == entries.count_of(each) - copies_among(lines, matches, each)
    }

    invariant every each: Entry {
      copies_among(lines, matches, each) == min(
        entries.count_of(each),
        copies(lines[id..], card, each) - copies_in(lines[id..], card, month, each),
      )
    }

    edit count = unmatched.get(line.entry) else continue
    if count > 0 and line.card == card and line.month != month {
      count -= 1
      matches.push(id)
    }
  }

  matches
}

spec fn surplus(
  lines: [Frozen<Line>],
  card: CardName,
  entries: [Entry],
  planned: Plan,
  entry: Entry,
) -> Int {
  planned.fresh.count_of(entry) - max(entries.count_of(entry) - copies(lines, card, entry), 0)
}

pub spec fn is_statement(entries: [Entry], given_month: YearMonth?) -> Bool {
  given_month is not none or every first in entries {
    every last in entries {
      time.days_between(first.date, last.date) <= longest_statement_days
    }
  }
}

pub spec fn has_all(lines: [Frozen<Line>], card: CardName, entries: [Entry]) -> Bool {
  every entry in entries { copies(lines, card, entry) >= entries.count_of(entry) }
}

// The card has all of the entries, and has them under the month if one is given.
pub spec fn is_loaded(
  lines: [Frozen<Line>],
  card: CardName,
  entries: [Entry],
  given_month: YearMonth?,
) -> Bool {
  has_all(lines, card, entries)
    and if given_month is some(month) {
      every entry in entries {
        copies_in(lines, card, month, entry) >= entries.count_of(entry)
      }
    }
}

pub spec fn copies(lines: [Frozen<Line>], card: CardName, entry: Entry) -> Int {
  lines.count(line => line.card == card and line.entry == entry)
}

pub spec fn copies_in(
  lines: [Frozen<Line>],
  card: CardName,
  month: YearMonth,
  entry: Entry,
) -> Int {
  lines.count(line => line.card == card and line.month == month and line.entry == entry)
}

pub spec fn copies_among(lines: [Frozen<Line>], ids: [LineId], entry: Entry) -> Int {
  ids.count(id => lines.get(id)?.entry == entry)
}

// The ids are of the card's lines in other months, and none is repeated.
pub spec fn can_move(
  lines: [Frozen<Line>],
  card: CardName,
  ids: [LineId],
  month: YearMonth,
) -> Bool {
  every at, id in ids {
    id < lines.size
      and lines[id].card == card
      and lines[id].month != month
      and every earlier in 0..at { ids[earlier] > id }
  }
}
