// Loads random files that overlap, with choices made in between. The model is written from
// README.md and NOTES.md, and calls none of the code that it checks.
import time { Date, YearMonth }
import ./book { Book, Line }
import ./cards { CardName }
import ./intake
import ./merchant { Merchant }
import ./money { Amount }
import ./samples { amex, december, november, visa }
import ./statement { Entry }
import ./wording

// There are few of everything, so that files often share lines.
table Item | description: Str | amount: Amount {
  fare     | "BUS"            | 2.50
  coat     | "GAP"            | 80
  socks    | "GAP"            | 2.50
  credit   | "GAP"            | -2.50
}

// One of five evenly spaced days.
type Day = Int where 0 <= it <= 4
data Charge { day: Day, item: Item }

fn entry_on(start: Str, days_later: Int, item: Item) -> Entry {
  date = Date.parse(start)?.plus_days(days_later) else panic("a test's dates are valid")
  Entry { date, description: item.description, amount: item.amount }
}

// Gives every line a choice. Neighbors get different ones, so that a mix-up shows.
fn decide_all(edit ledger: Book) {
  for id in 0..ledger.lines.size {
    if ledger.lines[id].choice is not :unmade { continue }
    samples.file_under(edit ledger, id, id % ledger.categories.size)
    ledger.link_refund(id, id / 2) catch :not_a_refund | :over_refunded {}
  }
}

// Loads a file, checks that no choice or refund link has changed, and decides the new lines.
fn load_and_decide(edit ledger: Book, file: [Entry]) {
  before = ledger.lines.map(line => (line.entry, line.choice))
  _ = intake.add(edit ledger, file, none, cards.main)
  expect ledger.lines[..before.size].map(line => (line.entry, line.choice)) == before
  decide_all(edit ledger)
}

// The card's lines so far are downloaded on each of the days in `downloads`.
data Cycle { charges: List<Charge>, downloads: List<Day> }

test "each month ends up as its statement, however often it was downloaded" (cycles: [Cycle; 2]) {
  var ledger = Book.new(), statements = List<List<Entry>>()
  for at, start in ["2026-10-16", "2026-11-16"] {
    // Every download has two dates, and lacks the last line. README.md gives both limits.
    var full = [0, 1, 30].map(day => entry_on(start, day, :fare))
    full += cycles[at].charges.map(charge => entry_on(start, charge.day * 7, charge.item))
    for day in cycles[at].downloads {
      so_far = full.filter(entry => time.days_between(full[1].date, entry.date) <= day * 7)
      load_and_decide(edit ledger, so_far)
    }

    load_and_decide(edit ledger, full)
    statements.push(full)
  }

  expect ledger.months() == [november, december]
  for at, month in ledger.months() {
    held = ledger.lines.filter(line => line.month == month).map(line => "{line.entry}")
    expect held.sorted() == statements[at].map(entry => "{entry}").sorted()
  }
}

// How an early download has a line of the statement.
type Early = absent | same | negated | less
data Sighting { charge: Charge, early: Early }

test "there's a warning just when a download leaves a line counted twice" (seen: List<Sighting>) {
  var full = [0, 1].map(day => entry_on("2026-11-16", day, :fare)), early = copy full
  for sighting in seen {
    entry = entry_on("2026-11-16", sighting.charge.day * 7, sighting.charge.item)
    full.push(entry)
    match sighting.early {
      :absent => {}
      :same => early.push(entry)
      :negated => early.push(Entry { ..entry, amount: -entry.amount })
      :less => early.push(Entry { ..entry, amount: entry.amount - 1 })
    }
  }

  var ledger = Book.new()
  _ = intake.add(edit ledger, early, none, cards.main)
  notice = wording.receipt(intake.add(edit ledger, full, none, cards.main))
  expect notice.contains("Check for") == (ledger.lines.size > full.size)
}

// Pairs each entry with the last line that's free, and returns those lines and the other entries.
fn model_pairs(
  lines: [Line],
  entries: [Entry],
  may_match: fn(Line) -> Bool,
) -> (List<Size>, List<Entry>) {
  var paired = List<Size>(), others = List<Entry>()
  for entry in entries {
    free = List
      .filled_by(lines.size, id => id)
      .filter(id => lines[id].entry == entry and may_match(lines[id]) and not paired.has(id))
    if free.last() is some(id) { paired.push(id) } else { others.push(entry) }
  }

  (paired, others)
}

pub fn model_load(edit lines: List<Line>, file: [Entry], given: YearMonth?, card: CardName) {
  entries = file.sorted_by(entry => entry.date)
  last = entries[entries.size - 1].date
  month = given else last.year_month()
  (_, unknown) = model_pairs(lines, entries, line => line.card == card)
  if unknown.is_empty() and given is none { return }
  if given is none and time.days_between(entries[0].date, last) > 45 {
    lines += unknown.map(entry => new_line(card, entry.date.year_month(), entry))
    return
  }

  (_, rest) = model_pairs(lines, entries, line => line.card == card and line.month == month)
  (matches, unmatched) = model_pairs(lines, rest, line => line.card == card and line.month != month)
  if unknown.is_empty() or matches.any(id => lines[id].entry.date != lines[matches[0]].entry.date) {
    for id in matches { lines[id].month = month }
    lines += unmatched.map(entry => new_line(card, month, entry))
  } else {
    lines += rest.map(entry => new_line(card, month, entry))
  }
}

fn new_line(card: CardName, month: YearMonth, entry: Entry) -> Line {
  Line { card, month, entry, merchant: Merchant.of(entry.description) }
}

type Month = Int where 10 <= it <= 12
type Overlap = Int where 0 <= it <= 2
type Charges = List<Charge> where 1 <= it.size <= 12

// A file has charges of its own, and those of the last `overlap` files. It may be loaded again
// under a `mended` month.
data File { is_visa: Bool, charges: Charges, overlap: Overlap, month: Month?, mended: Month? }
type Files = List<File> where it.size <= 8

// Checks a load against the model, and that doing it again changes nothing.
fn check_load(edit ledger: Book, entries: [Entry], given: YearMonth?, card: CardName) {
  var expected = ledger.lines.map(line => line.value)
  model_load(edit expected, entries, given, card)
  for _ in 0..2 {
    _ = intake.add(edit ledger, entries, given, card)
    expect ledger.lines.map(line => line.value) == expected
  }
}

test "any files load as a plain model says" (files: Files) {
  var ledger = Book.new()
  for at, file in files {
    // Steps of 12 days cross three months, and make some of the files histories.
    entries = files[..=at].last_items(file.overlap + 1)
      .flat_map(each => each.charges)
      .map(charge => entry_on("2026-10-28", charge.day * 12, charge.item))
    for option in [file.month, file.mended] {
      given = option.map(month => YearMonth { year: 2026, month })
      check_load(edit ledger, entries, given, if file.is_visa { visa } else { amex })
      decide_all(edit ledger)
    }
  }
}

fn can_stand_for(line: Line, entry: Entry) -> Bool {
  line.entry == entry
    or (Entry { ..entry, amount: line.entry.amount } == line.entry
      and line.old_amounts.has(entry.amount))
}

pub fn has_old_amount(lines: [Line], card: CardName, file: [Entry]) -> Bool {
  lines.any(line => {
    line.card == card and file.any(entry => entry != line.entry and can_stand_for(line, entry))
  })
}

// Returns how many of the entries can have a line of their own, by trying every way to pair them.
fn most_pairs(lines: [Line], entries: [Entry]) -> Int {
  entry = entries.first() else return 0
  var best = most_pairs(lines, entries[1..])
  for id, line in lines {
    if best < entries.size and can_stand_for(line, entry) {
      best = max(best, 1 + most_pairs(lines[..id] + lines[id + 1..], entries[1..]))
    }
  }

  best
}

// Checks a load that may have corrected lines' old amounts. Lines can then be paired in many ways,
// so this checks what has to be true of any of them.
pub fn check_corrected_load(edit ledger: Book, file: [Entry], given: YearMonth?, card: CardName) {
  before = ledger.lines.map(line => line.value)
  unknown = file.size - most_pairs(before.filter(line => line.card == card), file)
  receipt = intake.add(edit ledger, file, given, card)
  after = ledger.lines.map(line => line.value)
  expect after.size == before.size + unknown + receipt.lookalikes
  expect after[before.size..].all(line => line.card == card and file.has(line.entry))
  expect most_pairs(after.filter(line => line.card == card), file) == file.size
  for id, line in before {
    may_move = line.card == card and file.any(entry => can_stand_for(line, entry))
    expect after[id] == line or (may_move and after[id] == Line { ..line, month: receipt.month })
  }

  dates = file.map(entry => entry.date).sorted()
  if given is none and (unknown == 0 or time.days_between(dates[0], dates[dates.size - 1]) > 45) {
    expect after[..before.size] == before and receipt.lookalikes == 0
  } else {
    // The statement ends up whole under its month, which gains just the lines that it lacked.
    had = before.filter(line => line.is_in(receipt.month, :only(card)))
    has = after.filter(line => line.is_in(receipt.month, :only(card)))
    expect most_pairs(has, file) == file.size
    expect has.size == had.size + file.size - most_pairs(had, file)
  }

  _ = intake.add(edit ledger, file, given, card)
  expect ledger.lines.map(line => line.value) == after
}

// A round of drinks. There are few dates and prices, so that corrections often cross.
type Price = Int where 1 <= it <= 4
data Round { is_late: Bool, price: Price }
type Rounds = List<Round> where 1 <= it.size <= 4
data Correction { pick: u8, price: Price }
data Visit { rounds: Rounds, month: Month?, corrections: [Correction; 3] }
type Visits = List<Visit> where it.size <= 4

test "no line is counted twice, however the lines are corrected" (visits: Visits) {
  var ledger = Book.new(), files = List<List<Entry>>()
  for visit in visits {
    files.push(visit.rounds.map(round => {
      date = if round.is_late { "2026-12-02" } else { "2026-11-14" }
      samples.entry(date, "BAR", Amount(round.price))
    }))

    given = visit.month.map(month => YearMonth { year: 2026, month })
    check_corrected_load(edit ledger, files[files.size - 1], given, visa)
    for correction in visit.corrections {
      ledger.correct(correction.pick % ledger.lines.size, Amount(correction.price))
    }

    // No earlier file has anything new, and nor does one that has the amounts that were typed.
    before = copy ledger
    for file in files { _ = intake.add(edit ledger, file, none, visa) }
    notice =
      wording.receipt(intake.add(edit ledger, before.lines.map(line => line.entry), none, visa))
    expect ledger == before and notice.ends_with("already in the book.")
  }
}
