// What a load does, and what the user should check, for the notice to say.
import time { Date, YearMonth }
import ./book { Book, Line }
import ./cards { CardName }
import ./pairing
import ./load_plan { Download, Plan, missing_from }
import ./statement { Entry }

// `lookalikes` counts the added lines that are the same as a line on another month's statement.
// `moved_from` has the months that the `moved` lines were in, earliest first.
// `repriced` has the added lines that the book seems to have already, with another amount.
// `guess` is what the user should know about how the added lines' months were chosen.
// `also_on` has the other cards that have most of the file, if it added lines.
// `outdated` counts the corrected lines that the file has at an old amount.
// `new_card` is the file's card, if the user named one that the book lacked. main.stet fills it in.
pub data Receipt {
  month: YearMonth,
  added: Size,
  known: Size,
  lookalikes: Size,
  moved: Size = 0,
  moved_from: List<YearMonth> = [],
  repriced: List<Entry> = [],
  guess: Guess? = none,
  also_on: List<CardName> = [],
  outdated: Size = 0,
  new_card: CardName? = none,
}

// `earlier_lines` counts the month's lines from before the file, which may be another statement's.
pub type Guess = calendar_months | earlier_lines(Size)

// Takes the book from before the load. `seen` has its lines at the amounts that the file has.
pub fn of(ledger: Book, seen: [Frozen<Line>], download: Download, plan: Plan) -> Receipt {
  claim result.month == download.month
    and result.added == plan.fresh.size
    and result.lookalikes == plan.lookalikes

  adds_lines = not plan.fresh.is_empty()
  Receipt {
    month: download.month,
    added: plan.fresh.size,
    known: download.entries.size - plan.fresh.size - plan.moving.size,
    lookalikes: plan.lookalikes,
    moved: plan.moving.size,
    moved_from: Set.of(plan.moving.map(id => ledger.lines[id].month)).keys().sorted(),
    repriced: repriced_in(seen, download),
    guess: if adds_lines { guess_for(ledger.lines, download) } else { none },
    also_on: if adds_lines { others_with_most(ledger, download) } else { [] },
    outdated: count_outdated(ledger.lines, seen, plan),
  }
}

// Returns the new entries that share a date and a description with a line that the file lacks. An
// earlier download may have had that line before its tip, or been read with the wrong signs.
fn repriced_in(lines: [Frozen<Line>], download: Download) -> List<Entry> {
  var spare = Map<Entry, Int>(), suspects = Set<(Date, Text)>()
  for line in lines {
    if line.card == download.card { spare.increment(line.entry) }
  }

  for entry in download.entries { spare.get_or_insert(entry, 0) -= 1 }
  for entry, count in spare {
    if count > 0 { _ = suspects.add((entry.date, entry.description)) }
  }

  missing_from(lines, download.card, download.entries)
    .filter(entry => suspects.has((entry.date, entry.description)))
}

fn guess_for(lines: [Frozen<Line>], download: Download) -> Guess? {
  match download.kind {
    :month_given => none
    :history => :calendar_months
    :month_guessed => {
      earliest = download.entries[0].date
      earlier = lines.count(line => {
        line.card == download.card and line.month == download.month and line.entry.date < earliest
      })

      if earlier > 0 { :earlier_lines(earlier) } else { none }
    }
  }
}

// Returns the other cards that have more than half of the entries, matched one for one.
fn others_with_most(ledger: Book, download: Download) -> List<CardName> {
  ledger.cards().filter(other => {
    if other == download.card { return false }
    seen = pairing.as_in_file(ledger.lines, other, download.entries, download.month)
    missing_from(seen, other, download.entries).size * 2 < download.entries.size
  })
}

// Counts the lines that were seen at an old amount, and that the plan takes to be the file's.
fn count_outdated(lines: [Frozen<Line>], seen: [Frozen<Line>], plan: Plan) -> Size {
  var count: Size = 0
  for id, line in lines {
    is_matched = plan.only_matches_in is none or plan.only_matches_in == line.month
    if is_matched and seen[id].entry.amount != line.entry.amount { count += 1 }
  }

  count
}
