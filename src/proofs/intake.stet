// Lemmas that count the copies of each line after a load.
part of intake

// `lines` are the book's once the plan has been carried out.
proof fn load_keeps_count(
  seen: [Frozen<Line>],
  lines: [Frozen<Line>],
  download: Download,
  plan: Plan,
) {
  spec card = download.card
  spec month = download.month

  require can_move(seen, card, plan.moving, month)
  require lines.size >= seen.size and every id, line in seen {
    lines[id].month == if plan.moving.has(id) { month } else { line.month }
  }

  claim every entry: Entry {
    copies(as_seen(lines, seen), card, entry)
      == copies(seen, card, entry) + copies(lines[seen.size..], card, entry)
  }

  claim every entry: Entry {
    copies_in(as_seen(lines, seen), card, month, entry)
      == copies_in(seen, card, month, entry)
        + copies_among(seen, plan.moving, entry)
        + copies_in(lines[seen.size..], card, month, entry)
  }

  moves_keep_count(seen, with_months_of(lines, seen), card, plan.moving, month)
}

proof fn moves_keep_count(
  before: [Frozen<Line>],
  after: [Frozen<Line>],
  card: CardName,
  ids: [LineId],
  month: YearMonth,
) {
  require can_move(before, card, ids, month)
  require after.size == before.size and every id, line in before {
    after[id].value == Line { ..line.value, month: if ids.has(id) { month } else { line.month } }
  }

  claim every entry: Entry { copies(after, card, entry) == copies(before, card, entry) }
  claim every entry: Entry {
    copies_in(after, card, month, entry)
      == copies_in(before, card, month, entry) + copies_among(before, ids, entry)
  }

  if ids.last() is some(last) {
    moves_keep_count(
      before,
      after.with_item_at(last, before[last]),
      card,
      ids[..ids.size - 1],
      month,
    )
  }
}
