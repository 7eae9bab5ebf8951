// What holds partway through `Book.remove_lines`, once it has dealt with the first `done` lines.
part of book

spec fn are_copied(
  before: [Frozen<Line>],
  done: Int,
  removed: [Bool],
  new_ids: [LineId?],
  after: [Frozen<Line>],
) -> Bool {
  0 <= done <= before.size
    and after.size == kept_before(removed, done)
    and are_renumbered(before[..done], removed, new_ids, after)
    and (every at, new_id in new_ids {
      if new_id is some(number) { number == kept_before(removed, at) }
    })
    and every line in after {
      line.choice is :unmade and keeps_month(before, removed, line.card, line.month)
    }
}

spec fn are_decided_again(
  before: [Frozen<Line>],
  done: Int,
  removed: [Bool],
  new_ids: [LineId?],
  after: [Frozen<Line>],
) -> Bool {
  0 <= done <= before.size == new_ids.size and every at, new_id in new_ids {
    if new_id is some(number) {
      number < after.size
        and refunded(after, number) <= refunded(before[..done], at)
        and if at < done {
          is_kept(removed, before[at].choice, after[number].choice)
        } else {
          after[number].choice is :unmade
        }
    }
  }
}

spec fn are_renumbered(
  before: [Frozen<Line>],
  removed: [Bool],
  new_ids: [LineId?],
  after: [Frozen<Line>],
) -> Bool {
  new_ids.size == before.size and every id, line in before {
    match new_ids[id] {
      none => removed.get(id) == true
      some(number) => removed.get(id) == false
        and number < after.size
        and has_same_details(line, after[number])
        and every earlier in 0..id {
          if new_ids[earlier] is some(other) { other < number }
        }
    }
  }
}

spec fn keeps_month(
  before: [Frozen<Line>],
  removed: [Bool],
  card: CardName,
  month: YearMonth,
) -> Bool {
  any id, line in before {
    removed.get(id) == false and line.card == card and line.month == month
  }
}
