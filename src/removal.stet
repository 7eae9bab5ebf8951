// Takes lines out of the book. That changes the ids of later lines, which refunds have to follow.
part of book

// Takes out one line. Every other keeps its month and its choice, and each refund keeps its
// purchase unless that's the line.
pub fn Book.remove_line(edit self, id: LineId) {
  require id < @lines.size

  claim succeeds and has_same_setup(self, old self)
  claim lacks_only(old @lines, id, @lines)

  removed = List.filled_by(@lines.size, at => at == id)
  prove every at in 0..=removed.size { kept_before(removed, at) == shifted(at, id) }

  @remove_lines(removed)
}

// Takes out a month that was loaded by mistake, from the cards that are shown.
pub fn Book.remove_month(edit self, month: YearMonth, view: CardView) {
  claim succeeds and has_same_setup(self, old self)
  claim keeps_the_rest(old @lines, (old @lines).map(line => line.is_in(month, view)), @lines)
  claim every line in @lines { not line.is_in(month, view) }

  @remove_lines(@lines.map(line => line.is_in(month, view)))
}

// Takes out each line whose place in `removed` is true. A refund of one of them loses its link.
fn Book.remove_lines(edit self, removed: [Bool]) {
  require removed.size == @lines.size

  spec before = (old self).lines
  claim succeeds and has_same_setup(self, old self)
  claim keeps_the_rest(before, removed, @lines)
  claim every line in @lines { keeps_month(before, removed, line.card, line.month) }

  // The book is built again, starting with the lines that stay.
  var rest = Book { categories: @categories, rules: @rules }, new_ids = List<LineId?>()
  for id, line in @lines {
    invariant has_same_setup(rest, self) and are_copied(before, id, removed, new_ids, rest.lines)

    new_ids.push(if removed[id] { none } else { rest.lines.size })
    if not removed[id] { rest.add_undecided(line) }
  }

  // Their choices come second, since a refund may be on an earlier line than its purchase.
  for id, line in @lines {
    invariant are_decided_again(before, id, removed, new_ids, rest.lines)

    new_id = new_ids[id] else continue
    match line.choice {
      :unmade => {}
      :filed(split) => rest.file(new_id, split)
      :refund_of(purchase) => {
        prove refunded(before[..id], purchase) - line.entry.amount <= refunded(before, purchase)
        rest.link_refund(new_id, new_ids[purchase] else continue)
      }
    }
  }

  self = rest
}

fn Book.add_undecided(edit self, line: Line) {
  claim @lines.size == (old @lines).size + 1 and identical(@lines[..@lines.size - 1], old @lines)
  claim @lines.last() is some(added) and has_same_details(line, added) and added.choice is :unmade
  claim has_same_setup(self, old self)

  @lines.push(Frozen.of(Line { ..line, choice: :unmade, refunds: [] }))
}

pub spec fn lacks_only(before: [Frozen<Line>], removed: Int, after: [Frozen<Line>]) -> Bool {
  after.size == before.size - 1 and every id, line in before {
    if id != removed {
      after.get(shifted(id, removed)) is some(kept)
        and has_same_details(line, kept)
        and match line.choice {
          :refund_of(purchase) if purchase == removed => kept.choice is :unmade
          :refund_of(purchase) =>
            kept.choice is :refund_of(now) and now == shifted(purchase, removed)
          else => kept.choice == line.choice
        }
    }
  }
}

spec fn shifted(id: Int, removed: Int) -> Int {
  if id > removed { id - 1 } else { id }
}

// Just the lines that weren't removed are left, in order, with their months, choices and links.
pub spec fn keeps_the_rest(before: [Frozen<Line>], removed: [Bool], after: [Frozen<Line>]) -> Bool {
  after.size == kept_before(removed, before.size) and every id, line in before {
    if removed.get(id) == false {
      after.get(kept_before(removed, id)) is some(kept)
        and has_same_details(line, kept)
        and is_kept(removed, line.choice, kept.choice)
    }
  }
}

// Counts the earlier lines that stay when others are removed. That's a line's new id.
spec fn kept_before(removed: [Bool], id: Int) -> Int {
  if 0 <= id <= removed.size { removed[..id].count(is_removed => not is_removed) } else { 0 }
}

spec fn is_kept(removed: [Bool], was: Choice, now: Choice) -> Bool {
  :refund_of(purchase) = was else return now == was
  if removed.get(purchase) == true { return now is :unmade }
  now is :refund_of(id) and id == kept_before(removed, purchase)
}
