// Lemmas that turn a sum over the whole book into a sum over one purchase's refunds.
part of book

pub proof fn refunded_is_listed(ledger: Book, purchase: LineId) {
  require purchase < ledger.lines.size

  claim refunded(ledger.lines, purchase)
    == -ledger.lines[purchase].refunds.map(id => ledger.lines[id].entry.amount).sum()

  sum_of_refunds(
    ledger,
    purchase,
    id => if ledger.lines.get(id) is some(line) and line.choice == :refund_of(purchase) {
      line.entry.amount.units
    } else {
      0
    },
  )
}

// A sum over the book is a sum over a purchase's refunds, if no other line adds to it.
pub proof fn sum_of_refunds(ledger: Book, purchase: LineId, term: fn(Int) -> Int) {
  require purchase < ledger.lines.size
  require every id, line in ledger.lines { line.choice == :refund_of(purchase) or term(id) == 0 }

  claim range_list(0, ledger.lines.size).sum(id => term(id))
    == ledger.lines[purchase].refunds.sum(id => term(id))

  spec refunds = ledger.lines[purchase].refunds
  sum_of_members(ledger.lines.size, refunds, term)
  sum_same(
    range_list(0, ledger.lines.size),
    id => term(id),
    id => if is_member(refunds, id) { term(id) } else { 0 },
  )
}

spec fn is_member(members: [LineId], id: Int) -> Bool {
  any member in members { member == id }
}

proof fn sum_of_members(size: Int, members: [LineId], term: fn(Int) -> Int) {
  require every at, id in members {
    id < size and every earlier in 0..at { members[earlier] != id }
  }

  claim range_list(0, size).sum(id => if is_member(members, id) { term(id) } else { 0 })
    == members.sum(id => term(id))

  if members.last() is some(last) {
    spec others = members[..members.size - 1]
    sum_of_members(size, others, term)
    sum_differs_at(
      range_list(0, size),
      last,
      id => if is_member(members, id) { term(id) } else { 0 },
      id => if is_member(others, id) { term(id) } else { 0 },
    )
  }
}
