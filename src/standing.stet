// Where a line's money goes, and why. What the rules decide is worked out here each time and is
// never stored, so it can't take the place of a choice.
import ./book { Book, Line, LineId }
import ./money { Money }
import ./parts { Category, Part }
import ./rules { Rule, RuleId }

pub type Reason = unexplained | rules_disagree | by_rule(RuleId) | by_hand | as_refund(LineId)

// A line that has no parts is undecided.
pub data Standing { reason: Reason, parts: List<Part> = [] }

pub fn Standing.is_undecided(self) -> Bool { @parts.is_empty() }

pub fn of(lines: [Frozen<Line>], adopted: [Rule], id: LineId) -> Standing {
  require id < lines.size

  spec words = lines[id].merchant.words
  spec amount = lines[id].entry.amount

  // A rule never overrides a choice made by hand.
  claim if lines[id].choice is :filed(chosen) {
    result.reason is :by_hand and result.parts == chosen
  }

  // Otherwise a line goes where each of its most specific rules would put it, or else to the user.
  claim if lines[id].choice is :unmade and not result.is_undecided() {
    every at in 0..adopted.size {
      if rules.leads(adopted, at, words, amount) { result.parts == adopted[at].parts_for(amount) }
    }
  }

  claim if lines[id].choice is :unmade {
    result.is_undecided() == (rules.decide(adopted, words, amount) is not :agreed(_))
  }

  claim if lines[id].choice is :refund_of(purchase) { result.reason == :as_refund(purchase) }

  // A refund is undecided while its purchase is, and otherwise has the shares of its own turn.
  claim if lines[id].choice is :refund_of(purchase) {
    result.is_undecided() == on_its_own(lines[purchase], adopted).is_undecided()
  }

  claim if lines[id].choice is :refund_of(purchase) and not result.is_undecided() {
    bought = on_its_own(lines[purchase], adopted).parts
    lines[purchase].refunds.find(id) is some(turn)
      and result.parts
        == refund_shares(lines, purchase, bought)[turn].filter(share => share.amount != 0)
  }

  // A line that isn't a refund doesn't depend on any other.
  claim if lines[id].choice is not :refund_of(_) { result == on_its_own(lines[id], adopted) }

  line = lines[id]
  :refund_of(purchase) = line.choice else return on_its_own(line, adopted)
  bought = on_its_own(lines[purchase], adopted)
  Standing {
    reason: :as_refund(purchase),
    parts: refunded_parts(lines, id, purchase, bought.parts),
  }
}

pub fn in_book(ledger: Book, id: LineId) -> Standing { of(ledger.lines, ledger.rules, id) }

// Returns what each of a purchase's refunds takes from each of its parts.
fn refund_shares(lines: [Frozen<Line>], purchase: LineId, bought: [Part]) -> List<List<Part>> {
  parts.share_refunds(lines[purchase].refunds.map(each => lines[each].entry.amount), bought)
}

// Returns the standing of a line that isn't a refund.
fn on_its_own(line: Line, adopted: [Rule]) -> Standing {
  if line.choice is :filed(chosen) { return Standing { reason: :by_hand, parts: chosen } }
  match rules.decide(adopted, line.merchant.words, line.entry.amount) {
    :no_rule => Standing { reason: :unexplained }
    :disagreed => Standing { reason: :rules_disagree }
    :agreed(at) => Standing {
      reason: :by_rule(at),
      parts: adopted[at].parts_for(line.entry.amount),
    }
  }
}

// A refund goes back where the purchase went, and is undecided while the purchase is.
fn refunded_parts(
  lines: [Frozen<Line>],
  id: LineId,
  purchase: LineId,
  bought: [Part],
) -> List<Part> {
  if bought.is_empty() { return [] }
  turn = lines[purchase].refunds.find(id) else panic("a refund is one of its purchase's")
  refund_shares(lines, purchase, bought)[turn].filter(share => share.amount != 0)
}

// A purchase's refunds never take more from a category than the purchase put there, and a full
// return takes it all. Only a book that was edited by hand can give a purchase a negative part.
pub proof fn refunds_overdraw_no_category(ledger: Book, purchase: LineId, category: Category) {
  require purchase < ledger.lines.size and ledger.lines[purchase].entry.amount > 0
  require every id in 0..ledger.lines.size { in_book(ledger, id) returns _ }

  spec bought = in_book(ledger, purchase).parts
  spec taken =
    -range_list(0, ledger.lines.size).sum(id => given_back(ledger, id, purchase, category))

  claim if every part in bought { part.amount >= 0 } {
    0 <= taken <= parts.amount_under(bought, category)
  }

  claim if book.refunded(ledger.lines, purchase) == ledger.lines[purchase].entry.amount {
    taken == parts.amount_under(bought, category)
  }

  spec refunds = ledger.lines[purchase].refunds
  spec credits = refunds.map(id => ledger.lines[id].entry.amount)
  book.sum_of_refunds(ledger, purchase, id => given_back(ledger, id, purchase, category).units)
  prove taken == -refunds.sum(id => given_back(ledger, id, purchase, category))
  book.refunded_is_listed(ledger, purchase)
  prove book.refunded(ledger.lines, purchase) == -credits.sum()
  prove bought == on_its_own(ledger.lines[purchase], ledger.rules).parts
  if refunds.is_empty() or bought.is_empty() {
    prove every id in refunds { given_back(ledger, id, purchase, category) == 0 }
  } else {
    prove in_book(ledger, refunds[0]).parts.size > 0
    spec shares = refund_shares(ledger.lines, purchase, bought)
    prove every turn, id in refunds {
      given_back(ledger, id, purchase, category) == parts.amount_under(shares[turn], category)
    } by {
      prove refunds.find(id) == turn
      prove in_book(ledger, id).parts == shares[turn].filter(share => share.amount != 0)
    }

    prove refunds.map(id => given_back(ledger, id, purchase, category))
      == shares.map(each => parts.amount_under(each, category))
    prove taken == parts.taken_under(shares, category)
  }
}

spec fn given_back(ledger: Book, id: Int, purchase: LineId, category: Category) -> Money {
  if ledger.lines.get(id)?.choice != :refund_of(purchase) { return 0 }
  parts.amount_under(in_book(ledger, id).parts, category)
}

// A new rule leaves a line alone, unless it matches that line or the purchase that it refunds.
pub proof fn unmatched_rule_changes_nothing(
  lines: [Frozen<Line>],
  adopted: [Rule],
  with_rule: [Rule],
  rule: Rule,
  id: LineId,
) {
  require id < lines.size and identical(with_rule, adopted + [rule])

  spec own = if lines[id].choice is :refund_of(purchase) { purchase } else { id }

  require own < lines.size and not rule.matches(lines[own].merchant.words, lines[own].entry.amount)

  claim if of(lines, adopted, id) returns before and of(lines, with_rule, id) returns after {
    after.parts == before.parts
  }

  spec words = lines[own].merchant.words
  spec amount = lines[own].entry.amount
  prove every at in 0..with_rule.size {
    rules.leads(with_rule, at, words, amount) == rules.leads(adopted, at, words, amount)
  }

  prove if on_its_own(lines[own], adopted) returns before
      and on_its_own(lines[own], with_rule) returns after {
    after.parts == before.parts
  }
}
