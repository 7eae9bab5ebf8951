// Where a line's money goes, and why. What the rules decide is worked out here each time and is
// never stored, so it can't take the place of a choice.
import ./book { Book, Line, LineId }
import ./parts { Part }
import ./rules { Rule, RuleId }

pub type Reason = unexplained | rules_disagree | by_rule(RuleId) | by_hand | as_refund(LineId)

// A line that has no parts is undecided.
pub data Standing { reason: Reason, parts: List<Part> = [] }

pub fn Standing.is_undecided(self) -> Bool { @parts.is_empty() }

pub fn of(lines: [Frozen<Line>], adopted: [Rule], id: LineId) -> Standing {
  require id < lines.size

  spec words = lines[id].merchant.words
  spec amount = lines[id].entry.amount

  // A rule never overrides a choice made by hand.
  claim if lines[id].choice is :filed(chosen) {
    result.reason is :by_hand and result.parts == chosen
  }

  // Otherwise a line goes where each of its most specific rules would put it, or else to the user.
  claim if lines[id].choice is :unmade and not result.is_undecided() {
    every at in 0..adopted.size {
      if rules.leads(adopted, at, words, amount) { result.parts == adopted[at].parts_for(amount) }
    }
  }

  claim if lines[id].choice is :unmade {
    result.is_undecided() == (rules.decide(adopted, words, amount) is not :agreed(_))
  }

  claim if lines[id].choice is :refund_of(purchase) { result.reason == :as_refund(purchase) }

  line = lines[id]
  :refund_of(purchase) = line.choice else return on_its_own(line, adopted)
  bought = on_its_own(lines[purchase], adopted)
  Standing {
    reason: :as_refund(purchase),
    parts: refunded_parts(lines, id, purchase, bought.parts),
  }
}

pub fn in_book(ledger: Book, id: LineId) -> Standing { of(ledger.lines, ledger.rules, id) }

// Returns the standing of a line that isn't a refund.
fn on_its_own(line: Line, adopted: [Rule]) -> Standing {
  if line.choice is :filed(chosen) { return Standing { reason: :by_hand, parts: chosen } }
  match rules.decide(adopted, line.merchant.words, line.entry.amount) {
    :no_rule => Standing { reason: :unexplained }
    :disagreed => Standing { reason: :rules_disagree }
    :agreed(at) => Standing {
      reason: :by_rule(at),
      parts: adopted[at].parts_for(line.entry.amount),
    }
  }
}

// A refund goes back where the purchase went, and is undecided while the purchase is.
fn refunded_parts(
  lines: [Frozen<Line>],
  id: LineId,
  purchase: LineId,
  bought: [Part],
) -> List<Part> {
  if bought.is_empty() { return [] }
  refunds = lines[purchase].refunds
  turn = refunds.find(id) else panic("a refund is one of its purchase's")
  shares = parts.share_refunds(refunds.map(each => lines[each].entry.amount), bought)
  shares[turn].filter(share => share.amount != 0)
}
