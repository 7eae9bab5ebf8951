// Where a line's money goes, and why. What the rules decide is worked out here each time and is
// never stored, so it can't take the place of a choice.
import ./book { Book, Line, LineId }
import ./parts { Part }
import ./rules { Rule, RuleId }

pub type Reason = unexplained | rules_disagree | by_rule(RuleId) | by_hand

// A line that has no parts is undecided.
pub data Standing { reason: Reason, parts: List<Part> = [] }

pub fn Standing.is_undecided(self) -> Bool { @parts.is_empty() }

pub fn of(lines: [Frozen<Line>], adopted: [Rule], id: LineId) -> Standing {
  require id < lines.size

  spec words = lines[id].merchant.words
  spec amount = lines[id].entry.amount

  // A rule never overrides a choice made by hand.
  claim if lines[id].choice is :filed(chosen) {
    result.reason is :by_hand and result.parts == chosen
  }

  // Otherwise a line goes where each of its most specific rules would put it, or else to the user.
  claim if lines[id].choice is :unmade and not result.is_undecided() {
    every at in 0..adopted.size {
      if rules.leads(adopted, at, words, amount) { result.parts == adopted[at].parts_for(amount) }
    }
  }

  claim if lines[id].choice is :unmade {
    result.is_undecided() == (rules.decide(adopted, words, amount) is not :agreed(_))
  }

  line = lines[id]
  match line.choice {
    :filed(chosen) => Standing { reason: :by_hand, parts: chosen }
    :unmade => match rules.decide(adopted, line.merchant.words, line.entry.amount) {
      :no_rule => Standing { reason: :unexplained }
      :disagreed => Standing { reason: :rules_disagree }
      :agreed(at) => Standing {
        reason: :by_rule(at),
        parts: adopted[at].parts_for(line.entry.amount),
      }
    }
  }
}

pub fn in_book(ledger: Book, id: LineId) -> Standing { of(ledger.lines, ledger.rules, id) }
