// What a rule would do to the book, if it were adopted.
import ./book { Book, Line, LineId }
import ./parts { Part }
import ./rules { Rule }
import ./standing

// The cases are in the order that they're listed, with what most needs a look first.
pub type Effect =
  // The user chose otherwise, and that choice stays.
  | disagrees
  // An equally specific rule says otherwise, so the line goes to the user.
  | ties
  // The line is taken from a less specific rule, which filed it elsewhere.
  | moves
  // An undecided line is filed.
  | catches
  // A more specific rule keeps the line.
  | outranked
  // The line is already where the rule would put it.
  | agrees

pub data Outcome { line: LineId, effect: Effect, before: List<Part>, after: List<Part> }

// Lists every line that the rule matches, and every refund that would follow one of them.
pub fn of(ledger: Book, rule: Rule) -> List<Outcome> {
  spec lines = ledger.lines

  claim foretells(result, ledger, rule) and explains(result, ledger, rule)

  // A line that's listed goes from and to just where it says, and the rest stay where they are.
  claim every outcome in result { is_accurate(outcome, ledger, rule) }
  claim every id in 0..lines.size { is_listed(result, id) or stays(ledger, rule, id) }

  with_rule = ledger.rules + [rule]
  var outcomes = List<Outcome>()
  for id, line in reverse ledger.lines {
    invariant every outcome in outcomes {
      id <= outcome.line and is_accurate(outcome, ledger, rule)
    }

    invariant every outcome in outcomes { is_well_named(outcome, ledger, rule) }
    invariant every seen in id..lines.size {
      is_listed(outcomes, seen) or stays(ledger, rule, seen)
    }

    invariant every seen in id..lines.size {
      if applies(rule, lines[seen]) { is_listed(outcomes, seen) }
    }

    is_match = applies(rule, line)
    follows = line.choice is :refund_of(purchase) and applies(rule, ledger.lines[purchase])
    if not is_match and not follows {
      proof standing.unmatched_rule_changes_nothing(lines, ledger.rules, with_rule, rule, id)
      continue
    }

    before = standing.in_book(ledger, id).parts
    after = standing.of(ledger.lines, with_rule, id).parts
    if is_match or after != before {
      outcomes.push(Outcome {
        line: id,
        effect: effect_on(line, rule, before, after),
        before,
        after,
      })
    }
  }

  outcomes.sorted_by(outcome => Int(outcome.effect))
}

// Once the rule is adopted, the lines that are listed have gone from and to just where it says, and
// no other line has moved.
pub spec fn foretells(outcomes: [Outcome], ledger: Book, rule: Rule) -> Bool {
  every adopted: Book {
    if identical(adopted.lines, ledger.lines) and identical(adopted.rules, ledger.rules + [rule]) {
      came_true(outcomes, ledger, adopted)
    }
  }
}

pub spec fn came_true(outcomes: [Outcome], before: Book, after: Book) -> Bool {
  after.lines.size == before.lines.size and every id in 0..before.lines.size {
    if standing.in_book(before, id) returns was and standing.in_book(after, id) returns now {
      (is_listed(outcomes, id) or now.parts == was.parts) and every outcome in outcomes {
        if outcome.line == id { outcome.before == was.parts and outcome.after == now.parts }
      }
    }
  }
}

// Each line that the rule matches is listed, none is listed twice, and each has the right effect.
pub spec fn explains(outcomes: [Outcome], ledger: Book, rule: Rule) -> Bool {
  (every id, line in ledger.lines { not applies(rule, line) or is_listed(outcomes, id) })
    and (every at, outcome in outcomes {
      every earlier in 0..at { outcomes[earlier].line != outcome.line }
    })
    and every outcome in outcomes { is_well_named(outcome, ledger, rule) }
}

spec fn is_listed(outcomes: [Outcome], id: Int) -> Bool {
  any outcome in outcomes { outcome.line == id }
}

spec fn is_accurate(outcome: Outcome, ledger: Book, rule: Rule) -> Bool {
  outcome.line < ledger.lines.size
    and outcome.before == standing.in_book(ledger, outcome.line).parts
    and outcome.after == standing.of(ledger.lines, ledger.rules + [rule], outcome.line).parts
}

// The effect is the one that its case describes, so no choice that disagrees goes unmentioned.
spec fn is_well_named(outcome: Outcome, ledger: Book, rule: Rule) -> Bool {
  line = ledger.lines.get(outcome.line) else return false
  (before, after) = (outcome.before, outcome.after)
  is_as_rule_says = after == rule.parts_for(line.entry.amount)
  match outcome.effect {
    :disagrees => after == before and not is_as_rule_says and line.choice is not :unmade
    :ties => after.is_empty() and line.choice is not :filed(_)
    :moves => after != before and not before.is_empty() and not after.is_empty()
    :catches => before.is_empty() and not after.is_empty()
    :outranked =>
      after == before and not after.is_empty() and not is_as_rule_says and line.choice is :unmade
    :agrees => after == before and is_as_rule_says
  }
}

spec fn stays(ledger: Book, rule: Rule, id: LineId) -> Bool {
  if standing.in_book(ledger, id) returns before
      and standing.of(ledger.lines, ledger.rules + [rule], id) returns after {
    after.parts == before.parts
  }
}

pub fn applies(rule: Rule, line: Line) -> Bool {
  rule.matches(line.merchant.words, line.entry.amount)
}

fn effect_on(line: Line, rule: Rule, before: [Part], after: [Part]) -> Effect {
  if after != before {
    return if after.is_empty() { :ties } else if before.is_empty() { :catches } else { :moves }
  }

  if after == rule.parts_for(line.entry.amount) { return :agrees }
  if line.choice is not :unmade { return :disagrees }
  if after.is_empty() { :ties } else { :outranked }
}
