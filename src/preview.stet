// What a rule would do to the book, if it were adopted.
import ./book { Book, Line, LineId }
import ./parts { Part }
import ./rules { Rule }
import ./standing

// The cases are in the order that they're listed, with what most needs a look first.
pub type Effect =
  // The user chose otherwise, and that choice stays.
  | disagrees
  // An equally specific rule says otherwise, so the line goes to the user.
  | ties
  // The line is taken from a less specific rule, which filed it elsewhere.
  | moves
  // An undecided line is filed.
  | catches
  // A more specific rule keeps the line.
  | outranked
  // The line is already where the rule would put it.
  | agrees

pub data Outcome { line: LineId, effect: Effect, before: List<Part>, after: List<Part> }

// Lists every line that the rule matches, and every refund that would follow one of them.
pub fn of(ledger: Book, rule: Rule) -> List<Outcome> {
  with_rule = ledger.rules + [rule]
  var outcomes = List<Outcome>()
  for id, line in reverse ledger.lines {
    is_match = applies(rule, line)
    follows = line.choice is :refund_of(purchase) and applies(rule, ledger.lines[purchase])
    if not is_match and not follows { continue }

    before = standing.in_book(ledger, id).parts
    after = standing.of(ledger.lines, with_rule, id).parts
    if is_match or after != before {
      outcomes.push(Outcome {
        line: id,
        effect: effect_on(line, rule, before, after),
        before,
        after,
      })
    }
  }

  outcomes.sorted_by(outcome => Int(outcome.effect))
}

pub fn applies(rule: Rule, line: Line) -> Bool {
  rule.matches(line.merchant.words, line.entry.amount)
}

fn effect_on(line: Line, rule: Rule, before: [Part], after: [Part]) -> Effect {
  if after != before {
    return if after.is_empty() { :ties } else if before.is_empty() { :catches } else { :moves }
  }

  if after == rule.parts_for(line.entry.amount) { return :agrees }
  if line.choice is not :unmade { return :disagrees }
  if after.is_empty() { :ties } else { :outranked }
}
