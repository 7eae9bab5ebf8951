// A proposed rule while the user adjusts it, and its preview.
import ./book { Book, LineId }
import ./preview { Outcome }
import ./proposal
import ./rules { Amounts, Rule }

// `cursor` is a position in `words`, which are all of the line's, in the rule or not.
pub type RuleDraft {
  pub readonly rule: Rule,
  pub readonly outcomes: Frozen<List<Outcome>>,
  pub readonly words: List<Text>,
  pub readonly cursor: Size = 0,
  amount_options: List<Amounts>,
  pub readonly previewed_book: ProofOnly<Book>,
}
  // The preview is always of the rule as it now stands.
  claim preview.foretells(@outcomes, @previewed_book, @rule)
  claim preview.explains(@outcomes, @previewed_book, @rule)

pub type Adjustment = move_cursor(steps: Int) | toggle_word | cycle_amounts

pub fn RuleDraft.for_line(ledger: Book, id: LineId) -> RuleDraft? {
  claim if result is some(draft) { identical(draft.previewed_book, ledger) }

  found = try proposal.for_line(ledger, id)
  RuleDraft {
    rule: found.rule,
    outcomes: Frozen.of(preview.of(ledger, found.rule)),
    words: ledger.lines[id].merchant.words,
    amount_options: found.amount_options,
    previewed_book: proof_only(ledger),
  }
}

pub fn RuleDraft.adjust(edit self, ledger: Book, adjustment: Adjustment) {
  claim if identical(old @previewed_book, ledger) { identical(@previewed_book, ledger) }

  match adjustment {
    :move_cursor(steps) => @cursor = (@cursor + steps).floor_mod(@words.size)
    :toggle_word => @toggle_word(ledger)
    :cycle_amounts => @cycle_amounts(ledger)
  }
}

// Adds the word at the cursor to the rule, or takes it out, unless it's the only one.
fn RuleDraft.toggle_word(edit self, ledger: Book) {
  toggled = @words[@cursor]
  words = @words.filter(word => @rule.words.has(word) != (word == toggled))
  if not words.is_empty() { @set_rule(ledger, Rule { ..@rule, words }) }
}

fn RuleDraft.cycle_amounts(edit self, ledger: Book) {
  current = @amount_options.find(@rule.amounts) else panic("a rule's amounts are among its options")
  @set_rule(ledger, Rule {
    ..@rule,
    amounts: @amount_options[(current + 1) % @amount_options.size],
  })
}

fn RuleDraft.set_rule(edit self, ledger: Book, take rule: Rule) {
  @outcomes = Frozen.of(preview.of(ledger, rule))
  (@rule, @previewed_book) = (rule, proof_only(ledger))
}
