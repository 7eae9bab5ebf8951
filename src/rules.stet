// Rules, and which of them decides a line.
import ./money { Amount }
import ./parts { Part }

// The amounts that a rule applies to. A rule for purchases leaves their refunds alone.
pub type Amounts = any_purchase | any_credit | between(low: Amount, high: Amount) | exactly(Amount)

pub type Words = List<Text> where not it.is_empty()
pub type Example = List<Part> where not it.is_empty()

// A line that has all of the words, and one of the amounts, is divided as the example was.
pub data Rule { words: Words, amounts: Amounts, like: Example }

// A position in the book's list of rules.
pub type RuleId = Size

pub type Verdict = no_rule | agreed(RuleId) | disagreed

pub fn Amounts.has(self, amount: Amount) -> Bool {
  // A range includes both of its ends, and a line for nothing counts as a purchase.
  claim if self is :between(low, high) { result == not (amount < low or amount > high) }
  claim if self is :exactly(only) { result == (amount - only == 0) }
  claim if self is :any_purchase | :any_credit { result == ((amount < 0) == (self is :any_credit)) }

  match self {
    :any_purchase => amount >= 0
    :any_credit => amount < 0
    :between(low, high) => low <= amount <= high
    :exactly(only) => amount == only
  }
}

table narrowness(amounts: Amounts) -> Int {
  :any_purchase or :any_credit => 0
  :between(_, _)               => 1
  :exactly(_)                  => 2
}

pub fn Rule.matches(self, words: [Text], amount: Amount) -> Bool {
  claim result == (@amounts.has(amount) and every word in @words { words.has(word) })

  @amounts.has(amount) and @words.all(word => words.has(word))
}

pub fn Rule.parts_for(self, amount: Amount) -> List<Part> {
  // A rule divides all of a line among its own categories, in its own proportions.
  claim result.size > 0 and result.sum(part => part.amount) == amount
  claim result == parts.share_out(amount, @like).filter(share => share.amount != 0 or amount == 0)

  parts.divide(amount, @like)
}

// Each word counts for more than any test of the amount.
fn Rule.specificity(self) -> Int { @words.size * 3 + narrowness(@amounts) }

spec fn is_more_specific(rule: Rule, other: Rule) -> Bool {
  if rule.words.size != other.words.size { return rule.words.size > other.words.size }
  match rule.amounts {
    :exactly(_) => other.amounts is not :exactly(_)
    :between(_, _) => other.amounts is :any_purchase | :any_credit
    :any_purchase | :any_credit => false
  }
}

// The rule matches the line, and no rule that's more specific does.
pub spec fn leads(all: [Rule], id: Int, words: [Text], amount: Amount) -> Bool {
  0 <= id < all.size and all[id].matches(words, amount) and every other in all {
    not (other.matches(words, amount) and is_more_specific(other, all[id]))
  }
}

// Returns the most specific of the rules that match a line.
pub fn leaders(all: [Rule], words: [Text], amount: Amount) -> List<RuleId> {
  claim every id in result { leads(all, id, words, amount) }
  claim every id in 0..all.size {
    if leads(all, id, words, amount) { result.has(id) }
  }

  claim result.is_empty() == every rule in all { not rule.matches(words, amount) }

  var best = List<RuleId>(), highest = 0
  for id, rule in all {
    invariant best.is_empty() == (highest == 0)
    invariant every seen in best {
      seen < id and all[seen].matches(words, amount) and all[seen].specificity() == highest
    }

    invariant every seen in 0..id {
      if all[seen].matches(words, amount) { all[seen].specificity() < highest or best.has(seen) }
    }

    if not rule.matches(words, amount) { continue }
    if rule.specificity() > highest {
      best.clear()
      highest = rule.specificity()
    }

    if rule.specificity() == highest { best.push(id) }
  }

  best
}

pub fn decide(all: [Rule], words: [Text], amount: Amount) -> Verdict {
  claim (result is :no_rule) == every rule in all { not rule.matches(words, amount) }

  // A rule decides only if every rule that's as specific would do the same.
  claim if result is :agreed(winner) {
    leads(all, winner, words, amount) and every id in 0..all.size {
      if leads(all, id, words, amount) {
        all[id].parts_for(amount) == all[winner].parts_for(amount)
      }
    }
  }

  // The user isn't asked unless two of them really disagree.
  claim if result is :disagreed {
    any one in 0..all.size {
      any other in 0..all.size {
        leads(all, one, words, amount)
          and leads(all, other, words, amount)
          and all[one].parts_for(amount) != all[other].parts_for(amount)
      }
    }
  }

  best = leaders(all, words, amount)
  first = best.first() else return :no_rule
  outcome = all[first].parts_for(amount)
  for id in best[1..] {
    if all[id].parts_for(amount) != outcome { return :disagreed }
  }

  :agreed(first)
}
