// How a line's money is divided among categories.
import ./money { Amount, Money }

// A position in the book's list of categories.
pub type Category = Size

pub data Part { category: Category, amount: Amount }

pub fn total(parts: [Part]) -> Money { parts.sum(part => part.amount) }

// Only a book that was edited by hand can have such a split.
pub fn has_both_signs(split: [Part]) -> Bool {
  split.any(part => part.amount < 0) and split.any(part => part.amount > 0)
}

pub spec fn amount_under(split: [Part], category: Int) -> Money {
  split.sum(part => if part.category == category { part.amount } else { 0 })
}

pub spec fn are_under(split: [Part], category_count: Int) -> Bool {
  every part in split { part.category < category_count }
}

pub spec fn is_in_order(split: [Part]) -> Bool {
  every at, part in split {
    every earlier in 0..at { split[earlier].category <= part.category }
  }
}

// Divides an amount among the same categories as `like`, in the same proportions.
pub fn share_out(amount: Amount, like: [Part]) -> List<Part> {
  require not like.is_empty()

  claim result.size > 0 and result.sum(part => part.amount) == amount
  claim is_in_proportion(result, amount, like)

  // A purchase gets no negative part, and a credit no positive one.
  claim every share in result { is_within(share.amount, amount) }

  // A credit that the parts can cover takes no more from any of them than it has.
  claim if 0 < -amount <= like.sum(part => part.amount)
      and every part in like { part.amount >= 0 } {
    has_categories_of(result, like)
      and every at, part in like { 0 <= -result[at].amount <= part.amount }
  }

  // There are no proportions if the line that `like` came from was for nothing.
  weights = like.map(part => part.amount.units.abs())
  shares = Money(amount).split_by_weights(weights)
    else return [Part { category: like[0].category, amount }]
  prove if every part in like { part.amount >= 0 } {
    weights.sum() == like.sum(part => part.amount).units
  }

  List.filled_by(like.size, at => Part { category: like[at].category, amount: shares[at] })
}

// Shares an amount out, and leaves out the categories that get none of it.
pub fn divide(amount: Amount, like: [Part]) -> List<Part> {
  require not like.is_empty()

  claim result == share_out(amount, like).filter(share => share.amount != 0 or amount == 0)
  claim result.size > 0 and result.sum(part => part.amount) == amount
  claim if is_in_order(like) { is_in_order(result) }

  var shares = share_out(amount, like)
  shares.retain(share => share.amount != 0 or amount == 0)
  shares
}

// Each share is less than a cent from its exact fraction of the amount. If `like` is for nothing,
// its first category has it all.
spec fn is_in_proportion(shares: [Part], amount: Amount, like: [Part]) -> Bool {
  whole = like.sum(part => part.amount.units.abs())
  if whole == 0 {
    return like.size > 0 and shares == [Part { category: like[0].category, amount }]
  }

  has_categories_of(shares, like) and every at, part in like {
    -whole < shares[at].amount.units * whole - amount.units * part.amount.units.abs() < whole
  }
}

// Sets each of a purchase's refunds against what the earlier ones have left of its parts. Each
// refund gets a share for every part, which may be zero.
pub fn share_refunds(credits: [Amount], bought: [Part]) -> List<List<Part>> {
  // The book refuses any other refunds.
  require credits.all(credit => credit < 0) and -credits.sum() <= total(bought)

  claim result.size == credits.size
  claim every turn, shares in result {
    has_categories_of(shares, bought) and shares.sum(share => share.amount) == credits[turn]
  }

  // They never take more from a part than the purchase put there, and a full return takes it all.
  claim every at, part in bought { is_within(taken_from(result, at), part.amount) }
  claim if not credits.is_empty() and -credits.sum() == bought.sum(part => part.amount) {
    every at, part in bought { taken_from(result, at) == part.amount }
  }

  // The same goes for each category, even if a book was edited to name one in two parts.
  claim if every part in bought { part.amount >= 0 } {
    every category: Category {
      0 <= taken_under(result, category) <= amount_under(bought, category)
    }
  }

  claim if not credits.is_empty() and -credits.sum() == bought.sum(part => part.amount) {
    every category: Category {
      taken_under(result, category) == amount_under(bought, category)
    }
  }

  var left = copy bought, refunds = List<List<Part>>()
  for turn, credit in credits {
    invariant refunds.size == turn
    invariant has_categories_of(left, bought)
    invariant left.sum(part => part.amount)
      == bought.sum(part => part.amount) + credits[..turn].sum()
    invariant every at, part in bought { left[at].amount == part.amount - taken_from(refunds, at) }
    invariant every category: Category {
      amount_under(left, category)
        == amount_under(bought, category) - taken_under(refunds, category)
    }

    invariant if turn > 0 and left.sum(part => part.amount) == 0 {
      every part in left { part.amount == 0 }
    }

    // Each refund stays within what's left, so no part is ever overdrawn.
    invariant every at, part in bought { is_within(left[at].amount, part.amount) }

    shares = share_refund(credit, left)
    left = List.filled_by(left.size, at => Part {
      ..left[at],
      amount: left[at].amount + shares[at].amount,
    })

    refunds.push(shares)
  }

  refunds
}

spec fn has_categories_of(shares: [Part], like: [Part]) -> Bool {
  shares.size == like.size and every at, part in like { shares[at].category == part.category }
}

spec fn is_within(amount: Money, whole: Money) -> Bool {
  0 <= amount <= whole or whole <= amount <= 0
}

spec fn taken_from(refunds: [List<Part>], at: Int) -> Money {
  -refunds.sum(shares => shares.get(at)?.amount else 0)
}

pub spec fn taken_under(refunds: [List<Part>], category: Int) -> Money {
  -refunds.sum(shares => amount_under(shares, category))
}

// If a refund is the size of what's left of just one part, that's probably what was returned. A
// book that was edited by hand can have a negative part, which only a full return takes back.
fn share_refund(credit: Amount, left: [Part]) -> List<Part> {
  proved require 0 < -credit <= left.sum(part => part.amount)

  claim has_categories_of(result, left) and result.sum(share => share.amount) == credit
  claim every at, part in left { is_within(-result[at].amount, part.amount) }
  claim if -credit == left.sum(part => part.amount) {
    every at, part in left { result[at].amount == -part.amount }
  }

  if -credit == total(left) {
    return left.map(part => Part { ..part, amount: -part.amount })
  }

  if left.count(part => part.amount == -credit) == 1
      and left.find_where(part => part.amount == -credit) is some(returned) {
    var shares = left.map(part => Part { ..part, amount: 0 })
    shares[returned].amount = credit
    return shares
  }

  refundable = left.map(part => Part { ..part, amount: max(part.amount, 0) })
  proof sum_le(left, part => part.amount.units, part => max(part.amount, 0).units)
  share_out(credit, refundable)
}
