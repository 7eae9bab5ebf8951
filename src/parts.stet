// How a line's money is divided among categories.
import ./money { Amount, Money }

// A position in the book's list of categories.
pub type Category = Size

pub data Part { category: Category, amount: Amount }

pub fn total(parts: [Part]) -> Money { parts.sum(part => part.amount) }

// Divides an amount among the same categories as `like`, in the same proportions.
pub fn share_out(amount: Amount, like: [Part]) -> List<Part> {
  require not like.is_empty()

  claim result.size > 0 and result.sum(part => part.amount) == amount

  // There are no proportions if the line that `like` came from was for nothing.
  shares = Money(amount).split_by_weights(like.map(part => part.amount.units.abs()))
    else return [Part { category: like[0].category, amount }]
  List.filled_by(like.size, at => Part { category: like[at].category, amount: shares[at] })
}

// Sets each of a purchase's refunds against what the earlier ones have left of its parts. Each
// refund gets a share for every part, which may be zero.
pub fn share_refunds(credits: [Amount], bought: [Part]) -> List<List<Part>> {
  claim result.size == credits.size
  claim every turn, shares in result { shares.sum(share => share.amount) == credits[turn] }

  var left = copy bought, refunds = List<List<Part>>()
  for credit in credits {
    shares = share_refund(credit, left)
    for at, share in shares { left[at].amount += share.amount }
    refunds.push(shares)
  }

  refunds
}

// If a refund is the size of what's left of just one part, that's probably what was returned. A
// book that was edited by hand can have a negative part, which only a full return takes back.
fn share_refund(credit: Amount, left: [Part]) -> List<Part> {
  claim result.sum(share => share.amount) == credit

  if -credit == total(left) {
    return left.map(part => Part { ..part, amount: -part.amount })
  }

  if left.count(part => part.amount == -credit) == 1
      and left.find_where(part => part.amount == -credit) is some(returned) {
    var shares = left.map(part => Part { ..part, amount: 0 })
    shares[returned].amount = credit
    return shares
  }

  share_out(credit, left.map(part => Part { ..part, amount: max(part.amount, 0) }))
}
