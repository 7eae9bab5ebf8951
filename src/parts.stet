// How a line's money is divided among categories.
import ./money { Amount, Money }

// A position in the book's list of categories.
pub type Category = Size

pub data Part { category: Category, amount: Amount }

pub fn total(parts: [Part]) -> Money { parts.sum(part => part.amount) }

// Divides an amount among the same categories as `like`, in the same proportions.
pub fn share_out(amount: Amount, like: [Part]) -> List<Part> {
  require not like.is_empty()

  claim result.size > 0 and result.sum(part => part.amount) == amount

  // There are no proportions if the line that `like` came from was for nothing.
  shares = Money(amount).split_by_weights(like.map(part => part.amount.units.abs()))
    else return [Part { category: like[0].category, amount }]
  List.filled_by(like.size, at => Part { category: like[at].category, amount: shares[at] })
}
