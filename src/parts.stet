// How a line's money is divided among categories.
import ./money { Amount, Money }

// A position in the book's list of categories.
pub type Category = Size

pub data Part { category: Category, amount: Amount }

pub fn total(parts: [Part]) -> Money { parts.sum(part => part.amount) }
