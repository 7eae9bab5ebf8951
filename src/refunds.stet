// Finds the purchases that a credit may be a refund of.
import ./book { Book, LineId }

// `shared_words` counts the words of the purchase's name that the credit has too.
pub data Offer { purchase: LineId, shared_words: Size, is_same_amount: Bool }

// Returns the likely purchases, on the credit's own card and then on the rest, the likeliest first.
// Each is no later than the credit, has enough left to refund, and has the same merchant or the
// same amount.
pub fn offers(ledger: Book, credit: LineId) -> List<Offer> {
  refund = ledger.lines[credit]
  var found = List<Offer>()
  if refund.entry.amount >= 0 { return found }

  for id, line in ledger.lines {
    left = ledger.room_for(credit, id)
    if line.entry.date > refund.entry.date or left < -refund.entry.amount { continue }
    offer = Offer {
      purchase: id,
      shared_words: line.merchant.key_words().count(word => refund.merchant.words.has(word)),
      is_same_amount: left == -refund.entry.amount,
    }

    if offer.shared_words > 0 or offer.is_same_amount { found.push(offer) }
  }

  found.sort_by(offer => {
    line = ledger.lines[offer.purchase]
    likeness = (offer.shared_words > 0, offer.is_same_amount, offer.shared_words)
    (line.card == refund.card, likeness, line.entry.date)
  })

  found.reversed()
}
