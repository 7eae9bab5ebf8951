// Refunds random split purchases a piece at a time. The model is written from NOTES.md, and calls
// none of the code that it checks.
import ./book { Book, LineId }
import ./cards
import ./money { Money }
import ./parts { Part }
import ./rules { Rule }
import ./samples { december, entry, part }
import ./standing
import ./totals

// Amounts are small, so that refunds often equal a part, and odd cents matter.
type Cents = Int where 1 <= it <= 12
type Day = Int where 1 <= it <= 3
type Split = List<Cents> where 1 <= it.size <= 4
data Refund { day: Day, cents: Cents }
data Order { split: Split, is_by_rule: Bool, refunds: List<Refund> }

// Adds the purchase, and each refund that it has enough left for.
fn add_order(edit ledger: Book, shop: Str, order: Order) -> LineId {
  purchase = ledger.lines.size
  split = List.filled_by(order.split.size, at => part(at + 1, Money.units(order.split[at])))
  ledger.add_line(december, entry("2026-12-01", shop, split.sum(each => each.amount)), cards.main)
  if order.is_by_rule {
    ledger.adopt(Rule { words: [copy shop], amounts: :any_purchase, like: split })
  } else {
    ledger.file(purchase, split)
  }

  for refund in order.refunds {
    ledger.add_line(
      december,
      entry("2026-12-0{refund.day}", shop, Money.units(-refund.cents)),
      cards.main,
    )
    ledger.link_refund(ledger.lines.size - 1, purchase) catch :over_refunded {}
  }

  purchase
}

test "refunds overdraw no category, and a full return leaves nothing" (order: Order, day: Day) {
  var ledger = Book.new()
  purchase = add_order(edit ledger, "GAP", order)
  kept = totals.of(ledger, december, :household).by_category
  expect kept.all(amount => amount >= 0)

  if kept.sum() > 0 {
    ledger.add_line(december, entry("2026-12-0{day}", "GAP", -kept.sum()), cards.main)
    ledger.link_refund(ledger.lines.size - 1, purchase)
  }

  expect totals.of(ledger, december, :household).by_category.all(amount => amount == 0)
}

// Returns the cents that a refund takes from each part.
pub fn model_shares(cents: Int, left: [Int]) -> List<Int> {
  if left.count(each => each == cents) == 1 {
    return left.map(each => if each == cents { cents } else { 0 })
  }

  model_proportions(cents, left)
}

// Odd cents go to the shares that rounding cost most, and then to the earlier ones.
pub fn model_proportions(cents: Int, weights: [Int]) -> List<Int> {
  whole = weights.sum()
  var shares = weights.map(each => cents * each / whole)
  by_loss = List.filled_by(weights.size, at => at).sorted_by(at => -(cents * weights[at] % whole))
  for at in by_loss[..cents - shares.sum()] { shares[at] += 1 }
  shares
}

fn cents_under(split: [Part], category: Int) -> Int {
  split.filter(each => each.category == category).sum(each => each.amount.units)
}

test "each refund goes where a plain model says" (orders: [Order; 2]) {
  var ledger = Book.new()
  purchases = [add_order(edit ledger, "GAP", orders[0]), add_order(edit ledger, "REI", orders[1])]
  for which, purchase in purchases {
    var left = orders[which].split.map(cents => Int(cents))
    for day in 1..=3 {
      for id, line in ledger.lines {
        if line.choice != :refund_of(purchase) or line.entry.date.day != day { continue }
        for at, share in model_shares(-line.entry.amount.units, left) {
          expect cents_under(standing.in_book(ledger, id).parts, at + 1) == -share
          left[at] -= share
        }
      }
    }
  }
}
