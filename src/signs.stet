// Tells a statement's purchases from its credits, however the bank marks and signs them.
import ./money { Amount }

// A quiet month can have more credits than purchases, so a smaller majority doesn't show a sign.
const least_lead = 3

// The sign that a bank gives to purchases.
pub type Sign = positive | negative

// What a file says about a line, apart from its sign. `money_back` is a word such as Payment, which
// is usually a credit, though some banks use it for a purchase.
pub type Mark = debit | credit | money_back | unmarked

// An amount as the file has it.
pub data Written { amount: Amount, mark: Mark }

pub table mark_of(lowercase_label: Str) -> Mark {
  "debit" or "dr" or "d" or "dbit" or "purchase" or "sale" => :debit
  "credit" or "cr" or "c" or "crdt" => :credit
  "payment" or "refund" or "return" => :money_back
  else                              => :unmarked
}

// The marked debits show a purchase's sign. Failing that, most of a card's lines are purchases.
pub fn of_purchases(lines: [Written]) -> Sign? {
  if usual_sign(lines, mark => mark is :debit) is some(sign) { return sign }
  credit_marks: List<Mark> = if is_money_back_credit(lines) {
    [:credit, :money_back]
  } else {
    [:credit]
  }

  if lines.all(line => credit_marks.has(line.mark) or line.amount == 0) { return :positive }
  usual_sign(lines, mark => not credit_marks.has(mark), least_lead)
}

fn is_money_back_credit(lines: [Written]) -> Bool {
  usual_sign(lines, mark => mark is :money_back) == :positive
}

// Returns the amounts with purchases positive. A line whose sign differs from the others of its
// kind has been reversed, and so counts the other way.
pub fn true_amounts(lines: [Written], purchases: Sign) -> List<Amount> {
  credits = usual_sign(lines, mark => mark is :credit) else :positive
  is_money_back_positive = is_money_back_credit(lines)
  lines.map(line => {
    is_negated = match line.mark {
      :credit => credits is :positive
      :money_back => is_money_back_positive or purchases is :negative
      :debit | :unmarked => purchases is :negative
    }

    if is_negated { -line.amount } else { line.amount }
  })
}

// Returns the sign that most of the lines with such a mark have, if it leads by that many lines.
fn usual_sign(lines: [Written], is_counted: fn(Mark) -> Bool, lead: Size = 1) -> Sign? {
  positive = lines.count(line => is_counted(line.mark) and line.amount > 0)
  negative = lines.count(line => is_counted(line.mark) and line.amount < 0)
  if (positive - negative).abs() < lead { return none }
  if positive > negative { :positive } else { :negative }
}
