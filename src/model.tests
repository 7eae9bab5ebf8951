// Takes random steps on a small book, and checks the rules in NOTES.md after each. The model of the
// rules is written from SPEC.md and README.md, and calls none of the code that it checks.
import ./book { Book, Line }
import ./book_file
import ./money { Amount }
import ./preview
import ./rules { Amounts, Rule }
import ./samples { december, entry, part }
import ./standing
import ./totals

// There are few of everything, so that steps often meet.
table Shop  | words: Str {
  uber      | "UBER"
  eats      | "EATS"
  uber_eats | "UBER EATS"
}

table Price | amount: Amount {
  small     | 5
  large     | 20.01
  credit    | -5
}

type Kind = Int where 1 <= it <= 3
type Row = Int where 0 <= it < 9
type Test = any_purchase | any_credit | range | exact(Price)

type Step =
  | file(Row, Kind)
  | split(Row)
  | refund(Row, Row)
  | clear(Row)
  | adopt(Shop, Test, Kind)
  | remove_rule

fn every_kind_of_line() -> Book {
  var ledger = Book.new()
  for shop in Shop.all {
    for price in Price.all {
      ledger.add_line(december, entry("2026-12-01", shop.words, price.amount))
    }
  }

  ledger
}

fn amounts_for(kind: Test) -> Amounts {
  match kind {
    :any_purchase => :any_purchase
    :any_credit => :any_credit
    :range => :between(5, 20)
    :exact(price) => :exactly(price.amount)
  }
}

// Returns how specific the rule is, if it matches the line.
fn model_rank(rule: Rule, line: Line) -> (Int, Int)? {
  amount = line.entry.amount
  (fits, narrowness) = match rule.amounts {
    :any_purchase => (amount >= 0, 0)
    :any_credit => (amount < 0, 0)
    :between(low, high) => (low <= amount and amount <= high, 1)
    :exactly(only) => (amount == only, 2)
  }

  has_words = rule.words.all(word => line.entry.description.contains(word))
  if fits and has_words { (rule.words.size, narrowness) } else { none }
}

// Returns the one category that the most specific rules name, if they name just one.
fn model_categories(all: [Rule], line: Line) -> List<Size> {
  best = all.filter_map(rule => model_rank(rule, line)).max() else return []
  named =
    Set.of(all.filter(rule => model_rank(rule, line) == best).map(rule => rule.like[0].category))
  if named.size == 1 { named.keys() } else { [] }
}

fn adopt_as_previewed(edit ledger: Book, rule: Rule) {
  var expected = List.filled_by(ledger.lines.size, id => standing.in_book(ledger, id).parts)
  for outcome in preview.of(ledger, rule) {
    expect outcome.before == expected[outcome.line]
    expected[outcome.line] = outcome.after
  }

  ledger.adopt(rule)
  expect List.filled_by(ledger.lines.size, id => standing.in_book(ledger, id).parts) == expected
}

fn take_step(edit ledger: Book, step: Step) {
  match step {
    :file(row, kind) => samples.file_under(edit ledger, row, kind)
    :split(row) => {
      amount = ledger.lines[row].entry.amount
      third = amount.div(3, :down)
      ledger.file(row, [part(1, third), part(2, amount - third)])
    }
    :refund(row, purchase) => ledger.link_refund(row, purchase)
    :clear(row) => ledger.clear_choice(row)
    :adopt(shop, kind, category) => {
      adopt_as_previewed(edit ledger, samples.rule(shop.words, category, amounts_for(kind)))
    }
    :remove_rule => if not ledger.rules.is_empty() { ledger.remove_rule(0) }
  }
}

test "the book agrees with a plain model after every step" (steps: List<Step>) {
  var ledger = every_kind_of_line()
  for step in steps {
    take_step(edit ledger, step) catch :known_rule | :not_a_refund | :over_refunded {}
    for id, line in ledger.lines {
      now = standing.in_book(ledger, id).parts
      match line.choice {
        :filed(chosen) => expect now == chosen
        :unmade => expect now.map(each => each.category) == model_categories(ledger.rules, line)
        :refund_of(purchase) => {
          bought = standing.in_book(ledger, purchase).parts
          expect now.is_empty() == bought.is_empty()
          expect now.all(
            back => bought.any(out => out.category == back.category and out.amount >= -back.amount)
          )
        }
      }
    }

    sums = totals.of(ledger, december)
    expect sums.by_category.sum() + sums.undecided == 60.03
  }

  expect book_file.decode(book_file.encode(ledger)) == ledger
}
