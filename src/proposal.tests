import ./samples { book_of, eating_out, file_under, groceries, home, part, rule, transport }
import ./standing
import ./wording

// Files each line by hand, and describes the rule that's proposed from the last.
fn proposed_after(choices: [(Str, Amount, Size)], adopted: [Rule] = []) -> Text {
  var ledger = book_of(choices.map(((description, amount, _)) => (description, amount)))
  for each in adopted { ledger.adopt(each) }
  for id, (_, _, category) in choices { file_under(edit ledger, id, category) }
  found = for_line(ledger, choices.size - 1) else return "nothing"
  wording.rule(ledger, found.rule)
}

test "a first choice proposes the merchant's name" {
  expect proposed_after([("SHELL OIL 5744 SALEM OR", 40, transport)])
    == "SHELL OIL, any purchase → Transport"
  expect proposed_after([("PAYMENT 12/03 THANK YOU", -500, book.card_payment)])
    == "PAYMENT, any credit → Card payment"
}

test "choices that agree propose the words that they share" {
  expect proposed_after([("STARBUCKS SALEM", 5, eating_out), ("STARBUCKS BEND", 6, eating_out)])
    == "STARBUCKS, any purchase → Eating out"
  expect proposed_after([("THE GAP", 5, home), ("THE MILL", 6, home)])
    == "THE MILL, any purchase → Home"
  expect proposed_after([("UBER TRIP", 15, transport), ("UBER EATS", 16, eating_out)])
    == "UBER EATS, any purchase → Eating out"
}

test "choices that disagree are told apart by their amounts" {
  expect proposed_after([("SHELL", 40, transport), ("SHELL", 4.50, eating_out)])
    == "SHELL, from 2.25 to 9.00 → Eating out"
  expect proposed_after([("SHELL", 10, home), ("SHELL", 70, home), ("SHELL", 50, transport)])
    == "SHELL, from 30.00 to 60.00 → Transport"
  expect proposed_after([("APPLE", 999, groceries), ("APPLE", 2.99, home), ("APPLE", 2.99, home)])
    == "APPLE, exactly 2.99 → Home"
  expect proposed_after([("BANK", -100, home), ("BANK", -4, groceries)])
    == "BANK, from -8.00 to -2.00 → Groceries"
}

test "more words are tried if the amounts are the same" {
  expect proposed_after([("CITY OF SALEM WATER", 30, home), ("CITY OF SALEM BUS", 30, transport)])
    == "CITY OF SALEM BUS, any purchase → Transport"
}

test "a correction proposes a rule that beats the old one, and a confirmation proposes none" {
  adopted = [rule("SHELL", transport)]
  expect proposed_after([("SHELL", 4, home)], adopted) == "SHELL, from 2.00 to 8.00 → Home"
  expect proposed_after([("SHELL", 4, transport)], adopted) == "nothing"
  expect proposed_after([("***", 4, home)]) == "nothing"
}

test "a split proposes its proportions" {
  var ledger = book_of([("COSTCO", 200)])
  ledger.file(0, [part(groceries, 150), part(home, 50)])
  expect for_line(ledger, 0).map(found => wording.rule(ledger, found.rule))
    == "COSTCO, any purchase → Groceries 75% + Home 25%"
}

test "whatever the amounts, every option fits the line" (amount: Amount, other: Amount) {
  var ledger = book_of([("SHOP", other), ("SHOP", amount)])
  file_under(edit ledger, 0, each(home, groceries))
  file_under(edit ledger, 1, home)
  found = for_line(ledger, 1) else panic("the line has a name")
  expect found.amount_options.all(option => option.has(amount))
  expect files_as_chosen([found.rule], ledger.lines[1])
}

// Such a split can't be typed, but a book that was edited to have one is read.
test "no rule is proposed from a split that no rule could make" {
  (amount, first) = each((Amount(100), Amount(-20)), (0, 0), (0, 5))
  var ledger = book_of([("SHOP", amount)])
  ledger.file(0, [part(groceries, first), part(home, amount - first)])
  expect for_line(ledger, 0) is none
}

test "no rule is proposed if the old one can't be beaten" {
  adopted = [rule("SPOTIFY", home, :exactly(11.99))]
  expect proposed_after([("PAYPAL *SPOTIFY", 11.99, groceries)], adopted) == "nothing"
}

table Name  | words: Str {
  uber      | "UBER"
  eats      | "EATS"
  uber_eats | "UBER EATS"
}

table Reach | amounts: Amounts {
  broad     | :any_purchase
  range     | :between(5, 20)
  exact     | :exactly(10)
}

data Adopted { name: Name, reach: Reach, is_home: Bool }

// Says whether the rules alone would put the book's first line under Home.
fn goes_home(ledger: Book, adopted: [Rule]) -> Bool {
  var cleared = copy ledger
  cleared.clear_choice(0)
  standing.of(cleared.lines, adopted, 0).parts == [part(home, 10)]
}

test "a rule is proposed just when one is needed and can work, and it does work" (
  name: Name,
  earlier: List<Adopted>,
) {
  var ledger = book_of([(name.words, 10)])
  for each in earlier.first_items(4) {
    category = if each.is_home { home } else { groceries }
    ledger.adopt(rule(each.name.words, category, each.reach.amounts)) catch :known_rule {}
  }

  file_under(edit ledger, 0, home)
  narrowest = rule(name.words, home, :exactly(10))
  found = for_line(ledger, 0)
  if found is some(proposed) { expect goes_home(ledger, ledger.rules + [proposed.rule]) }
  expect (found is not none)
    == (not goes_home(ledger, ledger.rules) and goes_home(ledger, ledger.rules + [narrowest]))
}
