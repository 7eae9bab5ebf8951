import ./samples { eating_out, groceries, home, part, rule, transport }

const uber_eats: List<Text> = ["UBER", "EATS", "SALEM"]

test "a rule needs all of its words, whole, in any order" {
  expect rule("EATS UBER", eating_out).matches(uber_eats, 5)
  expect not rule(each("UBER TRIP", "UB"), transport).matches(uber_eats, 5)
}

test "a range includes both ends, and a rule for purchases leaves credits alone" {
  range = Amounts.between(5, 10)
  expect range.has(5) and range.has(10) and not range.has(4.99) and not range.has(10.01)
  expect Amounts.any_purchase.has(0) and not Amounts.any_purchase.has(-0.01)
  expect Amounts.any_credit.has(-0.01) and not Amounts.any_credit.has(0)
}

test "more words win, and then the narrower amounts, in whichever order they were adopted" {
  ladder = [
    rule("UBER", transport),
    rule("UBER", home, :between(1, 10)),
    rule("UBER", groceries, :exactly(5)),
    rule("UBER EATS", eating_out),
  ]
  size = each(1..=4)
  expect decide(ladder[..size], uber_eats, 5) == :agreed(size - 1)
  expect decide(ladder[..size].reversed(), uber_eats, 5) == :agreed(0)
}

test "equally specific rules decide only if they agree" {
  uber = rule("UBER", transport)
  expect decide([uber, rule("EATS", eating_out)], uber_eats, 5) == :disagreed
  expect decide([uber, rule("EATS", transport)], uber_eats, 5) == :agreed(0)
  expect decide([uber, rule("EATS", home), rule("UBER EATS", home)], uber_eats, 5) == :agreed(2)
  expect decide([uber], ["LYFT"], 5) == :no_rule
}

test "splits agree if they come to the same cents" {
  halves = Rule { ..rule("UBER", home), like: [part(groceries, 1), part(home, 1)] }
  same = Rule { ..halves, like: [part(groceries, 20), part(home, 20)] }
  other = Rule { ..halves, like: [part(groceries, 20), part(home, 30)] }
  expect decide([halves, same], uber_eats, 5) == :agreed(0)
  expect decide([halves, other], uber_eats, 5) == :disagreed
}

test "a share that rounds to nothing is no disagreement" {
  mostly = Rule { ..rule("UBER", home), like: [part(groceries, 99), part(home, 1)] }
  wholly = rule("EATS", groceries)
  expect mostly.parts_for(0.40) == [part(groceries, 0.40)]
  expect decide([mostly, wholly], uber_eats, 0.40) == :agreed(0)
  expect decide([mostly, wholly], uber_eats, 1) == :disagreed

  // A line for nothing has no cents to compare, so it goes by the categories.
  expect decide([rule("UBER", home), wholly], uber_eats, 0) == :disagreed
}
