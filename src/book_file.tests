import ./samples { book_of, groceries, home, part, rule, transport }

fn sample() -> Book {
  var ledger = book_of([("TARGET 0042", 50), ("CAFÉ \"NOIR\"", 4.50), ("TARGET", -5)])
  ledger.link_refund(2, 0)
  ledger.file(0, [part(groceries, 30), part(home, 20)])
  ledger.adopt(rule("SHELL", transport, :between(20, 80)))
  ledger
}

fn damage(from: Str, to: Str) -> Text {
  saved = encode(sample())
  expect saved.contains(from)
  _ = decode(saved.replace(from, to)) catch e { return e.reason }
  "it was read"
}

test "a book reads back as it was" { expect decode(encode(sample())) == sample() }

test "a file that was edited into nonsense is refused" {
  expect damage("30.00", "30.01") == "lines[0]: The parts don't add up to the line."
  expect damage(`"category": 4`, `"category": 40`) == "lines[0]: There's no such category."
  expect damage(`"category": 3`, `"category": 30`) == "rules[0]: There's no such category."
  expect damage("-5.00", "-55.00") == "lines[2]: That would refund more than the purchase cost."
  expect damage(`"Groceries"`, each(`" "`, `"\u001b[2J"`)).contains("categories[1]")
  expect damage(`"parts"`, `"prats"`).contains("isn't known")
}

test "whatever a book holds, it reads back as it was" (
  lines: List<(YearMonth, Entry)>,
  name: Text,
  adopted: List<Rule>,
) {
  var ledger = sample()
  category = ledger.add_category(name) catch :bad_name | :name_taken { home }
  for each in adopted {
    ledger.adopt(each) catch :no_such_category | :known_rule {}
  }

  for (month, entry) in lines {
    ledger.add_line(month, entry, cards.main)
    samples.file_under(edit ledger, ledger.lines.size - 1, category)
  }

  expect decode(encode(ledger)) == ledger
}

test "a line can't be both filed and a refund" {
  both = `"parts": [{"category": 1, "amount": -5}], "refund_of": 0`
  expect damage(`"refund_of": 0`, both).starts_with("lines[2]: ")
}

test "each line's card reads back" {
  expect decode(encode(samples.two_cards())) == samples.two_cards()
}

test "a book from before there were cards has every line on Main" {
  line = `{"month": "2026-11", "date": "2026-11-05", "description": "BUS", "amount": 2.50}`
  saved = `{"categories": ["Card payment"], "rules": [], "lines": [` + line + "]}"
  expect decode(saved).cards() == ["Main"]
}

test "an edited book can't give a card a bad name, or two spellings" {
  expect damage(`"Main"`, `"My card"`).contains("lines[0].card")
  respelled = encode(samples.two_cards()).replace("Amex", "VISA")
  expect decode(respelled).cards() == ["Visa"]
}

test "a corrected line reads back with its old amounts" {
  var ledger = sample()
  expect not encode(ledger).contains("old_amounts")
  ledger.correct(each(0..3), 7.01)
  expect decode(encode(ledger)) == ledger
}
