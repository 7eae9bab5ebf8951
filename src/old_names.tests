import ./book_file
import ./money
import ./samples { book_of, eating_out, groceries, home, part, rule }

// Saves the book as an older version would have, with `misread` for each # in its names.
fn reopened(ledger: Book, misread: Str = "\u{92}") -> Book {
  book_file.decode(book_file.encode(ledger).replace("#", misread))
}

fn filing(ledger: Book) -> List<standing.Standing> {
  List.filled_by(ledger.lines.size, id => standing.in_book(ledger, id))
}

test "a rule that was made from a misread name files it under its mended one" {
  var ledger = book_of([("JOE#S DINER", 10), ("TRADER JOE#S", 20), ("JOE S PIZZA", 30)])
  ledger.adopt(rule("JOE S", eating_out))
  ledger.adopt(rule("TRADER JOE", groceries, :between(5, 50)))
  mended = reopened(ledger)
  expect mended.rules
    == ledger.rules + [rule("JOES", eating_out), rule("TRADER JOES", groceries, :between(5, 50))]
  expect mended.lines.all(line => line.choice is :unmade)
  expect filing(mended).map(each => each.parts[0].category) == [eating_out, groceries, eating_out]
}

test "a line that its mended name would move is filed where it was" {
  var ledger = book_of([("JOE#S DINER", 10)])
  ledger.adopt(rule("JOE S", eating_out))
  ledger.adopt(rule("DINER", home))
  expect reopened(ledger).lines[0].choice == :filed([part(eating_out, 10)])
}

// A # parts words, as a misread character did.
table Name | text: Str {
  joined   | "JOE#S DINER"
  leading  | "#JOE"
  numbered | "DINER JOE#2"
  plain    | "JOE S"
  right    | "JOE’S DINER"
}

table Wording | text: Str {
  both        | "JOE S"
  first       | "JOE"
  last        | "DINER"
  whole       | "JOES"
}

test "opening an old book moves no line that was filed, and the next opening changes nothing" (
  names: [Name; 3],
  adopted: List<(Wording, Bool)>,
) {
  var ledger = book_of(names.map(name => (name.text, money.Amount(10))))
  for (wording, is_home) in adopted {
    ledger.adopt(rule(wording.text, if is_home { home } else { groceries })) catch :known_rule {}
  }

  mended = reopened(ledger, each("\u{92}", "\u{8a}", "\u{96}", "\u{99}"))
  for id, was in filing(ledger) {
    expect was.is_undecided() or filing(mended)[id].parts == was.parts
  }

  expect reopened(mended) == mended
}
