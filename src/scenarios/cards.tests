// Keeping several cards in one book.
import server/scenarios { run_command }
import ../screen { left }
import ./machine { load_rows, press, printed, quit, refusal, saved_months, start, with_machine }

const visa_rows: List<Str> = [
  "11-03,SHOP,60.00", "11-05,BUS,2.50", "11-09,BUS,2.50", "11-20,CAFE,10.00",
]

const amex_rows: List<Str> = [
  "11-05,BUS,2.50", "11-09,BUS,2.50", "11-12,SHOP,40.00", "11-20,CAFE,12.00",
]

// The Visa file, with SHOP under Home, as it was saved before there were cards.
const old_book = """
  \{"categories": ["Card payment", "Home"], "rules": [], "lines": [
    \{"month": "2026-11", "date": "2026-11-03", "description": "SHOP", "amount": 60.00,
      "parts": [\{"category": 1, "amount": 60.00}]},
    \{"month": "2026-11", "date": "2026-11-05", "description": "BUS", "amount": 2.50},
    \{"month": "2026-11", "date": "2026-11-09", "description": "BUS", "amount": 2.50},
    \{"month": "2026-11", "date": "2026-11-20", "description": "CAFE", "amount": 10.00}]}
  """

fn with_two_cards(scene: fn()) {
  with_machine(() => {
    expect load_rows(visa_rows, "--card Visa") == "Visa is a new card. Added 4 lines."
    expect load_rows(amex_rows, "--card Amex") == "Amex is a new card. Added 4 lines."
    scene()
  })
}

test "the same fare counts on both cards, and a card's name is known in any case" with scenarios {
  with_two_cards(() => {
    expect printed().ends_with("= Statement total 132.00 on Amex 57.00 on Visa 75.00")
    expect printed("--card visa").ends_with("= Statement total 75.00")
    before = scenarios.read_file("book/book.json")
    expect load_rows(amex_rows, "--card AMEX") == "Added 0 lines. 4 lines were already in the book."
    expect scenarios.read_file("book/book.json") == before
  })
}

test "a file with no --card goes to the book's only card" with scenarios {
  with_machine(() => {
    _ = load_rows(visa_rows, "--card Visa")
    expect load_rows(visa_rows) == "Added 0 lines. 4 lines were already in the book."
  })
}

test "a missing or bad card is refused, and the book stays as it was" with scenarios {
  with_two_cards(() => {
    before = scenarios.read_file("book/book.json")
    expect refusal("december.csv") == "the book has Amex and Visa, so name a card with --card"
    expect refusal("--card Diners") == "the book has no card named Diners, only Amex and Visa"
    spaced = run_command(`--book book december.csv --card "My card"`)
    expect spaced.exit_code == 2 and spaced.stderr.contains("1 to 12 letters, digits or hyphens")
    expect scenarios.read_file("book/book.json") == before
  })
}

test "each card's early download moves by itself" with scenarios {
  with_machine(() => {
    early: List<Str> = ["10-20,BUS,2.50", "10-25,CAFE,10.00"]
    _ = load_rows(early, "--card Visa")
    expect load_rows(early, "--card Amex")
      == "Amex is a new card. Added 2 lines. Check the card: most of this file is also on Visa."
    expect saved_months() == ["2026-10: 4 for 25.00"]
    expect load_rows(early + ["11-10,SHOP,20.00"], "--card Visa")
      == "Added 1 line. 2 lines moved from October 2026."
        + " Check the card: most of this file is also on Amex."
    expect printed().ends_with("total 12.50 32.50 on Amex 12.50 0.00 on Visa 0.00 32.50")

    // The early file opens on a month of its own card's, though Amex still has an October.
    _ = load_rows(early, "--card Visa")
    expect quit(start("statement.csv --purchases positive --card Visa", "November 2026 · Visa"))
      == 0

    _ = load_rows(early, "--card Amex --month 2026-11")
    expect saved_months() == ["2026-11: 5 for 45.00"]
  })
}

test "a card that has nothing in a month still shows that month" with scenarios {
  with_two_cards(() => {
    scenarios.write_file("more.csv", "Date,Description,Amount\n2026-12-04,GARAGE,30.00\n")
    program = start("more.csv --purchases positive --card Visa", "December 2026 · Visa")
    before = scenarios.read_file("book/book.json")
    press(program, "v", "December 2026 · All cards")
    press(program, "", "statement 30.00")
    press(program, "v", "Amex has no lines this month.")
    press(program, "", "statement 0.00")
    press(program, "1sXy\tXy\t\tu", "There's nothing to undo.")
    press(program, left, "November 2026 → · Amex")
    press(program, "", "statement 57.00")
    expect quit(program) == 0 and scenarios.read_file("book/book.json") == before
    expect printed("--card Amex").ends_with("= Statement total 57.00 0.00")
  })
}

test "a file that went to a misspelled card is pointed out, and can be taken out" with scenarios {
  with_two_cards(() => {
    expect load_rows(visa_rows, "--card Vsia")
      == "Vsia is a new card. Added 4 lines. Check the card: most of this file is also on Visa."
    program = start("--card Vsia", "November 2026 · Vsia")
    press(program, "", "statement 75.00")
    press(program, "\tX", "4 lines on Vsia")
    press(program, "y", "November 2026 · All cards")
    press(program, "", "statement 132.00")
    expect printed().ends_with("total 132.00 on Amex 57.00 on Visa 75.00")
    press(program, "u", "statement 207.00")
    expect printed().ends_with("total 207.00 on Amex 57.00 on Visa 75.00 on Vsia 75.00")
    expect quit(program) == 0
  })
}

test "an old book is on Main, which can be renamed and joined by another card" with scenarios {
  with_machine(() => {
    scenarios.write_file("book/book.json", old_book)
    expect printed()
      == "Category 2026-11 Home 60.00 = Spending 60.00 Undecided 15.00 = Statement total 75.00"
    _ = load_rows(["11-25,GARAGE,30.00"])
    expect printed("--card Main").ends_with("= Statement total 105.00")
    expect quit(start("", "GARAGE"), "\tRVisa\rq") == 0
    expect quit(start("", "November 2026 · Visa")) == 0
    _ = load_rows(amex_rows, "--card Amex")
    expect printed().ends_with("total 162.00 on Amex 57.00 on Visa 105.00")
  })
}
