// Loading files with odd titles or encodings, and refusing those that can't be read.
import server/scenarios
import ./machine {
  file_of, load_rows, notice_for, positive, printed, quit, refusal, saved_months, saved_work, start,
  three_lines, with_machine,
}

// As it was saved when a file that wasn't UTF-8 was read as Latin-1.
const latin1_book = """
  \{"categories": ["Card payment"], "rules": [], "lines": [
    \{"month": "2026-11", "date": "2026-11-03", "description": "JOE\u{92}S", "amount": 10.00},
    \{"month": "2026-11", "date": "2026-11-04", "description": "CAFE", "amount": 20.00},
    \{"month": "2026-11", "date": "2026-11-05", "description": "FUEL", "amount": 30.00}]}
  """

// Returns the three lines as a file, with other bytes for one name.
fn file_with(name: Str, bytes: [u8]) -> List<u8> { file_of(three_lines).bytes.replace(name, bytes) }

test "a refused file leaves the book as it was" with scenarios {
  with_machine(() => {
    _ = load_rows(["11-03,CAFE,10.00"])
    before = scenarios.read_file("book/book.json")
    (rows, reason) = each(
      ("2026-11-10,PAYMENT,-500.00\n2026-11-12,SHOP,-20.00", "--purchases"),
      ("2026-11-03,\"BIG CAFE,10.00\n2026-11-04,PIZZA 12\",20.00", "line 3: a quote"),
    )
    scenarios.write_file("bad.csv", "Date,Description,Amount\n2026-11-03,CAFE,10.00\n{rows}")
    expect refusal("bad.csv --month 2026-12 --table").contains(reason)
    expect scenarios.read_file("book/book.json") == before
  })
}

test "a line above the titles refuses the file, and a heading doesn't" with scenarios {
  with_machine(() => {
    above = "2026-11-01,AIRLINE,900.00\n2026-11-04,CAFE,20.00\n"
    rest = """
      Date,Description,Amount
      2026-11-05,FUEL,30.00
      2026-11-06,GYM,25.00
      2026-11-03,SHOP,10.00
      """
    (first_row, line) = each(("", 1), ("Trans Date,Description,Amount\n", 2))
    scenarios.write_file("sorted.csv", "{first_row}{above}{rest}")
    expect refusal("sorted.csv --purchases positive --table")
      == "can't read the statement: line {line}: it's above the titles: move them to the top"
    expect scenarios.read_file("book/book.json") is none

    heading = "Account,1234\nClosing date,2026-11-30\nBalance as of,2026-11-30,65.00\n"
    expect notice_for("{heading}{rest}", "--purchases positive") == "Added 3 lines."
    expect saved_months() == ["2026-11: 3 for 65.00"]
  })
}

test "a file whose titles can't be found says why, and makes no book" with scenarios {
  with_machine(() => {
    unclosed = "Date;Description;Amount\n2026-11-03;SHOP;10,00\n2026-11-04;\"CAFE;20,00\n"
    utf16 = concat([[0xff, 0xfe], file_of(three_lines).bytes.flat_map(byte => [byte, 0])])
    (file, reason) = each(
      (copy unclosed.bytes, "a quote isn't closed, on line 3"),
      (utf16, "no row has the titles Date, Description and Amount"),
    )
    scenarios.write_file("bad.csv", file)
    expect refusal("bad.csv {positive} --table") == "can't read the statement: {reason}"
    expect scenarios.read_file("book/book.json") is none
  })
}

test "a file with other titles, semicolons and pounds needs no options" with scenarios {
  with_machine(() => {
    file = """
      Posted Date;Trans. Date;Payee;Paid out;Paid in
      01/12/2026;28/11/2026;SHOP;£1.200,50;
      02/12/2026;30/11/2026;SHOP;;£200,50
      """
    expect notice_for(file) == "Added 2 lines."
    expect saved_work().map(((entry, _)) => "{entry.date}") == ["2026-11-28", "2026-11-30"]
    expect printed()
      == "Category 2026-11 = Spending 0.00 Undecided 1,000.00 = Statement total 1,000.00"
  })
}

test "a line is named for its Transaction Details, and not for the cardholder" with scenarios {
  with_machine(() => {
    _ = notice_for(
      "Date,Name,Transaction Details,Amount\n2026-11-03,CARDHOLDER,CAFE,10.00",
      positive,
    )
    expect saved_work().all(((entry, _)) => entry.description == "CAFE")
    expect notice_for("Date,Transaction Details,Amount\n2026-11-03,CAFE,10.00", positive)
      == "Added 0 lines. 1 line was already in the book."
  })
}

test "a name that's cut inside a letter doesn't make another line count twice" with scenarios {
  with_machine(() => {
    early = file_with("CAFE", "CAFÉ")
    later = concat([early, "2026-11-06,BOULANGERIE P", [0xc3], ",5.00\n"])
    _ = notice_for(early, positive)
    expect notice_for(later, positive) == "Added 1 line. 3 lines were already in the book."
    expect notice_for(later, positive) == "Added 0 lines. 4 lines were already in the book."
    expect saved_months() == ["2026-11: 4 for 65.00"]
  })
}

test "a curly apostrophe is the same in UTF-8, in Windows-1252 and in an old book" with scenarios {
  with_machine(() => {
    files = [file_with("SHOP", "JOE’S"), file_with("SHOP", concat(["JOE", [0x92], "S"]))]
    if each(true, false) {
      _ = notice_for(files[each(0, 1)], positive)
    } else {
      scenarios.write_file("book/book.json", latin1_book)
    }

    expect notice_for(files[each(0, 1)], positive)
      == "Added 0 lines. 3 lines were already in the book."
    expect saved_months() == ["2026-11: 3 for 60.00"] and quit(start("", "10.00  JOE’S")) == 0
  })
}
