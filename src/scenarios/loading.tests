// Loading statements that overlap, or that went under the wrong month.
import server/scenarios
import ../samples
import ../screen { escape, up }
import ./machine { load_rows, notice_for, press, printed, quit, saved_months, start, with_machine }

test "an early download isn't counted again with the full statement" with scenarios {
  with_machine(() => {
    expect notice_for(samples.november_file) == "Added 15 lines."
    expect notice_for(samples.early_december_file)
      == "Added 6 lines. November 2026 has 15 earlier lines."
        + " If that's another statement, load it again with --month."
    notice = notice_for(samples.december_file)
    expect saved_months() == ["2026-11: 15 for 156.99", "2026-12: 12 for 335.95"]
    expect notice == "Added 6 lines. 6 lines moved from November 2026."
  })
}

test "a fare on closing day counts on both statements, with a warning" with scenarios {
  with_machine(() => {
    _ = notice_for(
      "Date,Description,Amount\n2026-11-02,SHELL,40\n2026-11-14,BUS,2.50\n",
      "--purchases positive",
    )
    expect notice_for(
      "Date,Description,Amount\n2026-11-14,BUS,2.50\n2026-12-10,BAKERY,4\n",
      "--purchases positive",
    ) == "Added 2 lines. Check for an overlap: another month has 1 line just the same."
    expect saved_months() == ["2026-11: 2 for 42.50", "2026-12: 2 for 6.50"]
  })
}

test "a line that comes back with another amount isn't counted twice unannounced" with scenarios {
  with_machine(() => {
    // The early download was read with the wrong sign, or lacks a tip, or was cut short.
    (early, final) = each(("612.50", "612.50"), ("-40.00", "-48.00"), ("-14", "-141.27"))
    start = "Date,Description,Amount\n2026-11-17,ACME"
    sign = if early.starts_with("-") { "negative" } else { "positive" }
    _ = notice_for("{start},{early}", "--purchases {sign}")
    expect notice_for(
      "{start},{final}\n2026-11-20,BUS,-2\n2026-12-10,BAKERY,-4\n",
      "--purchases negative",
    )
      == "Added 3 lines. Check for a repeat: the book had another amount for 1 line,"
        + " starting with 2026-11-17 ACME."
  })
}

test "a line that was counted twice stays removed, until a file has it again" with scenarios {
  with_machine(() => {
    early = ["11-03,DINER,40.00", "11-04,SHOP,20.00"]
    _ = load_rows(early)
    expect quit(start("", "SHOP"), "n4\rq") == 0
    expect load_rows(["11-03,DINER,48.00", "11-04,SHOP,20.00", "11-09,CAFE,5.00"])
      == "Added 2 lines. 1 line was already in the book. Check for a repeat:"
        + " the book had another amount for 1 line, starting with 2026-11-03 DINER."

    program = start("", "statement 113.00")
    mended = "Filed 20.00 + undecided 53.00 (2 lines) = statement 73.00"
    press(program, "X", "2026-11-03 DINER 40.00")
    press(program, "y", mended)
    press(program, "u", "statement 113.00")
    expect quit(program, "Xyq") == 0
    expect quit(start("", mended)) == 0

    _ = load_rows(early)
    expect saved_months() == ["2026-11: 4 for 113.00"]
  })
}

test "a correction is saved, and neither the full statement nor the early one repeats its line"
    with scenarios {
  with_machine(() => {
    others: List<Str> = ["11-03,SHOP,60.00", "11-09,FUEL,1.00", "11-12,SHOP,-15.00"]
    early = others + ["11-05,BISTRO,40.00"]
    _ = load_rows(early)
    program = start("", "statement 86.00")
    press(program, "n2", "Make it a rule?")
    press(program, escape, "1.00  FUEL")
    press(program, "{up}e47.5\r", "Corrected from 40.00 to 47.50.")
    program.signal(:kill)
    _ = program.wait_for_exit(1s)
    expect quit(start("", "Filed 47.50 + undecided 46.00 (3 lines) = statement 93.50")) == 0

    expect load_rows(others + ["11-05,BISTRO,47.50", "11-20,CAFE,10.00"])
      == "Added 1 line. 4 lines were already in the book."
    expect load_rows(early).starts_with("Added 0 lines.")
    expect printed()
      == "Category 2026-11 Eating out 47.50 = Spending 47.50 Undecided 56.00 = Statement total 103.50"
  })
}

test "loading a file again with its month mends a wrong one" with scenarios {
  with_machine(() => {
    october: List<Str> = ["10-03,SHOP,20.00", "10-20,CAFE,10.00"]
    november: List<Str> = ["11-03,GARAGE,30.00", "11-20,CAFE,5.00"]
    bus: List<Str> = ["12-02,BUS,2.50"]
    _ = load_rows(october)
    expect quit(start("", "SHOP"), "4\rq") == 0
    _ = load_rows(november)
    _ = load_rows(october + november + bus, "--month 2026-12")
    expect load_rows(october) == "Added 0 lines. 2 lines were already in the book."
    expect saved_months() == ["2026-12: 5 for 67.50"]

    expect load_rows(october, "--month 2026-10")
      == "Added 0 lines. 2 lines moved from December 2026."
    expect quit(start("--month 2026-10", "Filed 20.00 + undecided 10.00")) == 0
    _ = load_rows(november, "--month 2026-11")
    expect saved_months() == ["2026-10: 2 for 30.00", "2026-11: 2 for 35.00", "2026-12: 1 for 2.50"]
    _ = load_rows(bus, "--month 2026-11")
    expect saved_months() == ["2026-10: 2 for 30.00", "2026-11: 3 for 37.50"]
  })
}

test "a statement that one old line makes a history is pointed out, and can be mended"
    with scenarios {
  with_machine(() => {
    rows = ["10-20,DISPUTE,-40.00", "11-18,CAFE,10.00", "12-12,SHOP,20.00"]
    expect load_rows(rows)
      == "Added 3 lines. The new lines went under their calendar months."
        + " If this is one statement, load it again with --month."
    expect saved_months().size == 3
    expect load_rows(rows) == "Added 0 lines. 3 lines were already in the book."
    expect load_rows(rows, "--month 2026-12")
      == "Added 0 lines. 2 lines moved from October 2026 and November 2026."
        + " 1 line was already in the book."
    expect saved_months() == ["2026-12: 3 for -10.00"]
  })
}

test "two statements that end in one month are pointed out, and can be parted" with scenarios {
  with_machine(() => {
    first = ["10-04,SHOP,20.00", "11-02,BUS,2.50"]
    expect load_rows(first) == "Added 2 lines."
    expect load_rows(["11-05,GARAGE,30.00", "11-30,CAFE,10.00"])
      == "Added 2 lines. November 2026 has 2 earlier lines."
        + " If that's another statement, load it again with --month."
    expect saved_months() == ["2026-11: 4 for 62.50"]
    _ = load_rows(first, "--month 2026-10")
    expect saved_months() == ["2026-10: 2 for 22.50", "2026-11: 2 for 40.00"]
  })
}

test "a notice with many parts has them in order" with scenarios {
  with_machine(() => {
    early: List<Str> = ["11-20,BISTRO,40.00", "11-25,SHOP,20.00"]
    _ = load_rows(early, "--card Visa")
    _ = load_rows(["11-10,BUS,2.50", "12-01,FUEL,1.00"], "--card Visa")
    expect quit(start("--month 2026-11", "BISTRO"), "e47.50\rq") == 0

    full = early + ["12-01,FUEL,52.30", "12-05,CAFE,10.00"]
    _ = load_rows(full, "--card Amex")
    expect load_rows(full, "--card Visa")
      == "Added 2 lines. 2 lines moved from November 2026."
        + " Your correction stands for 1 line that the file has at an old amount."
        + " Check the card: most of this file is also on Amex."
        + " Check for a repeat: the book had another amount for 1 line,"
        + " starting with 2026-12-01 FUEL."
        + " December 2026 has 1 earlier line."
        + " If that's another statement, load it again with --month."
    expect printed("--card Visa")
      == "Category 2026-12 = Spending 0.00 Undecided 133.30 = Statement total 133.30"
  })
}
