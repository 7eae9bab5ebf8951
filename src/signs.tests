import ./csv_rows { Unreadable }
import ./reading { amounts, refusal }
import ./statement { Hints, read }

test "the user says which sign is a purchase, if the lines don't" {
  expect amounts("Amount", ["5", "-2"]) fails Unreadable { .. }
  expect amounts("Amount", ["5", "-2"], Hints { purchases: :negative }) == [-5, 2]
  expect amounts("Amount", ["-5"], Hints { purchases: :positive }) == [-5]
}

test "a quiet month with no marks asks which sign is a purchase" {
  rows = [
    "Date,Description,Amount",
    "2026-11-03,CAFE,10.00",
    "2026-11-10,PAYMENT,-500.00",
    "2026-11-12,SHOP,-20.00",
  ]
  expect refusal(rows.join("\n")).contains("--purchases")
  expect read(rows.join("\n"), Hints { purchases: :positive }).sum(entry => entry.amount) == -510
  expect amounts("Amount", ["-500"]) fails Unreadable { .. }
  expect amounts("Amount", ["10", "10", "10", "-500"]) fails Unreadable { .. }
  expect amounts("Amount", ["10", "10", "10", "10", "-500"]).sum() == -460
  expect amounts("Amount,Type", ["-10,Sale", "500,Payment", "20,Return"]).sum() == -510
}

test "a file that only has marked credits needs no option" {
  expect amounts("Amount,Type", [each("90,Credit", "-90,Credit", "90,Payment")]) == [-90]
}

test "a file with signs keeps them, whatever it calls a payment" {
  expect amounts("Amount,Type", [
    "-5,Payment", "-7,Payment", "2,Refund", "-1,Payment", "-3,Payment",
  ]) == [5, 7, -2, 1, 3]
  expect amounts("Amount,Type", ["5,Purchase", "-90,Payment", "90,Payment"]) == [5, -90, 90]
}

test "a line that the bank reversed cancels the one that it reverses" {
  expect amounts("Debit,Credit", ["50,", ",500", ",-500", ",500"]) == [50, -500, 500, -500]
  expect amounts("Debit,Credit", ["50,", ",500", ",-500"]) == [50, -500, 500]
  expect amounts("Amount,Type", ["50,Debit", "70,Debit", "-70,Debit"]) == [50, 70, -70]
}

type Few = Int where 0 <= it <= 6

table Label | word: Str {
  credit    | "CR"
  payment   | "Payment"
  refund    | "Refund"
}

// The lines of a file that marks no debits. Only the `labeled` credits have a mark.
data Mix { purchases: Few, credits: Few, zeros: Few, labeled: Few, label: Label }

test "a file is read by most lines' sign just when that leads by three" (mix: Mix, sign: Sign) {
  (purchase, credit) = if sign is :positive { ("10,", "-500,") } else { ("-10,", "500,") }
  var file = "Date,Description,Amount,Type\n", truth = List<Amount>(), swapped = List<Amount>()
  for (count, cells, amount, is_unmarked) in [
    (mix.purchases, "{purchase}", Amount(10), true),
    (mix.credits, "{credit}", Amount(-500), true),
    (mix.zeros, "0,", Amount(0), true),
    (mix.labeled, "20,{mix.label.word}", Amount(-20), false),
  ] {
    file += "2026-11-03,SHOP,{cells}\n".repeat(count)
    truth.grow_by(count, amount)
    swapped.grow_by(count, if is_unmarked { -amount } else { amount })
  }

  if truth.is_empty() { return }
  expect read(file, Hints { purchases: sign }).map(entry => entry.amount) == truth

  lead = mix.purchases - mix.credits
  if lead >= 3 or mix.purchases + mix.credits == 0 {
    expect read(file).map(entry => entry.amount) == truth
  } else if lead > -3 {
    expect refusal(file).contains("--purchases")
  } else {
    // This can't be told from a file with the other sign. README.md gives that limit.
    expect read(file).map(entry => entry.amount) == swapped
  }
}
