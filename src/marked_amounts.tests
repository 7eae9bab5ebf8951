import ./csv_rows { Unreadable }
import ./money { Amount }
import ./reading { Cents, amounts, positive }
import ./statement { read }

test "purchases come out positive, however the bank marks them" {
  expected: List<Amount> = [5, 7, -2]
  expect amounts("Amount", ["5", "7", "-2", "1", "3"]) == expected + [1, 3]
  expect amounts("Amount", ["-5", "-7", "2", "-1", "-3"]) == expected + [1, 3]
  expect amounts("Amount", ["5", "7 DR", "2 CR"]) == expected
  expect amounts("Amount,Type", ["5,Debit", "7,Debit", "2,Credit"]) == expected
  expect amounts("Amount,Type", ["-5,Sale", "-7,Sale", "2,Return"]) == expected
  expect amounts("Debit,Credit", ["5,", "7,0.00", "0.00,2"]) == expected
  expect amounts("Debit,Credit", ["-5,", "-7,", ",-2"]) == expected
  expect amounts("Debit,Credit", ["5,", "7,", "-2,"]) == expected
}

test "a line needs a debit or a credit, and not both" {
  expect amounts("Debit,Credit", [each("5,2", ",")]) fails Unreadable { .. }
}

test "a payment or a refund that the file marks isn't read as a purchase" {
  (titles, cells) = each(
    ("Amount,Debit/Credit", ["50,D", "100,C", "10,C"]),
    ("Amount,CR/DR", ["50,DR", "100,CR", "10,CR"]),
    ("Amount,Credit Debit Indicator", ["50,Debit", "100,Credit", "10,Credit"]),
    ("Amount,", ["50,DR", "100,CR", "10,CR"]),
    ("Amount,Type", ["-50,Debit", "100,Payment", "10,Other"]),
    ("Amount,Type", ["50,Purchase", "100,Payment", "10,Refund"]),
    ("Amount,Type", ["-50,Sale", "100,Payment", "10,Return"]),
    ("Amount,Debit,Credit", ["50,50,", "100,,100", "10,,10"]),
  )
  expect amounts(titles, cells) == [50, -100, -10]
  expect amounts("Amount,", ["50,", "100,CR", "10,CR", "1,", "2,"]) == [50, -100, -10, 1, 2]
}

test "a credit's mark isn't hidden by another column" {
  (titles, cells) = each(
    ("Type,Amount,", ["Chip,10.00,", "Online,20.00,", "Chip,30.00,", "Transfer,500.00,CR"]),
    ("Type,Amount,", ["Sale,10.00,", "Sale,20.00,", "Sale,30.00,", "Sale,500.00,CR"]),
    (
      "Transaction Type,Type,Amount",
      ["POS,Debit,10.00", "POS,Debit,20.00", "POS,Debit,30.00", "ACH,Credit,500.00"],
    ),
    (
      "Type,Debit/Credit,Amount",
      ["Credit,Debit,10.00", "Credit,Debit,20.00", "Credit,Debit,30.00", "Credit,Credit,500.00"],
    ),
  )
  expect amounts(titles, cells) == [10, 20, 30, -500]
}

// What one place says about a line.
table Word | text: Str | sign: Int? {
  blank    | ""        | none
  no_mark  | "Chip"    | none
  debit    | "DR"      | 1
  credit   | "CR"      | -1
  payment  | "Payment" | -1
}

// Each of these columns may be missing, or anywhere among the others.
table Place        | title: Str {
  direction        | "Debit/Credit"
  untitled         | ""
  transaction_type | "Transaction Type"
  plain_type       | "Type"
}

// `words` has one for each Place.
data Marked { is_amount_credit: Bool?, words: [Word; 4] }

test "each line takes its first mark, whatever columns there are, in any order" (
  lines: List<Marked>,
  positions: [u8?; 4],
) {
  places = Place.all.filter(place => positions[Int(place)] is not none)
  var columns: List<Place?> = [none]  // The amount.
  for place in places.filter(each => each is not :untitled) {
    columns.insert(Int(positions[Int(place)] else 0) % (columns.size + 1), place)
  }

  if places.has(:untitled) { columns.insert((columns.find(none) else 0) + 1, :untitled) }

  var rows = List<Text>(), expected = List<Amount>()
  for line in lines + [Marked { is_amount_credit: none, words: [Word.blank; 4] }] {
    suffix = line.is_amount_credit.map(is_credit => if is_credit { Word.credit } else { :debit })
    cells = columns.map(column => match column {
      some(place) => "{line.words[Int(place)].text}"
      none => "10 {suffix?.text else ""}"
    })

    rows.push(cells.join(","))
    in_order = [suffix else :blank] + places.map(place => line.words[Int(place)])
    expected.push(Amount(10) * (in_order.filter_map(word => word.sign).first() else 1))
  }

  titles = columns.map(column => column?.title else "Amount").join(",")
  expect amounts(titles, rows.map(row => row[..]), positive) == expected
}

type Kind = purchase | fee | payment | refund

// A line that's reversed is followed by its opposite, and is then made again.
data Posting { kind: Kind, cents: Cents, is_reversed: Bool }

// The signs that a bank writes on its debits and its credits.
table Signs        | debit: Int | credit: Int {
  unsigned         | 1          | 1
  credits_negative | 1          | -1
  debits_negative  | -1         | 1
}

// The cells after a line's description, with # for its amount.
table Marking | titles: Str                     | purchase: Str | fee: Str  | payment: Str | refund: Str {
  suffix      | "Amount"                        | "# DR"        | "# DR"    | "# CR"       | "# CR"
  letters     | "Amount,D/C"                    | "#,D"         | "#,D"     | "#,C"        | "#,C"
  short       | "Amount,Cr/Dr"                  | "#,Dr"        | "#,Dr"    | "#,Cr"       | "#,Cr"
  indicator   | "Amount,Credit Debit Indicator" | "#,DBIT"      | "#,DBIT"  | "#,CRDT"     | "#,CRDT"
  words       | "Amount,Debit or Credit"        | "#,Debit"     | "#,Debit" | "#,Credit"   | "#,Credit"
  kinds       | "Amount,Type"                   | "#,Sale"      | "#,Fee"   | "#,Payment"  | "#,Return"
  mixed       | "Amount,Transaction Type"       | "#,DEBIT"     | "#,FEE"   | "#,PAYMENT"  | "#,CREDIT"
  columns     | "Debit,Credit"                  | "#,"          | "#,"      | ",#"         | ",#"
  all_three   | "Amount,Debit,Credit"           | "1,#,"        | "1,#,"    | "1,,#"       | "1,,#"
}

test "however a file marks its lines, each has its true sign" (
  postings: List<Posting>,
  marking: Marking,
  signs: Signs,
) {
  var file = "Date,Description,{marking.titles}\n", expected = List<Amount>()
  for posting in [Posting { kind: :purchase, cents: 500, is_reversed: false }] + postings {
    (cells, written_sign, true_sign) = match posting.kind {
      :purchase => (marking.purchase, signs.debit, 1)
      :fee => (marking.fee, signs.debit, 1)
      :payment => (marking.payment, signs.credit, -1)
      :refund => (marking.refund, signs.credit, -1)
    }

    turns: List<Int> = if posting.is_reversed { [1, -1, 1] } else { [1] }
    for turn in turns {
      amount = Amount.units(posting.cents * turn)
      file += "2026-12-03,SHOP,{cells.replace("#", "{amount * written_sign}")}\n"
      expected.push(amount * true_sign)
    }
  }

  expect read(file).map(entry => entry.amount) == expected
}
