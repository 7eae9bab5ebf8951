// Proposes a rule from a choice that was made by hand.
import ./book { Book, Line, LineId }
import ./money { Amount, Money }
import ./parts { Part }
import ./preview
import ./rules { Amounts, Rule, Words }

// `amount_options` are the tests of the amount that suit this line, including the rule's own.
pub data Proposal { rule: Rule, amount_options: List<Amounts> }

// Returns the broadest rule that would file this line as the user did, and that contradicts the
// fewest of their other choices. It's none if the rules need no help with the line, if the line
// has no words to go by, or if no new rule could beat the ones that match it.
pub fn for_line(ledger: Book, id: LineId) -> Proposal? {
  line = ledger.lines[id]
  :filed(like) = line.choice else return none
  key_words = line.merchant.key_words()
  key_word = try key_words.first()
  if files_as_chosen(ledger.rules, line) { return none }

  // No rule can make some splits of an edited book, such as one with a negative part.
  if not is_filed_like(line, like) { return none }

  // These are the choices about what may be the same merchant, including this one.
  relatives = ledger.lines.filter(other => {
    other.choice is :filed(_)
      and (other.entry.amount < 0) == (line.entry.amount < 0)
      and other.merchant.words.has(key_word)
  })

  alike = relatives.filter(other => is_filed_like(other, like))
  unlike = relatives.filter(other => not is_filed_like(other, like))
  amount_options = amounts_to_try(line.entry.amount, amounts_of(alike), amounts_of(unlike))
  candidates = words_to_try(line, alike)
    .flat_map(words => amount_options.map(amounts => Rule { words, amounts, like }))
    .filter(rule => files_as_chosen((copy ledger.rules) + [rule], line))

  // Of candidates that do equally well, this picks the first.
  best = try candidates.min_by(rule => ledger.lines.count(other => contradicts(rule, other)))
  Proposal { rule: best, amount_options }
}

// Says whether these rules would have filed the line as the user did.
fn files_as_chosen(adopted: [Rule], line: Line) -> Bool {
  rules.decide(adopted, line.merchant.words, line.entry.amount) is :agreed(at)
    and is_filed_like(line, adopted[at].like)
}

fn is_filed_like(line: Line, like: [Part]) -> Bool {
  line.choice is :filed(chosen) and chosen == parts.divide(line.entry.amount, like)
}

fn contradicts(rule: Rule, line: Line) -> Bool {
  line.choice is :filed(_) and preview.applies(rule, line) and not is_filed_like(line, rule.like)
}

fn amounts_of(lines: [Frozen<Line>]) -> List<Amount> { lines.map(line => line.entry.amount) }

// Returns the words of the name that all of the alike lines share, and then the whole name, and
// then the name with more and more of what follows it.
fn words_to_try(line: Line, alike: [Frozen<Line>]) -> List<Words> {
  words = line.merchant.words
  name = words[..line.merchant.name_size]
  var sets: List<Words> = [name.filter(word => alike.all(other => other.merchant.words.has(word)))]
  for size in name.size..=words.size { sets.push_unique(copy words[..size]) }
  sets
}

// `alike` includes the line's own amount. One that repeats, as a subscription's does, is tried
// before a range.
fn amounts_to_try(amount: Amount, alike: [Amount], unlike: [Amount]) -> List<Amounts> {
  (low, high) = range_around(alike.map(each => each.abs()), unlike.map(each => each.abs()))
  broadest: Amounts = if amount < 0 { :any_credit } else { :any_purchase }
  range: Amounts = if amount < 0 { :between(-high, -low) } else { :between(low, high) }
  if alike.size > 1 and alike.all(each => each == amount) {
    [broadest, :exactly(amount), range]
  } else {
    [broadest, range, :exactly(amount)]
  }
}

// The range goes from half the least of the alike sizes to twice the greatest, but no more than
// halfway to an unlike one.
fn range_around(alike: [Money], unlike: [Money]) -> (Amount, Amount) {
  require not alike.is_empty()

  sizes = alike.sorted()
  (least, greatest) = (sizes[0], sizes[sizes.size - 1])
  below = unlike.filter(size => size < least).max() else 0
  above = unlike.filter(size => size > greatest).min() else money.largest
  low = least - (least - below).div(2, :down)
  high = greatest + min(greatest, (above - greatest).div(2, :down))
  (low, high)
}
