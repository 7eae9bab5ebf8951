// Mending a saved name can change its words, as from JOE and S to JOES. This keeps the rules that
// were made from the old words working.
import ./book { Book, LineId }
import ./merchant { Merchant }
import ./rules { Rule, Words }
import ./standing

// `saved` has each line's description from before it was mended.
pub fn keep_filing(edit ledger: Book, saved: [Str]) {
  require saved.size == ledger.lines.size

  var old_words = Map<LineId, List<Text>>()
  for id, line in ledger.lines {
    if saved[id] != line.entry.description { old_words[id] = Merchant.of(saved[id]).words }
  }

  if old_words.is_empty() { return }
  (lines, old_rules) = (copy ledger.lines, copy ledger.rules)
  for id, was in old_words {
    for rule in old_rules.filter(each => each.matches(was, lines[id].entry.amount)) {
      words = respelled(rule.words, was, lines[id].merchant.words) else continue
      ledger.adopt(Rule { ..rule, words }) catch :known_rule {}
    }
  }

  // A new rule may have fewer words, and so lose a line to another. That line stays where it was.
  for id, line in lines {
    if line.choice is not :unmade { continue }
    was = old_words.get(id) else line.merchant.words
    :agreed(at) = rules.decide(old_rules, was, line.entry.amount) else continue
    split = old_rules[at].parts_for(line.entry.amount)
    if standing.in_book(ledger, id).parts != split { ledger.file(id, split) }
  }
}

// Replaces each word that a name has lost with the new word that it's part of, if there is one.
fn respelled(words: [Text], old_words: [Text], new_words: [Text]) -> Words? {
  joined = new_words.filter(word => not old_words.has(word))
  var found = List<Text>()
  for word in words {
    new = new_words.first_where(each => each == word)
      else joined.first_where(each => each.contains(word))
    found.push_unique(try new)
  }

  Words.of(found)
}
