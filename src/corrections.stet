// Finds corrected lines in a file that has their old amounts, so that none of them looks new.
import time { YearMonth }
import ./book { Line, LineId }
import ./cards { CardName }
import ./statement { Entry }

// Returns the lines, with each of the card's at the amount that the file has it at. If the file
// hasn't enough entries to go round, the lines of `month` come first.
pub fn as_in_file(
  lines: [Frozen<Line>],
  card: CardName,
  file: [Entry],
  month: YearMonth,
) -> List<Frozen<Line>> {
  var seen = copy lines
  if lines.all(line => line.card != card or line.old_amounts.is_empty()) { return seen }

  for entry, place in pair(lines, card, file, month) {
    for id in place.holders {
      if lines[id].old_amounts.has(entry.amount) {
        seen[id].edit_value(line => line.entry.amount = entry.amount)
      }
    }
  }

  seen
}

// The file has an entry `count` times, and `holders` are the lines that are paired with it.
data Place { count: Size = 0, holders: List<LineId> = [] }

// `tried` has the entries whose holders were asked to make room, since room was last found.
data Pairing { places: Map<Entry, Place> = Map(), tried: Set<Entry> = Set() }

// Pairs the card's lines with the file's entries, one for one, and as many as can be.
fn pair(
  lines: [Frozen<Line>],
  card: CardName,
  file: [Entry],
  month: YearMonth,
) -> Map<Entry, Place> {
  var pairing = Pairing {}
  for entry in file { pairing.places.get_or_insert(entry, Place {}).count += 1 }

  for is_in_month in [true, false] {
    var left_out = List<LineId>()
    for id, line in reverse lines {
      if line.card != card or (line.month == month) != is_in_month { continue }
      if not pairing.hold_if_free(line.entry, id) { left_out.push(id) }
    }

    for id in left_out {
      if pairing.find_room(lines, id) { pairing.tried.clear() }
    }
  }

  pairing.places
}

fn Pairing.hold_if_free(edit self, entry: Entry, id: LineId) -> Bool {
  edit place = @places.get(entry) else return false
  if place.holders.size == place.count { return false }
  place.holders.push(id)
  true
}

// If none of a line's amounts is free, a holder that can do with another gives its own up. That
// happens when 10.00 was corrected to 12.00, and 12.00 to 14.00, and the file has 10.00 and 12.00.
fn Pairing.find_room(edit self, lines: [Frozen<Line>], id: LineId) -> Bool {
  wanted = versions_of(lines[id]).filter(entry => @places.has(entry))
  for entry in wanted {
    if @hold_if_free(entry, id) { return true }
  }

  for entry in wanted {
    if not @tried.add(entry) { continue }
    for at, holder in copy @places[entry].holders {
      if @find_room(lines, holder) {
        @places[entry].holders[at] = id
        return true
      }
    }
  }

  false
}

// Returns the ways that a file may have the line, starting with its present amount.
fn versions_of(line: Line) -> List<Entry> {
  [line.entry] + line.old_amounts.map(amount => Entry { ..line.entry, amount })
}
