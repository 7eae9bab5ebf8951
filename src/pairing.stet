// Pairs a file's entries with the book's lines, so that a corrected line's old amount isn't new.
import time { YearMonth }
import ./book { Line, LineId }
import ./cards { CardName }
import ./statement { Entry }

// Returns the lines, with each of the card's at the amount that the file has it at. If the file
// hasn't enough entries to go round, the lines of `month` come first.
pub fn as_in_file(
  lines: [Frozen<Line>],
  card: CardName,
  file: [Entry],
  month: YearMonth,
) -> List<Frozen<Line>> {
  claim are_seen_as(lines, card, file, result)

  var seen = copy lines
  if lines.all(line => line.card != card or line.old_amounts.is_empty()) { return seen }

  for entry, place in pair(lines, card, file, month) {
    invariant are_seen_as(lines, card, file, seen)

    for id in place.holders {
      if lines[id].old_amounts.has(entry.amount) {
        seen[id].edit_value(line => line.entry.amount = entry.amount)
      }
    }
  }

  seen
}

// A line is only seen differently if it's on the card, and the file has it at an old amount.
pub spec fn are_seen_as(
  lines: [Frozen<Line>],
  card: CardName,
  file: [Entry],
  seen: [Frozen<Line>],
) -> Bool {
  seen.size == lines.size and every id, line in lines {
    seen[id].value == line.value
      or (seen[id].value == Line { ..line.value, entry: seen[id].entry }
        and line.card == card
        and file.has(seen[id].entry)
        and used_to_be(line, seen[id].entry))
  }
}

pub spec fn used_to_be(line: Line, entry: Entry) -> Bool {
  differs_only_in_amount(line.entry, entry) and line.old_amounts.has(entry.amount)
}

spec fn differs_only_in_amount(one: Entry, other: Entry) -> Bool {
  one.date == other.date and one.description == other.description
}

// The file has an entry `count` times, and `holders` are the lines that are paired with it.
data Place { count: Size = 0, holders: List<LineId> = [] }

// `tried` has the entries whose holders were asked to make room, since room was last found.
data Pairing { places: Map<Entry, Place> = Map(), tried: Set<Entry> = Set() }

spec fn are_sound(places: Map<Entry, Place>, lines: [Frozen<Line>], card: CardName) -> Bool {
  every entry, place in places {
    every id in place.holders {
      id < lines.size and lines[id].card == card and differs_only_in_amount(lines[id].entry, entry)
    }
  }
}

// Pairs the card's lines with the file's entries, one for one, and as many as can be.
fn pair(
  lines: [Frozen<Line>],
  card: CardName,
  file: [Entry],
  month: YearMonth,
) -> Map<Entry, Place> {
  claim are_sound(result, lines, card) and every entry, _ in result { file.has(entry) }

  var pairing = Pairing {}
  for entry in file {
    invariant are_sound(pairing.places, lines, card)
      and every key, _ in pairing.places { file.has(key) }

    pairing.places.get_or_insert(entry, Place {}).count += 1
  }

  for is_in_month in [true, false] {
    invariant are_sound(pairing.places, lines, card)
      and every key, _ in pairing.places { file.has(key) }

    var left_out = List<LineId>()
    for id, line in reverse lines {
      invariant are_sound(pairing.places, lines, card)
        and every key, _ in pairing.places { file.has(key) }
      invariant every each in left_out { each < lines.size and lines[each].card == card }

      if line.card != card or (line.month == month) != is_in_month { continue }
      if not pairing.hold_if_free(line.entry, id) { left_out.push(id) }
    }

    for id in left_out {
      invariant are_sound(pairing.places, lines, card)
        and every key, _ in pairing.places { file.has(key) }

      if pairing.find_room(lines, id) { pairing.tried.clear() }
    }
  }

  pairing.places
}

fn Pairing.hold_if_free(edit self, entry: Entry, id: LineId) -> Bool {
  edit place = @places.get(entry) else return false
  if place.holders.size == place.count { return false }
  place.holders.push(id)
  true
}

// If none of a line's amounts is free, a holder that can do with another gives its own up. That
// happens when 10.00 was corrected to 12.00, and 12.00 to 14.00, and the file has 10.00 and 12.00.
fn Pairing.find_room(edit self, lines: [Frozen<Line>], id: LineId) -> Bool {
  proved require id < lines.size and are_sound(@places, lines, lines[id].card)

  claim are_sound(@places, lines, lines[id].card)
  claim every entry: Entry { @places.has(entry) == (old @places).has(entry) }

  wanted = versions_of(lines[id]).filter(entry => @places.has(entry))
  for entry in wanted {
    invariant are_sound(@places, lines, lines[id].card)

    if @hold_if_free(entry, id) { return true }
  }

  for entry in wanted {
    invariant are_sound(@places, lines, lines[id].card)

    if not @tried.add(entry) { continue }
    for at, holder in copy @places[entry].holders {
      if @find_room(lines, holder) {
        @places[entry].holders[at] = id
        return true
      }
    }
  }

  false
}

// Returns the ways that a file may have the line, starting with its present amount.
fn versions_of(line: Line) -> List<Entry> {
  claim every version in result { differs_only_in_amount(line.entry, version) }

  [line.entry] + line.old_amounts.map(amount => Entry { ..line.entry, amount })
}
