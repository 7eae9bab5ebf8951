// The names of the household's cards, and which of them are shown.
import unicode

pub type CardName = Text where is_name(it), "needs 1 to 12 letters, digits or hyphens"

// The card that lines are on until the user names one.
pub const main: CardName = "Main"

pub type CardView = household | only(CardName)

pub fn CardView.shows(self, card: CardName) -> Bool {
  match self {
    :household => true
    :only(shown) => shown == card
  }
}

fn is_name(text: Str) -> Bool {
  1 <= text.char_count() <= 12
    and text.chars.all(char => unicode.is_letter(char) or unicode.is_digit(char) or char == '-')
}

// Sorts names alphabetically, in any case, with an accented letter beside its plain one.
pub fn sort_key(card: CardName) -> Text { unicode.nfd(unicode.name_key(card)) }

// Returns the known card that has this name, in any case.
pub fn named(known: [CardName], name: CardName) -> CardName? {
  claim if result is some(card) { known.has(card) }
  claim if known.has(name) { result == name }

  if known.has(name) { return name }
  known.first_where(card => unicode.name_key(card) == unicode.name_key(name))
}
