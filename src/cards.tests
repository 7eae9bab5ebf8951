test "a name has 1 to 12 letters, digits or hyphens" {
  expect is_name(each("V", "7", "Joint-Visa-2", "Crédit-Privé", "楽天"))
  expect not is_name(each("", "My card", "Joint-Visa-23", "a_b", "Visa\n", "\x1b[2J"))
}

test "a card is found in any case, with the spelling that it has" {
  known: List<CardName> = ["Visa", "Crédit"]
  expect named(known, each("Visa", "VISA", "visa")) == "Visa"
  expect named(known, "CRÉDIT") == "Crédit"
  expect named(known, each("Vsia", "Credit")) is none
}
