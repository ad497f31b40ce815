// Moves a word's values from one version of a variant to another.

import ./encoding { Encoding }

pub type UpgradeError =
  | unknown_word(word: u64)
  | retired(variant: Text)
  | value_lost(variant: Text, field: Text, value: u64)

UpgradeError is Shown {
  fn text(self) -> Text {
    match self {
      :unknown_word(word) => "no variant has the word 0x{word.hex(1)}"
      :retired(variant) => "{variant} is retired"
      :value_lost(variant, field, value) => "{variant}'s {field} of {value} would be lost"
    }
  }
}

pub fn convert(word: u64, older: Encoding, newest: Encoding) -> u64 fails UpgradeError {
  proved require not newest.is_retired

  var values = List.filled(newest.slots.size, u64(0))
  for slot in older.slots {
    // A 0 can't be lost. At most 64 fields hold anything else, so there are few searches.
    value = slot.read_from(word)
    if value == 0 { continue }

    place = newest.slots.find_where(each => each.name == slot.name and value <= each.max_value)
      else fail :value_lost(older.name, slot.name, value)
    values[place] = value
  }

  newest.pack(values) catch _ { panic("each value fits its field") }
}
