// Moves a word's values from one version of a variant to another.

import ./encoding { Encoding }

pub type UpgradeError =
  | unknown_word(word: u64)
  | retired(variant: Text)
  | value_lost(variant: Text, field: Text, value: u64)

UpgradeError is Shown {
  fn text(self) -> Text {
    match self {
      :unknown_word(word) => "no variant has the word 0x{word.hex(1)}"
      :retired(variant) => "{variant} is retired"
      :value_lost(variant, field, value) => "{variant}'s {field} of {value} would be lost"
    }
  }
}

pub fn convert(word: u64, older: Encoding, newest: Encoding) -> u64 fails UpgradeError {
  proved require not newest.is_retired

  claim succeeds == loses_nothing(word, older, newest)
  claim if succeeds {
    newest.owns(result) and has_same_values(word, older, result, newest)
  }

  var values = List.filled(newest.slots.size, u64(0))
  for at, slot in older.slots {
    // Each value so far is in the field of its name, and the other fields are still 0.
    invariant newest.accepts(values)
    invariant every j, to in newest.slots {
      every i in 0..at {
        older.slots[i].name != to.name or values[j] == older.slots[i].value_in(word)
      }
    }

    invariant every j, to in newest.slots {
      values[j] == 0 or any i in 0..at { older.slots[i].name == to.name }
    }

    // A 0 can't be lost. At most 64 fields hold anything else, so there are few searches.
    value = slot.read_from(word)
    if value == 0 { continue }

    place = newest.slots.find_where(each => each.name == slot.name and value <= each.max_value)
      else fail :value_lost(older.name, slot.name, value)
    values[place] = value
  }

  newest.pack(values) catch _ { panic("each value fits its field") }
}

// Whether each of the word's values is 0, or fits the newest version's field of that name.
pub spec fn loses_nothing(word: u64, older: Encoding, newest: Encoding) -> Bool {
  every from in older.slots {
    from.value_in(word) == 0
      or any to in newest.slots { to.name == from.name and from.value_in(word) < 1 << to.bits }
  }
}

// Whether the fields that the two share hold the same values, and the new ones hold 0.
pub spec fn has_same_values(word: u64, older: Encoding, upgraded: u64, newest: Encoding) -> Bool {
  every to in newest.slots {
    (every from in older.slots {
      from.name != to.name or to.value_in(upgraded) == from.value_in(word)
    }) and (to.value_in(upgraded) == 0 or any from in older.slots { from.name == to.name })
  }
}
