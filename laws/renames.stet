// Laws about renaming a field.

part of proved

// After a rename, each word unpacks as it did, with the same values in the same order, and the room
// is the same.
pub fn renaming_keeps_every_word(
  take layout: Layout,
  name: Str,
  field: Str,
  new_name: Str,
  word: u64,
) -> Bool {
  claim result

  before = copy layout
  layout.rename_field(name, field, new_name) catch _ { return true }
  if layout.room() != before.room() { return false }

  meant = before.unpack(word) else return layout.unpack(word) is none
  layout.unpack(word) is some(value)
    and value.id == meant.id
    and value.name() == meant.name()
    and value.version() == meant.version()
    and value.fields() == meant.fields()
}

// A reader finds a renamed field's value under its new name, whichever version the word has.
pub fn readers_need_only_the_new_name(
  take layout: Layout,
  word: u64,
  field: Str,
  new_name: Str,
) -> Bool {
  claim result

  before = copy layout
  meant = before.unpack(word) else return true
  held = meant.field(field) else return true
  layout.rename_field(meant.name(), field, new_name) catch _ { return true }
  layout.unpack(word) is some(value)
    and value.field(new_name) == held
    and value.field(field) is none
}

// A rename never makes two fields into one, or one into two. Any two fields of a variant, in any of
// its versions, have the same name afterwards just if they did before.
pub fn renaming_joins_no_fields(
  take layout: Layout,
  name: Str,
  field: Str,
  new_name: Str,
) -> ProofOnly<Bool> {
  claim result

  spec before = layout.encodings()
  layout.rename_field(name, field, new_name) catch _ { return proof_only(true) }
  spec after = layout.encodings()
  proof_only(
    every a,
    one in before {
      every b, other in before {
        one.name != other.name or every i, x in one.slots {
          every j, y in other.slots {
            (after[a].slots[i].name == after[b].slots[j].name) == (x.name == y.name)
          }
        }
      }
    },
  )
}

// Renaming straight back is always accepted, and restores the layout and its saved text.
pub fn renaming_back_undoes_a_rename(
  take layout: Layout,
  name: Str,
  field: Str,
  new_name: Str,
) -> Bool {
  claim result

  before = copy layout
  layout.rename_field(name, field, new_name) catch _ { return true }
  layout.rename_field(name, new_name, field) catch _ { return false }
  layout.word_bits() == before.word_bits()
    and layout.encodings() == before.encodings()
    and layout.room() == before.room()
    and layout.save() == before.save()
}

// If the check passed before a rename, it passes once both layouts have had that rename.
pub fn the_same_rename_passes_the_check(
  take later: Layout,
  take earlier: Layout,
  name: Str,
  field: Str,
  new_name: Str,
) -> Bool {
  claim result

  later.check_continues(earlier) catch _ { return true }
  later.rename_field(name, field, new_name) catch _ { return true }
  earlier.rename_field(name, field, new_name) catch _ { return true }
  later.check_continues(earlier) catch _ { return false }
  true
}
