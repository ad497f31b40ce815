// Laws about packing and unpacking with one layout.

part of proved

// What's packed unpacks as the same version, with the same values.
pub fn unpack_undoes_pack(layout: Layout, id: Id, values: [u64]) -> Bool {
  claim result

  word = layout.pack_id(id, values) catch _ { return true }
  layout.unpack(word) is some(value) and value.id == id and value.fields() == values
}

// The same holds when the variant is chosen by its name, which means its newest version.
pub fn unpack_undoes_pack_by_name(layout: Layout, name: Str, values: [u64]) -> Bool {
  claim result

  word = layout.pack(name, values) catch _ { return true }
  layout.unpack(word) is some(value)
    and value.name() == name
    and layout.id_of(name) == value.id
    and value.fields() == values
}

// A word that unpacks packs back to itself, unless it's of an older version or a retired variant.
pub fn pack_undoes_unpack(layout: Layout, word: u64) -> Bool {
  claim result

  value = layout.unpack(word) else return true
  values = value.fields()
  packed = layout.pack_id(value.id, values) catch _ { return value.is_retired() }
  by_name = layout.pack(value.name(), values) catch _ { return false }
  proof fields_fix_the_word(value.encoding, packed, word, values)
  packed == word and by_name == word
}

// No word is two versions, or two values of one.
pub proof fn words_are_unambiguous(
  layout: Layout,
  a: Id,
  of_a: [u64],
  b: Id,
  of_b: [u64],
  word: u64,
) {
  require 0 <= a < layout.encodings().size, layout.encodings()[a].holds(word, of_a)
  require 0 <= b < layout.encodings().size, layout.encodings()[b].holds(word, of_b)

  claim a == b and of_a == of_b
}
