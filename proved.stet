// Laws about several calls. This file is only here for its proofs, and users can't import it.

import ./catalog { listed_variants_fit, variants_fix_the_layout }
import ./encoding { fields_fix_the_word }
import ./oneword { Field, Id, Layout, LoadError, Variant }

// What's packed unpacks as the same variant, with the same values.
pub fn unpack_undoes_pack(layout: Layout, id: Id, values: [u64]) -> Bool {
  claim result

  word = layout.pack_id(id, values) catch _ { return true }
  layout.unpack(word) is some(value) and value.id == id and value.fields() == values
}

// The same holds when the variant is chosen by its name.
pub fn unpack_undoes_pack_by_name(layout: Layout, name: Str, values: [u64]) -> Bool {
  claim result

  word = layout.pack(name, values) catch _ { return true }
  layout.unpack(word) is some(value) and value.name() == name and value.fields() == values
}

// A word that unpacks packs back to itself, unless its variant is retired.
pub fn pack_undoes_unpack(layout: Layout, word: u64) -> Bool {
  claim result

  value = layout.unpack(word) else return true
  values = value.fields()
  packed = layout.pack(value.name(), values) catch _ { return value.is_retired() }
  proof fields_fix_the_word(value.encoding, packed, word, values)
  packed == word
}

// No word is two variants, or two values of one.
pub proof fn words_are_unambiguous(
  layout: Layout,
  a: Id,
  of_a: [u64],
  b: Id,
  of_b: [u64],
  word: u64,
) {
  require 0 <= a < layout.encodings().size, layout.encodings()[a].holds(word, of_a)
  require 0 <= b < layout.encodings().size, layout.encodings()[b].holds(word, of_b)

  claim a == b and of_a == of_b
}

// What's saved always loads, and as the same layout.
pub fn load_undoes_save(layout: Layout) -> Bool {
  claim result

  loaded = Layout.load(layout.save()) catch _ { return false }
  loaded.word_bits() == layout.word_bits()
    and loaded.encodings() == layout.encodings()
    and loaded.room() == layout.room()
}

// What can happen to a layout over a program's life. `next_release` saves it and loads the text.
pub type Step = extend(add: List<Variant>, retire: List<Text>) | next_release

// A refused extension is ignored, but a refused load would break the laws below.
fn take_step(edit layout: Layout, step: Step) fails LoadError {
  spec before = (old layout).encodings()

  claim succeeds and layout.encodings().size >= before.size
  claim layout.word_bits() == (old layout).word_bits()
  claim every id, each in before {
    layout.encodings()[id].reads_like(each)
      and (layout.encodings()[id].is_retired or not each.is_retired)
  }

  match step {
    :extend(add, retire) => _ = layout.extend(add, retire) catch _ { return }
    :next_release => layout = Layout.load(layout.save())
  }
}

// A word keeps its variant and its values through any run of extensions and releases.
pub fn words_keep_their_meaning(take layout: Layout, word: u64, steps: [Step]) -> Bool {
  claim result

  first = copy layout
  meant = first.unpack(word) else return true
  for step in steps {
    // The word's variant keeps its id, its tag and its fields.
    invariant layout.encodings().size > meant.id
      and layout.encodings()[meant.id].reads_like(meant.encoding)

    take_step(edit layout, step) catch _ { return false }
  }

  layout.unpack(word) is some(value)
    and value.id == meant.id
    and value.name() == meant.name()
    and value.encoding.slots == meant.encoding.slots
    and value.fields() == meant.fields()
}

// Once a variant is retired, none of its words is ever packed again, by any variant in any
// release.
pub fn retired_words_never_return(
  take layout: Layout,
  word: u64,
  steps: [Step],
  id: Id,
  values: [u64],
) -> Bool {
  claim result

  first = copy layout
  meant = first.unpack(word) else return true
  if not meant.is_retired() { return true }

  for step in steps {
    invariant layout.encodings()[meant.id].owns(word) and layout.encodings()[meant.id].is_retired

    take_step(edit layout, step) catch _ { return false }
  }

  packed = layout.pack_id(id, values) catch _ { return true }
  packed != word
}

// If the check passes, a word of the earlier layout means the same in the later one.
pub fn checked_words_keep_their_meaning(later: Layout, earlier: Layout, word: u64) -> Bool {
  claim result

  later.check_continues(earlier) catch _ { return true }
  meant = earlier.unpack(word) else return true
  later.unpack(word) is some(value)
    and value.id == meant.id
    and value.name() == meant.name()
    and value.encoding.slots == meant.encoding.slots
    and value.fields() == meant.fields()
}

// If the check passes, no word of a variant that was retired is packed again, by any variant, in
// the later layout or in any that's made from it.
pub fn checked_retired_words_never_return(
  take later: Layout,
  earlier: Layout,
  word: u64,
  steps: [Step],
  id: Id,
  values: [u64],
) -> Bool {
  claim result

  later.check_continues(earlier) catch _ { return true }
  meant = earlier.unpack(word) else return true
  if not meant.is_retired() { return true }

  for step in steps {
    invariant later.encodings()[meant.id].owns(word) and later.encodings()[meant.id].is_retired

    take_step(edit later, step) catch _ { return false }
  }

  packed = later.pack_id(id, values) catch _ { return true }
  packed != word
}

// Any run of extensions and releases passes the check.
pub fn extensions_pass_the_check(earlier: Layout, steps: [Step]) -> Bool {
  claim result

  var later = copy earlier
  for step in steps {
    take_step(edit later, step) catch _ { return false }
  }

  later.check_continues(earlier) catch _ { return false }
  true
}

// Nothing else passes. If the check does, two extensions turn the earlier layout into the later.
pub fn only_extensions_pass_the_check(later: Layout, take earlier: Layout) -> Bool {
  claim result

  later.check_continues(earlier) catch _ { return true }
  variants = later.encodings()
    .map(each => Variant(each.name, each.slots.map(slot => Field(slot.name, slot.bits))))
  first_new = earlier.encodings().size

  // All the variants fit, and the first ones use just the earlier layout's words, so the rest fit
  // in its room.
  prove earlier.catalog.lists(variants[..first_new])
  proof listed_variants_fit(later.catalog, variants)
  prove every id in 0..first_new {
    earlier.encodings()[id].payload_bits() == variants[id].fields.sum(field => field.bits)
  }

  _ = earlier.extend(add: variants[first_new..]) catch _ { return false }
  retired = later.encodings().filter(each => each.is_retired).map(each => each.name)
  _ = earlier.extend(retire: retired) catch _ { return false }
  proof variants_fix_the_layout(earlier.catalog, later.catalog, variants)
  earlier.word_bits() == later.word_bits()
    and earlier.encodings() == later.encodings()
    and earlier.room() == later.room()
}
