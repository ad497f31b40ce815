// The tag and fields of one version of a variant. The tag takes the highest bits of the word, and
// the fields follow in the order that they were listed, so the last one ends at bit 0.

import ./block { Bits, Block, low_mask }
import ./slot { Slot, mask_is_low, masks_are_disjoint }
import ./variant { Field, Variant }

pub type Encoding {
  pub readonly name: Text,
  pub readonly version: Int,
  pub readonly slots: List<Slot>,
  pub readonly tag_bits: Bits,
  // This is true for an older version, and for every version of a retired variant.
  pub readonly is_retired: Bool = false,
  internal readonly block: Block,
}
  claim @block.last < 1 << (@tag_bits + @block.bits)
  claim every slot in @slots { slot.shift + slot.bits <= @block.bits }
  claim every j in 0..@slots.size {
    every i in 0..j { @slots[i].is_apart_from(@slots[j]) }
  }
  claim every j in 0..@slots.size {
    every i in 0..j { @slots[i].name != @slots[j].name }
  }
  // The fields fill the bits below the tag, and each sits just below those listed before it.
  claim width_of(@slots) == @block.bits
  claim every at, slot in @slots {
    slot.shift == if slot.bits == 0 { 0 } else { @block.bits - width_of(@slots[..at + 1]) }
  }

pub type PackError =
  | unknown_name(variant: Text)
  | unknown_id(id: Int)
  | retired(variant: Text)
  | replaced(variant: Text, version: Int, newest_version: Int)
  | wrong_count(variant: Text, expected: Int, given: Int)
  | too_large(variant: Text, field: Text, value: u64, max_value: u64)

PackError is Shown {
  fn text(self) -> Text {
    match self {
      :unknown_name(variant) => "no variant is named {variant}"
      :unknown_id(id) => "no variant has the id {id}"
      :retired(variant) => "{variant} is retired"
      :replaced(variant, version, newest_version) =>
        "version {version} of {variant} was replaced, and the newest is version {newest_version}"
      :wrong_count(variant, expected, given) =>
        "{variant} takes {expected.with_noun("value", "values")}, but was given {given}"
      :too_large(variant, field, value, max_value) =>
        "{variant}.{field} can be at most {max_value}, but was given {value}"
    }
  }
}

internal fn Encoding.new(
  variant: Variant,
  version: Int,
  block: Block,
  word_bits: Bits,
) -> Encoding {
  proved require block.bits == variant.payload_bits() and block.bits <= word_bits
  proved require variant.has_distinct_fields() and block.last < 1 << word_bits

  claim result.encodes(variant) and result.block == block and not result.is_retired
  claim result.tag_bits + block.bits == word_bits and result.version == version

  var slots = List<Slot>(), bits_below: Int = block.bits
  for at, field in variant.fields {
    invariant bits_below == variant.fields[at..].sum(each => each.bits) and bits_below <= block.bits
    invariant bits_below == block.bits - width_of(slots)
    invariant every i, slot in slots {
      slot.shift == if slot.bits == 0 { 0 } else { block.bits - width_of(slots[..i + 1]) }
    }

    bits_below -= field.bits
    slots.push(Slot.new(field, bits_below))
  }

  Encoding { name: variant.name, version, slots, tag_bits: word_bits - block.bits, block }
}

// Returns whether this is the newest version of a variant in use. No other can be packed.
internal fn Encoding.is_current(self) -> Bool { not @is_retired }

internal fn Encoding.retire(edit self) { @is_retired = true }

// Does nothing if this version has no such field.
internal fn Encoding.rename_field(edit self, field: Str, new_name: Str) {
  proved require not @has_field(new_name)

  claim @is_renamed_from(old self, field, new_name)

  if @slots.find_where(slot => slot.name == field) is some(at) { @slots[at].rename(new_name) }
}

internal fn Encoding.has_field(self, name: Str) -> Bool { @slots.any(slot => slot.name == name) }

// Returns whether the fields have the same names, order and widths as these.
internal fn Encoding.has_fields(self, fields: [Field]) -> Bool {
  @slots.size == fields.size and every at, slot in @slots {
    slot.name == fields[at].name and slot.bits == fields[at].bits
  }
}

pub fn Encoding.payload_bits(self) -> Bits {
  claim result == width_of(@slots)

  @block.bits
}

// Returns the number in the highest `tag_bits` bits of each of this version's words.
pub fn Encoding.tag(self) -> u64 {
  claim every word: u64 { @owns(word) == (word / (1 << @payload_bits()) == result) } by {
    cases @block.bits
  }

  claim result < 1 << @tag_bits by { cases @block.bits }

  if @block.bits == 64 { 0 } else { @block.first >> @block.bits }
}

// Returns the tag as binary digits. It's empty for a version that fills the word.
pub fn Encoding.tag_digits(self) -> Text {
  claim result.bytes == binary_digits(@tag(), @tag_bits)
  claim result.size == @tag_bits and value_of_digits(result, 2) == @tag()

  // std's `to_radix` would do, but a proof knows nothing about its digits.
  tag = @tag()
  var digits = ""
  digits.reserve(@tag_bits)
  for bit in reverse 0..@tag_bits {
    invariant digits.bytes == binary_digits(tag / (1 << bit), @tag_bits - bit)

    prove (tag >> bit) / 2 == tag / (1 << (bit + 1))
    digits.push(if (tag >> bit) % 2 == 0 { '0' } else { '1' })
  }

  digits
}

internal fn Encoding.pack(self, values: [u64]) -> u64 fails PackError {
  proved require not @is_retired

  claim succeeds == @accepts(values)
  claim if succeeds { @block.has(result) }
  claim if succeeds {
    every i, slot in @slots { slot.read_from(result) == values[i] }
  }

  if values.size != @slots.size { fail :wrong_count(@name, @slots.size, values.size) }

  var word = @block.first
  prove every slot in @slots { (word & slot.mask) == 0 } by { tag_leaves_field_clear(@block, slot) }
  for at, slot in @slots {
    // The tag is untouched, the fields so far read back, and the rest are still 0.
    invariant (word & ~low_mask(@block.bits)) == @block.first
    invariant every i in 0..at { @slots[i].read_from(word) == values[i] }
    invariant every i in at..@slots.size { (word & @slots[i].mask) == 0 }

    value = values[at]
    if value > slot.max_value { fail :too_large(@name, slot.name, value, slot.max_value) }

    placed = slot.place(value)
    proof mask_is_low(slot, @block.bits)
    prove ((word | placed) & slot.mask) == placed
    prove every i, other in @slots {
      i == at or ((word | placed) & other.mask) == (word & other.mask)
    } by {
      if i != at { masks_are_disjoint(slot, other) }
    }

    word |= placed
  }

  word
}

// Whether the word has this version's tag.
pub spec fn Encoding.owns(self, word: u64) -> Bool { @block.has(word) }

// Whether the word has this version's tag, and these values in its fields.
pub spec fn Encoding.holds(self, word: u64, values: [u64]) -> Bool {
  @owns(word)
    and values.size == @slots.size
    and every i, slot in @slots { slot.value_in(word) == values[i] }
}

// Whether this version is current, and there's one value for each field, within that field's width.
pub spec fn Encoding.accepts(self, values: [u64]) -> Bool {
  not @is_retired
    and values.size == @slots.size
    and every i, slot in @slots { values[i] < 1 << slot.bits }
}

// Whether this has the variant's name, and its fields in their order.
pub spec fn Encoding.encodes(self, variant: Variant) -> Bool {
  @name == variant.name and @slots.size == variant.fields.size and every i, slot in @slots {
    slot.name == variant.fields[i].name and slot.bits == variant.fields[i].bits
  }
}

// Whether the two have the same name, version, tag and fields, even if only one is retired.
pub spec fn Encoding.reads_like(self, other: Encoding) -> Bool {
  @name == other.name
    and @version == other.version
    and @slots == other.slots
    and @tag_bits == other.tag_bits
    and @block == other.block
}

// Whether the two have the same name, version and tag, and fields of the same widths in the same
// places, whatever those are called.
pub spec fn Encoding.is_laid_out_like(self, other: Encoding) -> Bool {
  @name == other.name
    and @version == other.version
    and @tag_bits == other.tag_bits
    and @block == other.block
    and @slots.size == other.slots.size
    and every at, slot in @slots {
      slot.bits == other.slots[at].bits and slot.shift == other.slots[at].shift
    }
}

// Whether the only change is that the field, if there was one, has the new name.
pub spec fn Encoding.is_renamed_from(self, before: Encoding, field: Str, new_name: Str) -> Bool {
  @is_laid_out_like(before)
    and @is_retired == before.is_retired
    and every at, slot in @slots { slot.name == before.slots[at].name_after(field, new_name) }
}

// Whether this is the version after the other, and has other fields.
internal spec fn Encoding.revises(self, other: Encoding) -> Bool {
  @name == other.name and @version == other.version + 1 and @slots != other.slots
}

// The lowest `count` binary digits of a number, with the highest first.
pub spec fn binary_digits(number: Int, count: Int) -> [u8] {
  claim if count >= 0 { result.size == count }
  claim if count >= 0 and 0 <= number < 1 << count { value_of_digits(result, 2) == number }

  if count <= 0 { return [] }
  binary_digits(number / 2, count - 1) + [if number % 2 == 0 { '0' } else { '1' }]
}

pub spec fn width_of(slots: [Slot]) -> Int { slots.sum(slot => slot.bits) }

// Two versions with the same name and fields put those fields in the same places.
internal proof fn fields_fix_the_slots(a: Encoding, b: Encoding, variant: Variant) {
  require a.encodes(variant), b.encodes(variant)

  claim a.slots == b.slots and a.block.bits == b.block.bits

  prove every count in 0..=a.slots.size { width_of(a.slots[..count]) == width_of(b.slots[..count]) }
}

// No bit is spare, so two words with the same tag and the same fields are the same word.
internal proof fn fields_fix_the_word(encoding: Encoding, a: u64, b: u64, values: [u64]) {
  require encoding.holds(a, values), encoding.holds(b, values)

  claim a == b

  high_bits_agree(encoding, a, b, values, encoding.slots.size)
}

// The two words are the same from the tag down to the end of the first `count` fields.
proof fn high_bits_agree(encoding: Encoding, a: u64, b: u64, values: [u64], count: Int) {
  require encoding.holds(a, values), encoding.holds(b, values), 0 <= count <= encoding.slots.size

  spec below = encoding.block.bits - width_of(encoding.slots[..count])

  claim 0 <= below <= 64 and a / (1 << below) == b / (1 << below)

  if count == 0 {
    prove a / (1 << below) == encoding.tag() and b / (1 << below) == encoding.tag()
  } else {
    high_bits_agree(encoding, a, b, values, count - 1)
    slot = encoding.slots[count - 1]
    if slot.bits > 0 { field_joins_high_bits(slot, a, b) }
  }
}

proof fn field_joins_high_bits(slot: Slot, a: u64, b: u64) {
  require a / (1 << (slot.shift + slot.bits)) == b / (1 << (slot.shift + slot.bits))
  require slot.value_in(a) == slot.value_in(b)

  claim a / (1 << slot.shift) == b / (1 << slot.shift) by { cases slot.shift }
}

proof fn tag_leaves_field_clear(block: Block, slot: Slot) {
  require slot.shift + slot.bits <= block.bits

  claim (block.first & slot.mask) == 0

  mask_is_low(slot, block.bits)
}
