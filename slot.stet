// One field's place in a word.

import ./block { Bits, low_mask }
import ./variant { Field }

type Shift = Int where 0 <= it < 64

// The field is `(word & mask) >> shift`.
pub type Slot {
  pub readonly name: Text,
  pub readonly bits: Bits,
  pub readonly shift: Shift,
  pub readonly mask: u64,
  pub readonly max_value: u64,
}
  claim @shift + @bits <= 64 and @max_value == low_mask(@bits)
  claim @mask == @max_value <<% @shift
  claim @mask == ((1 << @bits) - 1) * (1 << @shift)

// Puts a field just above the lowest `bits_below` bits of the word.
internal fn Slot.new(field: Field, bits_below: Bits) -> Slot {
  require bits_below + field.bits <= 64

  claim result.name == field.name and result.bits == field.bits
  claim result.shift == if field.bits == 0 { 0 } else { bits_below }

  // A field with no bits could be above all 64, which is too far to shift.
  shift = if field.bits == 0 { 0 } else { bits_below }
  max_value = low_mask(field.bits)
  Slot { name: field.name, bits: field.bits, shift, mask: max_value <<% shift, max_value }
}

internal fn Slot.rename(edit self, name: Str) { @name = name }

internal fn Slot.read_from(self, word: u64) -> u64 {
  claim result == @value_in(word)

  (word & @mask) >> @shift
}

// Returns a word that has the value in this field, and 0 in every other bit.
internal fn Slot.place(self, value: u64) -> u64 {
  proved require value <= @max_value

  claim (result & @mask) == result and result >> @shift == value

  proof shift_stays_in_mask(value, @bits, @shift)
  value <<% @shift
}

// The number in the `bits` bits of the word that start at bit `shift`. It doesn't use the mask, so
// that a slip in the code can't change the claims too.
pub spec fn Slot.value_in(self, word: u64) -> Int { word / (1 << @shift) % (1 << @bits) }

// This field's name after a rename.
internal spec fn Slot.name_after(self, field: Str, new_name: Str) -> Str {
  if @name == field { new_name } else { @name }
}

internal spec fn Slot.is_apart_from(self, other: Slot) -> Bool {
  @shift + @bits <= other.shift or other.shift + other.bits <= @shift
}

proof fn shift_stays_in_mask(value: u64, bits: Bits, shift: Shift) {
  require value <= low_mask(bits), shift + bits <= 64

  claim ((value <<% shift) & (low_mask(bits) <<% shift)) == value <<% shift
  claim (value <<% shift) >> shift == value
}

internal proof fn masks_are_disjoint(a: Slot, b: Slot) {
  require a.is_apart_from(b)

  claim (a.mask & b.mask) == 0 by bits
}

internal proof fn mask_is_low(slot: Slot, bits: Bits) {
  require slot.shift + slot.bits <= bits

  claim (slot.mask & low_mask(bits)) == slot.mask by bits
}
