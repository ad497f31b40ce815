// What the user lists: variants, and the widths of their fields.

import ./block { Bits }

// A field holds a number from 0 to 2^bits - 1.
pub data Field { name: Text, bits: Bits }

pub data Variant { name: Text, fields: List<Field> = [] }

pub fn Field.new(take name: Text, bits: Bits) -> Field { Field { name, bits } }

pub fn Variant.new(take name: Text, take fields: List<Field> = []) -> Variant {
  Variant { name, fields }
}

// Returns the total width of the fields.
pub fn Variant.payload_bits(self) -> Int {
  claim result == @fields.sum(field => field.bits) and result >= 0

  @fields.sum(field => field.bits)
}
