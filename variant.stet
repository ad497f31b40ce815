// What the user lists: variants, and the widths of their fields.

import ./block { Bits }

// A field holds a number from 0 to 2^bits - 1.
pub data Field { name: Text, bits: Bits }

pub data Variant { name: Text, fields: List<Field> = [] }

pub fn Field.new(take name: Text, bits: Bits) -> Field { Field { name, bits } }

pub fn Variant.new(take name: Text, take fields: List<Field> = []) -> Variant {
  Variant { name, fields }
}

// Returns the total width of the fields.
pub fn Variant.payload_bits(self) -> Int {
  claim result == @fields.sum(field => field.bits) and result >= 0

  @fields.sum(field => field.bits)
}

// Returns the name of a field that has the same name as an earlier one.
internal fn Variant.repeated_field(self) -> Str? {
  claim (result is none) == @has_distinct_fields()

  var seen = Set<Text>()
  for at, field in @fields {
    invariant every name in seen {
      any i in 0..at { @fields[i].name == name }
    }

    if seen.has(field.name) { return field.name }
    seen.add(field.name)
  }

  none
}

pub spec fn Variant.has_distinct_fields(self) -> Bool {
  every j in 0..@fields.size {
    every i in 0..j { @fields[i].name != @fields[j].name }
  }
}

// Whether no two of the variants have one name, and no variant has two fields of one name.
pub spec fn are_distinct(variants: [Variant]) -> Bool {
  every j, variant in variants {
    variant.has_distinct_fields() and every i in 0..j { variants[i].name != variant.name }
  }
}

pub spec fn has_name(variants: [Variant], name: Text) -> Bool {
  any variant in variants { variant.name == name }
}

// How many bit patterns the variants' fields have between them.
pub spec fn pattern_count(variants: [Variant]) -> Int {
  claim result >= 0

  variants.sum(variant => 1 << variant.fields.sum(field => field.bits))
}
