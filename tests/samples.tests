// Layouts that several test files use.

import oneword { Field, Layout, Variant }

// A variant with one field.
pub fn sized(name: Str, bits: Int) -> Variant { Variant(name, [Field("value", bits)]) }

pub fn events() -> Layout {
  Layout.new(16, [
    Variant("click", [Field("x", 8), Field("y", 7)]),
    Variant("key", [Field("modifiers", 4), Field("code", 8)]),
    Variant("quit"),
  ])
}

pub fn tags(layout: Layout) -> List<Text> { layout.encodings().map(each => each.tag_digits()) }

pub fn click() -> Variant { Variant("click", [Field("x", 8), Field("y", 7)]) }

pub fn key(code_bits: Int) -> Variant {
  Variant("key", [Field("modifiers", 4), Field("code", code_bits)])
}

pub fn scroll() -> Variant { Variant("scroll", [Field("lines", 12)]) }

pub fn followed(take layout: Layout, variants: [Variant]) -> Layout {
  _ = layout.follow(variants)
  layout
}

pub fn renamed(take layout: Layout, name: Str, field: Str, new_name: Str) -> Layout {
  layout.rename_field(name, field, new_name)
  layout
}

// `events`, after key is widened, scroll is added and quit is retired.
pub fn widened() -> Layout { followed(events(), [click(), key(10), scroll()]) }

// `widened`, after key goes back to its first fields.
pub fn narrowed() -> Layout { followed(widened(), [click(), key(8), scroll()]) }

// A layout of one variant, move, which has a version for each list of fields.
pub fn moves(versions: [List<Field>]) -> Layout {
  var layout = Layout.new(16, [])
  for fields in versions { _ = layout.follow([Variant("move", fields)]) }
  layout
}
