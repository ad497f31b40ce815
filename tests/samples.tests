// Variants, layouts and helpers that several test files use.

import oneword { Field, Layout, Variant }

// A variant with one field.
pub fn sized(name: Str, bits: Int) -> Variant { Variant(name, [Field("value", bits)]) }

// A variant that's refused for its repeated field.
pub fn with_x_twice(name: Str) -> Variant { Variant(name, [Field("x", 1), Field("x", 1)]) }

pub fn click() -> Variant { Variant("click", [Field("x", 8), Field("y", 7)]) }

pub fn key(code_bits: Int) -> Variant {
  Variant("key", [Field("modifiers", 4), Field("code", code_bits)])
}

pub fn quit() -> Variant { Variant("quit") }

pub fn scroll() -> Variant { Variant("scroll", [Field("lines", 12)]) }

pub fn extended(take layout: Layout, add: [Variant] = [], retire: [Text] = []) -> Layout {
  _ = layout.extend(add, retire)
  layout
}

pub fn followed(take layout: Layout, variants: [Variant]) -> Layout {
  _ = layout.follow(variants)
  layout
}

pub fn renamed(take layout: Layout, name: Str, field: Str, new_name: Str) -> Layout {
  layout.rename_field(name, field, new_name)
  layout
}

// The README's first layout.
pub fn events() -> Layout { Layout.new(16, [click(), key(8), quit()]) }

// `events`, after scroll is added and quit is retired.
pub fn with_scroll() -> Layout { extended(events(), [scroll()], ["quit"]) }

// `events`, after key is widened, scroll is added and quit is retired.
pub fn widened() -> Layout { followed(events(), [click(), key(10), scroll()]) }

// `widened`, after key goes back to its first fields.
pub fn narrowed() -> Layout { followed(widened(), [click(), key(8), scroll()]) }

// A layout of one variant, move, which has a version for each list of fields.
pub fn moves(versions: [List<Field>]) -> Layout {
  var layout = Layout.new(16, [])
  for fields in versions { _ = layout.follow([Variant("move", fields)]) }
  layout
}

pub fn tags(layout: Layout) -> List<Text> { layout.encodings().map(each => each.tag_digits()) }

pub fn edited(saved: Str, from: Str, to: Str) -> Text {
  expect saved.contains(from)
  saved.replace(from, to)
}

pub fn load_edited(saved: Str, from: Str, to: Str) -> Layout {
  Layout.load(edited(saved, from, to))
}

pub fn without_spaces(saved: Str) -> Text { saved.words().list().join("") }
