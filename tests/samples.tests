// Layouts that several test files use.

import oneword { Field, Layout, Variant }

// A variant with one field.
pub fn sized(name: Str, bits: Int) -> Variant { Variant(name, [Field("value", bits)]) }

pub fn events() -> Layout {
  Layout.new(16, [
    Variant("click", [Field("x", 8), Field("y", 7)]),
    Variant("key", [Field("modifiers", 4), Field("code", 8)]),
    Variant("quit"),
  ])
}

pub fn tags(layout: Layout) -> List<Text> { layout.encodings().map(each => each.tag_digits()) }
