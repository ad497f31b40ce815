// Follows lists of many variants and of many fields, and brings their words up to date. Each time
// is compared with that of making the layout.

import oneword { Field, Layout, Variant }
import ./support/timing { passes_in_three_tries }

const max_slowdown = 50

// Of the first list, this retires half and reverses the others' fields, and it adds as many again.
fn is_quick(variant_count: Size, field_count: Size) -> Bool {
  fields = List.filled_by(field_count, at => Field("field {at}", if at < 40 { 1 } else { 0 }))
  values = fields.map(field => u64(field.bits))
  half = variant_count / 2
  first = List.filled_by(variant_count, id => Variant("v{id}", fields))
  second = List.filled_by(variant_count, at => Variant("v{half + at}", fields.reversed()))

  start = Clock.monotonic()
  var layout = Layout.new(64, first)
  time_to_make = Clock.monotonic() - start
  words = first[half..].map(variant => layout.pack(variant.name, values))

  packed = Clock.monotonic()
  changes = layout.follow(second)
  upgraded = words.map(word => layout.upgrade(word))
  time_to_follow = Clock.monotonic() - packed

  if [changes.added.size, changes.revised.size, changes.retired.size] != [half, half, half] {
    panic("the report is wrong")
  }

  loaded = Layout.load(layout.save())
  if not loaded.preview(second).is_empty() { panic("the loaded layout doesn't match the list") }
  if upgraded != second[..half].map(variant => loaded.pack(variant.name, values.reversed())) {
    panic("a word wasn't brought up to date")
  }

  time_to_follow <= time_to_make * max_slowdown
}

fn check_many_versions(count: Int) {
  var layout = Layout.new(64, [])
  for n in 0..count {
    _ = layout.follow([Variant("key", [Field("code", 8 + n % 2)])])
  }

  loaded = Layout.load(layout.save())
  loaded.check_continues(layout)
  value = loaded.unpack(loaded.upgrade(65)) else panic("the new word doesn't unpack")
  if value.version() != count or value.fields() != [65] { panic("the new word is wrong") }
}

fn main() {
  for (variant_count, field_count) in [(262_144, 3), (4, 65_536)] {
    if not passes_in_three_tries(() => is_quick(variant_count, field_count)) {
      panic("following is slow with {variant_count} variants of {field_count} fields")
    }
  }

  check_many_versions(20_000)
}
