// Renames a field among many variants, many fields and many versions. Each time is compared with
// that of loading the layout.

import oneword { Field, Layout, Variant }
import ./support/timing { passes_in_three_tries }

fn saved_layout(variant_count: Size, field_count: Size, version_count: Size) -> Text {
  var layout = Layout.new(64, [])
  for n in 0..version_count {
    // Only the last field differs, so comparing two versions has to read them all.
    var fields = List.filled_by(field_count - 1, at => Field("field {at}", 0))
    fields.push(Field("code", 8 + n % 2))
    _ = layout.follow(List.filled_by(variant_count, id => Variant("v{id}", fields)))
  }

  layout.save()
}

fn is_quick(text: Str) -> Bool {
  start = Clock.monotonic()
  var layout = Layout.load(text)
  loaded = Clock.monotonic()
  layout.rename_field("v0", "code", "scancode")
  renamed = Clock.monotonic()

  for word in [65, layout.upgrade(65)] {
    if layout.unpack(word)?.field("scancode") != 65 { panic("a version lacks the new name") }
  }

  layout.rename_field("v0", "scancode", "code")
  if layout.save() != text {
    panic("renaming the field back didn't restore the saved text")
  }

  renamed - loaded <= loaded - start
}

fn is_quick_in_every_variant(text: Str) -> Bool {
  start = Clock.monotonic()
  var layout = Layout.load(text)
  loaded = Clock.monotonic()
  for id in 0..layout.encodings().size { layout.rename_field("v{id}", "code", "scancode") }

  Clock.monotonic() - loaded <= loaded - start
}

fn main() {
  for (variants, fields, versions) in [(65_536, 3, 2), (1, 65_536, 3), (1, 3, 10_000)] {
    text = saved_layout(variants, fields, versions)
    if not passes_in_three_tries(() => is_quick(text)) {
      panic("renaming is slow with {variants} variants, {fields} fields and {versions} versions")
    }
  }

  unrevised = saved_layout(65_536, 3, 1)
  if not passes_in_three_tries(() => is_quick_in_every_variant(unrevised)) {
    panic("renaming a field of every variant is slow")
  }
}
