// Times each call on 64-bit layouts of several sizes, whose variants have three fields. The words
// are of randomly chosen variants.

import random

import oneword { Field, Layout, Variant }

const call_count = 2_000_000

// Prints what the work returned, so that the compiler can't drop it.
fn time_calls<E>(label: Str, call: fn(Int) -> u64 fails E) fails E {
  start = Clock.monotonic()
  var checksum: u64 = 0
  for n in 0..call_count { checksum +%= call(n) }

  nanoseconds = (Clock.monotonic() - start).float_seconds() * 1e9 / F64(call_count)
  Console.print("  {label.pad_end(8)}{nanoseconds.to_fixed(1)} ns a call ({checksum.hex(16)})")
}

fn time_layout(variant_count: Size) {
  var rng = random.new(1)
  variants = List.filled_by(
    variant_count,
    id => Variant("variant {id}", ["a", "b", "c"].map(name => Field(name, 2 + rng.below(13)))),
  )

  start = Clock.monotonic()
  var layout = Layout.new(64, variants)
  made = Clock.monotonic()
  _ = layout.extend(add: [Variant("added")], retire: ["variant 0"])
  extended = Clock.monotonic()
  text = layout.save()
  saved = Clock.monotonic()
  loaded_layout = Layout.load(text)
  loaded = Clock.monotonic()
  loaded_layout.check_continues(layout)
  checked = Clock.monotonic()
  layout = loaded_layout
  Console.print("{variant_count} variants")
  Console.print("  new {made - start}, extend {extended - made}")
  Console.print("  save {saved - extended}, load {loaded - saved}, check {checked - loaded}")

  ids = List.filled_by(call_count, _ => 1 + rng.below(variant_count - 1))
  words = ids.map(id => layout.pack_id(id, [1, 2, 3]))
  time_calls("pack", n => layout.pack(variants[ids[n]].name, [1, 2, u64(n & 3)]))
  time_calls("pack_id", n => layout.pack_id(ids[n], [1, 2, u64(n & 3)]))
  time_calls("unpack", n => {
    value = layout.unpack(words[n]) else panic("this layout packed the word")
    value.field_at(0) + value.field_at(1) + value.field_at(2)
  })

  revised = variants[1..].map(variant => Variant(variant.name, variant.fields.reversed()))
  listed = Clock.monotonic()
  _ = layout.follow(revised)
  followed = Clock.monotonic()
  if not layout.preview(revised).is_empty() { panic("the list was just followed") }
  Console.print("  follow {followed - listed}, preview {Clock.monotonic() - followed}")

  previewed = Clock.monotonic()
  layout.rename_field("variant 1", "a", "first")
  Console.print("  rename {Clock.monotonic() - previewed}")
  time_calls("upgrade", n => layout.upgrade(words[n]))
}

fn main() {
  for variant_count in [16, 256, 65_536, 1_000_000] { time_layout(variant_count) }
}
