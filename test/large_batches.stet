// Checks that adding the same variants in larger batches isn't much slower, and gives the same
// layout. It compares two times, so that the machine's speed doesn't matter.

import random

import oneword { Field, Layout, Variant }

const variant_count = 262_144
const max_slowdown = 5

fn add_in_batches(variants: [Variant], per_call: Int) -> (Layout, Duration) {
  start = Clock.monotonic()
  var layout = Layout.new(64, [])
  for batch in variants.chunks(per_call) { _ = layout.extend(add: batch) }

  (layout, Clock.monotonic() - start)
}

fn main() {
  var rng = random.new(1)
  variants =
    List.filled_by(variant_count, id => Variant("v{id}", [Field("value", 1 + rng.below(32))]))
  saved = add_in_batches(variants, 128).0.save()

  for per_call in [129, 1000, 10_000] {
    if add_in_batches(variants, per_call).0.save() != saved {
      panic("the layout differs with {per_call} in each call")
    }

    // Other work on the machine can hold up one try, but slow code fails them all.
    is_quick = [1, 2, 3].any(_ => {
      add_in_batches(variants, per_call).1 <= add_in_batches(variants, 128).1 * max_slowdown
    })

    if not is_quick { panic("adding is slow with {per_call} in each call") }
  }
}
