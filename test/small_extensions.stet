// Checks that adding or retiring variants one at a time isn't far slower than doing it in one call.
// It compares two times, so that the machine's speed doesn't matter.

import oneword { Field, Layout, Variant }

const variant_count = 16_384
const max_slowdown = 50

// Returns the shortest of three times, since other work on the machine can only lengthen one.
fn best_time<E>(work: fn() fails E) -> Duration fails E {
  var best = forever
  for _ in 0..3 {
    start = Clock.monotonic()
    work()
    best = min(best, Clock.monotonic() - start)
  }

  best
}

fn add_and_retire(variants: [Variant], per_call: Int) {
  var layout = Layout.new(64, [])
  for some_variants in variants.chunks(per_call) { _ = layout.extend(add: some_variants) }
  for some_variants in variants.chunks(per_call) {
    _ = layout.extend(retire: some_variants.map(variant => variant.name))
  }
}

fn main() {
  variants = List.filled_by(variant_count, id => Variant("v{id}", [Field("value", id * 7 % 40)]))
  together = best_time(() => add_and_retire(variants, variant_count))
  apart = best_time(() => add_and_retire(variants, 1))
  if apart > together * max_slowdown {
    panic("one variant a call took {apart}, and all in one call took {together}")
  }
}
