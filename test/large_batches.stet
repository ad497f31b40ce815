// Checks that adding the same variants in larger batches isn't much slower, and gives the same
// layout. It compares two times, so that the machine's speed doesn't matter.

import random

import oneword { Field, Layout, Variant }

const max_slowdown = 5

// The order of the widths decides where each new tag falls among the old ones.
type Widths = drawn | equal | rising | wide_then_narrow | seldom_narrow

fn Widths.variants(self, count: Size) -> List<Variant> {
  var rng = random.new(1)
  List.filled_by(count, id => {
    bits = match self {
      :drawn => 1 + rng.below(32)
      :equal => 8
      :rising => id * 40 / count
      // In these two, the first variant leaves a hole, so the narrow tags come before the wide
      // ones.
      :wide_then_narrow => if 0 < id < count / 2 { 40 } else { 0 }
      :seldom_narrow => if id % 100 == 0 { 0 } else { 40 }
    }

    Variant("v{id}", [Field("value", bits)])
  })
}

fn add_in_batches(variants: [Variant], per_call: Int) -> (Layout, Duration) {
  start = Clock.monotonic()
  var layout = Layout.new(64, [])
  for batch in variants.chunks(per_call) { _ = layout.extend(add: batch) }

  (layout, Clock.monotonic() - start)
}

// Other work on the machine can hold up one try, but slow code fails them all.
fn keeps_up(variants: [Variant], larger: Int, smaller: Int) -> Bool {
  [1, 2, 3].any(_ => {
    add_in_batches(variants, larger).1 <= add_in_batches(variants, smaller).1 * max_slowdown
  })
}

// Compares each size of batch with the quickest of those before it.
fn check(widths: Widths, variant_count: Size, sizes: [Int]) {
  variants = widths.variants(variant_count)
  (first, first_time) = add_in_batches(variants, sizes[0])
  saved = first.save()

  var quickest = sizes[0], best_time = first_time
  for per_call in sizes[1..] {
    (layout, time) = add_in_batches(variants, per_call)
    if layout.save() != saved {
      panic("{widths} widths give another layout at {per_call} to a call")
    }

    if time > best_time * max_slowdown and not keeps_up(variants, per_call, quickest) {
      panic("{widths} widths are much slower at {per_call} to a call than at {quickest}")
    }

    if time < best_time {
      quickest = per_call
      best_time = time
    }
  }
}

fn main() {
  for widths in Widths.all { check(widths, 65_536, [1, 2, 16, 100, 129, 1000, 65_536]) }

  check(:drawn, 262_144, [128, 129, 1000, 10_000])
}
