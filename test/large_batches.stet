// Checks that adding the same variants in larger batches isn't much slower, and gives the same
// layout.

import oneword { Layout, Variant }
import ./support/timing { passes_in_three_tries }
import ./support/widths { Widths }

const max_slowdown = 5

fn add_in_batches(variants: [Variant], per_call: Int) -> (Layout, Duration) {
  start = Clock.monotonic()
  var layout = Layout.new(64, [])
  for batch in variants.chunks(per_call) { _ = layout.extend(add: batch) }

  (layout, Clock.monotonic() - start)
}

fn keeps_up(variants: [Variant], larger: Int, smaller: Int) -> Bool {
  passes_in_three_tries(() => {
    add_in_batches(variants, larger).1 <= add_in_batches(variants, smaller).1 * max_slowdown
  })
}

// Compares each size of batch with the quickest of those before it.
fn check(widths: Widths, variant_count: Size, sizes: [Int]) {
  variants = widths.variants(variant_count)
  (first, first_time) = add_in_batches(variants, sizes[0])
  saved = first.save()

  var quickest = sizes[0], best_time = first_time
  for per_call in sizes[1..] {
    (layout, time) = add_in_batches(variants, per_call)
    if layout.save() != saved {
      panic("{widths} widths give another layout at {per_call} to a call")
    }

    if time > best_time * max_slowdown and not keeps_up(variants, per_call, quickest) {
      panic("{widths} widths are much slower at {per_call} to a call than at {quickest}")
    }

    if time < best_time {
      quickest = per_call
      best_time = time
    }
  }
}

fn main() {
  for widths in Widths.all { check(widths, 65_536, [1, 2, 16, 100, 129, 1000, 65_536]) }

  check(:drawn, 262_144, [128, 129, 1000, 10_000])
}
