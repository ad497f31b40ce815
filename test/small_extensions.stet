// Checks that adding or retiring variants a few at a time isn't far slower than doing it in one
// call. It compares two times, so that the machine's speed doesn't matter.

import oneword { Field, Layout, Variant }

const variant_count = 16_384
const max_slowdown = 50

// The order of the widths decides where each new tag falls among the old ones.
type Widths = equal | mixed | rising | wide_then_narrow

fn Widths.of_variant(self, id: Int) -> Int {
  match self {
    :equal => 8
    :mixed => id * 7 % 40
    :rising => id * 40 / variant_count
    // The first variant leaves a hole, so the narrow tags all come before the wide ones.
    :wide_then_narrow => if 0 < id < variant_count / 2 { 40 } else { 0 }
  }
}

fn time_calls(variants: [Variant], per_call: Int) -> Duration {
  start = Clock.monotonic()
  var layout = Layout.new(64, [])
  for batch in variants.chunks(per_call) { _ = layout.extend(add: batch) }
  for batch in variants.chunks(per_call) {
    _ = layout.extend(retire: batch.map(variant => variant.name))
  }

  Clock.monotonic() - start
}

fn main() {
  for widths in Widths.all {
    variants =
      List.filled_by(variant_count, id => Variant("v{id}", [Field("value", widths.of_variant(id))]))

    for per_call in [1, 3, 10, 30, 100, 300, 1000] {
      // Other work on the machine can hold up one try, but slow code fails them all.
      is_quick = [1, 2, 3].any(_ => {
        time_calls(variants, per_call) <= time_calls(variants, variant_count) * max_slowdown
      })

      if not is_quick {
        panic("{widths} widths are slow with {per_call} in each call")
      }
    }
  }
}
