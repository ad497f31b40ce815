// Checks that adding or retiring variants a few at a time isn't far slower than doing it in one
// call.

import oneword { Layout, Variant }
import ./support/timing { passes_in_three_tries }
import ./support/widths { Widths }

const variant_count = 16_384
const max_slowdown = 50

fn time_calls(variants: [Variant], per_call: Int) -> Duration {
  start = Clock.monotonic()
  var layout = Layout.new(64, [])
  for batch in variants.chunks(per_call) { _ = layout.extend(add: batch) }
  for batch in variants.chunks(per_call) {
    _ = layout.extend(retire: batch.map(variant => variant.name))
  }

  Clock.monotonic() - start
}

fn main() {
  for widths in Widths.all {
    variants = widths.variants(variant_count)
    for per_call in [1, 3, 10, 30, 100, 300, 1000] {
      is_quick = passes_in_three_tries(() => {
        time_calls(variants, per_call) <= time_calls(variants, variant_count) * max_slowdown
      })

      if not is_quick {
        panic("{widths} widths are slow with {per_call} in each call")
      }
    }
  }
}
