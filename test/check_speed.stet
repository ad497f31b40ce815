// Checks that `check_continues` takes less time than loading the two layouts.

import oneword { Field, Layout, Variant }
import ./support/timing { passes_in_three_tries }

fn is_check_quicker(later_text: Str, earlier_text: Str) -> Bool {
  start = Clock.monotonic()
  later = Layout.load(later_text)
  earlier = Layout.load(earlier_text)
  loaded = Clock.monotonic()
  later.check_continues(earlier)
  Clock.monotonic() - loaded < loaded - start
}

fn main() {
  for (variant_count, field_count) in [(100, 3), (65_536, 3), (3, 65_536)] {
    fields = List.filled_by(field_count, at => Field("field {at}", if at < 3 { 8 } else { 0 }))
    variants = List.filled_by(variant_count, id => Variant("variant {id}", fields))
    var layout = Layout.new(64, variants)
    earlier = layout.save()
    _ = layout.extend(add: [Variant("added")], retire: variants.map(variant => variant.name))
    later = layout.save()

    if not passes_in_three_tries(() => is_check_quicker(later, earlier)) {
      panic("the check is slow with {variant_count} variants of {field_count} fields")
    }
  }
}
