// Long lists of variants, for the scripts that time extensions.

import random

import oneword { Field, Variant }

// The order of the widths decides where each new tag falls among the old ones.
pub type Widths = drawn | equal | mixed | rising | wide_then_narrow | seldom_narrow

pub fn Widths.variants(self, count: Size) -> List<Variant> {
  var rng = random.new(1)
  List.filled_by(count, id => {
    bits = match self {
      :drawn => 1 + rng.below(32)
      :equal => 8
      :mixed => id * 7 % 40
      :rising => id * 40 / count
      // In these two, the first variant leaves a hole, so the narrow tags come before the wide
      // ones.
      :wide_then_narrow => if 0 < id < count / 2 { 40 } else { 0 }
      :seldom_narrow => if id % 100 == 0 { 0 } else { 40 }
    }

    Variant("v{id}", [Field("value", bits)])
  })
}
