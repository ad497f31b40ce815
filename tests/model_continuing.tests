// Compares what `check_continues` says with the model's verdict.

import oneword { Layout }
import ./model { Model }
import ./model_steps { Shape, Step, take_steps }

fn expect_same_verdict(later: (Layout, Model), earlier: (Layout, Model)) {
  reasons = later.1.breaks_with(earlier.1)
  later.0.check_continues(earlier.0) catch reason {
    expect reasons.first() == reason
    return
  }

  expect reasons == []
  for id, was in earlier.1.known { expect later.1.known[id].tag == was.tag }
}

test "two branches continue their common start, and each other as the model says" (
  common: List<Step>,
  ours: List<Step>,
  theirs: List<Step>,
) {
  bits = each(4, 64)
  start = take_steps(bits, common)
  var branches = List<(Layout, Model)>()
  for steps in [ours, theirs] {
    without_renames = take_steps(bits, common + steps.filter(step => step is not :rename(..)))
    expect without_renames.0.check_continues(start.0) succeeds
    branches += [without_renames, take_steps(bits, common + steps)]
  }

  for branch in branches {
    expect_same_verdict(branch, start)
    expect_same_verdict(start, branch)
    for other in branches { expect_same_verdict(branch, other) }
  }
}

// Every layout of 2 or 3 bits whose variants are v0 and v1, or fewer, with three choices of fields.
fn small_layouts() -> List<(Layout, Model)> {
  var choices: List<List<Step>> = [[]]
  for name in 0..2 {
    for (payload, first_field) in [(0, 0), (50, 0), (50, 100)] {
      add = Step.add(Shape { name, payload, first_field })
      choices.push([add])
      choices.push([add, :retire(name)])
    }
  }

  [2, 3].flat_map(bits => choices.flat_map(a => choices.map(b => take_steps(bits, a + b))))
}

test "every pair of small layouts gets the model's verdict" {
  layouts = small_layouts()
  for later in layouts {
    for earlier in layouts { expect_same_verdict(later, earlier) }
  }
}
