// Whether some run of extensions and followed lists could have made one layout from another.

import ./catalog { Catalog }
import ./lemmas/replaying { fields_fix_the_tags, names_fix_the_versions }

// Each `variant` is a name in the earlier layout.
pub type ContinuityError =
  | different_width(earlier_bits: Int, later_bits: Int)
  | missing(variant: Text)
  | replaced(variant: Text, replacement: Text)
  | different_fields(variant: Text)
  | no_longer_retired(variant: Text)

ContinuityError is Shown {
  fn text(self) -> Text {
    match self {
      :different_width(earlier_bits, later_bits) =>
        "the word had {earlier_bits.with_noun("bit", "bits")}, and has {later_bits}"
      :missing(variant) => "{variant} is missing"
      :replaced(variant, replacement) => "{variant} is replaced by {replacement}"
      :different_fields(variant) => "{variant}'s fields differ"
      :no_longer_retired(variant) => "{variant} is no longer retired"
    }
  }
}

pub fn check(later: Catalog, earlier: Catalog) fails ContinuityError {
  claim succeeds == continues(later, earlier)

  if later.word_bits != earlier.word_bits {
    fail :different_width(earlier.word_bits, later.word_bits)
  }

  // Tags aren't compared. A version's tag can only differ if its fields do, or an earlier one's.
  for id, before in earlier.encodings {
    invariant id <= later.encodings.size
    invariant every i in 0..id {
      later.encodings[i].name == earlier.encodings[i].name
        and later.encodings[i].slots == earlier.encodings[i].slots
        and (if earlier.encodings[i].is_retired { later.encodings[i].is_retired })
    }

    invariant every name, i in earlier.ids {
      if i < id and earlier.encodings[i].is_retired { later.ids.get(name) == i }
    }

    after = later.encodings.get(id) else fail :missing(before.name)
    if after.name != before.name { fail :replaced(before.name, after.name) }
    if after.slots != before.slots { fail :different_fields(before.name) }
    if before.is_current() { continue }
    if after.is_current() { fail :no_longer_retired(before.name) }

    // A retired variant can't be revised, so it must have been in use again to gain a version.
    if later.ids[before.name] != id and earlier.status(before.name) == :retired(id) {
      fail :no_longer_retired(before.name)
    }
  }

  proof fields_fix_the_tags(later, earlier, earlier.encodings.size)
  proof names_fix_the_versions(later, earlier, earlier.encodings.size)
}

pub spec fn continues(later: Catalog, earlier: Catalog) -> Bool {
  later.word_bits == earlier.word_bits
    and later.encodings.size >= earlier.encodings.size
    and (every id, before in earlier.encodings {
      later.encodings[id].reads_like(before)
        and (if before.is_retired { later.encodings[id].is_retired })
    })
    and every name, id in earlier.ids {
      if earlier.encodings[id].is_retired { later.ids.get(name) == id }
    }
}

// Each retired variant keeps its newest id if each new version has a new name, or one that was in
// use.
pub proof fn retired_ids_stay(later: Catalog, earlier: Catalog) {
  require later.encodings.size >= earlier.encodings.size
  require every id, before in earlier.encodings { later.encodings[id].name == before.name }
  require every id in earlier.encodings.size..later.encodings.size {
    if earlier.ids.get(later.encodings[id].name) is some(was) {
      not earlier.encodings[was].is_retired
    }
  }

  claim every name, id in earlier.ids {
    if earlier.encodings[id].is_retired { later.ids.get(name) == id }
  } by {
    prove later.encodings[id].name == name
    prove later.ids.get(name) is some(newest)
      and id <= newest
      and later.encodings[newest].name == name
  }
}
