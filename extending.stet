// Adds variants whose names a layout has never had.

import ./catalog { Catalog }
import ./encoding { Encoding }
import ./listing { LayoutError, check_room, checked_names, words_needed }
import ./variant { Variant, are_distinct, pattern_count }

// Gives a tag to each of the variants, or else to none of them.
pub fn check_and_add(edit catalog: Catalog, variants: [Variant]) fails LayoutError {
  spec before = (old catalog).encodings

  claim succeeds
    == (are_new(variants, before) and pattern_count(variants) <= (old catalog).space.free_words)
  claim if fails { identical(catalog, old catalog) }
  claim catalog.word_bits == (old catalog).word_bits
  claim if succeeds {
    catalog.encodings.size == before.size + variants.size
      and (every id, encoding in before { catalog.encodings[id] == encoding })
      and (every at, variant in variants { catalog.encodings[before.size + at].encodes(variant) })
      and (every id in before.size..catalog.encodings.size { not catalog.encodings[id].is_retired })
      and catalog.space.free_words == (old catalog).space.free_words - pattern_count(variants)
  }

  check_new_names(catalog, variants)
  check_room(words_needed(variants, catalog.word_bits), catalog.space.free_words)
  catalog.add_all_unchecked(variants)
}

// Every name must be new, so even a retired one is refused as taken.
fn check_new_names(catalog: Catalog, variants: [Variant]) fails LayoutError {
  claim succeeds == are_new(variants, catalog.encodings)

  _ = checked_names(variants, (at, is_repeated) => {
    if is_repeated or catalog.ids.has(variants[at].name) { :taken } else { :allowed }
  })
}

// Whether each variant has a name of its own, and so does each of its fields.
pub spec fn are_new(variants: [Variant], encodings: [Encoding]) -> Bool {
  are_distinct(variants) and every variant in variants {
    every encoding in encodings { encoding.name != variant.name }
  }
}
