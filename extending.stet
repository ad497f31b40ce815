// Adds variants whose names a layout has never had.

import ./catalog { Catalog }
import ./encoding { Encoding }
import ./listing { LayoutError, check_room, words_needed }
import ./variant { Variant, are_distinct, pattern_count }

// Gives a tag to each of the variants, or else to none of them.
pub fn check_and_add(edit catalog: Catalog, variants: [Variant]) fails LayoutError {
  spec before = (old catalog).encodings

  claim succeeds
    == (are_new(variants, before) and pattern_count(variants) <= (old catalog).space.free_words)
  claim if fails { identical(catalog, old catalog) }
  claim catalog.word_bits == (old catalog).word_bits
  claim if succeeds {
    catalog.encodings.size == before.size + variants.size
      and (every id, encoding in before { catalog.encodings[id] == encoding })
      and (every at, variant in variants { catalog.encodings[before.size + at].encodes(variant) })
      and (every id in before.size..catalog.encodings.size { not catalog.encodings[id].is_retired })
      and catalog.space.free_words == (old catalog).space.free_words - pattern_count(variants)
  }

  check_names(catalog, variants)
  check_room(words_needed(variants, catalog.word_bits), catalog.space.free_words)
  catalog.add_all_unchecked(variants)
}

fn check_names(catalog: Catalog, variants: [Variant]) fails LayoutError {
  claim succeeds == are_new(variants, catalog.encodings)

  var seen = Set<Text>()
  for at, variant in variants {
    invariant every i in 0..at { seen.has(variants[i].name) }
    invariant every name in seen {
      any i in 0..at { variants[i].name == name }
    }

    if catalog.ids.has(variant.name) or seen.has(variant.name) { fail :name_taken(variant.name) }
    if variant.repeated_field() is some(field) { fail :repeated_field(variant.name, field) }
    seen.add(variant.name)
  }
}

// Whether each variant has a name of its own, and so does each of its fields.
pub spec fn are_new(variants: [Variant], encodings: [Encoding]) -> Bool {
  are_distinct(variants) and every variant in variants {
    every encoding in encodings { encoding.name != variant.name }
  }
}
