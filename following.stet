// Changes a layout to match the user's whole list of variants.

import ./catalog { Catalog }
import ./encoding { Encoding }
import ./listing { LayoutError, check_room, checked_names, words_needed }
import ./room { Room }
import ./variant { Variant, are_distinct, has_name, pattern_count }

// What following a list does. `added` and `revised` are in the list's order, and `retired` is in
// the order of the variants' newest ids.
pub data Changes { added: List<Text>, revised: List<Text>, retired: List<Text>, room: Room }

// Returns whether the layout already matched the list.
pub fn Changes.is_empty(self) -> Bool {
  @added.is_empty() and @revised.is_empty() and @retired.is_empty()
}

Changes is Shown {
  fn text(self) -> Text {
    var text = if @is_empty() { "no changes; " } else { "" }
    if not @added.is_empty() { text.add("added {@added.join(", ")}; ") }
    if not @revised.is_empty() { text.add("revised {@revised.join(", ")}; ") }
    if not @retired.is_empty() { text.add("retired {@retired.join(", ")}; ") }
    "{text}{@room}"
  }
}

pub fn follow(edit catalog: Catalog, variants: [Variant]) -> Changes fails LayoutError {
  spec before = (old catalog).encodings
  spec changed = unmatched(variants, before)

  claim succeeds == can_follow(old catalog, variants)
  claim if fails { identical(catalog, old catalog) }
  claim catalog.word_bits == (old catalog).word_bits
  claim if succeeds {
    result.describe(old catalog, variants) and result.room.free_words == catalog.space.free_words
  }

  claim if succeeds {
    catalog.encodings.size == before.size + changed.size and every at, variant in changed {
      catalog.encodings[before.size + at].encodes(variant)
        and not catalog.encodings[before.size + at].is_retired
    }
  }

  claim if succeeds {
    every id, encoding in before {
      catalog.encodings[id].reads_like(encoding)
        and catalog.encodings[id].is_retired
          == (encoding.is_retired or not is_listed(encoding, variants))
    }
  }

  changes = preview(catalog, variants)
  prove every encoding in before {
    if not encoding.is_retired {
      changes.retired.has(encoding.name) == not has_name(variants, encoding.name)
    }
  }

  prove every encoding in before {
    if not encoding.is_retired and has_name(variants, encoding.name) {
      has_name(changed, encoding.name) == not is_listed(encoding, variants)
    }
  }

  prove every name in changes.retired {
    any encoding in before { encoding.name == name }
  }

  catalog.add_all_unchecked(changed_variants(catalog, variants))
  catalog.retire_all(changes.retired)
  changes
}

pub fn preview(catalog: Catalog, variants: [Variant]) -> Changes fails LayoutError {
  claim succeeds == can_follow(catalog, variants)
  claim if succeeds { result.describe(catalog, variants) }

  listed = listed_names(catalog, variants)
  changed = changed_variants(catalog, variants)
  needed = words_needed(changed, catalog.word_bits)
  check_room(needed, catalog.space.free_words)

  names = changed.map(variant => variant.name)
  proof filter_same(
    catalog.encodings,
    encoding => encoding.is_current() and not listed.has(encoding.name),
    encoding => not encoding.is_retired and not has_name(variants, encoding.name),
  )

  dropped =
    catalog.encodings.filter(encoding => encoding.is_current() and not listed.has(encoding.name))
  prove identical(names, unmatched(variants, catalog.encodings).map(variant => variant.name))
  prove identical(
    dropped,
    catalog.encodings.filter(
      encoding => not encoding.is_retired and not has_name(variants, encoding.name)
    ),
  )
  Changes {
    added: names.filter(name => not catalog.ids.has(name)),
    revised: names.filter(name => catalog.ids.has(name)),
    retired: dropped.map(encoding => encoding.name),
    room: Room.new(catalog.space.free_words - needed, catalog.word_bits),
  }
}

// Returns the variants that need a new tag.
fn changed_variants(catalog: Catalog, variants: [Variant]) -> List<Variant> {
  proved require are_listable(variants, catalog)

  claim identical(result, unmatched(variants, catalog.encodings)) and are_distinct(result)
  claim every variant in result { not catalog.has_as_newest(variant) }

  prove every variant in variants {
    catalog.has_as_newest(variant) == is_matched(variant, catalog.encodings)
  }

  proof unmatched_are_distinct(variants, catalog.encodings)
  variants.filter(variant => not catalog.has_as_newest(variant))
}

// A name may be new or in use, but not retired.
fn listed_names(catalog: Catalog, variants: [Variant]) -> Set<Text> fails LayoutError {
  claim succeeds == are_listable(variants, catalog)
  claim if succeeds {
    every name: Text { result.has(name) == has_name(variants, name) }
  }

  checked_names(variants, (at, is_repeated) => {
    if is_repeated { return :taken }
    if catalog.status(variants[at].name) is :retired(_) { :retired } else { :allowed }
  })
}

// Whether a current version has the variant's name and fields.
pub spec fn is_matched(variant: Variant, encodings: [Encoding]) -> Bool {
  any encoding in encodings { not encoding.is_retired and encoding.encodes(variant) }
}

// Whether the list has the version's name, with its fields.
pub spec fn is_listed(encoding: Encoding, variants: [Variant]) -> Bool {
  any variant in variants { encoding.encodes(variant) }
}

// The variants that following the list adds or revises.
pub spec fn unmatched(variants: [Variant], encodings: [Encoding]) -> [Variant] {
  variants.filter(variant => not is_matched(variant, encodings))
}

// Whether no name or field is repeated, and no name is a retired variant's.
spec fn are_listable(variants: [Variant], catalog: Catalog) -> Bool {
  are_distinct(variants) and every variant in variants {
    if catalog.ids.get(variant.name) is some(id) { not catalog.encodings[id].is_retired }
  }
}

pub spec fn can_follow(catalog: Catalog, variants: [Variant]) -> Bool {
  are_listable(variants, catalog)
    and pattern_count(unmatched(variants, catalog.encodings)) <= catalog.space.free_words
}

// Whether these are the names, in order, and the room that following the list should report.
internal spec fn Changes.describe(self, catalog: Catalog, variants: [Variant]) -> Bool {
  changed = unmatched(variants, catalog.encodings)
  names = changed.map(variant => variant.name)
  dropped = catalog.encodings.filter(
    encoding => not encoding.is_retired and not has_name(variants, encoding.name)
  )
  @added == names.filter(name => not catalog.ids.has(name))
    and @revised == names.filter(name => catalog.ids.has(name))
    and @retired == dropped.map(encoding => encoding.name)
    and @room.free_words == catalog.space.free_words - pattern_count(changed)
    and @room.total_words == 1 << catalog.word_bits
}

proof fn unmatched_are_distinct(variants: [Variant], encodings: [Encoding]) {
  require are_distinct(variants)

  claim are_distinct(unmatched(variants, encodings))

  if variants.last() is some(last) {
    others = variants[..variants.size - 1]
    unmatched_are_distinct(others, encodings)
  }
}
