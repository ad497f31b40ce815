// Adding a catalog's versions to an empty one, in order, gives the same catalog. Loading and
// `check_continues` both rely on that.

import ../catalog { Catalog, is_unused }
import ../encoding { fields_fix_the_slots }
import ../variant { Variant, pattern_count }

// If a catalog's versions are added to another in turn, none has its name's newest fields.
pub proof fn next_version_differs(whole: Catalog, start: Catalog, versions: [Variant]) {
  spec id = start.encodings.size

  require whole.lists(versions), id < versions.size, start.lists(versions[..id])

  claim not start.has_as_newest(versions[id])

  if start.ids.get(versions[id].name) is some(newest) {
    prove whole.encodings[id].revises(whole.encodings[newest])
    if start.has_as_newest(versions[id]) {
      fields_fix_the_slots(whole.encodings[newest], whole.encodings[id], versions[id])
    }
  }
}

// So if the next version has its name's newest fields, no catalog has these versions.
pub proof fn no_catalog_repeats_a_version(start: Catalog, versions: [Variant]) {
  spec id = start.encodings.size

  require id < versions.size, start.lists(versions[..id])

  claim every whole: Catalog {
    if whole.lists(versions) { not start.has_as_newest(versions[id]) }
  } by {
    if whole.lists(versions) { next_version_differs(whole, start, versions) }
  }
}

// If the first `count` versions have the same names, they have the same numbers.
pub proof fn names_fix_the_versions(a: Catalog, b: Catalog, count: Int) {
  require 0 <= count <= a.encodings.size, count <= b.encodings.size
  require every id in 0..count { a.encodings[id].name == b.encodings[id].name }

  claim every id in 0..count { a.encodings[id].version == b.encodings[id].version }

  if count > 0 {
    id = count - 1
    names_fix_the_versions(a, b, id)
    prove a.encodings[id].version <= b.encodings[id].version
    prove b.encodings[id].version <= a.encodings[id].version
  }
}

// A catalog's versions all have distinct fields, and would fit in an empty one.
pub proof fn listed_versions_fit(catalog: Catalog, versions: [Variant]) {
  require catalog.lists(versions)

  claim every version in versions { version.has_distinct_fields() }
  claim pattern_count(versions) + catalog.space.free_words == 1 << catalog.word_bits

  prove every id, version in versions {
    catalog.encodings[id].block.bits == version.fields.sum(field => field.bits)
  }
}

// The tags and bit positions depend only on the word's width, and on the versions in their order.
// It makes no difference which were added together, or retired.
pub proof fn versions_fix_the_layout(a: Catalog, b: Catalog, versions: [Variant]) {
  require a.word_bits == b.word_bits, a.lists(versions), b.lists(versions)

  claim a.reads_like(b)

  prove every id, version in versions { a.encodings[id].slots == b.encodings[id].slots } by {
    fields_fix_the_slots(a.encodings[id], b.encodings[id], version)
  }

  fields_fix_the_tags(a, b, versions.size)
  names_fix_the_versions(a, b, versions.size)
}

// If the first `count` versions have the same fields, they have the same tags, whatever follows.
pub proof fn fields_fix_the_tags(a: Catalog, b: Catalog, count: Int) {
  require a.word_bits == b.word_bits, 0 <= count <= a.encodings.size, count <= b.encodings.size
  require every id in 0..count { a.encodings[id].slots == b.encodings[id].slots }

  claim every id in 0..count { a.encodings[id].block == b.encodings[id].block }

  if count > 0 {
    id = count - 1
    fields_fix_the_tags(a, b, id)

    // Each one's block was free in the other, so neither can be the lower.
    prove is_unused(a.encodings[id].block, b.encodings, id)
      and is_unused(b.encodings[id].block, a.encodings, id)
  }
}
