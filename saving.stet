// A layout as JSON.
//
// Loading lays the saved versions out again, in the order that they were added, and then compares
// the result with the text. So a loaded layout keeps every rule that a new one does, though an edit
// or a merge that leaves the text consistent isn't noticed. It also means that the way space.stet
// chooses blocks is part of this format.

import json { Json }

import ./block { Bits }
import ./catalog { Catalog, WordBits, versions_rise }
import ./encoding { Encoding, binary_digits }
import ./lemmas/replaying { listed_versions_fit, next_version_differs, versions_fix_the_layout }
import ./listing { LayoutError, check_room, checked_names, words_needed }
import ./variant { Field, Variant, pattern_count }

// `free_words` shows if versions are missing from the end of the list, which moves no other tag.
data SavedLayout { word_bits: WordBits, variants: List<SavedVariant>, free_words: i128 }

// One version of a variant. A first version has no `version` member, so that releases from before
// versions can read a layout until one of its variants is revised.
data SavedVariant {
  name: Text,
  version: Int?,
  tag: Text,
  is_retired: Bool,
  fields: List<SavedField>,
}

data SavedField { name: Text, bits: Bits, shift: Int }

SavedLayout is Json { is_saved = true }
SavedVariant is Json { null_is_none = false }

pub type LoadError =
  | malformed(reason: Text)
  | impossible(reason: LayoutError)
  | moved(variant: Text)
  | wrong_room(saved_words: i128, free_words: i128)
  | wrong_versions(variant: Text)

LoadError is Shown {
  fn text(self) -> Text {
    match self {
      :malformed(reason) => "this isn't a saved layout: {reason}"
      :impossible(reason) => "the saved variants can't be laid out: {reason}"
      :moved(variant) =>
        "the saved layout was edited: the tag or fields of {variant} aren't where they belong"
      // This gives no number, since the right one would make a file that has lost a version load.
      :wrong_room(..) =>
        "the saved layout was edited: its room doesn't match its variants, so restore a good copy"
      :wrong_versions(variant) =>
        "the saved layout was edited: the versions of {variant} don't replace one another in turn"
    }
  }
}

pub fn save(catalog: Catalog) -> Text {
  claim describes(result, catalog)

  saved = SavedLayout {
    word_bits: catalog.word_bits,
    variants: catalog.encodings.map(saved_variant),
    free_words: catalog.space.free_words,
  }

  compact = json.encode(saved)
  indented = json.pretty(compact) + "\n"
  prove saved.describes(catalog) and json.means_strictly(compact, saved)

  // `load` refuses half a surrogate pair. Indenting shouldn't add one, but std only proves that the
  // compact text has none.
  if json.has_lone_surrogate(indented) { compact } else { indented }
}

pub fn load(text: [u8]) -> Catalog fails LoadError {
  claim if succeeds { describes(text, result) }
  claim every original: Catalog {
    if describes(text, original) { succeeds and result.is_same_as(original) }
  }

  // An unknown member may be a later release's, and change what the words mean.
  saved = json.decode_strict<SavedLayout>(text) catch e { fail :malformed("{e}") }
  rebuild(saved)
}

fn rebuild(saved: SavedLayout) -> Catalog fails LoadError {
  claim if succeeds { saved.describes(result) }
  claim every original: Catalog {
    if saved.describes(original) { succeeds and result.is_same_as(original) }
  }

  variants = saved.variants.map(listed_variant)

  // If some layout was saved as this, its versions fit again, and get the same tags again.
  prove every original: Catalog {
    if saved.describes(original) { original.lists(variants) }
  }

  prove every original: Catalog {
    if saved.describes(original) {
      are_well_named(saved.variants, variants) and pattern_count(variants) <= 1 << saved.word_bits
    }
  } by {
    if saved.describes(original) {
      listed_versions_fit(original, variants)
      versions_rise(original)
    }
  }

  var catalog = Catalog.new(saved.word_bits)
  check_saved_names(saved.variants, variants) catch e { fail :impossible(e) }
  check_room(words_needed(variants, saved.word_bits), catalog.space.free_words) catch e {
    fail :impossible(e)
  }

  for id, variant in variants {
    invariant catalog.word_bits == saved.word_bits and catalog.lists(variants[..id])
    invariant catalog.space.free_words == (1 << saved.word_bits) - pattern_count(variants[..id])
    invariant every _, newest in catalog.ids { not catalog.encodings[newest].is_retired }

    prove every original: Catalog {
      if saved.describes(original) { not catalog.has_as_newest(variant) }
    } by {
      if saved.describes(original) { next_version_differs(original, catalog, variants) }
    }

    // No list could have made such a version, and `check_continues` relies on there being none.
    if catalog.has_as_newest(variant) { fail :wrong_versions(variant.name) }
    catalog.add_unchecked(variant)
  }

  spec added = catalog
  prove every original: Catalog {
    if saved.describes(original) { added.reads_like(original) }
  } by {
    if saved.describes(original) { versions_fix_the_layout(added, original, variants) }
  }

  prove every original: Catalog {
    if saved.describes(original) {
      every id, encoding in added.encodings {
        if encoding.is_retired { original.encodings[id].is_retired }
      }
    }
  }

  for id, variant in saved.variants {
    invariant catalog.reads_like(added)
    invariant every i in 0..id { saved.variants[i].describes(catalog.encodings[i]) }
    invariant every i in id..variants.size {
      catalog.encodings[i].is_retired == added.encodings[i].is_retired
    }

    // An older version is retired already, and its name means the newest.
    if variant.is_retired and catalog.encodings[id].is_current() { catalog.retire(variant.name) }

    expected = saved_variant(catalog.encodings[id])
    if variant.version != expected.version or variant.is_retired != expected.is_retired {
      fail :wrong_versions(variant.name)
    }

    if variant != expected { fail :moved(variant.name) }
  }

  free_words = catalog.space.free_words
  if saved.free_words != free_words { fail :wrong_room(saved.free_words, free_words) }
  catalog
}

// Only a later version may repeat a name, so two variants that were given one name aren't taken for
// versions of one.
fn check_saved_names(saved: [SavedVariant], variants: [Variant]) fails LayoutError {
  require saved.size == variants.size

  claim succeeds == are_well_named(saved, variants)

  _ = checked_names(variants, (id, is_repeated) => {
    if is_repeated and saved[id].version is none { :taken } else { :allowed }
  })
}

fn saved_variant(encoding: Encoding) -> SavedVariant {
  claim result.describes(encoding)

  SavedVariant {
    name: encoding.name,
    version: if encoding.version == 1 { none } else { encoding.version },
    tag: encoding.tag_digits(),
    is_retired: encoding.is_retired,
    fields: encoding.slots.map(slot => SavedField {
      name: slot.name,
      bits: slot.bits,
      shift: slot.shift,
    }),
  }
}

fn listed_variant(saved: SavedVariant) -> Variant {
  Variant(saved.name, saved.fields.map(field => Field(field.name, field.bits)))
}

spec fn are_well_named(saved: [SavedVariant], variants: [Variant]) -> Bool {
  saved.size == variants.size and every j, variant in variants {
    variant.has_distinct_fields()
      and (saved[j].version is not none or every i in 0..j { variants[i].name != variant.name })
  }
}

// Whether the text is JSON for a SavedLayout that matches the catalog in every member.
pub spec fn describes(text: [u8], catalog: Catalog) -> Bool {
  is_utf8(json.unmarked(text)) and any saved: SavedLayout {
    json.means_strictly(json.unmarked(text), saved) and saved.describes(catalog)
  }
}

spec fn SavedLayout.describes(self, catalog: Catalog) -> Bool {
  @word_bits == catalog.word_bits
    and @free_words == catalog.space.free_words
    and @variants.size == catalog.encodings.size
    and every id, variant in @variants { variant.describes(catalog.encodings[id]) }
}

spec fn SavedVariant.describes(self, encoding: Encoding) -> Bool {
  @name == encoding.name
    and (if encoding.version == 1 { @version is none } else { @version == encoding.version })
    and @tag.bytes == binary_digits(encoding.tag(), encoding.tag_bits)
    and @is_retired == encoding.is_retired
    and @fields.size == encoding.slots.size
    and every at, slot in encoding.slots {
      @fields[at].name == slot.name
        and @fields[at].bits == slot.bits
        and @fields[at].shift == slot.shift
    }
}
