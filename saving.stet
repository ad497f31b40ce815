// A layout as JSON.
//
// Loading lays the saved versions out again, in the order that they were added, and then compares
// the result with the text. So a loaded layout keeps every rule that a new one does, though an edit
// or a merge that leaves the text consistent isn't noticed. It also means that the way space.stet
// chooses blocks is part of this format.

import json { Json }

import ./block { Bits }
import ./catalog { Catalog, WordBits }
import ./encoding { Encoding, binary_digits }
import ./lemmas/replaying {
  listed_versions_fit, no_catalog_repeats_a_version, versions_fix_the_layout,
}
import ./listing { LayoutError, check_room, checked_names, words_needed }
import ./variant { Field, Variant, pattern_count }

// `free_words` shows if versions are missing from the end of the list, which moves no other tag.
data SavedLayout { word_bits: WordBits, variants: List<SavedVariant>, free_words: i128 }

// One version of a variant. A first version has no `version` member, so that releases from before
// versions can read a layout until one of its variants is revised.
data SavedVariant {
  name: Text,
  version: Int?,
  tag: Text,
  is_retired: Bool,
  fields: List<SavedField>,
}

data SavedField { name: Text, bits: Bits, shift: Int }

SavedLayout is Json { is_saved = true }
SavedVariant is Json { null_is_none = false }

pub type LoadError =
  | malformed(reason: Text)
  | impossible(reason: LayoutError)
  | moved(variant: Text)
  | wrong_room(saved_words: i128, free_words: i128)
  | wrong_versions(variant: Text)

LoadError is Shown {
  fn text(self) -> Text {
    match self {
      :malformed(reason) => "this isn't a saved layout: {reason}"
      :impossible(reason) => "the saved variants can't be laid out: {reason}"
      :moved(variant) =>
        "the saved layout was edited: the tag or fields of {variant} aren't where they belong"
      // This gives no number, since the right one would make a file that has lost a version load.
      :wrong_room(..) =>
        "the saved layout was edited: its room doesn't match its variants, so restore a good copy"
      :wrong_versions(variant) =>
        "the saved layout was edited: the versions of {variant} don't replace one another in turn"
    }
  }
}

pub fn save(catalog: Catalog) -> Text {
  claim describes(result, catalog)

  saved = SavedLayout {
    word_bits: catalog.word_bits,
    variants: catalog.encodings.map(saved_variant),
    free_words: catalog.space.free_words,
  }

  compact = json.encode(saved)
  indented = json.pretty(compact) + "\n"
  prove saved.describes(catalog) and json.means_strictly(compact, saved)

  // `load` refuses half a surrogate pair. Indenting shouldn't add one, but std only proves that the
  // compact text has none.
  if json.has_lone_surrogate(indented) { compact } else { indented }
}

pub fn load(text: [u8]) -> Catalog fails LoadError {
  claim if succeeds { describes(text, result) }
  claim every original: Catalog {
    if describes(text, original) { succeeds and result.is_same_as(original) }
  }

  // An unknown member may be a later release's, and change what the words mean.
  saved = json.decode_strict<SavedLayout>(text) catch e { fail :malformed("{e}") }
  rebuild(saved)
}

fn rebuild(saved: SavedLayout) -> Catalog fails LoadError {
  claim if succeeds { saved.describes(result) }
  claim every original: Catalog {
    if saved.describes(original) { succeeds and result.is_same_as(original) }
  }

  versions = saved.variants.map(name_and_fields)
  check_possible(saved, versions) catch e { fail :impossible(e) }

  var catalog = lay_out(saved.word_bits, versions)
  retire_as_saved(edit catalog, saved)
  check_agreement(saved, catalog)
  catalog
}

fn check_possible(saved: SavedLayout, versions: [Variant]) fails LayoutError {
  require saved.variants.size == versions.size

  spec fits = pattern_count(versions) <= 1 << saved.word_bits

  claim succeeds == (are_well_named(saved.variants, versions) and fits)
  claim every original: Catalog {
    if saved.describes(original) and original.lists(versions) { succeeds }
  } by {
    if saved.describes(original) and original.lists(versions) {
      listed_versions_fit(original, versions)
    }
  }

  check_saved_names(saved.variants, versions)
  check_room(words_needed(versions, saved.word_bits), i128(1) << saved.word_bits)
}

// Only a later version may repeat a name, so two variants that were given one name aren't taken for
// versions of one.
fn check_saved_names(saved: [SavedVariant], versions: [Variant]) fails LayoutError {
  require saved.size == versions.size

  claim succeeds == are_well_named(saved, versions)

  _ = checked_names(versions, (id, is_repeated) => {
    if is_repeated and saved[id].version is none { :taken } else { :allowed }
  })
}

// Gives each version its number and its tag again, and leaves every variant in use. It takes the
// list, since borrowing it made a large load need more memory, and up to a fifth more time.
fn lay_out(word_bits: WordBits, take versions: List<Variant>) -> Catalog fails LoadError {
  proved require every version in versions { version.has_distinct_fields() }
  proved require pattern_count(versions) <= 1 << word_bits

  claim if succeeds { result.word_bits == word_bits and result.lists(versions) }
  claim if succeeds {
    every _, newest in result.ids { not result.encodings[newest].is_retired }
  }

  claim every original: Catalog {
    if original.word_bits == word_bits and original.lists(versions) {
      succeeds and result.reads_like(original)
    }
  } by {
    if succeeds and original.word_bits == word_bits and original.lists(versions) {
      versions_fix_the_layout(result, original, versions)
    }
  }

  var catalog = Catalog.new(word_bits)
  for id, version in versions {
    invariant catalog.word_bits == word_bits and catalog.lists(versions[..id])
    invariant catalog.space.free_words == (1 << word_bits) - pattern_count(versions[..id])
    invariant every _, newest in catalog.ids { not catalog.encodings[newest].is_retired }

    proof no_catalog_repeats_a_version(catalog, versions)

    // No list could have made such a version, and `check_continues` relies on there being none.
    if catalog.has_as_newest(version) { fail :wrong_versions(version.name) }
    catalog.add_unchecked(version)
  }

  catalog
}

// Retires each variant whose newest version was saved as retired.
fn retire_as_saved(edit catalog: Catalog, saved: SavedLayout) {
  proved require saved.variants.size == catalog.encodings.size
  proved require every id, version in saved.variants { version.name == catalog.encodings[id].name }

  spec before = (old catalog).encodings

  claim catalog.reads_like(old catalog)
  claim every id, each in catalog.encodings {
    each.is_retired == (before[id].is_retired or saved.variants[id].is_retired)
  }

  for id, version in saved.variants {
    invariant catalog.reads_like(old catalog)
    invariant every i, each in catalog.encodings {
      each.is_retired == (before[i].is_retired or (i < id and saved.variants[i].is_retired))
    }

    if version.is_retired and catalog.encodings[id].is_current() { catalog.retire(version.name) }
  }
}

// Fails at the lowest id where the two differ, and after that if their room does.
fn check_agreement(saved: SavedLayout, catalog: Catalog) fails LoadError {
  proved require saved.word_bits == catalog.word_bits
  proved require saved.variants.size == catalog.encodings.size

  claim succeeds == saved.describes(catalog)

  for id, found in saved.variants {
    expected = saved_variant(catalog.encodings[id])
    if found.version != expected.version or found.is_retired != expected.is_retired {
      fail :wrong_versions(found.name)
    }

    if found != expected { fail :moved(found.name) }
  }

  free_words = catalog.space.free_words
  if saved.free_words != free_words { fail :wrong_room(saved.free_words, free_words) }
}

fn saved_variant(encoding: Encoding) -> SavedVariant {
  claim result.describes(encoding)

  SavedVariant {
    name: encoding.name,
    version: if encoding.version == 1 { none } else { encoding.version },
    tag: encoding.tag_digits(),
    is_retired: encoding.is_retired,
    fields: encoding.slots.map(slot => SavedField {
      name: slot.name,
      bits: slot.bits,
      shift: slot.shift,
    }),
  }
}

fn name_and_fields(saved: SavedVariant) -> Variant {
  Variant(saved.name, saved.fields.map(field => Field(field.name, field.bits)))
}

spec fn are_well_named(saved: [SavedVariant], versions: [Variant]) -> Bool {
  saved.size == versions.size and every j, each in versions {
    each.has_distinct_fields()
      and (saved[j].version is not none or every i in 0..j { versions[i].name != each.name })
  }
}

// Whether the text is JSON for a SavedLayout that matches the catalog in every member.
pub spec fn describes(text: [u8], catalog: Catalog) -> Bool {
  is_utf8(json.unmarked(text)) and any saved: SavedLayout {
    json.means_strictly(json.unmarked(text), saved) and saved.describes(catalog)
  }
}

spec fn SavedLayout.describes(self, catalog: Catalog) -> Bool {
  @word_bits == catalog.word_bits
    and @free_words == catalog.space.free_words
    and @variants.size == catalog.encodings.size
    and every id, variant in @variants { variant.describes(catalog.encodings[id]) }
}

spec fn SavedVariant.describes(self, encoding: Encoding) -> Bool {
  @name == encoding.name
    and (if encoding.version == 1 { @version is none } else { @version == encoding.version })
    and @tag.bytes == binary_digits(encoding.tag(), encoding.tag_bits)
    and @is_retired == encoding.is_retired
    and @fields.size == encoding.slots.size
    and every at, slot in encoding.slots {
      @fields[at].name == slot.name
        and @fields[at].bits == slot.bits
        and @fields[at].shift == slot.shift
    }
}
