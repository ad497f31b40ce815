// A layout as JSON.
//
// Loading lays the saved variants out again, in the order that they were added, and then compares
// the result with the text. So a loaded layout keeps every rule that a new one does, and a bad
// merge or a deleted variant is refused before it can give out a tag twice. It also means that the
// way space.stet chooses blocks is part of this format.

import json { Json }

import ./block { Bits }
import ./catalog { Catalog, LayoutError, WordBits }
import ./encoding { Encoding }
import ./variant { Field, Variant }

// `free_words` shows if variants are missing from the end of the list, which moves no other tag.
data SavedLayout { word_bits: WordBits, variants: List<SavedVariant>, free_words: i128 }
data SavedVariant { name: Text, tag: Text, is_retired: Bool, fields: List<SavedField> }
data SavedField { name: Text, bits: Bits, shift: Int }

SavedLayout is Json { is_saved = true }

pub type LoadError =
  | malformed(reason: Text)
  | impossible(reason: LayoutError)
  | moved(variant: Text)
  | wrong_room(saved_words: i128, free_words: i128)

LoadError is Shown {
  fn text(self) -> Text {
    match self {
      :malformed(reason) => "this isn't a saved layout: {reason}"
      :impossible(reason) => "the saved variants can't be laid out: {reason}"
      :moved(variant) =>
        "the saved layout was edited: the tag or fields of {variant} aren't where they belong"
      :wrong_room(saved, free) => "the saved layout was edited: it says that {saved} words are free, but its variants leave {free}"
    }
  }
}

pub fn save(catalog: Catalog) -> Text {
  saved = SavedLayout {
    word_bits: catalog.word_bits,
    variants: catalog.encodings.map(saved_variant),
    free_words: catalog.space.free_words,
  }

  json.pretty(json.encode(saved)) + "\n"
}

pub fn load(text: [u8]) -> Catalog fails LoadError {
  // An unknown member may be a later release's, and change what the words mean.
  saved = json.decode_strict<SavedLayout>(text) catch e { fail :malformed("{e}") }

  var catalog = Catalog.new(saved.word_bits)
  catalog.add_all(saved.variants.map(listed_variant)) catch e { fail :impossible(e) }
  for id, variant in saved.variants {
    if variant.is_retired { catalog.retire(variant.name) }
    if saved_variant(catalog.encodings[id]) != variant { fail :moved(variant.name) }
  }

  free_words = catalog.space.free_words
  if saved.free_words != free_words { fail :wrong_room(saved.free_words, free_words) }
  catalog
}

fn saved_variant(encoding: Encoding) -> SavedVariant {
  SavedVariant {
    name: encoding.name,
    tag: encoding.tag_digits(),
    is_retired: encoding.is_retired,
    fields: encoding.slots.map(slot => SavedField {
      name: slot.name,
      bits: slot.bits,
      shift: slot.shift,
    }),
  }
}

fn listed_variant(saved: SavedVariant) -> Variant {
  Variant(saved.name, saved.fields.map(field => Field(field.name, field.bits)))
}
