// Checks a list of variants before any of them gets a tag, whether it's from an extension, a
// followed list or a saved layout.

import ./catalog { WordBits }
import ./variant { Variant, has_name, pattern_count }

pub type LayoutError =
  | name_taken(variant: Text)
  | repeated_field(variant: Text, field: Text)
  | too_wide(variant: Text, payload_bits: Int, word_bits: Int)
  | no_room(needed_words: i128, free_words: i128)
  | unknown_name(variant: Text)
  | retired(variant: Text)

LayoutError is Shown {
  fn text(self) -> Text {
    match self {
      :name_taken(variant) => "another variant is already named {variant}"
      :repeated_field(variant, field) => "{variant} has two fields named {field}"
      :too_wide(variant, payload_bits, word_bits) =>
        "the fields of {variant} take {payload_bits} bits, but a word has {word_bits}"
      :no_room(needed, free) => "too few words are free: the variants need {needed}, of {free} left"
      :unknown_name(variant) => "there's no variant named {variant} to retire"
      :retired(variant) => "{variant} is listed, but it's retired for good"
    }
  }
}

pub type NameVerdict = allowed | taken | retired

// Refuses the first variant that has a wrong name or a repeated field, and otherwise returns the
// names. `judge` is given a variant's position, and whether an earlier one has its name. Each
// caller claims which lists its own `judge` lets through.
pub fn checked_names(variants: [Variant], judge: pure fn(Int, Bool) -> NameVerdict) -> Set<Text>
    fails LayoutError {
  var seen = Set<Text>()
  for at, variant in variants {
    invariant every name: Text { seen.has(name) == has_name(variants[..at], name) }

    match judge(at, seen.has(variant.name)) {
      :taken => fail :name_taken(variant.name)
      :retired => fail :retired(variant.name)
      :allowed => {}
    }

    if variant.repeated_field() is some(field) { fail :repeated_field(variant.name, field) }
    seen.add(variant.name)
  }

  seen
}

// Returns how many words the variants would use. It fails if one of them is wider than a word.
pub fn words_needed(variants: [Variant], word_bits: WordBits) -> i128 fails LayoutError {
  claim if succeeds {
    result == pattern_count(variants)
  } else {
    pattern_count(variants) > 1 << word_bits
  }

  var needed: i128 = 0
  for at, variant in variants {
    invariant needed == pattern_count(variants[..at]) and needed <= at << 64

    bits = variant.payload_bits()
    if bits > word_bits { fail :too_wide(variant.name, bits, word_bits) }
    needed += i128(1) << bits
  }

  needed
}

pub fn check_room(needed_words: i128, free_words: i128) fails LayoutError {
  claim succeeds == (needed_words <= free_words)

  if needed_words > free_words { fail :no_room(needed_words, free_words) }
}
