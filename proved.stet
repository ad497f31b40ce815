// Laws about several calls. This file is only here for its proofs, and users can't import it.

import ./continuity { retired_ids_stay }
import ./encoding { Encoding, fields_fix_the_slots, fields_fix_the_word }
import ./following { is_listed, is_matched, unmatched }
import ./lemmas/replaying {
  fields_fix_the_tags, listed_versions_fit, names_fix_the_versions, next_version_differs,
  versions_fix_the_layout,
}
import ./oneword { Field, Id, Layout, LoadError, Variant }
import ./variant { are_distinct, has_name, pattern_count }

// What's packed unpacks as the same version, with the same values.
pub fn unpack_undoes_pack(layout: Layout, id: Id, values: [u64]) -> Bool {
  claim result

  word = layout.pack_id(id, values) catch _ { return true }
  layout.unpack(word) is some(value) and value.id == id and value.fields() == values
}

// The same holds when the variant is chosen by its name, which means its newest version.
pub fn unpack_undoes_pack_by_name(layout: Layout, name: Str, values: [u64]) -> Bool {
  claim result

  word = layout.pack(name, values) catch _ { return true }
  layout.unpack(word) is some(value)
    and value.name() == name
    and layout.id_of(name) == value.id
    and value.fields() == values
}

// A word that unpacks packs back to itself, unless it's of an older version or a retired variant.
pub fn pack_undoes_unpack(layout: Layout, word: u64) -> Bool {
  claim result

  value = layout.unpack(word) else return true
  values = value.fields()
  packed = layout.pack_id(value.id, values) catch _ { return value.is_retired() }
  by_name = layout.pack(value.name(), values) catch _ { return false }
  proof fields_fix_the_word(value.encoding, packed, word, values)
  packed == word and by_name == word
}

// No word is two versions, or two values of one.
pub proof fn words_are_unambiguous(
  layout: Layout,
  a: Id,
  of_a: [u64],
  b: Id,
  of_b: [u64],
  word: u64,
) {
  require 0 <= a < layout.encodings().size, layout.encodings()[a].holds(word, of_a)
  require 0 <= b < layout.encodings().size, layout.encodings()[b].holds(word, of_b)

  claim a == b and of_a == of_b
}

// What's saved always loads, and as the same layout.
pub fn load_undoes_save(layout: Layout) -> Bool {
  claim result

  loaded = Layout.load(layout.save()) catch _ { return false }
  loaded.word_bits() == layout.word_bits()
    and loaded.encodings() == layout.encodings()
    and loaded.room() == layout.room()
}

// After a list is followed, the variants in use are just those listed, with the listed fields.
pub fn just_the_listed_are_in_use(take layout: Layout, variants: [Variant], name: Text) -> Bool {
  claim result

  follow_and_match(edit layout, variants) catch _ { return true }
  listed =
    variants.first_where(variant => variant.name == name) else return not layout.is_in_use(name)
  id = layout.id_of(name) else return false
  layout.is_in_use(name) and variant_of(layout.encodings()[id]) == listed
}

// Following the same variants again, in any order, is accepted and changes nothing.
pub fn following_again_changes_nothing(
  take layout: Layout,
  variants: [Variant],
  again: [Variant],
) -> Bool {
  proved require are_distinct(again)
  proved require (every variant in again { variants.has(variant) })
    and every variant in variants { again.has(variant) }

  claim result

  follow_and_match(edit layout, variants) catch _ { return true }
  followed = copy layout
  prove every variant in again { is_matched(variant, followed.encodings()) }
  prove every each in followed.encodings() { each.is_retired or is_listed(each, again) }
  proof filter_none(again, variant => not is_matched(variant, followed.encodings()))
  proof filter_none(
    followed.encodings(),
    each => not each.is_retired and not has_name(again, each.name),
  )
  changes = layout.follow(again) catch _ { return false }
  changes.is_empty()
    and layout.encodings() == followed.encodings()
    and layout.room() == followed.room()
}

fn follow_and_match(edit layout: Layout, variants: [Variant]) {
  claim if succeeds { are_distinct(variants) and layout.matches(variants) }

  spec changed = unmatched(variants, layout.encodings())
  prove every variant in variants {
    is_matched(variant, layout.encodings()) or changed.has(variant)
  }

  prove every variant in changed { variants.has(variant) }
  _ = layout.follow(variants)
}

// A check at startup finds no changes exactly when the layout matches the list.
pub fn empty_preview_means_a_match(layout: Layout, variants: [Variant]) -> Bool {
  claim result == (are_distinct(variants) and layout.matches(variants))

  proof filter_is(variants, variant => not is_matched(variant, layout.encodings()))
  proof filter_is(
    layout.encodings(),
    each => not each.is_retired and not has_name(variants, each.name),
  )
  changes = layout.preview(variants) catch _ { return false }
  changes.is_empty()
}

// A preview gives the same report as following the list, or else both are refused.
pub fn preview_agrees_with_follow(take layout: Layout, variants: [Variant]) -> Bool {
  claim result

  previewed = layout.preview(variants) catch _ {
    _ = layout.follow(variants) catch _ { return true }
    return false
  }

  changes = layout.follow(variants) catch _ { return false }
  changes == previewed
}

// A reader finds the same value in any field after a word is brought up to date, if a field that a
// version lacks is taken as 0.
pub fn upgrading_keeps_every_value(layout: Layout, word: u64, field: Str) -> Bool {
  claim result

  upgraded = layout.upgrade(word) catch _ { return true }
  before = layout.unpack(word) else return false
  after = layout.unpack(upgraded) else return false
  layout.id_of(before.name()) == after.id
    and not after.is_retired()
    and (after.field(field) else 0) == (before.field(field) else 0)
}

// After a rename, each word unpacks as it did, with the same values in the same order, and the room
// is the same.
pub fn renaming_keeps_every_word(
  take layout: Layout,
  name: Str,
  field: Str,
  new_name: Str,
  word: u64,
) -> Bool {
  claim result

  before = copy layout
  layout.rename_field(name, field, new_name) catch _ { return true }
  if layout.room() != before.room() { return false }

  meant = before.unpack(word) else return layout.unpack(word) is none
  layout.unpack(word) is some(value)
    and value.id == meant.id
    and value.name() == meant.name()
    and value.version() == meant.version()
    and value.fields() == meant.fields()
}

// A reader finds a renamed field's value under its new name, whichever version the word has.
pub fn readers_need_only_the_new_name(
  take layout: Layout,
  word: u64,
  field: Str,
  new_name: Str,
) -> Bool {
  claim result

  before = copy layout
  meant = before.unpack(word) else return true
  held = meant.field(field) else return true
  layout.rename_field(meant.name(), field, new_name) catch _ { return true }
  layout.unpack(word) is some(value)
    and value.field(new_name) == held
    and value.field(field) is none
}

// A rename never makes two fields into one, or one into two. Any two fields of a variant, in any of
// its versions, have the same name afterwards just if they did before.
pub fn renaming_joins_no_fields(
  take layout: Layout,
  name: Str,
  field: Str,
  new_name: Str,
) -> ProofOnly<Bool> {
  claim result

  spec before = layout.encodings()
  layout.rename_field(name, field, new_name) catch _ { return proof_only(true) }
  spec after = layout.encodings()
  proof_only(
    every a,
    one in before {
      every b, other in before {
        one.name != other.name or every i, x in one.slots {
          every j, y in other.slots {
            (after[a].slots[i].name == after[b].slots[j].name) == (x.name == y.name)
          }
        }
      }
    },
  )
}

// Renaming straight back is always accepted, and restores the layout and its saved text.
pub fn renaming_back_undoes_a_rename(
  take layout: Layout,
  name: Str,
  field: Str,
  new_name: Str,
) -> Bool {
  claim result

  before = copy layout
  layout.rename_field(name, field, new_name) catch _ { return true }
  layout.rename_field(name, new_name, field) catch _ { return false }
  layout.word_bits() == before.word_bits()
    and layout.encodings() == before.encodings()
    and layout.room() == before.room()
    and layout.save() == before.save()
}

// If the check passed before a rename, it passes once both layouts have had that rename.
pub fn the_same_rename_passes_the_check(
  take later: Layout,
  take earlier: Layout,
  name: Str,
  field: Str,
  new_name: Str,
) -> Bool {
  claim result

  later.check_continues(earlier) catch _ { return true }
  later.rename_field(name, field, new_name) catch _ { return true }
  earlier.rename_field(name, field, new_name) catch _ { return true }
  later.check_continues(earlier) catch _ { return false }
  true
}

// What can happen to a layout over a program's life. `next_release` saves it and loads the text.
pub type Step =
  | extend(add: List<Variant>, retire: List<Text>)
  | follow(List<Variant>)
  | rename(name: Text, field: Text, new_name: Text)
  | next_release

spec fn has_no_rename(steps: [Step]) -> Bool {
  every step in steps { step is not :rename(..) }
}

// A refused extension, list or rename is ignored, but a refused load would break the laws below.
fn take_step(edit layout: Layout, step: Step) fails LoadError {
  spec before = (old layout).encodings()

  claim succeeds and layout.encodings().size >= before.size
  claim layout.word_bits() == (old layout).word_bits()
  claim every id, each in before {
    layout.encodings()[id].is_laid_out_like(each)
      and (layout.encodings()[id].is_retired or not each.is_retired)
  }

  claim if step is not :rename(..) { layout.continues(old layout) }

  match step {
    :extend(add, retire) => _ = layout.extend(add, retire) catch _ { return }
    :follow(variants) => _ = layout.follow(variants) catch _ { return }
    :rename(name, field, new_name) => layout.rename_field(name, field, new_name) catch _ { return }
    :next_release => layout = Layout.load(layout.save())
  }

  proof retired_ids_stay(layout.catalog, (old layout).catalog)
}

// A word keeps its variant, version and values through any run of steps, and only a rename changes
// what its fields are called.
pub fn words_keep_their_meaning(take layout: Layout, word: u64, steps: [Step]) -> Bool {
  claim result

  first = copy layout
  meant = first.unpack(word) else return true
  for step in steps {
    // The word's version keeps its id, its tag and its fields.
    invariant layout.encodings().size > meant.id
      and layout.encodings()[meant.id].is_laid_out_like(meant.encoding)
    invariant if has_no_rename(steps) { layout.encodings()[meant.id].slots == meant.encoding.slots }

    take_step(edit layout, step) catch _ { return false }
  }

  layout.unpack(word) is some(value)
    and value.id == meant.id
    and value.name() == meant.name()
    and value.version() == meant.version()
    and (steps.any(step => step is :rename(..)) or value.encoding.slots == meant.encoding.slots)
    and value.fields() == meant.fields()
}

// No word of a retired variant or an older version is ever packed again, by any id in any release.
pub fn retired_words_never_return(
  take layout: Layout,
  word: u64,
  steps: [Step],
  id: Id,
  values: [u64],
) -> Bool {
  claim result

  if layout.unpack(word)?.is_retired() != true { return true }
  is_not_packed_after(layout, word, steps, id, values)
}

// Takes the steps, and returns whether packing the values then gives another word, or is refused.
fn is_not_packed_after(
  take layout: Layout,
  word: u64,
  steps: [Step],
  id: Id,
  values: [u64],
) -> Bool {
  proved require any each in layout.encodings() { each.owns(word) and each.is_retired }

  claim result

  for step in steps {
    invariant any each in layout.encodings() { each.owns(word) and each.is_retired }

    take_step(edit layout, step) catch _ { return false }
  }

  packed = layout.pack_id(id, values) catch _ { return true }
  packed != word
}

// If the check passes, a word of the earlier layout means the same in the later one.
pub fn checked_words_keep_their_meaning(later: Layout, earlier: Layout, word: u64) -> Bool {
  claim result

  later.check_continues(earlier) catch _ { return true }
  meant = earlier.unpack(word) else return true
  later.unpack(word) is some(value)
    and value.id == meant.id
    and value.name() == meant.name()
    and value.version() == meant.version()
    and value.encoding.slots == meant.encoding.slots
    and value.fields() == meant.fields()
}

// If the check passes, no word of a retired variant or an older version is packed again, by any id,
// in the later layout or in any that's made from it.
pub fn checked_retired_words_never_return(
  take later: Layout,
  earlier: Layout,
  word: u64,
  steps: [Step],
  id: Id,
  values: [u64],
) -> Bool {
  claim result

  later.check_continues(earlier) catch _ { return true }
  if earlier.unpack(word)?.is_retired() != true { return true }
  is_not_packed_after(later, word, steps, id, values)
}

// A layout's descendants are made from it by any run of extensions, followed lists and releases.
// They all pass the check.
pub fn descendants_pass_the_check(earlier: Layout, steps: [Step]) -> Bool {
  proved require has_no_rename(steps)

  claim result

  var later = copy earlier
  for step in steps {
    invariant later.continues(earlier)

    take_step(edit later, step) catch _ { return false }
  }

  later.check_continues(earlier) catch _ { return false }
  true
}

// Nothing else passes. If the check does, a list for each new version and then one extension turn
// the earlier layout into the later.
pub fn only_descendants_pass_the_check(later: Layout, take earlier: Layout) -> Bool {
  claim result

  later.check_continues(earlier) catch _ { return true }
  while earlier.encodings().size < later.encodings().size {
    invariant later.continues(earlier)
    decreases later.encodings().size - earlier.encodings().size

    add_next_version(edit earlier, later) catch _ { return false }
  }

  retired = later.encodings().map(each => each.name).filter(name => not later.is_in_use(name))
  prove every each in later.encodings() { retired.has(each.name) == not later.is_in_use(each.name) }
  _ = earlier.extend(retire: retired) catch _ { return false }
  prove every id, each in later.encodings() {
    earlier.encodings()[id].is_retired == each.is_retired
  }

  earlier.word_bits() == later.word_bits()
    and earlier.encodings() == later.encodings()
    and earlier.room() == later.room()
}

// Follows a list that gives the layout the first of the later one's versions that it lacks.
fn add_next_version(edit layout: Layout, later: Layout) {
  proved require later.continues(layout) and layout.encodings().size < later.encodings().size

  claim succeeds and later.continues(layout)
  claim layout.encodings().size == (old layout).encodings().size + 1

  id = layout.encodings().size
  all = later.encodings().map(variant_of)
  next = all[id]
  prove later.catalog.lists(all) and layout.catalog.lists(all[..id])
  proof next_version_differs(later.catalog, layout.catalog, all)

  // All the versions fit, and the first ones use just this layout's words, so the next fits in its
  // room.
  proof listed_versions_fit(later.catalog, all)
  proof listed_versions_fit(layout.catalog, all[..id])
  prove pattern_count(all)
    == pattern_count(all[..id]) + pattern_count([next]) + pattern_count(all[id + 1..])

  follow_with(edit layout, next)
  prove layout.catalog.lists(all[..id + 1])
  proof fields_fix_the_slots(layout.encodings()[id], later.encodings()[id], next)
  proof fields_fix_the_tags(layout.catalog, later.catalog, id + 1)
  proof names_fix_the_versions(layout.catalog, later.catalog, id + 1)
  prove every name, newest in layout.catalog.ids {
    newest == id or (name != next.name and (old layout).catalog.ids.get(name) == newest)
  }
}

// Follows a list of one new version and all the other variants in use.
fn follow_with(edit layout: Layout, next: Variant) {
  proved require next.has_distinct_fields() and not layout.catalog.has_as_newest(next)
  proved require layout.id_of(next.name) is none or layout.is_in_use(next.name)
  proved require pattern_count([next]) <= layout.room().free_words

  spec before = (old layout).encodings()

  claim succeeds and layout.word_bits() == (old layout).word_bits()
  claim layout.encodings().size == before.size + 1
  claim layout.encodings()[before.size].encodes(next)
    and not layout.encodings()[before.size].is_retired
  claim every id, each in before {
    layout.encodings()[id].reads_like(each)
      and layout.encodings()[id].is_retired == (each.is_retired or each.name == next.name)
  }

  others = others_in_use(layout, next.name)
  proof filter_none(others, variant => not is_matched(variant, before))
  variants = others + [next]
  prove not is_matched(next, before)
  prove identical(unmatched(variants, before), [next])
  prove every each in before {
    each.is_retired or is_listed(each, variants) == (each.name != next.name)
  }

  prove are_distinct(variants)
  _ = layout.follow(variants)
}

fn others_in_use(layout: Layout, name: Text) -> List<Variant> {
  claim are_distinct(result)
  claim every variant in result {
    variant.name != name and is_matched(variant, layout.encodings())
  }

  claim every each in layout.encodings() {
    each.is_retired or each.name == name or is_listed(each, result)
  }

  var variants = List<Variant>()
  for id, each in layout.encodings() {
    invariant every variant in variants {
      variant.name != name and is_matched(variant, layout.encodings()[..id])
    }

    if not each.is_retired and each.name != name { variants.push(variant_of(each)) }
  }

  variants
}

fn variant_of(encoding: Encoding) -> Variant {
  claim encoding.encodes(result) and result.has_distinct_fields()

  Variant(encoding.name, encoding.slots.map(slot => Field(slot.name, slot.bits)))
}
