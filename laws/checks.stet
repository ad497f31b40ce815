// Laws about `check_continues`.

part of proved

// If the check passes, a word of the earlier layout means the same in the later one.
pub fn checked_words_keep_their_meaning(later: Layout, earlier: Layout, word: u64) -> Bool {
  claim result

  later.check_continues(earlier) catch _ { return true }
  meant = earlier.unpack(word) else return true
  later.unpack(word) is some(value)
    and value.id == meant.id
    and value.name() == meant.name()
    and value.version() == meant.version()
    and value.encoding.slots == meant.encoding.slots
    and value.fields() == meant.fields()
}

// If the check passes, no word of a retired variant or an older version is packed again, by any id,
// in the later layout or in any that's made from it.
pub fn checked_retired_words_never_return(
  take later: Layout,
  earlier: Layout,
  word: u64,
  steps: [Step],
  id: Id,
  values: [u64],
) -> Bool {
  claim result

  later.check_continues(earlier) catch _ { return true }
  if earlier.unpack(word)?.is_retired() != true { return true }
  is_not_packed_after(later, word, steps, id, values)
}

// A layout's descendants are made from it by any run of extensions, followed lists and releases.
// They all pass the check.
pub fn descendants_pass_the_check(earlier: Layout, steps: [Step]) -> Bool {
  proved require has_no_rename(steps)

  claim result

  var later = copy earlier
  for step in steps {
    invariant later.continues(earlier)

    take_step(edit later, step) catch _ { return false }
  }

  later.check_continues(earlier) catch _ { return false }
  true
}

// Nothing else passes. If the check does, a list for each new version and then one extension turn
// the earlier layout into the later.
pub fn only_descendants_pass_the_check(later: Layout, take earlier: Layout) -> Bool {
  claim result

  later.check_continues(earlier) catch _ { return true }
  while earlier.encodings().size < later.encodings().size {
    invariant later.continues(earlier)
    decreases later.encodings().size - earlier.encodings().size

    add_next_version(edit earlier, later) catch _ { return false }
  }

  retired = later.encodings().map(each => each.name).filter(name => not later.is_in_use(name))
  prove every each in later.encodings() { retired.has(each.name) == not later.is_in_use(each.name) }
  _ = earlier.extend(retire: retired) catch _ { return false }
  prove every id, each in later.encodings() {
    earlier.encodings()[id].is_retired == each.is_retired
  }

  earlier.word_bits() == later.word_bits()
    and earlier.encodings() == later.encodings()
    and earlier.room() == later.room()
}

// Follows a list that gives the layout the first of the later one's versions that it lacks.
fn add_next_version(edit layout: Layout, later: Layout) {
  proved require later.continues(layout) and layout.encodings().size < later.encodings().size

  claim succeeds and later.continues(layout)
  claim layout.encodings().size == (old layout).encodings().size + 1

  id = layout.encodings().size
  all = later.encodings().map(variant_of)
  next = all[id]
  prove later.catalog.lists(all) and layout.catalog.lists(all[..id])
  proof next_version_differs(later.catalog, layout.catalog, all)

  // All the versions fit, and the first ones use just this layout's words, so the next fits in its
  // room.
  proof listed_versions_fit(later.catalog, all)
  proof listed_versions_fit(layout.catalog, all[..id])
  prove pattern_count(all)
    == pattern_count(all[..id]) + pattern_count([next]) + pattern_count(all[id + 1..])

  follow_with(edit layout, next)
  prove layout.catalog.lists(all[..id + 1])
  proof fields_fix_the_slots(layout.encodings()[id], later.encodings()[id], next)
  proof fields_fix_the_tags(layout.catalog, later.catalog, id + 1)
  proof names_fix_the_versions(layout.catalog, later.catalog, id + 1)
  prove every name, newest in layout.catalog.ids {
    newest == id or (name != next.name and (old layout).catalog.ids.get(name) == newest)
  }
}

// Follows a list of one new version and all the other variants in use.
fn follow_with(edit layout: Layout, next: Variant) {
  proved require next.has_distinct_fields() and not layout.catalog.has_as_newest(next)
  proved require layout.id_of(next.name) is none or layout.is_in_use(next.name)
  proved require pattern_count([next]) <= layout.room().free_words

  spec before = (old layout).encodings()

  claim succeeds and layout.word_bits() == (old layout).word_bits()
  claim layout.encodings().size == before.size + 1
  claim layout.encodings()[before.size].encodes(next)
    and not layout.encodings()[before.size].is_retired
  claim every id, each in before {
    layout.encodings()[id].reads_like(each)
      and layout.encodings()[id].is_retired == (each.is_retired or each.name == next.name)
  }

  others = others_in_use(layout, next.name)
  proof filter_none(others, variant => not is_matched(variant, before))
  variants = others + [next]
  prove not is_matched(next, before)
  prove identical(unmatched(variants, before), [next])
  prove every each in before {
    each.is_retired or is_listed(each, variants) == (each.name != next.name)
  }

  prove are_distinct(variants)
  _ = layout.follow(variants)
}

fn others_in_use(layout: Layout, name: Text) -> List<Variant> {
  claim are_distinct(result)
  claim every variant in result {
    variant.name != name and is_matched(variant, layout.encodings())
  }

  claim every each in layout.encodings() {
    each.is_retired or each.name == name or is_listed(each, result)
  }

  var variants = List<Variant>()
  for id, each in layout.encodings() {
    invariant every variant in variants {
      variant.name != name and is_matched(variant, layout.encodings()[..id])
    }

    if not each.is_retired and each.name != name { variants.push(variant_of(each)) }
  }

  variants
}
