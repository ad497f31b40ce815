// Laws about following a list, and about the versions that it makes.

part of proved

// After a list is followed, the variants in use are just those listed, with the listed fields.
pub fn just_the_listed_are_in_use(take layout: Layout, variants: [Variant], name: Text) -> Bool {
  claim result

  follow_and_match(edit layout, variants) catch _ { return true }
  listed =
    variants.first_where(variant => variant.name == name) else return not layout.is_in_use(name)
  id = layout.id_of(name) else return false
  layout.is_in_use(name) and variant_of(layout.encodings()[id]) == listed
}

// Following the same variants again, in any order, is accepted and changes nothing.
pub fn following_again_changes_nothing(
  take layout: Layout,
  variants: [Variant],
  again: [Variant],
) -> Bool {
  proved require are_distinct(again)
  proved require (every variant in again { variants.has(variant) })
    and every variant in variants { again.has(variant) }

  claim result

  follow_and_match(edit layout, variants) catch _ { return true }
  followed = copy layout
  prove every variant in again { is_matched(variant, followed.encodings()) }
  prove every each in followed.encodings() { each.is_retired or is_listed(each, again) }
  proof filter_none(again, variant => not is_matched(variant, followed.encodings()))
  proof filter_none(
    followed.encodings(),
    each => not each.is_retired and not has_name(again, each.name),
  )
  changes = layout.follow(again) catch _ { return false }
  changes.is_empty()
    and layout.encodings() == followed.encodings()
    and layout.room() == followed.room()
}

// A check at startup finds no changes exactly when the layout matches the list.
pub fn empty_preview_means_a_match(layout: Layout, variants: [Variant]) -> Bool {
  claim result == (are_distinct(variants) and layout.matches(variants))

  proof filter_is(variants, variant => not is_matched(variant, layout.encodings()))
  proof filter_is(
    layout.encodings(),
    each => not each.is_retired and not has_name(variants, each.name),
  )
  changes = layout.preview(variants) catch _ { return false }
  changes.is_empty()
}

// A preview gives the same report as following the list, or else both are refused.
pub fn preview_agrees_with_follow(take layout: Layout, variants: [Variant]) -> Bool {
  claim result

  previewed = layout.preview(variants) catch _ {
    _ = layout.follow(variants) catch _ { return true }
    return false
  }

  changes = layout.follow(variants) catch _ { return false }
  changes == previewed
}

// A reader finds the same value in any field after a word is brought up to date, if a field that a
// version lacks is taken as 0.
pub fn upgrading_keeps_every_value(layout: Layout, word: u64, field: Str) -> Bool {
  claim result

  upgraded = layout.upgrade(word) catch _ { return true }
  before = layout.unpack(word) else return false
  after = layout.unpack(upgraded) else return false
  layout.id_of(before.name()) == after.id
    and not after.is_retired()
    and (after.field(field) else 0) == (before.field(field) else 0)
}

fn follow_and_match(edit layout: Layout, variants: [Variant]) {
  claim if succeeds { are_distinct(variants) and layout.matches(variants) }

  spec changed = unmatched(variants, layout.encodings())
  prove every variant in variants {
    is_matched(variant, layout.encodings()) or changed.has(variant)
  }

  prove every variant in changed { variants.has(variant) }
  _ = layout.follow(variants)
}

fn variant_of(encoding: Encoding) -> Variant {
  claim encoding.encodes(result) and result.has_distinct_fields()

  Variant(encoding.name, encoding.slots.map(slot => Field(slot.name, slot.bits)))
}
