// Changes a layout to match the user's whole list of variants.

import ./catalog { Catalog, LayoutError }
import ./room { Room }
import ./variant { Variant }

// What following a list does. `added` and `revised` are in the list's order, and `retired` is in
// the order of the variants' newest ids.
pub data Changes { added: List<Text>, revised: List<Text>, retired: List<Text>, room: Room }

// Returns whether the layout already matched the list.
pub fn Changes.is_empty(self) -> Bool {
  @added.is_empty() and @revised.is_empty() and @retired.is_empty()
}

Changes is Shown {
  fn text(self) -> Text {
    var text = if @is_empty() { "no changes; " } else { "" }
    if not @added.is_empty() { text.add("added {@added.join(", ")}; ") }
    if not @revised.is_empty() { text.add("revised {@revised.join(", ")}; ") }
    if not @retired.is_empty() { text.add("retired {@retired.join(", ")}; ") }
    "{text}{@room}"
  }
}

pub fn follow(edit catalog: Catalog, variants: [Variant]) -> Changes fails LayoutError {
  changes = preview(catalog, variants)
  catalog.add_versions(changed_variants(catalog, variants))
  catalog.retire_all(changes.retired)
  changes
}

pub fn preview(catalog: Catalog, variants: [Variant]) -> Changes fails LayoutError {
  listed = checked_names(catalog, variants)
  changed = changed_variants(catalog, variants)
  free_words = catalog.free_words_after(changed)
  names = changed.map(variant => variant.name)
  Changes {
    added: names.filter(name => not catalog.ids.has(name)),
    revised: names.filter(name => catalog.ids.has(name)),
    retired: catalog.encodings
      .filter(encoding => not encoding.is_retired and not listed.has(encoding.name))
      .map(encoding => encoding.name),
    room: Room.new(free_words, catalog.word_bits),
  }
}

// Returns the variants that need a new tag.
fn changed_variants(catalog: Catalog, variants: [Variant]) -> List<Variant> {
  variants.filter(variant => not catalog.has_as_newest(variant))
}

fn checked_names(catalog: Catalog, variants: [Variant]) -> Set<Text> fails LayoutError {
  var seen = Set<Text>()
  for variant in variants {
    if seen.has(variant.name) { fail :name_taken(variant.name) }
    if catalog.newest(variant.name)?.is_retired == true { fail :retired(variant.name) }
    if variant.repeated_field() is some(field) { fail :repeated_field(variant.name, field) }
    seen.add(variant.name)
  }

  seen
}
