// Laws about what lasts from one release of a program to the next.

part of proved

// What's saved always loads, and as the same layout.
pub fn load_undoes_save(layout: Layout) -> Bool {
  claim result

  loaded = Layout.load(layout.save()) catch _ { return false }
  loaded.word_bits() == layout.word_bits()
    and loaded.encodings() == layout.encodings()
    and loaded.room() == layout.room()
}

// A word keeps its variant, version and values through any run of steps, and only a rename changes
// what its fields are called.
pub fn words_keep_their_meaning(take layout: Layout, word: u64, steps: [Step]) -> Bool {
  claim result

  first = copy layout
  meant = first.unpack(word) else return true
  for step in steps {
    // The word's version keeps its id, its tag and its fields.
    invariant layout.encodings().size > meant.id
      and layout.encodings()[meant.id].is_laid_out_like(meant.encoding)
    invariant if has_no_rename(steps) { layout.encodings()[meant.id].slots == meant.encoding.slots }

    take_step(edit layout, step) catch _ { return false }
  }

  layout.unpack(word) is some(value)
    and value.id == meant.id
    and value.name() == meant.name()
    and value.version() == meant.version()
    and (steps.any(step => step is :rename(..)) or value.encoding.slots == meant.encoding.slots)
    and value.fields() == meant.fields()
}

// No word of a retired variant or an older version is ever packed again, by any id in any release.
pub fn retired_words_never_return(
  take layout: Layout,
  word: u64,
  steps: [Step],
  id: Id,
  values: [u64],
) -> Bool {
  claim result

  if layout.unpack(word)?.is_retired() != true { return true }
  is_not_packed_after(layout, word, steps, id, values)
}
