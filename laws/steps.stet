// The runs of calls that the laws in releases.stet and checks.stet are about.

part of proved

// What can happen to a layout over a program's life. `next_release` saves it and loads the text.
pub type Step =
  | extend(add: List<Variant>, retire: List<Text>)
  | follow(List<Variant>)
  | rename(name: Text, field: Text, new_name: Text)
  | next_release

spec fn has_no_rename(steps: [Step]) -> Bool {
  every step in steps { step is not :rename(..) }
}

// A refused extension, list or rename is ignored, but a refused load would break the laws below.
fn take_step(edit layout: Layout, step: Step) fails LoadError {
  spec before = (old layout).encodings()

  claim succeeds and layout.encodings().size >= before.size
  claim layout.word_bits() == (old layout).word_bits()
  claim every id, each in before {
    layout.encodings()[id].is_laid_out_like(each)
      and (layout.encodings()[id].is_retired or not each.is_retired)
  }

  claim if step is not :rename(..) { layout.continues(old layout) }

  match step {
    :extend(add, retire) => _ = layout.extend(add, retire) catch _ { return }
    :follow(variants) => _ = layout.follow(variants) catch _ { return }
    :rename(name, field, new_name) => layout.rename_field(name, field, new_name) catch _ { return }
    :next_release => layout = Layout.load(layout.save())
  }

  proof retired_ids_stay(layout.catalog, (old layout).catalog)
}

// Takes the steps, and returns whether packing the values then gives another word, or is refused.
fn is_not_packed_after(
  take layout: Layout,
  word: u64,
  steps: [Step],
  id: Id,
  values: [u64],
) -> Bool {
  proved require any each in layout.encodings() { each.owns(word) and each.is_retired }

  claim result

  for step in steps {
    invariant any each in layout.encodings() { each.owns(word) and each.is_retired }

    take_step(edit layout, step) catch _ { return false }
  }

  packed = layout.pack_id(id, values) catch _ { return true }
  packed != word
}
