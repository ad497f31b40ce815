// Compares how the package and the model read, pack and upgrade words.

import oneword { Field, Layout, Variant }
import ./model { Model, number }
import ./model_steps { Step, follow_both, rename_both, take_steps }

fn expect_same_reading(layout: Layout, model: Model, word: u64) {
  upgraded = "{layout.upgrade(word)}" catch e { "{e}" }
  expect upgraded == ("{model.upgrade(word)}" catch e { "{e}" })

  value = layout.unpack(word) else {
    expect model.readings(word) == []
    return
  }

  expect model.readings(word) == [(value.id, value.fields())]
  known = model.known[value.id]
  expect value.name() == known.variant.name and value.is_retired() == known.is_retired
  expect model.versions(value.name())[value.version() - 1] == known
  expect layout.is_in_use(value.name()) == not model.has_retired(value.name())
  expect known.variant.fields.filter_map(field => value.field(field.name)) == value.fields()

  // This is how users read and write a word in code of their own.
  encoding = layout.encodings()[value.id]
  expect encoding.slots.map(slot => (word & slot.mask) >> slot.shift) == value.fields()
  var by_hand = u64(i128(encoding.tag()) << encoding.payload_bits())
  for at, slot in encoding.slots { by_hand |= value.field_at(at) << slot.shift }
  expect by_hand == word

  if model.has_retired(value.name()) {
    expect layout.pack(value.name(), value.fields()) fails :retired(value.name())
    expect layout.pack_id(value.id, value.fields()) fails :retired(value.name())
  } else if known.is_retired {
    newest = model.versions(value.name()).size
    expect layout.pack_id(value.id, value.fields()) fails :replaced(
      value.name(),
      value.version(),
      newest,
    )
  } else {
    expect layout.pack(value.name(), value.fields()) == word
  }
}

type NarrowBits = Int where 1 <= it <= 7

test "every word of a narrow layout agrees with the model" (bits: NarrowBits, steps: List<Step>) {
  (layout, model) = take_steps(bits, steps)
  words = List.filled_by(2 << bits, word => u64(word))
  for word in words { expect_same_reading(layout, model, word) }

  unused = words[..1 << bits].count(word => layout.unpack(word) is none)
  expect layout.room().free_words == unused
}

test "a wide layout agrees with the model at each edge" (steps: List<Step>, noise: u64) {
  (layout, model) = take_steps(each(16, 32, 63, 64), steps)
  expect_same_reading(layout, model, noise)
  for known in model.known {
    first = number(known.tag.pad_end(model.word_bits, '0'))
    last = number(known.tag.pad_end(model.word_bits, '1'))
    for word in [first -% 1, first, first | (noise & last), last, last +% 1] {
      expect_same_reading(layout, model, word)
    }
  }
}

test "every rename in a variant of up to three small versions agrees with the model" {
  (a, b, c) = (Field("a", 1), Field("b", 1), Field("c", 0))
  choices: List<List<Field>> = [[], [a], [b], [c], [a, b], [b, a], [a, c], [b, c]]
  var layout = Layout.new(4, []), model = Model { word_bits: 4 }
  for choice in [each(0..8), each(0..8), each(0..8)] {
    follow_both(edit layout, edit model, [Variant("v", choices[choice]), Variant("other", [a, b])])
  }

  for field in ["a", "b", "c"] {
    for new_name in ["a", "b", "c"] {
      var renamed = copy layout, expected = copy model
      rename_both(edit renamed, edit expected, "v", field, new_name)
      loaded = Layout.load(renamed.save())
      for word in 0..16 { expect_same_reading(loaded, expected, u64(word)) }
    }
  }
}
