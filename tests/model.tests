// Compares the package with a plain model, in which a word is a string of binary digits. The model
// takes nothing from the package, and chooses its own tags.

import oneword { Field, Layout, Variant }

data Known { variant: Variant, tag: Text, is_retired: Bool = false }
data Model { word_bits: Int, known: List<Known> = [] }

fn patterns(variant: Variant) -> i128 {
  var count: i128 = 1
  for field in variant.fields {
    for _ in 0..field.bits { count *= 2 }
  }

  count
}

fn Model.free_words(self) -> i128 {
  var free = i128(1) << @word_bits
  for each in @known { free -= patterns(each.variant) }
  free
}

fn Model.allows(self, add: [Variant], retire: [Text]) -> Bool {
  names = @known.map(each => each.variant.name)
  var needed: i128 = 0
  for variant in add { needed += patterns(variant) }

  needed <= @free_words()
    and Set.of(names + add.map(variant => variant.name)).size == names.size + add.size
    and retire.all(name => names.has(name))
}

// Returns the lowest tag of this length that begins with `start`, and that no other tag begins or
// continues. Every saved layout depends on this rule, so don't update it to match the code.
fn Model.lowest_free_tag(self, length: Int, start: Str = "") -> Text? {
  if @known.any(each => start.starts_with(each.tag)) { return none }
  if not @known.any(each => each.tag.starts_with(start)) { return start.pad_end(length, '0') }
  if start.size == length { return none }

  @lowest_free_tag(length, start + "0") else @lowest_free_tag(length, start + "1")
}

// Returns the id and the fields of every variant whose tag begins the word.
fn Model.readings(self, word: u64) -> List<(Int, List<u64>)> {
  digits = word.to_radix(2, @word_bits)
  if digits.size > @word_bits { return [] }

  var readings = List<(Int, List<u64>)>()
  for id, each in @known {
    var rest = digits.strip_prefix(each.tag) else continue
    var values = List<u64>()
    for field in each.variant.fields {
      values.push(number(rest[..field.bits]))
      rest = rest[field.bits..]
    }

    if not rest.is_empty() { panic("the tag and the fields don't fill the word") }
    readings.push((id, values))
  }

  readings
}

fn number(digits: Str) -> u64 {
  var n: u64 = 0
  for digit in digits.bytes { n = n * 2 + u64(digit - '0') }
  n
}

fn expect_same_reading(layout: Layout, model: Model, word: u64) {
  value = layout.unpack(word) else {
    expect model.readings(word) == []
    return
  }

  expect model.readings(word) == [(value.id, value.fields())]
  known = model.known[value.id]
  expect value.name() == known.variant.name and value.is_retired() == known.is_retired
  expect known.variant.fields.filter_map(field => value.field(field.name)) == value.fields()

  // This is how users read and write a word in code of their own.
  encoding = layout.encodings()[value.id]
  expect encoding.slots.map(slot => (word & slot.mask) >> slot.shift) == value.fields()
  var by_hand = u64(i128(encoding.tag()) << encoding.payload_bits())
  for at, slot in encoding.slots { by_hand |= value.field_at(at) << slot.shift }
  expect by_hand == word

  if known.is_retired {
    expect layout.pack(value.name(), value.fields()) fails :retired(_)
  } else {
    expect layout.pack(value.name(), value.fields()) == word
  }
}

// There are few names, so that steps often use the same one.
type Name = Int where 0 <= it < 16
type Percent = Int where 0 <= it <= 100

// The payload is a share of the word, and the first of two fields has a share of that.
data Shape { name: Name, payload: Percent, first_field: Percent }
type Step = add(Shape) | retire(Name) | extend(List<Shape>, List<Name>) | save_and_load

fn Shape.variant(self, word_bits: Int) -> Variant {
  bits = word_bits * @payload / 100
  first = bits * @first_field / 100
  Variant("v{@name}", [Field("a", first), Field("b", bits - first)])
}

fn extend_both(edit layout: Layout, edit model: Model, shapes: [Shape], names: [Name]) {
  add = shapes.map(shape => shape.variant(model.word_bits))
  retire = names.map(name => "v{name}")
  if not model.allows(add, retire) {
    expect layout.extend(add, retire) fails _
    return
  }

  room = layout.extend(add, retire)
  for edit each in model.known {
    each.is_retired = each.is_retired or retire.has(each.variant.name)
  }

  for variant in add {
    length = model.word_bits - variant.fields.sum(field => field.bits)
    tag = model.lowest_free_tag(length) else panic("enough words are free, but no tag is")
    encoding = layout.encodings()[model.known.size]
    expect encoding.tag_digits() == tag
    expect encoding.tag() == number(tag) and encoding.tag_bits == tag.size
    expect not model.known.any(each => each.tag.starts_with(tag) or tag.starts_with(each.tag))
    model.known.push(Known { variant, tag })
  }

  expect room.free_words == model.free_words()
}

fn take_steps(word_bits: Int, steps: [Step]) -> (Layout, Model) {
  var layout = Layout.new(word_bits, []), model = Model { word_bits }
  for step in steps {
    match step {
      :add(shape) => extend_both(edit layout, edit model, [shape], [])
      :retire(name) => extend_both(edit layout, edit model, [], [name])
      :extend(shapes, names) => extend_both(edit layout, edit model, shapes, names)
      :save_and_load => layout = Layout.load(layout.save())
    }
  }

  (layout, model)
}

type NarrowBits = Int where 1 <= it <= 7

test "every word of a narrow layout agrees with the model" (bits: NarrowBits, steps: List<Step>) {
  (layout, model) = take_steps(bits, steps)
  words = List.filled_by(2 << bits, word => u64(word))
  for word in words { expect_same_reading(layout, model, word) }

  unused = words[..1 << bits].count(word => layout.unpack(word) is none)
  expect layout.room().free_words == unused
}

test "a wide layout agrees with the model at each edge" (steps: List<Step>, noise: u64) {
  (layout, model) = take_steps(each(16, 32, 63, 64), steps)
  expect_same_reading(layout, model, noise)
  for known in model.known {
    first = number(known.tag.pad_end(model.word_bits, '0'))
    last = number(known.tag.pad_end(model.word_bits, '1'))
    for word in [first -% 1, first, first | (noise & last), last, last +% 1] {
      expect_same_reading(layout, model, word)
    }
  }
}

test "every list of up to 5 variants is laid out in 4 bits exactly when it could be" {
  for count in 0..=5 {
    for choice in 0..Int(5).pow(count) {
      widths = List.filled_by(count, i => choice / Int(5).pow(i) % 5)
      variants = List.filled_by(count, i => Variant("v{i}", [Field("a", widths[i])]))
      if widths.sum(bits => 1 << bits) <= 16 {
        expect Layout.new(4, variants).encodings().size == count
      } else {
        expect Layout.new(4, variants) fails :no_room(..)
      }
    }
  }
}
