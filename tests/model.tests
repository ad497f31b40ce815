// Compares the package with a plain model, in which a word is a string of binary digits. The model
// takes nothing from the package, and chooses its own tags.

import oneword { ContinuityError, Field, Layout, RenameError, UpgradeError, Variant }

data Known { variant: Variant, tag: Text, is_retired: Bool = false }
data Model { word_bits: Int, known: List<Known> = [] }

fn patterns(variant: Variant) -> i128 {
  var count: i128 = 1
  for field in variant.fields {
    for _ in 0..field.bits { count *= 2 }
  }

  count
}

fn Model.free_words(self) -> i128 {
  var free = i128(1) << @word_bits
  for each in @known { free -= patterns(each.variant) }
  free
}

fn Model.allows(self, add: [Variant], retire: [Text]) -> Bool {
  names = Set.of(@known.map(each => each.variant.name)).keys()
  var needed: i128 = 0
  for variant in add { needed += patterns(variant) }

  needed <= @free_words()
    and Set.of(names + add.map(variant => variant.name)).size == names.size + add.size
    and retire.all(name => names.has(name))
}

fn Model.versions(self, name: Str) -> List<Known> {
  @known.filter(each => each.variant.name == name)
}

fn Model.in_use(self) -> List<Variant> {
  @known.filter(each => not each.is_retired).map(each => each.variant)
}

fn Model.has_retired(self, name: Str) -> Bool { @versions(name).last()?.is_retired == true }

// Returns the lowest tag of this length that begins with `start`, and that no other tag begins or
// continues. Every saved layout depends on this rule, so don't update it to match the code.
fn Model.lowest_free_tag(self, length: Int, start: Str = "") -> Text? {
  if @known.any(each => start.starts_with(each.tag)) { return none }
  if not @known.any(each => each.tag.starts_with(start)) { return start.pad_end(length, '0') }
  if start.size == length { return none }

  @lowest_free_tag(length, start + "0") else @lowest_free_tag(length, start + "1")
}

// Returns the id and the fields of every variant whose tag begins the word.
fn Model.readings(self, word: u64) -> List<(Int, List<u64>)> {
  digits = word.to_radix(2, @word_bits)
  if digits.size > @word_bits { return [] }

  var readings = List<(Int, List<u64>)>()
  for id, each in @known {
    var rest = digits.strip_prefix(each.tag) else continue
    var values = List<u64>()
    for field in each.variant.fields {
      values.push(number(rest[..field.bits]))
      rest = rest[field.bits..]
    }

    if not rest.is_empty() { panic("the tag and the fields don't fill the word") }
    readings.push((id, values))
  }

  readings
}

// Returns the newest version's tag, followed by the digits of each of its fields.
fn Model.upgrade(self, word: u64) -> u64 {
  (id, values) = @readings(word).first() else fail UpgradeError.unknown_word(word)
  was = @known[id].variant
  newest = @versions(was.name).last() else panic("the word's own version is one")
  if newest.is_retired { fail UpgradeError.retired(was.name) }

  widths = Map.of(newest.variant.fields, field => (field.name, field.bits))
  var by_name = Map<Text, u64>()
  for at, field in was.fields {
    if values[at] >= i128(1) << (widths.get(field.name) else 0) {
      fail UpgradeError.value_lost(was.name, field.name, values[at])
    }

    by_name[field.name] = values[at]
  }

  var digits = copy newest.tag
  for name, bits in widths {
    digits.add((by_name.get(name) else 0).to_radix(2, 64).last_bytes(bits))
  }

  number(digits)
}

fn Model.rename_field(edit self, name: Str, field: Str, new_name: Str) {
  newest = copy @versions(name).last() else fail RenameError.unknown_name(name)
  names = newest.variant.fields.map(each => each.name)
  if newest.is_retired { fail RenameError.retired(name) }
  if not names.has(field) { fail RenameError.unknown_field(name, field) }
  if names.has(new_name) { fail RenameError.field_taken(name, new_name) }

  for at, known in @versions(name) {
    if known.variant.fields.any(each => each.name == new_name) {
      fail RenameError.field_was_used(name, at + 1, new_name)
    }
  }

  for edit known in @known {
    for edit each in known.variant.fields {
      if known.variant.name == name and each.name == field { each.name = new_name }
    }
  }
}

fn has_repeats(fields: [Field]) -> Bool { Set.of(fields.map(each => each.name)).size < fields.size }

// Returns every reason why this doesn't continue the earlier model, in order of precedence.
fn Model.breaks_with(self, earlier: Model) -> List<ContinuityError> {
  var reasons = List<ContinuityError>()
  if @word_bits != earlier.word_bits {
    reasons.push(:different_width(earlier.word_bits, @word_bits))
  }

  for id, was in earlier.known {
    name = was.variant.name
    if id >= @known.size {
      reasons.push(:missing(name))
      continue
    }

    now = @known[id]
    if now.variant.name != name { reasons.push(:replaced(name, now.variant.name)) }
    if now.variant.fields != was.variant.fields { reasons.push(:different_fields(name)) }
    if was.is_retired and not now.is_retired { reasons.push(:no_longer_retired(name)) }

    was_newest = earlier.versions(name).last() == was
    if was_newest and was.is_retired and @versions(name).size > earlier.versions(name).size {
      reasons.push(:no_longer_retired(name))
    }
  }

  reasons
}

fn number(digits: Str) -> u64 {
  var n: u64 = 0
  for digit in digits.bytes { n = n * 2 + u64(digit - '0') }
  n
}

fn expect_same_reading(layout: Layout, model: Model, word: u64) {
  upgraded = "{layout.upgrade(word)}" catch e { "{e}" }
  expect upgraded == ("{model.upgrade(word)}" catch e { "{e}" })

  value = layout.unpack(word) else {
    expect model.readings(word) == []
    return
  }

  expect model.readings(word) == [(value.id, value.fields())]
  known = model.known[value.id]
  expect value.name() == known.variant.name and value.is_retired() == known.is_retired
  expect model.versions(value.name())[value.version() - 1] == known
  expect layout.is_in_use(value.name()) == not model.has_retired(value.name())
  expect known.variant.fields.filter_map(field => value.field(field.name)) == value.fields()

  // This is how users read and write a word in code of their own.
  encoding = layout.encodings()[value.id]
  expect encoding.slots.map(slot => (word & slot.mask) >> slot.shift) == value.fields()
  var by_hand = u64(i128(encoding.tag()) << encoding.payload_bits())
  for at, slot in encoding.slots { by_hand |= value.field_at(at) << slot.shift }
  expect by_hand == word

  if model.has_retired(value.name()) {
    expect layout.pack(value.name(), value.fields()) fails :retired(value.name())
    expect layout.pack_id(value.id, value.fields()) fails :retired(value.name())
  } else if known.is_retired {
    newest = model.versions(value.name()).size
    expect layout.pack_id(value.id, value.fields()) fails :replaced(
      value.name(),
      value.version(),
      newest,
    )
  } else {
    expect layout.pack(value.name(), value.fields()) == word
  }
}

// There are few names, so that steps often use the same one.
type Name = Int where 0 <= it < 16
type Percent = Int where 0 <= it <= 100

// The payload is a share of the word, and the first of two fields has a share of that.
data Shape { name: Name, payload: Percent, first_field: Percent }

// What a list does with a variant that's in use.
type Edit = keep | leave_out | reshape(Shape) | reverse_fields | drop_field | rename_field

// These include the names that shapes and edits give, so that renames often clash.
type FieldName = a | b | a2 | c

type Step =
  | add(Shape)
  | retire(Name)
  | extend(List<Shape>, List<Name>)
  | follow(first: Shape?, edits: List<Edit>, is_reversed: Bool)
  | rename(position: Name, field: FieldName, new_name: FieldName)
  | save_and_load

fn Shape.variant(self, word_bits: Int) -> Variant {
  bits = word_bits * @payload / 100
  first = bits * @first_field / 100
  Variant("v{@name}", [Field("a", first), Field("b", bits - first)])
}

fn extend_both(edit layout: Layout, edit model: Model, shapes: [Shape], names: [Name]) {
  add = shapes.map(shape => shape.variant(model.word_bits))
  retire = names.map(name => "v{name}")
  if not model.allows(add, retire) {
    expect layout.extend(add, retire) fails _
    return
  }

  room = layout.extend(add, retire)
  model.retire(retire)
  model.add_as_in(layout, add)
  expect room.free_words == model.free_words()
}

fn Model.retire(edit self, names: [Text]) {
  for edit each in @known {
    each.is_retired = each.is_retired or names.has(each.variant.name)
  }
}

// Chooses tags for the variants, and expects the layout to have chosen the same.
fn Model.add_as_in(edit self, layout: Layout, add: [Variant]) {
  for variant in add {
    length = @word_bits - variant.fields.sum(field => field.bits)
    tag = @lowest_free_tag(length) else panic("enough words are free, but no tag is")
    encoding = layout.encodings()[@known.size]
    expect encoding.tag_digits() == tag
    expect encoding.tag() == number(tag) and encoding.tag_bits == tag.size
    expect not @known.any(each => each.tag.starts_with(tag) or tag.starts_with(each.tag))
    @known.push(Known { variant, tag })
  }
}

fn Model.edited_list(self, edits: [Edit]) -> List<Variant> {
  var variants = List<Variant>()
  for at, variant in @in_use() {
    var fields = copy variant.fields
    match edits.get(at) else Edit.keep {
      :keep => {}
      :leave_out => continue
      :reshape(shape) => fields = shape.variant(@word_bits).fields
      :reverse_fields => fields.reverse()
      :drop_field => _ = fields.pop()
      :rename_field => if not fields.is_empty() { fields[0].name += "2" }
    }

    variants.push(Variant(variant.name, fields))
  }

  variants
}

fn follow_both(edit layout: Layout, edit model: Model, variants: [Variant]) {
  names = variants.map(variant => variant.name)
  changed = variants.filter(variant => not model.in_use().has(variant))
  if Set.of(names).size < names.size
      or names.any(name => model.has_retired(name))
      or variants.any(variant => has_repeats(variant.fields))
      or changed.sum(patterns) > model.free_words() {
    expect layout.preview(variants) fails _
    expect layout.follow(variants) fails _
    return
  }

  changes = layout.preview(variants)
  expect layout.follow(variants) == changes

  old_names = model.in_use().map(variant => variant.name)
  changed_names = changed.map(variant => variant.name)
  expect changes.added == changed_names.filter(name => not old_names.has(name))
  expect changes.revised == changed_names.filter(name => old_names.has(name))
  expect changes.retired == old_names.filter(name => not names.has(name))

  model.retire(changes.revised + changes.retired)
  model.add_as_in(layout, changed)
  expect changes.room.free_words == model.free_words()
  expect layout.follow(variants.reversed()).is_empty()
}

fn rename_both(edit layout: Layout, edit model: Model, name: Str, field: Str, new_name: Str) {
  var expected: RenameError? = none, refusal: RenameError? = none
  model.rename_field(name, field, new_name) catch e { expected = e }
  layout.rename_field(name, field, new_name) catch e { refusal = e }
  expect refusal == expected
  expect layout.encodings().map(each => each.slots.map(slot => Field(slot.name, slot.bits)))
    == model.known.map(each => each.variant.fields)
}

fn take_steps(word_bits: Int, steps: [Step]) -> (Layout, Model) {
  var layout = Layout.new(word_bits, []), model = Model { word_bits }
  for step in steps {
    match step {
      :add(shape) => extend_both(edit layout, edit model, [shape], [])
      :retire(name) => extend_both(edit layout, edit model, [], [name])
      :extend(shapes, names) => extend_both(edit layout, edit model, shapes, names)
      :follow(first, edits, is_reversed) => {
        var variants = model.edited_list(edits)
        if first is some(shape) { variants.insert(0, shape.variant(word_bits)) }
        if is_reversed { variants.reverse() }
        follow_both(edit layout, edit model, variants)
      }
      :rename(position, field, new_name) => {
        names = model.known.map(each => each.variant.name) + ["unknown"]
        rename_both(
          edit layout,
          edit model,
          names[position % names.size],
          field.name,
          new_name.name,
        )
      }
      :save_and_load => layout = Layout.load(layout.save())
    }
  }

  (layout, model)
}

type NarrowBits = Int where 1 <= it <= 7

test "every word of a narrow layout agrees with the model" (bits: NarrowBits, steps: List<Step>) {
  (layout, model) = take_steps(bits, steps)
  words = List.filled_by(2 << bits, word => u64(word))
  for word in words { expect_same_reading(layout, model, word) }

  unused = words[..1 << bits].count(word => layout.unpack(word) is none)
  expect layout.room().free_words == unused
}

test "a wide layout agrees with the model at each edge" (steps: List<Step>, noise: u64) {
  (layout, model) = take_steps(each(16, 32, 63, 64), steps)
  expect_same_reading(layout, model, noise)
  for known in model.known {
    first = number(known.tag.pad_end(model.word_bits, '0'))
    last = number(known.tag.pad_end(model.word_bits, '1'))
    for word in [first -% 1, first, first | (noise & last), last, last +% 1] {
      expect_same_reading(layout, model, word)
    }
  }
}

test "every list of up to 5 variants is laid out in 4 bits exactly when it could be" {
  for count in 0..=5 {
    for choice in 0..Int(5).pow(count) {
      widths = List.filled_by(count, i => choice / Int(5).pow(i) % 5)
      variants = List.filled_by(count, i => Variant("v{i}", [Field("a", widths[i])]))
      if widths.sum(bits => 1 << bits) <= 16 {
        expect Layout.new(4, variants).encodings().size == count
      } else {
        expect Layout.new(4, variants) fails :no_room(..)
      }
    }
  }
}

test "every rename in a variant of up to three small versions agrees with the model" {
  (a, b, c) = (Field("a", 1), Field("b", 1), Field("c", 0))
  choices: List<List<Field>> = [[], [a], [b], [c], [a, b], [b, a], [a, c], [b, c]]
  var layout = Layout.new(4, []), model = Model { word_bits: 4 }
  for choice in [each(0..8), each(0..8), each(0..8)] {
    follow_both(edit layout, edit model, [Variant("v", choices[choice]), Variant("other", [a, b])])
  }

  for field in ["a", "b", "c"] {
    for new_name in ["a", "b", "c"] {
      var renamed = copy layout, expected = copy model
      rename_both(edit renamed, edit expected, "v", field, new_name)
      loaded = Layout.load(renamed.save())
      for word in 0..16 { expect_same_reading(loaded, expected, u64(word)) }
    }
  }
}

fn expect_same_verdict(later: (Layout, Model), earlier: (Layout, Model)) {
  reasons = later.1.breaks_with(earlier.1)
  later.0.check_continues(earlier.0) catch reason {
    expect reasons.first() == reason
    return
  }

  expect reasons == []
  for id, was in earlier.1.known { expect later.1.known[id].tag == was.tag }
}

test "two branches continue their common start, and each other as the model says" (
  common: List<Step>,
  ours: List<Step>,
  theirs: List<Step>,
) {
  bits = each(4, 64)
  start = take_steps(bits, common)
  var branches = List<(Layout, Model)>()
  for steps in [ours, theirs] {
    without_renames = take_steps(bits, common + steps.filter(step => step is not :rename(..)))
    expect without_renames.0.check_continues(start.0) succeeds
    branches += [without_renames, take_steps(bits, common + steps)]
  }

  for branch in branches {
    expect_same_verdict(branch, start)
    expect_same_verdict(start, branch)
    for other in branches { expect_same_verdict(branch, other) }
  }
}

// Every layout of 2 or 3 bits whose variants are v0 and v1, or fewer, with three choices of fields.
fn small_layouts() -> List<(Layout, Model)> {
  var choices: List<List<Step>> = [[]]
  for name in 0..2 {
    for (payload, first_field) in [(0, 0), (50, 0), (50, 100)] {
      add = Step.add(Shape { name, payload, first_field })
      choices.push([add])
      choices.push([add, :retire(name)])
    }
  }

  [2, 3].flat_map(bits => choices.flat_map(a => choices.map(b => take_steps(bits, a + b))))
}

test "every pair of small layouts gets the model's verdict" {
  layouts = small_layouts()
  for later in layouts {
    for earlier in layouts { expect_same_verdict(later, earlier) }
  }
}

// Returns the saved text of every layout that following some of the lists can make from this one.
fn reachable(start: Str, lists: [List<Variant>]) -> Set<Text> {
  var found = Set<Text>(), pending: List<Text> = [start]
  while pending.pop() is some(text) {
    if found.has(text) { continue }
    found.add(text)
    for variants in lists {
      var layout = Layout.load(text)
      _ = layout.follow(variants) catch _ { continue }
      pending.push(layout.save())
    }
  }

  found
}

test "a 2-bit layout continues another just when some run of lists leads to it" {
  choices_of_a: List<List<Variant>> = [[], [Variant("a")], [Variant("a", [Field("x", 0)])]]
  lists = choices_of_a + choices_of_a.map(variants => variants + [Variant("b")])
  texts = reachable(Layout.new(2, []).save(), lists)
  expect texts.any(text => text.contains(`"version": 4`))

  for earlier in texts {
    reached = reachable(earlier, lists)
    for later in texts {
      var passes = true
      Layout.load(later).check_continues(Layout.load(earlier)) catch _ { passes = false }
      expect passes == reached.has(later)
    }
  }
}
