// A plain model of the package, in which a word is a string of binary digits. It takes nothing from
// the package's code, and chooses its own tags.

import oneword { ContinuityError, Field, RenameError, UpgradeError, Variant }

pub data Known { variant: Variant, tag: Text, is_retired: Bool = false }
pub data Model { word_bits: Int, known: List<Known> = [] }

pub fn patterns(variant: Variant) -> i128 {
  var count: i128 = 1
  for field in variant.fields {
    for _ in 0..field.bits { count *= 2 }
  }

  count
}

pub fn Model.free_words(self) -> i128 {
  var free = i128(1) << @word_bits
  for each in @known { free -= patterns(each.variant) }
  free
}

pub fn Model.allows(self, add: [Variant], retire: [Text]) -> Bool {
  names = Set.of(@known.map(each => each.variant.name)).keys()
  var needed: i128 = 0
  for variant in add { needed += patterns(variant) }

  needed <= @free_words()
    and Set.of(names + add.map(variant => variant.name)).size == names.size + add.size
    and retire.all(name => names.has(name))
}

pub fn Model.versions(self, name: Str) -> List<Known> {
  @known.filter(each => each.variant.name == name)
}

pub fn Model.in_use(self) -> List<Variant> {
  @known.filter(each => not each.is_retired).map(each => each.variant)
}

pub fn Model.has_retired(self, name: Str) -> Bool { @versions(name).last()?.is_retired == true }

pub fn Model.retire(edit self, names: [Text]) {
  for edit each in @known {
    each.is_retired = each.is_retired or names.has(each.variant.name)
  }
}

// Returns the lowest tag of this length that begins with `start`, and that no other tag begins or
// continues. Every saved layout depends on this rule, so don't update it to match the code.
pub fn Model.lowest_free_tag(self, length: Int, start: Str = "") -> Text? {
  if @known.any(each => start.starts_with(each.tag)) { return none }
  if not @known.any(each => each.tag.starts_with(start)) { return start.pad_end(length, '0') }
  if start.size == length { return none }

  @lowest_free_tag(length, start + "0") else @lowest_free_tag(length, start + "1")
}

// Returns the id and the fields of every variant whose tag begins the word.
pub fn Model.readings(self, word: u64) -> List<(Int, List<u64>)> {
  digits = word.to_radix(2, @word_bits)
  if digits.size > @word_bits { return [] }

  var readings = List<(Int, List<u64>)>()
  for id, each in @known {
    var rest = digits.strip_prefix(each.tag) else continue
    var values = List<u64>()
    for field in each.variant.fields {
      values.push(number(rest[..field.bits]))
      rest = rest[field.bits..]
    }

    if not rest.is_empty() { panic("the tag and the fields don't fill the word") }
    readings.push((id, values))
  }

  readings
}

// Returns the newest version's tag, followed by the digits of each of its fields.
pub fn Model.upgrade(self, word: u64) -> u64 {
  (id, values) = @readings(word).first() else fail UpgradeError.unknown_word(word)
  was = @known[id].variant
  newest = @versions(was.name).last() else panic("the word's own version is one")
  if newest.is_retired { fail UpgradeError.retired(was.name) }

  widths = Map.of(newest.variant.fields, field => (field.name, field.bits))
  var by_name = Map<Text, u64>()
  for at, field in was.fields {
    if values[at] >= i128(1) << (widths.get(field.name) else 0) {
      fail UpgradeError.value_lost(was.name, field.name, values[at])
    }

    by_name[field.name] = values[at]
  }

  var digits = copy newest.tag
  for name, bits in widths {
    digits.add((by_name.get(name) else 0).to_radix(2, 64).last_bytes(bits))
  }

  number(digits)
}

pub fn Model.rename_field(edit self, name: Str, field: Str, new_name: Str) {
  newest = copy @versions(name).last() else fail RenameError.unknown_name(name)
  names = newest.variant.fields.map(each => each.name)
  if newest.is_retired { fail RenameError.retired(name) }
  if not names.has(field) { fail RenameError.unknown_field(name, field) }
  if names.has(new_name) { fail RenameError.field_taken(name, new_name) }

  for at, known in @versions(name) {
    if known.variant.fields.any(each => each.name == new_name) {
      fail RenameError.field_was_used(name, at + 1, new_name)
    }
  }

  for edit known in @known {
    for edit each in known.variant.fields {
      if known.variant.name == name and each.name == field { each.name = new_name }
    }
  }
}

pub fn has_repeats(fields: [Field]) -> Bool {
  Set.of(fields.map(each => each.name)).size < fields.size
}

// Returns every reason why this doesn't continue the earlier model, in order of precedence.
pub fn Model.breaks_with(self, earlier: Model) -> List<ContinuityError> {
  var reasons = List<ContinuityError>()
  if @word_bits != earlier.word_bits {
    reasons.push(:different_width(earlier.word_bits, @word_bits))
  }

  for id, was in earlier.known {
    name = was.variant.name
    if id >= @known.size {
      reasons.push(:missing(name))
      continue
    }

    now = @known[id]
    if now.variant.name != name { reasons.push(:replaced(name, now.variant.name)) }
    if now.variant.fields != was.variant.fields { reasons.push(:different_fields(name)) }
    if was.is_retired and not now.is_retired { reasons.push(:no_longer_retired(name)) }

    was_newest = earlier.versions(name).last() == was
    if was_newest and was.is_retired and @versions(name).size > earlier.versions(name).size {
      reasons.push(:no_longer_retired(name))
    }
  }

  reasons
}

pub fn number(digits: Str) -> u64 {
  var n: u64 = 0
  for digit in digits.bytes { n = n * 2 + u64(digit - '0') }
  n
}
