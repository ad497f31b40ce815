// Fits many variants in one fixed-width word.
//
// A variant is known by its name, and gets a new version whenever its fields change. Each version
// has an id, a tag and an `Encoding` of its own. A tag takes all the bits that the fields leave, so
// a large payload gets a short tag, and no tag is the start of another.
//
// A variant is in use until it's retired, and until then its newest version is the current one.
// Every version that isn't current has `is_retired` set, so that flag only describes a version.

pub module

must only panic explicitly

import ./block
import ./catalog { Catalog }
import ./continuity
import ./encoding
import ./extending { are_new }
import ./following { can_follow, is_listed, is_matched, unmatched }
import ./index { Index }
import ./listing
import ./renaming { can_rename }
import ./room
import ./saving
import ./slot
import ./upgrading { has_same_values, loses_nothing }
import ./variant { pattern_count }

// These are all the types that users get from other modules. If check asks for one more, such as
// Catalog, make the method that mentions it `internal`: a Catalog's methods trust their callers.
pub type Bits = block.Bits
pub type WordBits = catalog.WordBits
pub type Field = variant.Field
pub type Variant = variant.Variant
pub type Encoding = encoding.Encoding
pub type Slot = slot.Slot
pub type Room = room.Room
pub type Changes = following.Changes
pub type LayoutError = listing.LayoutError
pub type PackError = encoding.PackError
pub type LoadError = saving.LoadError
pub type ContinuityError = continuity.ContinuityError
pub type UpgradeError = upgrading.UpgradeError
pub type RenameError = renaming.RenameError

// A version's position among all that the layout was given, counting from 0. It never changes.
pub type Id = Int

pub type Layout { internal readonly catalog: Catalog, index: Index }
  claim @index.covers(@catalog.encodings)

// An unpacked word. It borrows its layout, and reads a field from the word when it's asked for one.
pub type Value { pub readonly id: Id, pub readonly encoding: read Encoding, pub readonly word: u64 }

// Makes a first layout. If no name is repeated, it only fails when the variants have more bit
// patterns between them than the word has.
pub fn Layout.new(word_bits: WordBits, variants: [Variant]) -> Layout fails LayoutError {
  claim never panics
  claim terminates
  claim succeeds == (are_new(variants, []) and pattern_count(variants) <= 1 << word_bits)
  claim if succeeds {
    result.word_bits() == word_bits
      and result.room().free_words == (1 << word_bits) - pattern_count(variants)
      and result.encodings().size == variants.size
      and every id, each in variants {
        result.encodings()[id].encodes(each) and not result.encodings()[id].is_retired
      }
  }

  var first = Catalog.new(word_bits)
  extending.check_and_add(edit first, variants)
  Layout { index: Index.new(first.encodings), catalog: first }
}

// Reads what `save` returned. It's refused if its versions, tags, bit positions and room don't
// agree.
pub fn Layout.load(text: [u8]) -> Layout fails LoadError {
  claim never panics
  claim terminates

  // Whatever the text is, nothing is loaded but what it says.
  claim if succeeds { result.is_described_by(text) }
  claim every saved: Layout {
    if saved.is_described_by(text) { succeeds and result.is_same_as(saved) }
  }

  loaded = saving.load(text)
  Layout { index: Index.new(loaded.encodings), catalog: loaded }
}

// Returns the layout as JSON, with every tag and bit position, for the caller to store.
pub fn Layout.save(self) -> Text {
  claim never panics
  claim terminates
  claim @is_described_by(result)

  saving.save(@catalog)
}

// Adds and retires variants, and returns the room that's left. If it fails, the layout is as it
// was.
//
// A retired variant can't be packed, but its old words still unpack. It keeps its tag and its name
// for good, so retiring it frees no room.
pub fn Layout.extend(edit self, add: [Variant] = [], retire: [Text] = []) -> Room
    fails LayoutError {
  spec before = (old self).encodings()
  spec free_before = (old self).room().free_words

  claim never panics
  claim terminates
  claim succeeds
    == (are_new(add, before) and pattern_count(add) <= free_before and every name in retire {
      any each in before { each.name == name }
    })

  claim if fails { identical(self, old self) }
  claim @word_bits() == (old self).word_bits()
  claim if succeeds {
    @encodings().size == before.size + add.size
      and (every id, each in before { @encodings()[id].reads_like(each) })
      and (every at, each in add { @encodings()[before.size + at].encodes(each) })
  }

  claim if succeeds {
    every id, each in @encodings() {
      each.is_retired == (id < before.size and (before[id].is_retired or retire.has(each.name)))
    }
  }

  claim if succeeds {
    result == @room() and result.free_words == free_before - pattern_count(add)
  }

  if retire.first_where(name => @id_of(name) is none) is some(name) {
    fail LayoutError.unknown_name(name)
  }

  first_new = @catalog.encodings.size
  extending.check_and_add(edit @catalog, add)
  @index.extend(@catalog.encodings, first_new)
  @catalog.retire_all(retire)
  @room()
}

// Changes the layout to match the whole list. A new name is added, a variant whose fields differ
// gets a new version, and one that isn't listed is retired for good. If it fails, the layout is as
// it was.
pub fn Layout.follow(edit self, variants: [Variant]) -> Changes fails LayoutError {
  spec before = (old self).encodings()
  spec changed = unmatched(variants, before)

  claim never panics
  claim terminates
  claim succeeds == can_follow(old @catalog, variants)
  claim if fails { identical(self, old self) }
  claim @word_bits() == (old self).word_bits()
  claim if succeeds {
    result.describe(old @catalog, variants) and result.room == @room()
  }

  claim if succeeds {
    @encodings().size == before.size + changed.size and every at, each in changed {
      @encodings()[before.size + at].encodes(each) and not @encodings()[before.size + at].is_retired
    }
  }

  claim if succeeds {
    every id, each in before {
      @encodings()[id].reads_like(each)
        and @encodings()[id].is_retired == (each.is_retired or not is_listed(each, variants))
    }
  }

  first_new = @catalog.encodings.size
  changes = following.follow(edit @catalog, variants)
  @index.extend(@catalog.encodings, first_new)
  changes
}

// Returns or fails as `follow` would, without changing the layout.
pub fn Layout.preview(self, variants: [Variant]) -> Changes fails LayoutError {
  claim never panics
  claim terminates
  claim succeeds == can_follow(@catalog, variants)
  claim if succeeds { result.describe(@catalog, variants) }

  following.preview(@catalog, variants)
}

// Gives a field a new name in every version of the named variant that has it. No version is made,
// and no bit moves. No version may have the new name already. If it fails, the layout is as it was.
pub fn Layout.rename_field(edit self, name: Str, field: Str, new_name: Str) fails RenameError {
  claim never panics
  claim terminates
  claim succeeds == can_rename(old @catalog, name, field, new_name)
  claim if fails { identical(self, old self) }
  claim if succeeds { @is_renamed_from(old self, name, field, new_name) }

  renaming.rename(edit @catalog, name, field, new_name)
}

// Fails unless extending and following lists could have made this layout from the earlier one. A
// different word width is reported first, and otherwise the lowest id that has something wrong.
pub fn Layout.check_continues(self, earlier: Layout) fails ContinuityError {
  claim never panics
  claim terminates
  claim succeeds == @continues(earlier)

  continuity.check(@catalog, earlier.catalog)
}

pub fn Layout.room(self) -> Room {
  claim result.total_words == 1 << @word_bits()
  claim result.free_words == result.total_words - @encodings().sum(each => 1 << each.payload_bits())

  Room.new(@catalog.space.free_words, @catalog.word_bits)
}

pub fn Layout.word_bits(self) -> WordBits { @catalog.word_bits }

// Returns the tag and bit positions of each version of each variant, in the order of their ids.
pub fn Layout.encodings(self) -> [Encoding] { @catalog.encodings }

// Returns the id of the variant's newest version.
pub fn Layout.id_of(self, name: Str) -> Id? {
  claim if result is some(id) {
    0 <= id < @encodings().size
      and @encodings()[id].name == name
      and every each in @encodings()[id + 1..] { each.name != name }
  } else {
    every each in @encodings() { each.name != name }
  }

  try @catalog.ids.get(name)
}

// Returns whether there's a variant of this name whose newest version isn't retired.
pub fn Layout.is_in_use(self, name: Str) -> Bool {
  claim result == any each in @encodings() { each.name == name and not each.is_retired }

  @catalog.status(name) is :in_use(_)
}

// Packs a value for each field of the variant's newest version, in the order that they were listed.
pub fn Layout.pack(self, name: Str, values: [u64]) -> u64 fails PackError {
  claim never panics
  claim terminates
  claim succeeds == any each in @encodings() { each.name == name and each.accepts(values) }
  claim (fails :retired(_)) == (@id_of(name) is not none and not @is_in_use(name))

  id = @id_of(name) else fail :unknown_name(name)
  @pack_id(id, values)
}

// The same as `pack`, without the cost of looking up a name. An older version's id is refused.
pub fn Layout.pack_id(self, id: Id, values: [u64]) -> u64 fails PackError {
  claim never panics
  claim terminates
  claim succeeds == (0 <= id < @encodings().size and @encodings()[id].accepts(values))
  claim (fails :retired(_))
    == (0 <= id < @encodings().size and not @is_in_use(@encodings()[id].name))

  claim if @encodings().get(id) is some(older) and older.is_retired {
    every newest in @encodings() {
      if newest.name == older.name and not newest.is_retired {
        fails :replaced(older.name, older.version, newest.version)
      }
    }
  }

  claim if succeeds {
    result < 1 << @word_bits() and @encodings()[id].holds(result, values)
  }

  found = @catalog.encodings.get(id) else fail :unknown_id(id)
  if not found.is_current() {
    :in_use(newest_id) = @catalog.status(found.name) else fail :retired(found.name)
    fail :replaced(found.name, found.version, @catalog.encodings[newest_id].version)
  }

  found.pack(values)
}

// Returns none if no version has the word's tag, as when a later layout wrote it, or if it has bits
// above the layout's width.
pub fn Layout.unpack(self, word: u64) -> Value? {
  claim never panics
  claim never allocates
  claim terminates

  // This holds for every version, so the word can't belong to two.
  claim every id, each in @encodings() { each.owns(word) == (result?.id == id) }
  claim if result is some(value) {
    0 <= value.id < @encodings().size
      and value.encoding == @encodings()[value.id]
      and value.word == word
  }

  id = try @index.find(@catalog, word)
  Value { id, encoding: @catalog.encodings[id], word }
}

// Brings a stored word up to date, as a word of its variant's newest version. Fields are matched by
// name, whatever versions came between, and a new field is 0. It fails rather than lose a value.
pub fn Layout.upgrade(self, word: u64) -> u64 fails UpgradeError {
  claim never panics
  claim terminates
  claim succeeds == any older in @encodings() {
    older.owns(word) and any newest in @encodings() {
      newest.name == older.name and not newest.is_retired and loses_nothing(word, older, newest)
    }
  }

  claim every older in @encodings() {
    if succeeds and older.owns(word) {
      @id_of(older.name) is some(id)
        and @encodings()[id].owns(result)
        and has_same_values(word, older, result, @encodings()[id])
    }
  }

  claim every each in @encodings() {
    if each.owns(word) and not each.is_retired { succeeds and result == word }
  }

  value = @unpack(word) else fail :unknown_word(word)
  if value.encoding.is_current() { return word }

  :in_use(newest_id) = @catalog.status(value.name()) else fail :retired(value.name())
  upgrading.convert(word, value.encoding, @catalog.encodings[newest_id])
}

// Whether the text is JSON that gives this layout's width, room, versions, tags and bit positions.
pub spec fn Layout.is_described_by(self, text: [u8]) -> Bool { saving.describes(text, @catalog) }

// Whether the two have the same width, room and versions, with the same ids, tags and fields, and
// the same ones retired.
pub spec fn Layout.is_same_as(self, other: Layout) -> Bool { @catalog.is_same_as(other.catalog) }

// Whether the word is as wide, each earlier version has the same id, name, tag and fields, each
// that was retired still is, and no retired variant has gained a version.
pub spec fn Layout.continues(self, earlier: Layout) -> Bool {
  continuity.continues(@catalog, earlier.catalog)
}

// Whether the only change is that the field has the new name in each version of the variant.
pub spec fn Layout.is_renamed_from(
  self,
  before: Layout,
  name: Str,
  field: Str,
  new_name: Str,
) -> Bool {
  @catalog.is_renamed_from(before.catalog, name, field, new_name)
}

// Whether the variants in use are just those listed, with the listed fields.
pub spec fn Layout.matches(self, variants: [Variant]) -> Bool {
  (every each in variants { is_matched(each, @encodings()) })
    and every each in @encodings() { each.is_retired or is_listed(each, variants) }
}

// Returns the variant's name.
pub fn Value.name(self) -> Str { @encoding.name }

// Returns which version of its variant the word has, counting from 1.
pub fn Value.version(self) -> Int { @encoding.version }

// An older version counts as retired. For the variant itself, ask `Layout.is_in_use`.
pub fn Value.is_retired(self) -> Bool { @encoding.is_retired }

// Returns the field at a position among the fields of the word's own version.
pub fn Value.field_at(self, at: Int) -> u64 {
  require 0 <= at < @encoding.slots.size

  spec slot = @encoding.slots[at]

  claim result == slot.value_in(@word)

  // This is how users read a field in code of their own.
  claim result == (@word & slot.mask) >> slot.shift

  @encoding.slots[at].read_from(@word)
}

// Returns none if the word's version has no field of that name.
pub fn Value.field(self, name: Str) -> u64? {
  claim (result is none) == every slot in @encoding.slots { slot.name != name }
  claim every at, slot in @encoding.slots {
    if slot.name == name { result == @field_at(at) }
  }

  @field_at(try @encoding.slots.find_where(each => each.name == name))
}

// Returns all the fields, in the order that `pack` takes them.
pub fn Value.fields(self) -> List<u64> {
  claim result.size == @encoding.slots.size and every at, value in result { value == @field_at(at) }

  @encoding.slots.map(each => each.read_from(@word))
}
