// Every version of a variant that has been given a tag, and the words that are still free.

import ./block { Block }
import ./encoding { Encoding }
import ./space { Space }
import ./variant { Variant, are_distinct, has_name, pattern_count }

part lemmas/versions

pub type WordBits = Int where 1 <= it <= 64

pub type Catalog {
  pub readonly word_bits: WordBits,
  pub readonly encodings: List<Encoding>,
  pub readonly ids: Map<Text, Size>,
  pub readonly space: Space,
}
  claim every j in 0..@encodings.size {
    every i in 0..j { @encodings[i].block.is_apart_from(@encodings[j].block) }
  }
  claim every encoding in @encodings { @space.has_none_of(encoding.block) }
  claim every encoding in @encodings { encoding.block.last < 1 << @word_bits }
  claim every encoding in @encodings { encoding.tag_bits + encoding.block.bits == @word_bits }
  claim every hole in @space.holes { hole.last < 1 << @word_bits }
  claim @space.free_words + @encodings.sum(encoding => 1 << encoding.block.bits) == 1 << @word_bits
  // No unused block is lost, or cut in two.
  claim every block: Block {
    if block.last < 1 << @word_bits and is_unused(block, @encodings, @encodings.size) {
      @space.has_all_of(block)
    }
  }
  // Each version has the lowest tag of its length that those before it left free. Saved layouts
  // depend on this rule, so it can never change.
  claim every id, encoding in @encodings {
    every lower: Block {
      if lower.bits == encoding.block.bits and lower.first < encoding.block.first {
        not is_unused(lower, @encodings, id)
      }
    }
  }
  // A name means its newest version, and the older ones are retired.
  claim every id, encoding in @encodings {
    @ids.get(encoding.name) is some(newest)
      and (id == newest or (id < newest and encoding.is_retired))
  }
  claim every name, id in @ids { id < @encodings.size and @encodings[id].name == name }
  // A name's versions count up from 1, and each has other fields than the one before it.
  claim every id, encoding in @encodings { 1 <= encoding.version <= id + 1 }
  claim versions_are_in_turn(@encodings)

// Whether a variant is in use. An encoding's `is_retired` can't say, since it's also set on each
// older version of a variant that's still in use.
pub type Status = unknown | in_use(newest_id: Size) | retired(newest_id: Size)

pub fn Catalog.new(word_bits: WordBits) -> Catalog {
  claim result.word_bits == word_bits and result.encodings.size == 0
  claim result.space.free_words == 1 << word_bits

  Catalog { word_bits, encodings: [], ids: Map(), space: Space.new(word_bits) }
}

// Makes each of the variants the newest version of its name. The caller has checked the list.
pub fn Catalog.add_all_unchecked(edit self, variants: [Variant]) {
  proved require are_distinct(variants) and pattern_count(variants) <= @space.free_words
  proved require every variant in variants { not @has_as_newest(variant) }

  spec before = old @encodings

  claim @word_bits == old @word_bits and @encodings.size == before.size + variants.size
  claim every id, encoding in before {
    @encodings[id].reads_like(encoding)
      and @encodings[id].is_retired == (encoding.is_retired or has_name(variants, encoding.name))
  }

  claim every at, variant in variants { @encodings[before.size + at].encodes(variant) }
  claim every id in before.size..@encodings.size { not @encodings[id].is_retired }
  claim @space.free_words == old @space.free_words - pattern_count(variants)

  for at, variant in variants {
    invariant @word_bits == old @word_bits and @encodings.size == before.size + at
    invariant every id, encoding in before {
      @encodings[id].reads_like(encoding)
        and @encodings[id].is_retired
          == (encoding.is_retired or has_name(variants[..at], encoding.name))
    }

    invariant every i in at..variants.size {
      @ids.get(variants[i].name) == (old @ids).get(variants[i].name)
    }

    invariant every i in 0..at { @encodings[before.size + i].encodes(variants[i]) }
    invariant every id in before.size..@encodings.size { not @encodings[id].is_retired }
    invariant @space.free_words == old @space.free_words - pattern_count(variants[..at])

    @add_unchecked(variant)
  }
}

// Adds a version with this name and these fields, which replaces any older one.
pub fn Catalog.add_unchecked(edit self, variant: Variant) {
  proved require not @has_as_newest(variant) and variant.has_distinct_fields()
  proved require 1 << variant.payload_bits() <= @space.free_words

  claim @word_bits == old @word_bits and @encodings.size == old @encodings.size + 1
  claim every id, before in old @encodings {
    @encodings[id].reads_like(before)
      and @encodings[id].is_retired == (before.is_retired or before.name == variant.name)
  }

  claim every name: Text {
    name == variant.name or @ids.get(name) == (old @ids).get(name)
  }

  claim @encodings[old @encodings.size].encodes(variant)
  claim not @encodings[old @encodings.size].is_retired
  claim @space.free_words == old @space.free_words - (1 << variant.payload_bits())

  version = (@newest(variant.name)?.version else 0) + 1

  // The variant is out of use just until its new version is pushed.
  if version > 1 { @retire(variant.name) }

  spec retired = self
  block = @space.allocate(variant.payload_bits()) else panic("the room was checked")
  @ids[variant.name] = @encodings.size
  @encodings.push(Encoding.new(variant, version, block, @word_bits))
  proof adding_keeps_the_versions(retired, @encodings)
}

pub fn Catalog.status(self, name: Str) -> Status {
  id = @ids.get(name) else return :unknown
  if @encodings[id].is_retired { :retired(id) } else { :in_use(id) }
}

fn Catalog.newest(self, name: Str) -> read Encoding? { @encodings[try @ids.get(name)] }

// Returns the ids of the variant's versions, oldest first. It only searches back as far as the
// first version, so a variant that was never revised needs no search.
pub fn Catalog.version_ids(self, name: Str) -> List<Size> {
  claim every at, id in result {
    id < @encodings.size and @encodings[id].name == name and @encodings[id].version == at + 1
  }

  claim every id, encoding in @encodings {
    if encoding.name == name {
      encoding.version <= result.size and result[encoding.version - 1] == id
    }
  }

  newest = @ids.get(name) else return []
  var ids = List.filled(@encodings[newest].version, newest)
  proof versions_rise(self)
  proof no_version_is_skipped(self, newest)
  for id, encoding in reverse @encodings[..newest + 1] {
    invariant every i in id..newest + 1 {
      if @encodings[i].name == name { ids[@encodings[i].version - 1] == i }
    }

    if encoding.name != name { continue }
    ids[encoding.version - 1] = id
    if encoding.version == 1 { break }
  }

  ids
}

// Returns whether the newest version of the variant's name has just its fields.
pub fn Catalog.has_as_newest(self, variant: Variant) -> Bool {
  @newest(variant.name) is some(newest) and newest.has_fields(variant.fields)
}

pub fn Catalog.retire_all(edit self, names: [Text]) {
  proved require every name in names { @ids.has(name) }

  spec before = old @encodings

  claim @word_bits == old @word_bits and @space == old @space and identical(@ids, old @ids)
  claim @encodings.size == before.size
  claim every id, each in @encodings {
    each.reads_like(before[id])
      and each.is_retired == (before[id].is_retired or names.has(each.name))
  }

  for at, name in names {
    invariant every id, each in @encodings {
      each.reads_like(before[id])
        and each.is_retired == (before[id].is_retired or names[..at].has(each.name))
    }

    @retire(name)
  }
}

// Marks a variant as retired. It keeps its block, so no other version can get those words.
pub fn Catalog.retire(edit self, name: Text) {
  proved require @ids.has(name)

  claim @word_bits == old @word_bits and @space == old @space and identical(@ids, old @ids)
  claim @encodings.size == old @encodings.size
  claim every id, before in old @encodings {
    @encodings[id].reads_like(before)
      and @encodings[id].is_retired == (before.is_retired or before.name == name)
  }

  @encodings[@ids[name]].retire()
  proof retiring_keeps_the_versions(old @encodings, @encodings)
}

// Renames the field in each of the variant's versions that has it.
pub fn Catalog.rename_field(edit self, name: Str, field: Str, new_name: Str) {
  proved require @never_had_field(name, new_name)

  claim @is_renamed_from(old self, name, field, new_name)

  spec before = @encodings
  for at, id in @version_ids(name) {
    invariant @encodings.size == before.size and every i, was in before {
      if was.name == name and was.version <= at {
        @encodings[i].is_renamed_from(was, field, new_name)
      } else {
        @encodings[i] == was
      }
    }

    @encodings[id].rename_field(field, new_name)
  }

  proof renaming_keeps_the_versions(old self, @encodings, name, field, new_name)
}

// Whether none of the first `count` versions has a word in the block.
pub spec fn is_unused(block: Block, encodings: [Encoding], count: Int) -> Bool {
  every id, encoding in encodings { id >= count or encoding.block.is_apart_from(block) }
}

// Whether a name's versions rise with their ids, and each but the first revises an earlier one.
spec fn versions_are_in_turn(encodings: [Encoding]) -> Bool {
  opaque

  (every j, later in encodings {
    every i in 0..j {
      encodings[i].name != later.name or encodings[i].version < later.version
    }
  })
    and every j, later in encodings {
      later.version == 1 or any i in 0..j { later.revises(encodings[i]) }
    }
}

// Whether the two have the same width, room, versions, tags and fields, whichever are retired.
pub spec fn Catalog.reads_like(self, other: Catalog) -> Bool {
  @word_bits == other.word_bits
    and @space.free_words == other.space.free_words
    and @encodings.size == other.encodings.size
    and every id, encoding in @encodings { encoding.reads_like(other.encodings[id]) }
}

pub spec fn Catalog.is_same_as(self, other: Catalog) -> Bool {
  @word_bits == other.word_bits
    and @space.free_words == other.space.free_words
    and @encodings == other.encodings
}

// Whether the only change is that the field has the new name in each version of the variant.
pub spec fn Catalog.is_renamed_from(
  self,
  before: Catalog,
  name: Str,
  field: Str,
  new_name: Str,
) -> Bool {
  @word_bits == before.word_bits
    and @space.free_words == before.space.free_words
    and @encodings.size == before.encodings.size
    and every id, was in before.encodings {
      if was.name == name {
        @encodings[id].is_renamed_from(was, field, new_name)
      } else {
        @encodings[id] == was
      }
    }
}

// Whether no version of the variant has a field of this name.
pub spec fn Catalog.never_had_field(self, name: Str, field: Str) -> Bool {
  every each in @encodings {
    each.name != name or every slot in each.slots { slot.name != field }
  }
}

// Whether it has just these versions, in this order. Each is given as its name and fields, so
// a name may be repeated.
pub spec fn Catalog.lists(self, versions: [Variant]) -> Bool {
  @encodings.size == versions.size
    and every id, version in versions { @encodings[id].encodes(version) }
}
