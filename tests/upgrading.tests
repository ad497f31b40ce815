import oneword { Field, Layout, Variant }
import ./samples { followed, narrowed, widened }

test "an older version's word becomes one of the newest" {
  layout = each(widened(), Layout.load(widened().save()))
  expect layout.upgrade(0x8141) == 0xC441

  value = try layout.unpack(0xC441)
  expect value.name() == "key" and value.version() == 2 and value.fields() == [1, 65]
}

test "a word that's up to date comes back unchanged" {
  layout = each(widened(), Layout.load(widened().save()))
  word: u64 = each(0xC441, 0x6464)
  expect layout.upgrade(word) == word
}

test "a word that no variant has is refused" {
  expect widened().upgrade(0x9001) fails :unknown_word(0x9001)
  expect widened().upgrade(0x1_8141) fails :unknown_word(0x1_8141)
}

test "a retired variant's word is refused, whichever version it has" {
  var layout = each(widened(), narrowed())
  expect layout.upgrade(0x9000) fails :retired("quit")

  _ = layout.extend(retire: ["key"])
  expect layout.upgrade(each(0x8141, 0xC441, 0xC784)) fails :retired("key")
}

test "a narrower field takes just the values that fit" {
  expect narrowed().upgrade(each(0x8141, 0xC441)) == 0xB141
  expect narrowed().upgrade(0xC4FF) == 0xB1FF
  expect narrowed().upgrade(0xC500) fails :value_lost("key", "code", 256)
  expect narrowed().upgrade(0xC784) fails :value_lost("key", "code", 900)
}

fn without_x() -> Layout {
  first = Layout.new(16, [Variant("move", [Field("x", 4), Field("y", 4)])])
  expect first.pack("move", [3, 9]) == 0x0039 and first.pack("move", [0, 5]) == 0x0005
  followed(first, [Variant("move", [Field("y", 3), Field("z", 2)])])
}

test "fields are matched by name, a new one is 0, and one that's gone may have held 0" {
  expect without_x().upgrade(0x0005) == 0x0114
  expect without_x().unpack(0x0114)?.fields() == [5, 0]
}

test "the first value that would be lost is named, in the old version's order" {
  expect without_x().upgrade(0x0009) fails :value_lost("move", "y", 9)
  expect without_x().upgrade(0x0039) fails :value_lost("move", "x", 3)
}

test "the versions in between make no difference" {
  layout = followed(without_x(), [Variant("move", [Field("z", 2), Field("y", 4), Field("x", 4)])])
  expect layout.upgrade(0x0039) == 0x0493 and layout.unpack(0x0493)?.fields() == [0, 9, 3]
  expect layout.upgrade(0x0114) == 0x0450
}

test "a 64-bit word is brought up to date" {
  first = Layout.new(64, [Variant("handle", [Field("index", 32)])])
  layout = followed(first, [Variant("handle", [Field("generation", 31), Field("index", 32)])])
  expect layout.encodings()[1].tag_digits() == "1"
  expect layout.room().free_words == 9223372032559808512
  expect layout.upgrade(0x0000_0000_FFFF_FFFF) == 0x8000_0000_FFFF_FFFF
}
