import oneword { Layout, Variant }
import ./samples { events, extended, sized, tags }

test "a new variant leaves the old tags as they were" {
  var layout = events()
  _ = layout.extend(add: [sized("scroll", 13)])
  expect tags(layout) == ["0", "1000", "1001000000000000", "101"]
  expect layout.unpack(layout.pack("scroll", [7]))?.name() == "scroll"
  expect layout.unpack(0x8341)?.name() == "key"
}

test "small variants that come first don't crowd out a large one" {
  var layout = Layout.new(8, [])
  for n in 0..128 { _ = layout.extend(add: [Variant("small {n}")]) }
  expect layout.extend(add: [sized("large", 7)]).free_words == 0
}

fn expect_words_unpack_after_adding(count: Size) {
  layout = extended(events(), List.filled_by(count, n => sized("new {n}", n * 3 % 5)))
  expect layout.encodings().size == 3 + count
  for id, encoding in layout.encodings() {
    largest = encoding.slots.map(slot => slot.max_value)
    expect layout.unpack(layout.pack_id(id, largest))?.id == id
  }
}

test "old and new words unpack, however many variants are added at once" {
  for count in 0..=200 { expect_words_unpack_after_adding(count) }
  expect_words_unpack_after_adding(1000)
}

test "a refused extension adds none of its variants" {
  var layout = events()
  expect layout.extend(add: [Variant("ok"), sized("big", 15)]) fails :no_room(32769, 28671)
  expect layout.extend(add: [Variant("ok"), Variant("key")]) fails :name_taken("key")
  expect layout.encodings() == events().encodings() and layout.room() == events().room()
}

test "the room says what else would fit" {
  room = events().room()
  expect room.free_words == 28671 and room.widest_payload() == 14
  expect room.variants_of(12) == 6 and room.variants_of(15) == 0
  expect "{room}" == "28671 of 65536 words free, for a payload of up to 14 bits"
}

test "a 1-bit word is filled one word at a time" {
  var layout = Layout.new(1, [])
  expect layout.word_bits() == 1
  expect "{layout.room()}" == "2 of 2 words free, for a payload of up to 1 bit"
  expect "{layout.extend(add: [Variant("no")])}"
    == "1 of 2 words free, for a payload of up to 0 bits"
  expect "{layout.extend(add: [Variant("yes")])}" == "0 of 2 words free"
  expect tags(layout) == ["0", "1"]
}

test "an empty 64-bit layout has room for every word, and a full one for none" {
  var layout = Layout.new(64, [])
  expect layout.room().variants_of(0) == i128(1) << 64 and layout.room().widest_payload() == 64

  room = layout.extend(add: [sized("all", 64)])
  expect room.widest_payload() is none and "{room}" == "0 of 18446744073709551616 words free"
}
