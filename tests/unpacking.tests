import oneword { Layout, Variant }
import ./samples { events, sized }

test "a word unpacks to its variant and fields" {
  layout = events()
  value = try layout.unpack(0x8341)
  expect value.id == 1 and value.name() == "key" and value.fields() == [0x3, 0x41]
  expect value.field_at(0) == 0x3 and value.field("code") == 0x41
  expect value.field("x") is none
}

test "a word that no variant has isn't unpacked" {
  expect events().unpack(each(0x9001, 0xffff)) is none
  expect Layout.new(8, []).unpack(0) is none
}

test "bits above the word's width aren't ignored" {
  expect events().unpack(each(0x1_8341, u64.max_value())) is none
  expect Layout.new(8, [sized("all", 8)]).unpack(0x100) is none
}

test "variants are found when their tags aren't in the order of their ids" {
  layout = Layout.new(3, [Variant("a"), sized("b", 2), sized("c", 1), Variant("d")])
  names = List.filled_by(8, word => copy layout.unpack(u64(word))?.name() else "none")
  expect names == ["a", "d", "c", "c", "b", "b", "b", "b"]
}

test "the highest word of 64 bits is packed and unpacked" {
  layout = Layout.new(64, [sized("low", 63), sized("high", 63)])
  largest = u64.max_value() >> 1
  expect layout.pack("high", [largest]) == u64.max_value()
  value = try layout.unpack(u64.max_value())
  expect value.name() == "high" and value.fields() == [largest]
}

test "a word can be read by its slots' shifts and masks" {
  layout = events()
  slots = layout.encodings()[1].slots
  expect slots.map(slot => (slot.shift, slot.mask)) == [(8, 0x0f00), (0, 0x00ff)]
  expect slots.map(slot => (0x8341 & slot.mask) >> slot.shift) == [0x3, 0x41]
}
