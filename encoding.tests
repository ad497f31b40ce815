import ./space { Space }

// Encodes a variant in the second block of its size, so that its tag ends in a 1.
fn second_encoding(word_bits: Bits, variant: Variant) -> Encoding {
  require variant.repeated_field() is none and variant.payload_bits() < word_bits

  var space = Space.new(word_bits)
  _ = space.allocate(variant.payload_bits())
  block = space.allocate(variant.payload_bits()) else panic("the word has room for two")
  Encoding.new(variant, 1, block, word_bits)
}

fn click() -> Encoding {
  second_encoding(16, Variant("click", [Field("x", 8), Field("y", 4)]))
}

test "the tag comes first, and then the fields in order" {
  expect click().tag() == 1 and click().tag_digits() == "0001"
  expect click().slots.map(slot => slot.shift) == [4, 0]
  expect click().pack([0xab, 0xc]) == 0x1abc
}

test "a value that's too large is refused" {
  expect click().pack([255, 15]) == 0x1fff
  expect click().pack([256, 0]) fails :too_large("click", "x", 256, 255)
  expect click().pack([0, 16]) fails :too_large("click", "y", 16, 15)
}

test "each field needs one value" {
  expect click().pack([1]) fails :wrong_count("click", 2, 1)
  expect click().pack([1, 2, 3]) fails :wrong_count("click", 2, 3)
}

test "a field can fill the word, beside fields with no bits" {
  variant = Variant("raw", [Field("above", 0), Field("all", 64), Field("below", 0)])
  raw = Encoding.new(variant, 1, Block.whole(64), 64)
  expect raw.tag() == 0 and raw.tag_digits() == ""
  expect raw.pack([0, u64.max_value(), 0]) == u64.max_value()
  expect raw.slots.map(slot => slot.read_from(u64.max_value())) == [0, u64.max_value(), 0]
  expect raw.pack([1, 0, 0]) fails :too_large("raw", "above", 1, 0)
}
