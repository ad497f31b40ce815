import oneword { Field, Layout, Variant }
import ./samples { events, sized, tags }

test "a larger payload gets a shorter tag" {
  expect tags(events()) == ["0", "1000", "1001000000000000"]
}

test "a word can be filled exactly, even if the small variants are listed first" {
  variants = [sized("a", 0), sized("b", 2), sized("c", 1), sized("d", 3), sized("e", 0)]
  expect tags(Layout.new(4, variants)) == ["0000", "01", "001", "1", "0001"]
}

test "one bit pattern too many is refused" {
  expect Layout.new(4, [sized("a", 3), sized("b", 3), Variant("c")]) fails :no_room(17, 16)
  expect Layout.new(64, [sized("a", 64), Variant("b")]) fails :no_room(..)
}

test "every list of up to 5 variants is laid out in 4 bits exactly when it could be" {
  for count in 0..=5 {
    for choice in 0..Int(5).pow(count) {
      widths = List.filled_by(count, i => choice / Int(5).pow(i) % 5)
      variants = List.filled_by(count, i => Variant("v{i}", [Field("a", widths[i])]))
      if widths.sum(bits => 1 << bits) <= 16 {
        expect Layout.new(4, variants).encodings().size == count
      } else {
        expect Layout.new(4, variants) fails :no_room(..)
      }
    }
  }
}

test "a variant that's wider than the word is named" {
  expect Layout.new(8, [sized("a", 9)]) fails :too_wide("a", 9, 8)
  wide = Variant("wide", [Field("a", 64), Field("b", 64), Field("c", 64)])
  expect Layout.new(64, [wide]) fails :too_wide("wide", 192, 64)
}

test "a repeated name is refused" {
  expect Layout.new(8, [Variant("a"), Variant("b"), sized("a", 1)]) fails :name_taken("a")
  twice = Variant("a", [Field("x", 1), Field("y", 1), Field("x", 1)])
  expect Layout.new(8, [twice]) fails :repeated_field("a", "x")
}
