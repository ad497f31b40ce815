import ./samples { events, narrowed, widened }

test "a variant is packed by its name or its id" {
  expect events().pack("key", [0x3, 0x41]) == 0x8341
  expect events().id_of("key") == 1 and events().pack_id(1, [0x3, 0x41]) == 0x8341
  expect events().pack("quit", []) == 0x9000
}

test "an unknown variant isn't packed" {
  expect events().id_of("drag") is none
  expect events().pack("drag", []) fails :unknown_name("drag")
  expect events().pack_id(each(-1, 3), []) fails :unknown_id(_)
}

test "the newest id packs, and a retired variant's doesn't" {
  expect widened().pack_id(3, [1, 65]) == 0xC441
  expect widened().pack_id(2, []) fails :retired("quit")
}

test "each older id is refused as replaced, until the variant is retired" {
  var layout = narrowed()
  expect layout.pack_id(1, [1, 65]) fails :replaced("key", 1, 3)
  expect layout.pack_id(3, [1, each(65, 1024)]) fails :replaced("key", 2, 3)
  expect layout.pack_id(5, [1, 65]) == 0xB141

  _ = layout.extend(retire: ["key"])
  expect layout.pack_id(each(1, 3, 5), [1, 65]) fails :retired("key")
}
