import oneword { Layout, Variant }
import ./samples { events, sized, tags }

test "a retired variant isn't packed, but its old words still unpack" {
  var layout = events()
  _ = layout.extend(retire: ["key"])
  expect layout.pack("key", [0x3, 0x41]) fails :retired("key")
  expect layout.unpack(0x9000)?.is_retired() == false

  value = try layout.unpack(0x8341)
  expect value.is_retired() and value.name() == "key" and value.fields() == [0x3, 0x41]
}

test "a replacement of the same size gets another tag" {
  var layout = events()
  _ = layout.extend(add: [sized("key2", 12)], retire: ["key"])
  expect tags(layout) == ["0", "1000", "1001000000000000", "1010"]
}

test "a full word stays full when its variants are retired" {
  var layout = Layout.new(4, [sized("a", 3), sized("b", 3)])
  expect layout.extend(retire: ["a", "b"]).free_words == 0
  expect layout.extend(add: [Variant("c")]) fails :no_room(1, 0)
}

test "a retired name isn't used again" {
  var layout = events()
  expect layout.extend(add: [sized("key", 13)], retire: ["key"]) fails :name_taken("key")
  _ = layout.extend(retire: ["key"])
  expect layout.extend(add: [sized("key", 13)]) fails :name_taken("key")
}

test "retiring twice is the same as retiring once" {
  var layout = events()
  _ = layout.extend(retire: ["quit", "quit"])
  _ = layout.extend(retire: ["quit"])
  expect layout.encodings().map(each => each.is_retired) == [false, false, true]
}

test "a refused extension neither adds nor retires" {
  var layout = events()
  expect layout.extend(add: [Variant("new")], retire: ["key", "new"]) fails :unknown_name("new")
  expect layout.extend(add: [sized("big", 15)], retire: ["key"]) fails :no_room(..)
  expect layout.encodings() == events().encodings()
}
