import oneword { Field, Layout, Variant }
import ./samples { events, extended, load_edited, sized, tags, without_spaces }

// Every later release has to load this, so don't update it to match a change in the code.
const first_release = """
  \{
    "word_bits": 8,
    "variants": [
      \{"name": "quit", "tag": "00000000", "is_retired": false, "fields": []},
      \{"name": "key", "tag": "01", "is_retired": true, "fields": [
        \{"name": "shifted", "bits": 1, "shift": 5},
        \{"name": "code", "bits": 5, "shift": 0}
      ]},
      \{"name": "tick", "tag": "00001", "is_retired": false, "fields": [
        \{"name": "count", "bits": 3, "shift": 0}
      ]},
      \{"name": "pause", "tag": "00000001", "is_retired": false, "fields": []}
    ],
    "free_words": "182"
  }
  """

test "a layout from the first release loads, and can be extended" {
  var layout = Layout.load(first_release)
  expect layout.unpack(0b01_1_00011)?.fields() == [1, 3]
  expect layout.pack("key", [1, 3]) fails :retired("key")
  expect layout.extend(add: [sized("key2", 6)]).free_words == 118
  expect tags(layout) == ["00000000", "01", "00001", "00000001", "10"]
}

test "a layout is saved in the first release's format" {
  var layout =
    Layout.new(8, [Variant("quit"), Variant("key", [Field("shifted", 1), Field("code", 5)])])
  _ = layout.extend(add: [Variant("tick", [Field("count", 3)]), Variant("pause")], retire: ["key"])
  expect without_spaces(layout.save()) == without_spaces(first_release)
}

test "any name and any room are read back" (name: Text) {
  layout = Layout.new(64, [Variant(name, [Field(name, 0), Field(name + "2", each(0, 63, 64))])])
  loaded = Layout.load(layout.save())
  expect loaded.encodings() == layout.encodings() and loaded.room() == layout.room()
}

test "an empty layout is read back" {
  expect Layout.load(Layout.new(64, []).save()).room().free_words == i128(1) << 64
}

test "a changed tag, position or width is refused" {
  expect load_edited(first_release, `"00001"`, `"01000"`) fails :moved("tick")
  expect load_edited(first_release, `"shift": 5`, `"shift": 0`) fails :moved("key")
  expect load_edited(first_release, `"bits": 3`, `"bits": 4`) fails :moved("tick")
  expect load_edited(first_release, `"word_bits": 8`, `"word_bits": 16`) fails :moved("quit")
}

test "a deleted variant is noticed, even if no other tag moves" {
  layout = extended(Layout.new(8, [Variant("a"), Variant("b")]), retire: ["b"])
  saved_b = `,{"name":"b","tag":"00000001","is_retired":true,"fields":[]}`
  expect load_edited(without_spaces(layout.save()), saved_b, "") fails :wrong_room(254, 255)
}

test "a file that gives out the same tag twice is refused" {
  theirs = `{"name": "resume", "tag": "00000001", "is_retired": false, "fields": []}, `
  ours = `{"name": "pause"`
  expect load_edited(first_release, ours, theirs + ours) fails :moved("pause")
}

test "variants that can't be laid out are refused" {
  expect load_edited(first_release, `"pause"`, `"quit"`) fails :impossible(:name_taken("quit"))
  expect load_edited(first_release, `"bits": 3`, `"bits": 8`) fails :impossible(:no_room(..))
}

test "other text is refused" {
  width = each(`"word_bits": 0`, `"word_bits": 65`)
  expect load_edited(first_release, `"word_bits": 8`, width) fails :malformed(_)

  field = each(`"bits": -1`, `"bits": 3, "signed": true`)
  expect load_edited(first_release, `"bits": 3`, field) fails :malformed(_)
  expect load_edited(first_release, `"is_retired": true,`, "") fails :malformed(_)
}

test "a file that was cut short is refused" {
  text = events().save().trim()
  for size in 0..text.size { expect Layout.load(text[..size]) fails :malformed(_) }
}

// Everything in a layout but its names, which `load` has nothing to check against.
fn shape(layout: Layout) -> List<(Text, Bool, List<u64>)> {
  layout.encodings()
    .map(each => (each.tag_digits(), each.is_retired, each.slots.map(slot => slot.mask)))
}

test "a file with one wrong byte is refused, or has the same tags and fields" {
  original = Layout.load(first_release)
  wrong: u8 = each('0', '1', '9', '-', '"', ',', '}', ' ', 0, 0xff)
  for at in 0..first_release.size {
    var damaged = copy first_release.bytes
    damaged[at] = wrong
    loaded = Layout.load(damaged) catch _ { continue }
    expect shape(loaded) == shape(original) and loaded.room() == original.room()
  }
}

test "extreme numbers and deep nesting are refused" {
  saved = first_release
  expect load_edited(saved, `"shift": 5`, `"shift": -9223372036854775808`) fails :moved("key")
  expect load_edited(saved, `"182"`, "9".repeat(50)) fails :malformed(_)
  expect load_edited(saved, `"182"`, "\"{i128.min_value()}\"") fails :wrong_room(_, 182)
  expect load_edited(saved, `"bits": 3`, `"bits": 64`) fails :impossible(:too_wide("tick", 64, 8))
  expect load_edited(saved, `"shifted"`, `"code"`) fails :impossible(:repeated_field("key", "code"))
  expect load_edited(saved, "[]", "[".repeat(100_000)) fails :malformed(_)
}

test "a name that looks like half a surrogate pair is saved like any other" {
  layout = Layout.new(8, [Variant(each(`\ud83d`, `\\ud83d`, "😀"))])
  expect layout.save().starts_with("\{\n  \"word_bits\": 8,\n")
  expect Layout.load(layout.save()).encodings() == layout.encodings()
}
