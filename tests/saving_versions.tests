import oneword { Field, Layout, Variant }
import ./samples { followed, load_edited, moves, narrowed, sized, widened, without_spaces }

// Every later release has to load this, so don't update it to match a change in the code.
const widened_file = """
  \{
    "word_bits": 16,
    "variants": [
      \{"name": "click", "tag": "0", "is_retired": false, "fields": [
        \{"name": "x", "bits": 8, "shift": 7},
        \{"name": "y", "bits": 7, "shift": 0}
      ]},
      \{"name": "key", "tag": "1000", "is_retired": true, "fields": [
        \{"name": "modifiers", "bits": 4, "shift": 8},
        \{"name": "code", "bits": 8, "shift": 0}
      ]},
      \{"name": "quit", "tag": "1001000000000000", "is_retired": true, "fields": []},
      \{"name": "key", "version": 2, "tag": "11", "is_retired": false, "fields": [
        \{"name": "modifiers", "bits": 4, "shift": 10},
        \{"name": "code", "bits": 10, "shift": 0}
      ]},
      \{"name": "scroll", "tag": "1010", "is_retired": false, "fields": [
        \{"name": "lines", "bits": 12, "shift": 0}
      ]}
    ],
    "free_words": "8191"
  }
  """

test "only a later version is saved with its number" {
  expect without_spaces(widened().save()) == without_spaces(widened_file)
}

test "a file with a byte-order mark, CR LF and sorted members is saved as it first was" {
  sorted = """
    \{
      "free_words": "8191",
      "variants": [
        \{"fields": [
          \{"bits": 8, "name": "x", "shift": 7},
          \{"bits": 7, "name": "y", "shift": 0}
        ], "is_retired": false, "name": "click", "tag": "0"},
        \{"fields": [
          \{"bits": 4, "name": "modifiers", "shift": 8},
          \{"bits": 8, "name": "code", "shift": 0}
        ], "is_retired": true, "name": "key", "tag": "1000"},
        \{"fields": [], "is_retired": true, "name": "quit", "tag": "1001000000000000"},
        \{"fields": [
          \{"bits": 4, "name": "modifiers", "shift": 10},
          \{"bits": 10, "name": "code", "shift": 0}
        ], "is_retired": false, "name": "key", "tag": "11", "version": 2},
        \{"fields": [
          \{"bits": 12, "name": "lines", "shift": 0}
        ], "is_retired": false, "name": "scroll", "tag": "1010"}
      ],
      "word_bits": 16
    }
    """

  rewritten = "\u{feff}{sorted}\n".replace("\n", "\r\n")
  expect Layout.load(rewritten).save() == widened().save()
}

test "an older version's words unpack after loading" {
  layout = Layout.load(widened_file)
  value = try layout.unpack(0x8141)
  expect value.name() == "key" and value.version() == 1 and value.fields() == [1, 65]
  expect layout.is_in_use("key") and layout.pack("key", [1, 900]) == 0xC784
}

test "versions are read back, whether or not their variant is in use" {
  layout = each(widened(), narrowed(), followed(narrowed(), []))
  loaded = Layout.load(layout.save())
  expect loaded.encodings() == layout.encodings() and loaded.room() == layout.room()
}

test "an older version that isn't retired is refused" {
  older = `"1000", "is_retired": `
  expect load_edited(widened_file, older + "true", older + "false") fails :wrong_versions("key")
}

test "versions that don't count up from 1 are refused" {
  number = each(Int.min_value(), 0, 1, 3, Int.max_value())
  member = "\"version\": {number}"
  expect load_edited(widened_file, `"version": 2`, member) fails :wrong_versions("key")
}

test "a first version with a version member is refused" {
  numbered = "\"quit\", \"version\": {each(1, 2)},"
  expect load_edited(widened_file, `"quit",`, numbered) fails :wrong_versions("quit")
  expect load_edited(widened_file, `"quit",`, `"quit", "version": null,`) fails :malformed(_)
}

test "a repeated name isn't taken for a version, even if the first is retired" {
  expect load_edited(widened_file, `"version": 2,`, "") fails :impossible(:name_taken("key"))
  expect load_edited(widened_file, `"scroll"`, `"quit"`) fails :impossible(:name_taken("quit"))
}

test "a version with the same fields as the one before it is refused" {
  layout = followed(Layout.new(8, [sized("a", 2)]), [Variant("a", [Field("other", 2)])])
  expect load_edited(layout.save(), "other", "value") fails :wrong_versions("a")
}

test "two versions in a row with the same fields are refused, even if another follows" {
  var layout = moves([[Field("x", 4)], [Field("y", 4)]])
  if each(false, true) { _ = layout.follow([Variant("move", [Field("y", 5)])]) }
  expect load_edited(layout.save(), `"y"`, `"x"`) fails :wrong_versions("move")
}

test "an older version with two fields of one name is refused" {
  layout = moves([[Field("y", 3)], [Field("x", 4), Field("y", 4)], [Field("y", 4)]])
  expect load_edited(layout.save(), `"y"`, `"x"`) fails :impossible(:repeated_field(..))
}
