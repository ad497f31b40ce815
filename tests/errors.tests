// What a user is told for each kind of refusal. Each one comes from a real call, so that the names
// and numbers in it are checked too.

import oneword { Field, Layout, Variant }
import ./samples {
  edited, events, extended, key, moves, narrowed, quit, renamed, sized, widened, with_scroll,
  with_x_twice,
}

fn extend_refusal(add: [Variant] = [], retire: [Text] = []) -> Text {
  var layout = events()
  _ = layout.extend(add, retire) catch e {
    expect layout.save() == events().save()
    return "{e}"
  }

  "accepted"
}

test "a refused extension says why" {
  expect extend_refusal([Variant("key")]) == "another variant is already named key"
  expect extend_refusal([Variant("drag", [Field("x", 1), Field("x", 2)])])
    == "drag has two fields named x"
  expect extend_refusal([sized("drag", 17)]) == "the fields of drag take 17 bits, but a word has 16"
  expect extend_refusal([sized("drag", 15)])
    == "too few words are free: the variants need 32768, of 28671 left"
  expect extend_refusal(retire: ["drag"]) == "there's no variant named drag to retire"
}

test "an extension is refused for an unknown name to retire, and then for its first wrong name" {
  drag = with_x_twice("drag")
  expect extend_refusal([key(8)], ["drag"]) == "there's no variant named drag to retire"
  expect extend_refusal([sized("big", 17), key(8)]) == "another variant is already named key"
  expect extend_refusal([with_x_twice("key")]) == "another variant is already named key"
  expect extend_refusal([drag, key(8)]) == "drag has two fields named x"
}

test "a variant that's too wide is named, even after one that has no room" {
  expect extended(events(), [sized("big", 15)]) fails :no_room(..)
  expect extend_refusal([sized("big", 15), sized("huge", 17)])
    == "the fields of huge take 17 bits, but a word has 16"
}

fn list_refusal(variants: [Variant]) -> Text {
  var layout = widened()
  refusal = "{layout.preview(variants)}" catch e { "{e}" }
  expect refusal == ("{layout.follow(variants)}" catch e { "{e}" })
  refusal
}

// The first variant with a fault is named, and its name comes before its fields.
test list_refusal {
  [quit()]                                  => "quit is listed, but it's retired for good"
  [with_x_twice("quit")]                    => "quit is listed, but it's retired for good"
  [with_x_twice("drag"), quit()]            => "drag has two fields named x"
  [Variant("pause"), with_x_twice("pause")] => "another variant is already named pause"
}

fn pack_refusal(layout: Layout, name: Str, values: [u64]) -> Text {
  _ = layout.pack(name, values) catch e { return "{e}" }
  "accepted"
}

test pack_refusal {
  with_scroll(), "drag", []      => "no variant is named drag"
  with_scroll(), "quit", []      => "quit is retired"
  with_scroll(), "key", [1]      => "key takes 2 values, but was given 1"
  with_scroll(), "scroll", []    => "scroll takes 1 value, but was given 0"
  with_scroll(), "key", [1, 256] => "key.code can be at most 255, but was given 256"
  widened(), "key", [1, 1024]    => "key.code can be at most 1023, but was given 1024"
  widened(), "key", [16, 1024]   => "key.modifiers can be at most 15, but was given 16"
  widened(), "key", [16]         => "key takes 2 values, but was given 1"
  widened(), "quit", [1]         => "quit is retired"
}

test "an unknown id is named" {
  refusal = "{events().pack_id(3, [])}" catch e { "{e}" }
  expect refusal == "no variant has the id 3"
}

test "packing by an older version's id doesn't call the variant retired" {
  values: List<u64> = each([1, 65], [])
  refusal = "{widened().pack_id(1, values)}" catch e { "{e}" }
  expect refusal == "version 1 of key was replaced, and the newest is version 2"
}

fn upgrade_refusal(word: u64) -> Text {
  _ = narrowed().upgrade(word) catch e { return "{e}" }
  "accepted"
}

test upgrade_refusal {
  0x9001 => "no variant has the word 0x9001"
  0x9000 => "quit is retired"
  0xC784 => "key's code of 900 would be lost"
}

fn rename_refusal(layout: Layout, name: Str, field: Str, new_name: Str) -> Text {
  _ = renamed(layout, name, field, new_name) catch e { return "{e}" }
  "accepted"
}

test rename_refusal {
  widened(), "zoom", "x", "z"           => "no variant is named zoom"
  widened(), "quit", "x", "z"           => "quit is retired"
  widened(), "key", "x", "code"         => "key has no field named x"
  widened(), "key", "code", "modifiers" => "key already has a field named modifiers"
}

test "a rename that clashes with an older version says which" {
  x = Field("x", 4)
  y = Field("y", 4)
  expect rename_refusal(moves([[x, y], [y]]), "move", "y", "x")
    == "version 1 of move has a field named x"
  expect rename_refusal(moves([[], [x], [y]]), "move", "y", "x")
    == "version 2 of move has a field named x"
}

// Makes each replacement in the layout's saved text, and loads the result.
fn load_refusal(layout: Layout, edits: [(Str, Str)]) -> Text {
  var saved = layout.save()
  for (from, to) in edits { saved = edited(saved, from, to) }
  _ = Layout.load(saved) catch e { return "{e}" }
  "accepted"
}

test "a refused file says why, and where" {
  expect load_refusal(events(), [(`"bits": 7`, `"bits": 65`)])
    == `this isn't a saved layout: "variants[0].fields[1].bits": must be 0 to 64`
  expect load_refusal(events(), [(`"quit"`, `"key"`)])
    == "the saved variants can't be laid out: another variant is already named key"
  expect load_refusal(events(), [(`"1000"`, `"1010"`)])
    == "the saved layout was edited: the tag or fields of key aren't where they belong"
}

test "a file with wrong versions names the variant" {
  expect load_refusal(widened(), [("true", "false")])
    == "the saved layout was edited: the versions of key don't replace one another in turn"
}

test "a file is refused for its first wrong name, before what doesn't fit" {
  expect load_refusal(events(), [(`"quit"`, `"key"`), (`"y"`, `"x"`)])
    == "the saved variants can't be laid out: click has two fields named x"
  expect load_refusal(events(), [(`"quit"`, `"key"`), (`"bits": 7`, `"bits": 9`)])
    == "the saved variants can't be laid out: another variant is already named key"
}

test "a file is refused at its lowest wrong id, for a number before a tag, and for its room last" {
  third: (Str, Str) = (`"version": 2`, `"version": 3`)
  expect load_refusal(widened(), [third, (`"tag": "11"`, `"tag": "10"`)])
    == "the saved layout was edited: the versions of key don't replace one another in turn"
  expect load_refusal(widened(), [third, (`"tag": "0"`, `"tag": "1"`), ("8191", "8190")])
    == "the saved layout was edited: the tag or fields of click aren't where they belong"
}

test "a file with the wrong room isn't told the number that would make it load" {
  expect load_refusal(events(), [("28671", each("28670", "286710", "-28671"))])
    == "the saved layout was edited: its room doesn't match its variants, so restore a good copy"
}

fn continuity_refusal(later: Layout, earlier: Layout) -> Text {
  later.check_continues(earlier) catch e { return "{e}" }
  "accepted"
}

test "a layout that doesn't continue another says why" {
  only_quit = Layout.new(16, [quit()])
  retired = extended(only_quit, retire: ["quit"])
  expect continuity_refusal(Layout.new(32, []), only_quit) == "the word had 16 bits, and has 32"
  expect continuity_refusal(only_quit, Layout.new(1, [])) == "the word had 1 bit, and has 16"
  expect continuity_refusal(Layout.new(16, []), only_quit) == "quit is missing"
  expect continuity_refusal(events(), only_quit) == "quit is replaced by click"
  expect continuity_refusal(Layout.new(16, [sized("quit", 1)]), only_quit) == "quit's fields differ"
  expect continuity_refusal(only_quit, retired) == "quit is no longer retired"
}
