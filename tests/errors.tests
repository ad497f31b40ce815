// What a user is told for each kind of refusal. Each one comes from a real call, so that the names
// and numbers in it are checked too.

import oneword { Field, Layout, Variant }
import ./samples {
  events, extended, load_edited, moves, narrowed, quit, renamed, sized, widened, with_scroll,
}

fn extend_refusal(add: [Variant] = [], retire: [Text] = []) -> Text {
  _ = extended(events(), add, retire) catch e { return "{e}" }
  "accepted"
}

test "a refused extension says why" {
  expect extend_refusal([Variant("key")]) == "another variant is already named key"
  expect extend_refusal([Variant("drag", [Field("x", 1), Field("x", 2)])])
    == "drag has two fields named x"
  expect extend_refusal([sized("drag", 17)]) == "the fields of drag take 17 bits, but a word has 16"
  expect extend_refusal([sized("drag", 15)])
    == "too few words are free: the variants need 32768, of 28671 left"
  expect extend_refusal(retire: ["drag"]) == "there's no variant named drag to retire"
}

test "a list with a retired name says so" {
  refusal = "{widened().preview([Variant("quit")])}" catch e { "{e}" }
  expect refusal == "quit is listed, but it's retired for good"
}

fn pack_refusal(name: Str, values: [u64]) -> Text {
  _ = with_scroll().pack(name, values) catch e { return "{e}" }
  "accepted"
}

test pack_refusal {
  "drag", []      => "no variant is named drag"
  "quit", []      => "quit is retired"
  "key", [1]      => "key takes 2 values, but was given 1"
  "scroll", []    => "scroll takes 1 value, but was given 0"
  "key", [1, 256] => "key.code can be at most 255, but was given 256"
}

test "an unknown id is named" {
  refusal = "{events().pack_id(3, [])}" catch e { "{e}" }
  expect refusal == "no variant has the id 3"
}

test "packing by an older version's id doesn't call the variant retired" {
  values: List<u64> = each([1, 65], [])
  refusal = "{widened().pack_id(1, values)}" catch e { "{e}" }
  expect refusal == "version 1 of key was replaced, and the newest is version 2"
}

fn upgrade_refusal(word: u64) -> Text {
  _ = narrowed().upgrade(word) catch e { return "{e}" }
  "accepted"
}

test upgrade_refusal {
  0x9001 => "no variant has the word 0x9001"
  0x9000 => "quit is retired"
  0xC784 => "key's code of 900 would be lost"
}

fn rename_refusal(layout: Layout, name: Str, field: Str, new_name: Str) -> Text {
  _ = renamed(layout, name, field, new_name) catch e { return "{e}" }
  "accepted"
}

test rename_refusal {
  widened(), "zoom", "x", "z"           => "no variant is named zoom"
  widened(), "quit", "x", "z"           => "quit is retired"
  widened(), "key", "x", "code"         => "key has no field named x"
  widened(), "key", "code", "modifiers" => "key already has a field named modifiers"
}

test "a rename that clashes with an older version says which" {
  x = Field("x", 4)
  y = Field("y", 4)
  expect rename_refusal(moves([[x, y], [y]]), "move", "y", "x")
    == "version 1 of move has a field named x"
  expect rename_refusal(moves([[], [x], [y]]), "move", "y", "x")
    == "version 2 of move has a field named x"
}

fn load_refusal(from: Str, to: Str) -> Text {
  _ = load_edited(events().save(), from, to) catch e { return "{e}" }
  "accepted"
}

test "a refused file says why, and where" {
  expect load_refusal(`"bits": 7`, `"bits": 65`)
    == `this isn't a saved layout: "variants[0].fields[1].bits": must be 0 to 64`
  expect load_refusal(`"quit"`, `"key"`)
    == "the saved variants can't be laid out: another variant is already named key"
  expect load_refusal(`"1000"`, `"1010"`)
    == "the saved layout was edited: the tag or fields of key aren't where they belong"
}

test "a file with wrong versions names the variant" {
  refusal = load_edited(widened().save(), "true", "false").save() catch e { "{e}" }
  expect refusal
    == "the saved layout was edited: the versions of key don't replace one another in turn"
}

test "a file with the wrong room isn't told the number that would make it load" {
  expect load_refusal("28671", each("28670", "286710", "-28671"))
    == "the saved layout was edited: its room doesn't match its variants, so restore a good copy"
}

fn continuity_refusal(later: Layout, earlier: Layout) -> Text {
  later.check_continues(earlier) catch e { return "{e}" }
  "accepted"
}

test "a layout that doesn't continue another says why" {
  only_quit = Layout.new(16, [quit()])
  retired = extended(only_quit, retire: ["quit"])
  expect continuity_refusal(Layout.new(32, []), only_quit) == "the word had 16 bits, and has 32"
  expect continuity_refusal(only_quit, Layout.new(1, [])) == "the word had 1 bit, and has 16"
  expect continuity_refusal(Layout.new(16, []), only_quit) == "quit is missing"
  expect continuity_refusal(events(), only_quit) == "quit is replaced by click"
  expect continuity_refusal(Layout.new(16, [sized("quit", 1)]), only_quit) == "quit's fields differ"
  expect continuity_refusal(only_quit, retired) == "quit is no longer retired"
}
