import oneword { Field, Layout, RenameError, Variant }
import ./samples {
  click, events, followed, key, load_edited, moves, quit, renamed, scroll, widened,
}

fn with_column() -> Layout { renamed(events(), "click", "x", "column") }

fn with_scancode() -> Layout { renamed(widened(), "key", "code", "scancode") }

// Returns why the rename is refused, and expects it to have changed nothing.
fn refusal(take layout: Layout, name: Str, field: Str, new_name: Str) -> RenameError? {
  before = layout.save()
  layout.rename_field(name, field, new_name) catch reason {
    expect layout.save() == before
    return reason
  }

  none
}

test "a rename moves no bits and uses no room" {
  layout = with_column()
  expect layout.room().free_words == 28671
  expect layout.pack("click", [200, 100]) == 0x6464

  value = try layout.unpack(0x6464)
  expect value.name() == "click" and value.version() == 1
  expect value.field("column") == 200 and value.field("y") == 100 and value.field("x") is none
}

test "the saved text has the new name, and no record of the old one" {
  expect with_column().save() == events().save().replace(`"x"`, `"column"`)
  expect renamed(with_scancode(), "key", "scancode", "code").save() == widened().save()
}

test "after a rename, the list has to use the new name" {
  var layout = with_column()
  edited = Variant("click", [Field("column", 8), Field("y", 7)])
  expect layout.follow([edited, key(8), quit()]).is_empty()
  expect layout.follow([click(), key(8), quit()]) fails :no_room(32768, 28671)
}

test "every version gets the new name" {
  layout = each(with_scancode(), Layout.load(with_scancode().save()))
  older = try layout.unpack(0x8141)
  expect older.name() == "key" and older.version() == 1 and older.field("scancode") == 65

  newest = try layout.unpack(0xC784)
  expect newest.name() == "key" and newest.version() == 2 and newest.field("scancode") == 900
  expect layout.upgrade(0x8141) == 0xC441 and layout.room().free_words == 8191
}

test "a renamed field can be revised" {
  narrow_key = Variant("key", [Field("modifiers", 4), Field("scancode", 8)])
  layout = followed(with_scancode(), [click(), narrow_key, scroll()])
  expect layout.upgrade(0x8141) == 0xB141
  expect layout.upgrade(0xC784) fails :value_lost("key", "scancode", 900)
}

test "a version without the field is left alone, and so is another variant" {
  jump = Variant("jump", [Field("y", 4)])
  var layout = Layout.new(16, [Variant("move", [Field("x", 4)]), jump])
  _ = layout.follow([Variant("move", [Field("x", 4), Field("y", 4)]), jump])
  layout.rename_field("move", "y", "row")

  older = try layout.unpack(0x0003)
  expect older.name() == "move" and older.version() == 1
  expect older.fields() == [3] and older.field("x") == 3
  expect layout.upgrade(0x0003) == 0x0130

  newest = try layout.unpack(0x0130)
  expect newest.field("x") == 3 and newest.field("row") == 0

  other = try layout.unpack(0x0015)
  expect other.name() == "jump" and other.field("y") == 5
}

test "a rename is refused for the first reason that applies, and changes nothing" {
  expect refusal(widened(), "zoom", "x", "z") == :unknown_name("zoom")
  expect refusal(widened(), "quit", "x", "z") == :retired("quit")
  expect refusal(widened(), "key", "x", "code") == :unknown_field("key", "x")
  expect refusal(widened(), "key", "code", "modifiers") == :field_taken("key", "modifiers")
  expect refusal(widened(), "key", "code", "code") == :field_taken("key", "code")
  expect refusal(followed(widened(), []), "key", "code", "scancode") == :retired("key")
}

test "a layout continues one from before a rename once that has the same rename" {
  expect with_scancode().check_continues(events()) fails :different_fields("key")
  expect with_scancode().check_continues(renamed(events(), "key", "code", "scancode")) succeeds
}

test "a field can't take the name of one that was dropped" {
  var layout = Layout.new(16, [Variant("pay", [Field("user", 4)])])
  _ = layout.follow([Variant("pay", [Field("cents", 8)])])
  before = layout.save()

  var reason = "accepted"
  layout.rename_field("pay", "cents", "user") catch e { reason = "{e}" }
  expect reason == "version 1 of pay has a field named user"
  expect layout.save() == before and layout.unpack(0x0007)?.field("user") == 7
  expect layout.upgrade(0x0007) fails :value_lost("pay", "user", 7)
}

test "a dropped field's name is refused, if the two fields were once in one version" {
  layout = moves([[Field("y", 3)], [Field("x", 4), Field("y", 4)], [Field("y", 4)]])
  expect refusal(layout, "move", "y", "x") == :field_was_used("move", 2, "x")
}

test "a dropped field's name is refused for the field that took its place" {
  var layout = moves([[Field("x", 4)], [Field("y", 4)]])
  if each(false, true) { _ = layout.follow([Variant("move", [Field("y", 5)])]) }
  expect refusal(layout, "move", "y", "x") == :field_was_used("move", 1, "x")
}

test "a dropped field's name is refused, whichever versions came between" {
  layout =
    each(moves([[Field("x", 4)], [], [Field("y", 4)]]), moves([[Field("x", 4)], [Field("y", 5)]]))
  expect refusal(layout, "move", "y", "x") == :field_was_used("move", 1, "x")
  expect layout.upgrade(0x0003) fails :value_lost("move", "x", 3)
}

test "the oldest version with the new name is given, and another variant's names are free" {
  (y, jump) = (Field("y", 4), Variant("jump", [Field("z", 4)]))
  var layout = Layout.new(16, [Variant("move", [Field("x", 4), y]), jump])
  _ = layout.follow([Variant("move", [Field("x", 5), y]), jump])
  _ = layout.follow([Variant("move", [y]), jump])
  expect refusal(layout, "move", "y", "x") == :field_was_used("move", 1, "x")
  expect refusal(layout, "move", "w", "x") == :unknown_field("move", "w")
  expect renamed(renamed(layout, "move", "y", "z"), "move", "z", "y").save() == layout.save()
}

test "a saved layout in which a rename joined two fields still loads" {
  saved = moves([[Field("x", 4)], [Field("y", 5)]]).save().replace(`"y"`, `"x"`)
  expect Layout.load(saved).save() == saved and Layout.load(saved).upgrade(0x0003) == 0x0023
}

test "a field that only an older version has can't be renamed" {
  layout = moves([[Field("x", 4), Field("y", 4)], [Field("y", 4)]])
  expect refusal(layout, "move", "x", each("y", "z")) == :unknown_field("move", "x")
}

test "renaming straight back restores the saved text, whatever versions came before" {
  (x, y, z) = (Field("x", 1), Field("y", 1), Field("z", 2))
  choices: List<List<Field>> = [[], [x], [y], [z], [x, y], [y, x], [x, z], [y, z]]
  layout = moves([choices[each(0..8)], choices[each(0..8)], choices[each(0..8)]])
  for field in ["x", "y", "z"] {
    for new_name in ["x", "y", "z"] {
      changed = renamed(layout, "move", field, new_name) catch _ { continue }
      expect renamed(changed, "move", new_name, field).save() == layout.save()
    }
  }
}
