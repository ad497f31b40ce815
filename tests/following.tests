import oneword { Changes, Field, Layout, LayoutError, Variant }
import ./samples {
  click, events, followed, key, moves, narrowed, quit, scroll, sized, tags, widened,
}

// Follows the list, and checks that a preview says the same.
fn changes_of(take layout: Layout, variants: [Variant]) -> Changes {
  before = layout.save()
  previewed = layout.preview(variants)
  expect layout.save() == before
  expect layout.follow(variants) == previewed
  expect layout.room() == previewed.room
  expect previewed.is_empty() == (layout.save() == before)
  previewed
}

fn expect_refusal(variants: [Variant], reason: LayoutError) {
  var layout = widened()
  var reasons = List<LayoutError>()
  _ = layout.preview(variants) catch e { reasons.push(e) }
  _ = layout.follow(variants) catch e { reasons.push(e) }
  expect reasons == [reason, reason]
  expect layout.save() == widened().save() and layout.is_in_use("scroll")
}

test "following a list from an empty layout gives the first layout" {
  layout = followed(Layout.new(16, []), [click(), key(8), quit()])
  expect layout.save() == events().save() and layout.room().free_words == 28671
}

test "one list adds, revises and retires" {
  changes = changes_of(events(), [click(), key(10), scroll()])
  expect changes.added == ["scroll"] and changes.revised == ["key"] and changes.retired == ["quit"]
  expect changes.room.free_words == 8191
  expect tags(widened()) == ["0", "1000", "1001000000000000", "11", "1010"]
}

test "a name means its newest version" {
  layout = widened()
  expect layout.id_of("key") == 3 and layout.id_of("scroll") == 4
  expect layout.pack("key", [1, 900]) == 0xC784 and layout.unpack(0xC784)?.version() == 2
  expect layout.pack_id(1, [1, 65]) fails :replaced("key", 1, 2)
}

test "an older version's words unpack with its own fields" {
  layout = widened()
  value = try layout.unpack(0x8141)
  expect value.name() == "key" and value.version() == 1 and value.fields() == [1, 65]
  expect value.id == 1 and value.is_retired() and layout.is_in_use("key")
  expect not layout.is_in_use(each("quit", "drag"))
}

test "the same list changes nothing, in any order" {
  var variants: List<Variant> = [click(), key(10), scroll()]
  variants.swap(0, each(0..3))
  variants.swap(1, each(1..3))
  changes = changes_of(widened(), variants)
  expect changes.is_empty() and changes.room.free_words == 8191
}

test "other names, order or widths of fields are a revision" {
  fields: List<Field> = each(
    [Field("modifiers", 4), Field("scan", 8)],
    [Field("code", 8), Field("modifiers", 4)],
    [Field("modifiers", 5), Field("code", 7)],
    [Field("modifiers", 4), Field("code", 8), Field("spare", 0)],
    [Field("modifiers", 4)],
  )

  expect changes_of(events(), [click(), Variant("key", fields), quit()]).revised == ["key"]
}

test "after fields are reordered, each word's values come in its own version's order" {
  (x, y) = (Field("x", 4), Field("y", 4))
  layout = moves([[x, y], [y, x]])
  expect layout.pack("move", [3, 9]) == 0x0139
  expect layout.unpack(each(0x0039, 0x0139))?.fields() == [3, 9]
  expect layout.unpack(0x0039)?.field("x") == 3 and layout.unpack(0x0139)?.field("y") == 3
  expect layout.unpack(layout.upgrade(0x0039))?.fields() == [9, 3]
}

test "going back to earlier fields makes one more version" {
  layout = narrowed()
  expect layout.encodings().map(each => each.version) == [1, 1, 1, 2, 1, 3]
  expect layout.id_of("key") == 5 and tags(layout)[5] == "1011"
  expect layout.room().free_words == 4095
}

test "added and revised variants get their ids in the list's order" {
  variants = [Variant("z"), sized("quit", 1), Variant("a"), sized("click", 1)]
  expect followed(events(), variants).encodings()[3..].map(each => each.name)
    == ["z", "quit", "a", "click"]

  changes = changes_of(events(), variants)
  expect changes.added == ["z", "a"] and changes.revised == ["quit", "click"]
}

test "an empty list retires each variant in use, in the order of their newest ids" {
  changes = changes_of(widened(), [])
  expect changes.retired == ["click", "key", "scroll"] and changes.room.free_words == 8191
  expect changes_of(narrowed(), []).retired == ["click", "scroll", "key"]
}

test "a full word can still follow its own list" {
  variants = [sized("all", 64)]
  expect changes_of(Layout.new(64, variants), variants).is_empty()
}

test "a refused list changes nothing" {
  expect_refusal([click(), key(10), scroll(), quit()], :retired("quit"))
  expect_refusal([sized("quit", 1)], :retired("quit"))
  expect_refusal([click(), key(9), Variant("pause")], :no_room(8193, 8191))
  expect_refusal([key(13)], :too_wide("key", 17, 16))
  expect_refusal([click(), click()], :name_taken("click"))
  expect_refusal([key(10), key(1)], :name_taken("key"))
  expect_refusal([Variant("pause"), Variant("pause")], :name_taken("pause"))
  expect_refusal([Variant("key", [Field("x", 1), Field("x", 1)])], :repeated_field("key", "x"))
  expect_refusal([key(13), quit(), click(), click()], :retired("quit"))
}

test "extending refuses a revised variant's name, and retires its newest version" {
  var layout = widened()
  expect layout.extend(add: [key(each(1, 8, 10))]) fails :name_taken("key")

  _ = layout.extend(retire: ["key"])
  expect not layout.is_in_use("key")
  expect layout.unpack(each(0x8141, 0xC441))?.fields() == [1, 65]
  expect layout.follow([key(10)]) fails :retired("key")
}

test "the changes can be printed" {
  room = "8191 of 65536 words free, for a payload of up to 12 bits"
  variants = [click(), key(10), scroll()]
  expect "{events().preview(variants)}" == "added scroll; revised key; retired quit; {room}"
  expect "{widened().preview(variants)}" == "no changes; {room}"
  expect "{widened().preview([])}" == "retired click, key, scroll; {room}"
}
