import oneword { Field, Layout, Variant }
import ./samples { click, events, followed, key, narrowed, sized, tags, widened }

fn extended(take layout: Layout, add: [Variant] = [], retire: [Text] = []) -> Layout {
  _ = layout.extend(add, retire)
  layout
}

fn twelve_bits(name: Str, field: Str) -> Variant { Variant(name, [Field(field, 12)]) }

fn with_scroll() -> Layout {
  extended(events(), [twelve_bits("scroll", "lines")], ["quit"])
}

// The same as `events`, apart from the fields of click.
fn with_click(fields: [Field]) -> Layout {
  key = Variant("key", [Field("modifiers", 4), Field("code", 8)])
  Layout.new(16, [Variant("click", fields), key, Variant("quit")])
}

fn swapped(text: Str, a: Str, b: Str) -> Text {
  text.replace("\"{a}\"", "#").replace("\"{b}\"", "\"{a}\"").replace("#", "\"{b}\"")
}

test "a layout continues itself, and those that it was extended from" {
  earlier = each(Layout.new(16, []), events(), with_scroll())
  expect with_scroll().check_continues(earlier) succeeds
  expect Layout.load(with_scroll().save()).check_continues(Layout.load(earlier.save())) succeeds
  expect events().check_continues(each(Layout.new(16, []), events())) succeeds
}

test "a rollback is caught at the lowest id that has something wrong" {
  expect events().check_continues(with_scroll()) fails :no_longer_retired("quit")
  expect extended(events(), retire: ["quit"]).check_continues(with_scroll()) fails :missing(
    "scroll"
  )
}

test "extending an old copy is caught" {
  with_zoom = extended(events(), [twelve_bits("zoom", "level")], ["quit"])
  expect with_scroll().pack("scroll", [3]) == 0xA003 and with_zoom.pack("zoom", [3]) == 0xA003
  expect with_zoom.check_continues(events()) succeeds
  expect with_zoom.check_continues(with_scroll()) fails :replaced("scroll", "zoom")
}

test "editing a variant out of retirement is caught" {
  edited = Layout.load(with_scroll().save().replace(`"is_retired": true`, `"is_retired": false`))
  expect edited.check_continues(events()) succeeds
  expect edited.check_continues(with_scroll()) fails :no_longer_retired("quit")
}

test "swapping two names in the file is caught" {
  variants_swapped = Layout.load(swapped(events().save(), "click", "key"))
  expect variants_swapped.check_continues(events()) fails :replaced("click", "key")

  fields_swapped = Layout.load(swapped(events().save(), "x", "y"))
  expect fields_swapped.check_continues(events()) fails :different_fields("click")
}

test "other fields are caught, even if every tag is the same" {
  later = with_click(
    each(
      [Field("x", 7), Field("y", 8)],
      [Field("y", 7), Field("x", 8)],
      [Field("x", 8), Field("z", 7)],
      [Field("x", 8), Field("y", 7), Field("z", 0)],
      [Field("x", 15)],
    )
  )

  expect tags(later) == tags(events())
  expect later.check_continues(events()) fails :different_fields("click")
  expect events().check_continues(later) fails :different_fields("click")
}

test "deleting a retired variant is caught, even if the room is corrected" {
  retired = extended(events(), retire: ["quit"])
  quit = `,{"name":"quit","tag":"1001000000000000","is_retired":true,"fields":[]}`
  deleted = retired.save().words().list().join("").replace(quit, "")
  refusal = Layout.load(deleted).save() catch e { "{e}" }
  expect refusal.contains("restore a good copy") and not refusal.contains("28672")

  corrected = Layout.load(deleted.replace(`"28671"`, `"28672"`))
  expect corrected.check_continues(retired) fails :missing("quit")

  with_pause = extended(corrected, [Variant("pause")])
  expect with_pause.check_continues(retired) fails :replaced("quit", "pause")
}

test "other ids are caught, even if every tag is the same" {
  scroll = twelve_bits("scroll", "lines")
  earlier = extended(events(), [scroll, Variant("pause")])
  later = extended(events(), [Variant("pause"), scroll])
  expect tags(later)[3..] == tags(earlier)[3..].reversed()
  expect later.check_continues(earlier) fails :replaced("scroll", "pause")
}

test "another word width comes before any other reason" {
  wide = Layout.new(32, [
    Variant("click", [Field("x", 8), Field("y", 7)]),
    Variant("key", [Field("modifiers", 4), Field("code", 8)]),
    Variant("quit"),
  ])

  expect wide.check_continues(events()) fails :different_width(16, 32)
  expect Layout.new(8, []).check_continues(events()) fails :different_width(16, 8)
  expect Layout.new(64, []).check_continues(Layout.new(1, [])) fails :different_width(1, 64)
}

test "a variant's name comes before its fields, and its fields before its retirement" {
  earlier = extended(Layout.new(8, [sized("a", 1)]), retire: ["a"])
  expect Layout.new(8, [sized("b", 2)]).check_continues(earlier) fails :replaced("a", "b")
  expect Layout.new(8, [sized("a", 2)]).check_continues(earlier) fails :different_fields("a")
}

test "a layout continues those that it followed lists from" {
  expect widened().check_continues(events()) succeeds
  expect narrowed().check_continues(each(events(), widened(), narrowed())) succeeds
  expect extended(widened(), retire: ["key"]).check_continues(each(events(), widened())) succeeds
}

test "a retired variant that has gained a version is caught, even if it's retired again" {
  later = each(widened(), extended(widened(), retire: ["key"]))
  expect later.check_continues(extended(events(), retire: ["key"])) fails :no_longer_retired("key")
  expect narrowed().check_continues(extended(widened(), retire: ["key"])) fails :no_longer_retired(
    "key"
  )
}

test "a gained version is found at the variant's newest earlier id" {
  // Key's is 1 here, which comes before scroll's.
  earlier = extended(with_scroll(), retire: ["key"])
  expect widened().check_continues(earlier) fails :no_longer_retired("key")

  // Here it's 3, which comes after quit's.
  renamed = Layout.load(narrowed().save().replace("quit", "exit"))
  expect renamed.check_continues(extended(widened(), retire: ["key"])) fails :replaced(
    "quit",
    "exit",
  )
}

test "undoing a revision, or making another from an old copy, is caught" {
  expect events().check_continues(widened()) fails :no_longer_retired("key")
  other = followed(events(), [click(), key(9)])
  expect other.check_continues(widened()) fails :different_fields("key")
}
