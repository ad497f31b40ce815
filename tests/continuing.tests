import oneword { Field, Layout, Variant }
import ./samples {
  click, events, extended, followed, key, load_edited, narrowed, quit, scroll, sized, tags, widened,
  with_scroll, without_spaces,
}

// The same as `events`, apart from the fields of click.
fn with_click(fields: [Field]) -> Layout {
  Layout.new(16, [Variant("click", fields), key(8), quit()])
}

fn swapped(text: Str, a: Str, b: Str) -> Text {
  text.replace("\"{a}\"", "#").replace("\"{b}\"", "\"{a}\"").replace("#", "\"{b}\"")
}

test "a layout continues itself, and those that it was extended from" {
  earlier = each(Layout.new(16, []), events(), with_scroll())
  expect with_scroll().check_continues(earlier) succeeds
  expect Layout.load(with_scroll().save()).check_continues(Layout.load(earlier.save())) succeeds
  expect events().check_continues(each(Layout.new(16, []), events())) succeeds
}

test "a rollback is caught at the lowest id that has something wrong" {
  expect events().check_continues(with_scroll()) fails :no_longer_retired("quit")
  expect extended(events(), retire: ["quit"]).check_continues(with_scroll()) fails :missing(
    "scroll"
  )
}

test "extending an old copy is caught" {
  with_zoom = extended(events(), [sized("zoom", 12)], ["quit"])
  expect with_scroll().pack("scroll", [3]) == 0xA003 and with_zoom.pack("zoom", [3]) == 0xA003
  expect with_zoom.check_continues(events()) succeeds
  expect with_zoom.check_continues(with_scroll()) fails :replaced("scroll", "zoom")
}

test "editing a variant out of retirement is caught" {
  edited = load_edited(with_scroll().save(), `"is_retired": true`, `"is_retired": false`)
  expect edited.check_continues(events()) succeeds
  expect edited.check_continues(with_scroll()) fails :no_longer_retired("quit")
}

test "swapping two names in the file is caught" {
  variants_swapped = Layout.load(swapped(events().save(), "click", "key"))
  expect variants_swapped.check_continues(events()) fails :replaced("click", "key")

  fields_swapped = Layout.load(swapped(events().save(), "x", "y"))
  expect fields_swapped.check_continues(events()) fails :different_fields("click")
}

test "other fields are caught, even if every tag is the same" {
  later = with_click(
    each(
      [Field("x", 7), Field("y", 8)],
      [Field("y", 7), Field("x", 8)],
      [Field("x", 8), Field("z", 7)],
      [Field("x", 8), Field("y", 7), Field("z", 0)],
      [Field("x", 15)],
    )
  )

  expect tags(later) == tags(events())
  expect later.check_continues(events()) fails :different_fields("click")
  expect events().check_continues(later) fails :different_fields("click")
}

test "deleting a retired variant is caught, even if the room is corrected" {
  retired = extended(events(), retire: ["quit"])
  saved_quit = `,{"name":"quit","tag":"1001000000000000","is_retired":true,"fields":[]}`
  deleted = without_spaces(retired.save()).replace(saved_quit, "")
  refusal = Layout.load(deleted).save() catch e { "{e}" }
  expect refusal.contains("restore a good copy") and not refusal.contains("28672")

  corrected = load_edited(deleted, `"28671"`, `"28672"`)
  expect corrected.check_continues(retired) fails :missing("quit")

  with_pause = extended(corrected, [Variant("pause")])
  expect with_pause.check_continues(retired) fails :replaced("quit", "pause")
}

test "other ids are caught, even if every tag is the same" {
  earlier = extended(events(), [scroll(), Variant("pause")])
  later = extended(events(), [Variant("pause"), scroll()])
  expect tags(later)[3..] == tags(earlier)[3..].reversed()
  expect later.check_continues(earlier) fails :replaced("scroll", "pause")
}

test "another word width comes before any other reason" {
  wide = Layout.new(32, [click(), key(8), quit()])
  expect wide.check_continues(events()) fails :different_width(16, 32)
  expect Layout.new(8, []).check_continues(events()) fails :different_width(16, 8)
  expect Layout.new(64, []).check_continues(Layout.new(1, [])) fails :different_width(1, 64)
}

test "a variant's name comes before its fields, and its fields before its retirement" {
  earlier = extended(Layout.new(8, [sized("a", 1)]), retire: ["a"])
  expect Layout.new(8, [sized("b", 2)]).check_continues(earlier) fails :replaced("a", "b")
  expect Layout.new(8, [sized("a", 2)]).check_continues(earlier) fails :different_fields("a")
}

test "a layout continues those that it followed lists from" {
  expect widened().check_continues(events()) succeeds
  expect narrowed().check_continues(each(events(), widened(), narrowed())) succeeds
  expect extended(widened(), retire: ["key"]).check_continues(each(events(), widened())) succeeds
}

test "a retired variant that has gained a version is caught, even if it's retired again" {
  later = each(widened(), extended(widened(), retire: ["key"]))
  expect later.check_continues(extended(events(), retire: ["key"])) fails :no_longer_retired("key")
  expect narrowed().check_continues(extended(widened(), retire: ["key"])) fails :no_longer_retired(
    "key"
  )
}

test "a gained version is found at the variant's newest earlier id" {
  // Key's is 1 here, which comes before scroll's.
  earlier = extended(with_scroll(), retire: ["key"])
  expect widened().check_continues(earlier) fails :no_longer_retired("key")

  // Here it's 3, which comes after quit's.
  renamed = load_edited(narrowed().save(), "quit", "exit")
  expect renamed.check_continues(extended(widened(), retire: ["key"])) fails :replaced(
    "quit",
    "exit",
  )
}

test "undoing a revision, or making another from an old copy, is caught" {
  expect events().check_continues(widened()) fails :no_longer_retired("key")
  other = followed(events(), [click(), key(9)])
  expect other.check_continues(widened()) fails :different_fields("key")
}

// Returns the saved text of every layout that following some of the lists can make from this one.
fn reachable(start: Str, lists: [List<Variant>]) -> Set<Text> {
  var found = Set<Text>(), pending: List<Text> = [start]
  while pending.pop() is some(text) {
    if found.has(text) { continue }
    found.add(text)
    for variants in lists {
      var layout = Layout.load(text)
      _ = layout.follow(variants) catch _ { continue }
      pending.push(layout.save())
    }
  }

  found
}

test "a 2-bit layout continues another just when some run of lists leads to it" {
  choices_of_a: List<List<Variant>> = [[], [Variant("a")], [Variant("a", [Field("x", 0)])]]
  lists = choices_of_a + choices_of_a.map(variants => variants + [Variant("b")])
  texts = reachable(Layout.new(2, []).save(), lists)
  expect texts.any(text => text.contains(`"version": 4`))

  for earlier in texts {
    reached = reachable(earlier, lists)
    for later in texts {
      var passes = true
      Layout.load(later).check_continues(Layout.load(earlier)) catch _ { passes = false }
      expect passes == reached.has(later)
    }
  }
}
