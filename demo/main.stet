// Two releases of a program that keeps input events in 16-bit words. The second changes the list of
// events, and can still read what the first one logged.

import oneword { Field, Layout, Variant }

fn print_layout(layout: Layout) {
  for encoding in layout.encodings() {
    fields = encoding.slots.map(slot => " {slot.name}:{slot.bits}").join("")
    note = if encoding.is_retired { " (retired)" } else { "" }
    Console.print("  {encoding.name.pad_end(8)}{encoding.tag_digits()}{fields}{note}")
  }
}

fn describe(layout: Layout, word: u64) -> Text {
  value = layout.unpack(word) else return "unknown"
  "{value.name()} {value.fields()}, version {value.version()}"
}

// Returns the saved layout and a log of events. A real program would keep both in files.
fn first_release() -> (Text, List<u64>) {
  layout = Layout.new(16, [
    Variant("click", [Field("x", 8), Field("y", 7)]),
    Variant("key", [Field("modifiers", 4), Field("code", 8)]),
    Variant("quit"),
  ])

  Console.print("Release 1: {layout.room()}")
  print_layout(layout)
  (layout.save(), [layout.pack("click", [200, 100]), layout.pack("key", [1, 65])])
}

data WouldRetire { names: List<Text> }

// Starts from the saved layout. Calling Layout.new with the new list could give old tags away.
fn second_release(saved: Str) -> Layout {
  var layout = Layout.load(saved)
  changes = layout.follow([
    Variant("click", [Field("x", 8), Field("y", 7)]),
    Variant("key", [Field("modifiers", 4), Field("code", 10)]),
    Variant("quit"),
  ])

  // This release means to retire nothing. A typo in the list would retire a variant for good.
  if not changes.retired.is_empty() { fail WouldRetire { names: changes.retired } }

  Console.print("Release 2: {changes}")
  print_layout(layout)
  layout
}

fn main() {
  (saved, old_log) = first_release()
  layout = second_release(saved)

  Console.print("The log:")
  for word in old_log + [layout.pack("key", [1, 900]), layout.pack("quit", [])] {
    Console.print("  {word.hex(4)} is {describe(layout, word)}")
    upgraded = layout.upgrade(word)
    if upgraded != word { Console.print("    and is now {upgraded.hex(4)}") }
  }
}
