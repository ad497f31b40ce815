// The files in golden/ were saved by the first release. Every later release has to load them and
// read their words the same way, so don't update them, or these words, to match a change in the
// code.

import oneword { Field, Layout, Variant }
import ./samples { sized }

const commands_file: [u8] = embed "golden/commands-32.json"
const handles_file: [u8] = embed "golden/handles-64.json"
const raw_file: [u8] = embed "golden/raw-64.json"

// Large and small variants alternate, so that holes are split, skipped and later filled.
fn commands() -> Layout {
  var layout = Layout.new(32, [
    Variant("stop"),
    Variant("move", [Field("x", 15), Field("y", 15)]),
    Variant("color", [Field("red", 8), Field("green", 8), Field("blue", 8)]),
    sized("wait", 16),
  ])

  _ = layout.extend(add: [sized("jump", 31), sized("color2", 24)], retire: ["color"])
  _ = layout.extend(add: [sized("say \"é\"\n", 21), Variant("resume")], retire: ["stop"])
  layout
}

// Some of its tags, and its count of free words, are too long for a float to hold.
fn handles() -> Layout {
  var layout = Layout.new(64, [
    Variant("file", [Field("generation", 31), Field("index", 32)]),
    Variant("none"),
    Variant("socket", [Field("port", 16), Field("reserved", 0), Field("address", 32)]),
  ])

  _ = layout.extend(add: [sized("timer", 62), sized("flag", 1)], retire: ["socket"])
  _ = layout.extend(add: [sized("pipe", 33), sized("socket2", 48), Variant("closed")])
  layout
}

fn raw() -> Layout {
  Layout.new(64, [Variant("raw", [Field("above", 0), Field("all", 64)])])
}

test "the same calls save the same bytes as in the first release" {
  expect commands().save() == commands_file.utf8_lossy()
  expect handles().save() == handles_file.utf8_lossy()
  expect raw().save() == raw_file.utf8_lossy()
}

test "a first release's file is saved again as it was" {
  file = each(commands_file, handles_file, raw_file)
  expect Layout.load(file).save() == file.utf8_lossy()
}

fn meaning(layout: Layout, word: u64) -> Text {
  value = layout.unpack(word) else return "unknown"
  "{value.name()} {value.fields()}{if value.is_retired() { " retired" } else { "" }}"
}

test "the first release's 32-bit words keep their meaning" {
  layout = Layout.load(commands_file)
  expect meaning(layout, 0x0000_0000) == "stop [] retired"
  expect meaning(layout, 0x0000_0001) == "resume []"
  expect meaning(layout, 0x0000_0002) == "unknown"
  expect meaning(layout, 0x0001_03e8) == "wait [1000]"
  expect meaning(layout, 0x0020_0041) == "say \"é\"\n [65]"
  expect meaning(layout, 0x01ff_8001) == "color [255, 128, 1] retired"
  expect meaning(layout, 0x0200_0007) == "color2 [7]"
  expect meaning(layout, 0x4001_8005) == "move [3, 5]"
  expect meaning(layout, 0xffff_ffff) == "jump [2147483647]"
}

test "the first release's 64-bit words keep their meaning" {
  layout = Layout.load(handles_file)
  expect meaning(layout, 0x7fff_ffff_0000_0009) == "file [2147483647, 9]"
  expect meaning(layout, 0x8000_0000_0000_0000) == "none []"
  expect meaning(layout, 0x8000_0000_0000_0001) == "closed []"
  expect meaning(layout, 0x8000_0000_0000_0003) == "flag [1]"
  expect meaning(layout, 0x8000_0000_0000_0004) == "unknown"
  expect meaning(layout, 0x8000_0003_0000_0000) == "pipe [4294967296]"
  expect meaning(layout, 0x8001_0050_0000_0102) == "socket [80, 0, 258] retired"
  expect meaning(layout, 0x8002_0000_0000_0050) == "socket2 [80]"
  expect meaning(layout, 0xffff_ffff_ffff_ffff) == "timer [4611686018427387903]"
  expect meaning(Layout.load(raw_file), u64.max_value()) == "raw [0, 18446744073709551615]"
}

test "a first release's file is extended past its retired tags" {
  var narrow = Layout.load(commands_file), wide = Layout.load(handles_file)
  _ = narrow.extend(add: [Variant("halt"), sized("color3", 24)])
  expect narrow.pack("halt", []) == 0x0000_0002 and narrow.pack("color3", [0]) == 0x0300_0000

  _ = wide.extend(add: [sized("socket3", 48)])
  expect wide.pack("socket3", [0]) == 0x8003_0000_0000_0000
}
