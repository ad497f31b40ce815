// Makes the named change to events.json, as a branch might. test/merging.sh runs this.

import io

import oneword { Bits, Field, Layout, Variant }

const click: Variant = Variant("click", [Field("x", 8), Field("y", 7)])

fn key(code_bits: Bits) -> Variant {
  Variant("key", [Field("modifiers", 4), Field("code", code_bits)])
}

fn main() {
  [change] = Env.args() else panic("name one change")
  if change == "create" {
    io.save_new("events.json", Layout.new(16, [click, key(8), Variant("quit")]).save())
    return
  }

  var layout = Layout.load(io.read("events.json"))
  match "{change}" {
    "add_pause" => _ = layout.extend(add: [Variant("pause")])
    "add_zoom" => _ = layout.extend(add: [Variant("zoom", [Field("by", 4)])])
    "rename_x" => layout.rename_field("click", "x", "left")
    "retire_click" => _ = layout.extend(retire: ["click"])
    "retire_quit" => _ = layout.extend(retire: ["quit"])
    "retire_key" => _ = layout.extend(retire: ["key"])
    "widen_key" => _ = layout.follow([click, key(10), Variant("quit")])
    "follow_list" => _ = layout.follow([click, key(10), Variant("scroll", [Field("lines", 12)])])
    "swap_fields" => {
      layout.rename_field("key", "code", "spare")
      layout.rename_field("key", "modifiers", "code")
      layout.rename_field("key", "spare", "modifiers")
    }
    _ => panic("there's no change named {change}")
  }

  io.save("events.json", layout.save())
}
