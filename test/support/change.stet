// Sets up events.json for the shell scripts, by making each change that its arguments give.

import io

import oneword { Bits, Field, Layout, Variant }

const click: Variant = Variant("click", [Field("x", 8), Field("y", 7)])

fn key(code_bits: Bits) -> Variant {
  Variant("key", [Field("modifiers", 4), Field("code", code_bits)])
}

fn apply(edit layout: Layout, change: Str) {
  match change.split(':').list() {
    ["create"] => layout = Layout.new(16, [click, key(8), Variant("quit")])
    ["add", name] => _ = layout.extend(add: [Variant(name)])
    ["add", name, width] => {
      bits = width.to_int() else panic("{width} isn't a width")
      _ = layout.extend(add: [Variant(name, [Field("by", bits)])])
    }
    ["retire", name] => _ = layout.extend(retire: [name])
    ["rename", name, field, new_name] => layout.rename_field(name, field, new_name)
    ["widen_key"] => _ = layout.follow([click, key(10), Variant("quit")])
    ["follow_list"] => _ = layout.follow([click, key(10), Variant("scroll", [Field("lines", 12)])])
    _ => panic("there's no change named {change}")
  }
}

fn main() {
  var layout = Layout.new(16, [])
  if io.exists("events.json") { layout = Layout.load(io.read("events.json")) }
  for change in Env.args() { apply(edit layout, "{change}") }

  io.save("events.json", layout.save())
}
