// Fills a 20-bit word with over half a million variants, and checks every word after a save and a
// load.

import oneword { Field, Layout, Variant }

const word_bits = 20

fn main() {
  half = 1 << (word_bits - 1)
  var layout = Layout.new(word_bits, List.filled_by(half, id => Variant("small {id}")))
  large = Variant("large", [Field("value", word_bits - 1)])
  room = layout.extend(add: [large], retire: ["small 0"])
  if room.free_words != 0 { panic("the word should be full") }

  loaded = Layout.load(layout.save())
  for word in 0..1 << word_bits {
    value = loaded.unpack(u64(word)) else panic("{word} has no variant")
    if value.id != min(word, half) { panic("{word} has the wrong variant") }
    if value.is_retired() != (word == 0) { panic("only the first variant should be retired") }
    if word > 0 and loaded.pack(value.name(), value.fields()) != u64(word) {
      panic("{word} isn't packed as it was unpacked")
    }
  }
}
