// How much of a word is left for new variants.

import ./block { Bits }

// A variant whose fields take n bits uses 2^n words. Any new variants fit if they use no more than
// `free_words` between them.
pub type Room { pub readonly free_words: i128, pub readonly total_words: i128 }
  claim 0 <= @free_words <= @total_words <= 1 << 64

internal fn Room.new(free_words: i128, word_bits: Bits) -> Room {
  proved require 0 <= free_words <= 1 << word_bits

  Room { free_words, total_words: i128(1) << word_bits }
}

// Returns how many more variants would fit if each had this payload.
pub fn Room.variants_of(self, payload_bits: Bits) -> i128 {
  claim result * (1 << payload_bits) <= @free_words < (result + 1) * (1 << payload_bits)

  @free_words >> payload_bits
}

// Returns the largest payload that one more variant could have, or none if the word is full.
pub fn Room.widest_payload(self) -> Bits? {
  claim if result is some(bits) { 1 << bits <= @free_words < 2 << bits } else { @free_words == 0 }

  for bits in reverse 0..65 {
    invariant @free_words < 1 << bits

    if @free_words >= i128(1) << bits { return bits }
  }

  none
}

Room is Shown {
  fn text(self) -> Text {
    widest = @widest_payload() else return "0 of {@total_words} words free"
    "{@free_words} of {@total_words} words free, for a payload of up to {widest.with_noun("bit", "bits")}"
  }
}
