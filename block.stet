// The words that begin with one tag.

pub type Bits = Int where 0 <= it <= 64

// Every word from `first` to `last`. They share all but their lowest `bits` bits, which take every
// value.
pub type Block { pub readonly first: u64, pub readonly last: u64, pub readonly bits: Bits }
  claim @last - @first + 1 == 1 << @bits
  claim (@first & low_mask(@bits)) == 0

// Returns a word whose lowest `bits` bits are set, which is the largest number of that width.
pub fn low_mask(bits: Bits) -> u64 {
  claim result == (1 << bits) - 1

  if bits == 64 { u64.max_value() } else { (u64(1) << bits) - 1 }
}

// Returns the block of all the words that are this wide.
pub fn Block.whole(bits: Bits) -> Block {
  claim result.first == 0 and result.bits == bits

  Block { first: 0, last: low_mask(bits), bits }
}

pub fn Block.has(self, word: u64) -> Bool { @first <= word <= @last }

pub fn Block.word_count(self) -> i128 {
  claim result == 1 << @bits

  i128(@last - @first) + 1
}

// Lengthens the tag by one bit, and returns the words where it's 0 and those where it's 1.
pub fn Block.halves(self) -> (Block, Block) {
  require @bits > 0

  claim result.0.first == @first and result.0.last + 1 == result.1.first and result.1.last == @last
  claim result.0.bits == @bits - 1 and result.1.bits == @bits - 1

  bits = @bits - 1
  middle = @first + low_mask(bits)
  (Block { first: @first, last: middle, bits }, Block { first: middle + 1, last: @last, bits })
}

pub spec fn Block.is_apart_from(self, other: Block) -> Bool {
  @last < other.first or other.last < @first
}

pub spec fn Block.is_inside(self, other: Block) -> Bool {
  other.first <= @first and @last <= other.last
}

// One tag either begins the other, or they share no word.
pub proof fn blocks_nest(small: Block, large: Block) {
  require small.bits <= large.bits

  claim small.is_inside(large) or small.is_apart_from(large) by bits
}
