// Hands out blocks of words, and never takes one back.
//
// A request is cut from the smallest hole that can hold it. That leaves at most one hole of each
// size, so the holes are the binary digits of the number of free words. The holes that are too
// small for a request then add up to less than it, so it only fails if too few words are left,
// whatever the order of the requests. This is the construction in the Kraft-Chaitin theorem.

import ./block { Bits, Block, blocks_nest }

pub type Space { pub readonly holes: List<Block>, pub readonly free_words: i128 }
  claim @free_words == word_total(@holes)
  claim 0 <= @free_words <= 1 << 64
  claim is_ascending(@holes)

pub fn Space.new(word_bits: Bits) -> Space {
  claim result.free_words == 1 << word_bits
  claim every hole in result.holes { hole.last < 1 << word_bits }
  claim every block: Block {
    if block.last < 1 << word_bits { result.has_all_of(block) }
  }

  whole = Block.whole(word_bits)
  Space { holes: [whole], free_words: whole.word_count() }
}

// Returns the lowest block of 2^bits words that were free, or none if there aren't that many.
pub fn Space.allocate(edit self, bits: Bits) -> Block? {
  claim (result is none) == (old @free_words < 1 << bits)
  claim if result is some(block) {
    block.bits == bits
      and @free_words == old @free_words - (1 << bits)
      and (any hole in old @holes { block.is_inside(hole) })
      and @has_none_of(block)
  } else {
    identical(self, old self)
  }

  claim every hole in @holes {
    any before in old @holes { hole.is_inside(before) }
  }

  // No free block of that size was lower, and every block that it doesn't touch is still whole.
  claim if result is some(block) {
    every other: Block {
      if (old self).has_all_of(other) {
        (if other.bits == bits { block.first <= other.first })
          and (if other.is_apart_from(block) { @has_all_of(other) })
      }
    }
  }

  spec before = self
  at = @holes.find_where(hole => hole.bits >= bits) else {
    proof small_holes_fall_short(@holes, bits)
    return none
  }

  spec source = @holes[at]
  var block = @holes.remove(at)
  while block.bits > bits {
    // Each upper half is smaller than the holes after it, so no size is repeated.
    invariant is_ascending(@holes)
    invariant block.bits >= bits and block.is_inside(source) and at <= @holes.size
    invariant every i, hole in @holes {
      if i < at {
        hole.bits < bits and hole.last < block.first
      } else {
        hole.bits >= block.bits and block.last < hole.first
      }
    }

    invariant word_total(@holes) + (1 << block.bits) == @free_words
    invariant block.first == source.first

    // A block that was free is still in one hole, unless it overlaps the one that's being cut.
    invariant every other: Block {
      if before.has_all_of(other) {
        (any hole in @holes { other.is_inside(hole) })
          or other.is_inside(block)
          or block.is_inside(other)
      }
    }

    decreases block.bits

    (lower, upper) = block.halves()
    prove every other: Block {
      if other.is_inside(block) {
        other.is_inside(lower) or other.is_inside(upper) or lower.is_inside(other)
      }
    } by {
      if other.bits <= lower.bits { blocks_nest(other, lower) }
    }

    @holes.insert(at, upper)
    block = lower
  }

  @free_words -= block.word_count()
  block
}

pub spec fn Space.has_none_of(self, block: Block) -> Bool {
  every hole in @holes { hole.is_apart_from(block) }
}

pub spec fn Space.has_all_of(self, block: Block) -> Bool {
  any hole in @holes { block.is_inside(hole) }
}

spec fn word_total(holes: [Block]) -> Int { holes.sum(hole => 1 << hole.bits) }

// Each hole is larger than those before it, and has higher words.
spec fn is_ascending(holes: [Block]) -> Bool {
  every j in 0..holes.size {
    every i in 0..j {
      holes[i].bits < holes[j].bits and holes[i].last < holes[j].first
    }
  }
}

proof fn small_holes_fall_short(holes: [Block], bits: Bits) {
  require is_ascending(holes), every hole in holes { hole.bits < bits }

  claim word_total(holes) < 1 << bits

  if holes.last() is some(largest) {
    small_holes_fall_short(holes[..holes.size - 1], largest.bits)
  }
}
