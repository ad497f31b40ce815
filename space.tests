test "a small request leaves one hole of each larger size" {
  var space = Space.new(4)
  expect space.allocate(1)?.first == 0
  expect space.holes.map(hole => (hole.first, hole.last)) == [(2, 3), (4, 7), (8, 15)]
}

test "a 64-bit word can be given out whole" {
  var space = Space.new(64)
  expect space.free_words == i128(1) << 64
  expect space.allocate(64)?.last == u64.max_value()
  expect space.free_words == 0 and space.allocate(0) is none
}

type SmallBits = Int where 0 <= it <= 6

test "a request gets unused words whenever enough are left" (requests: List<SmallBits>) {
  var space = Space.new(6), is_used = [false; 64]
  for bits in requests {
    left = is_used.count(used => not used)
    expect space.free_words == left

    block = space.allocate(bits) else {
      expect left < 1 << bits
      continue
    }

    expect Int(block.first) % (1 << bits) == 0 and Int(block.last - block.first) + 1 == 1 << bits
    for word in Int(block.first)..=Int(block.last) {
      expect not is_used[word]
      is_used[word] = true
    }
  }
}
