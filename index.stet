// Finds the variant that a word belongs to, by a binary search.
//
// A radix tree was no faster, from 8 variants to 65,536, and took far more memory.

import ./catalog { Catalog }
import ./encoding { Encoding }

// An insertion moves the entries after it, and this many cost about as much as sorting them all.
const max_insertions = 128

data Entry { first_word: u64, id: Size }

pub type Index { entries: List<Entry> }
  claim every j in 0..@entries.size {
    every i in 0..j { @entries[i].first_word <= @entries[j].first_word }
  }

pub fn Index.new(encodings: [Encoding]) -> Index {
  claim result.covers(encodings)

  var entries =
    List.filled_by(encodings.size, id => Entry { first_word: encodings[id].block.first, id })
  entries.sort_by(entry => entry.first_word)
  Index { entries }
}

// Adds the encodings from the id `first_new` on.
pub fn Index.extend(edit self, encodings: [Encoding], first_new: Size) {
  proved require first_new <= encodings.size and @covers(encodings[..first_new])

  claim @covers(encodings)

  if encodings.size - first_new > max_insertions {
    self = Index.new(encodings)
    return
  }

  for id in first_new..encodings.size {
    first_word = encodings[id].block.first
    at = @entries.partition_point(entry => entry.first_word <= first_word)
    @entries.insert(at, Entry { first_word, id })
  }
}

pub fn Index.find(self, catalog: Catalog, word: u64) -> Size? {
  proved require @covers(catalog.encodings)

  claim if result is some(id) { id < catalog.encodings.size }
  claim every id, encoding in catalog.encodings { encoding.block.has(word) == (result == id) }

  after = @entries.partition_point(entry => entry.first_word <= word)
  if after == 0 { return none }

  id = @entries[after - 1].id
  if word <= catalog.encodings[id].block.last { id } else { none }
}

// Whether there's an entry for each encoding, and for nothing else.
pub spec fn Index.covers(self, encodings: [Encoding]) -> Bool {
  (every entry in @entries {
    entry.id < encodings.size and encodings[entry.id].block.first == entry.first_word
  })
    and every id in 0..encodings.size {
      any entry in @entries { entry.id == id }
    }
}
