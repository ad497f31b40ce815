// Finds the version that a word belongs to, by a binary search.
//
// A radix tree was no faster, from 8 versions to 65,536, and took far more memory.

import ./catalog { Catalog }
import ./encoding { Encoding }

data Entry { first_word: u64, id: Size }

pub type Index { entries: List<Entry> }
  claim are_in_order(@entries)

pub fn Index.new(encodings: [Encoding]) -> Index {
  claim result.covers(encodings)

  Index { entries: sorted_entries(encodings, 0) }
}

// Adds the encodings from the id `first_new` on.
pub fn Index.extend(edit self, encodings: [Encoding], first_new: Size) {
  proved require first_new <= encodings.size and @covers(encodings[..first_new])

  claim @covers(encodings)

  merge(edit @entries, sorted_entries(encodings, first_new))
}

pub fn Index.find(self, catalog: Catalog, word: u64) -> Size? {
  proved require @covers(catalog.encodings)

  claim if result is some(id) { id < catalog.encodings.size }
  claim every id, encoding in catalog.encodings { encoding.block.has(word) == (result == id) }

  after = @entries.partition_point(entry => entry.first_word <= word)
  if after == 0 { return none }

  id = @entries[after - 1].id
  if word <= catalog.encodings[id].block.last { id } else { none }
}

// Returns an entry for each encoding from the id `first` on.
fn sorted_entries(encodings: [Encoding], first: Size) -> List<Entry> {
  proved require first <= encodings.size

  claim are_in_order(result)
  claim every entry in result {
    entry.id < encodings.size and encodings[entry.id].block.first == entry.first_word
  }

  claim every id in first..encodings.size {
    any entry in result { entry.id == id }
  }

  var entries = List.filled_by(encodings.size - first, at => Entry {
    first_word: encodings[first + at].block.first,
    id: first + at,
  })

  entries.sort_by(entry => entry.first_word)
  entries
}

// Works down from the top, so an old entry moves at most once, and only if a new one goes below it.
// So a batch never moves more entries than adding its parts in turn would.
fn merge(edit entries: List<Entry>, added: [Entry]) {
  proved require are_in_order(entries) and are_in_order(added)

  claim are_in_order(entries)
  claim every entry in entries { (old entries).has(entry) or added.has(entry) }
  claim every entry in old entries { entries.has(entry) }
  claim every entry in added { entries.has(entry) }

  spec before = entries
  var unmoved = entries.size
  entries.extend(added)
  for rank, entry in reverse added {
    // First come the unmoved entries, then a gap for the `rank` that are left, and then the merged.
    invariant unmoved <= before.size and entries.size == before.size + added.size
    invariant every i in 0..unmoved { entries[i] == before[i] }
    invariant every j in unmoved + rank..entries.size {
      (every i in unmoved + rank..j { entries[i].first_word <= entries[j].first_word })
        and (unmoved == 0 or before[unmoved - 1].first_word <= entries[j].first_word)
        and (rank == 0 or added[rank - 1].first_word <= entries[j].first_word)
    }

    invariant every i in unmoved..before.size {
      any j in unmoved + rank..entries.size { entries[j] == before[i] }
    }

    invariant every i in rank..added.size {
      any j in unmoved + rank..entries.size { entries[j] == added[i] }
    }

    at = entries[..unmoved].partition_point(each => each.first_word <= entry.first_word)
    entries.copy_items(at, at + rank + 1, unmoved - at)
    entries[at + rank] = entry
    prove every i in at..unmoved { entries[i + rank + 1] == before[i] }
    unmoved = at
  }
}

spec fn are_in_order(entries: [Entry]) -> Bool {
  every j in 0..entries.size {
    every i in 0..j { entries[i].first_word <= entries[j].first_word }
  }
}

// Whether there's an entry for each encoding, and for nothing else.
pub spec fn Index.covers(self, encodings: [Encoding]) -> Bool {
  (every entry in @entries {
    entry.id < encodings.size and encodings[entry.id].block.first == entry.first_word
  })
    and every id in 0..encodings.size {
      any entry in @entries { entry.id == id }
    }
}
