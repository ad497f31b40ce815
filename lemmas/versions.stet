// Why a variant's versions stay in turn through each change to a catalog, and what follows from
// that.

part of catalog

proof fn retiring_keeps_the_versions(before: [Encoding], after: [Encoding]) {
  require versions_are_in_turn(before), after.size == before.size
  require every id, encoding in after { encoding.reads_like(before[id]) }

  claim versions_are_in_turn(after)
}

proof fn adding_keeps_the_versions(before: Catalog, after: [Encoding]) {
  require after.size == before.encodings.size + 1

  spec added = after[before.encodings.size]

  require every id, encoding in before.encodings { after[id] == encoding }
  require if before.ids.get(added.name) is some(id) {
    added.revises(after[id])
  } else {
    added.version == 1
  }

  claim versions_are_in_turn(after)

  versions_rise(before)
}

proof fn renaming_keeps_the_versions(
  before: Catalog,
  after: [Encoding],
  name: Str,
  field: Str,
  new_name: Str,
) {
  require before.never_had_field(name, new_name), after.size == before.encodings.size
  require every id, was in before.encodings {
    if was.name == name {
      after[id].is_renamed_from(was, field, new_name)
    } else {
      after[id] == was
    }
  }

  claim versions_are_in_turn(after)
}

proof fn no_version_is_skipped(catalog: Catalog, id: Int) {
  require 0 <= id < catalog.encodings.size

  spec later = catalog.encodings[id]

  claim every at in 0..later.version {
    any each in catalog.encodings { each.name == later.name and each.version == at + 1 }
  }

  decreases id

  if catalog.encodings[..id].find_where(each => later.revises(each)) is some(previous) {
    no_version_is_skipped(catalog, previous)
  }
}

// Of two versions of a name, the one with the higher id has the higher number.
proof fn versions_rise(catalog: Catalog) {
  claim every j, later in catalog.encodings {
    every i in 0..j {
      catalog.encodings[i].name != later.name or catalog.encodings[i].version < later.version
    }
  }
}
