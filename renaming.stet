// Gives a field a new name in every version of its variant, without moving any bits.

import ./catalog { Catalog }
import ./encoding { Encoding }
import ./variant { Field }

pub type RenameError =
  | unknown_name(variant: Text)
  | retired(variant: Text)
  | unknown_field(variant: Text, field: Text)
  | field_taken(variant: Text, field: Text)
  | repeated_field(variant: Text, version: Int, field: Text)
  | repeated_version(variant: Text, version: Int)

RenameError is Shown {
  fn text(self) -> Text {
    match self {
      :unknown_name(variant) => "no variant is named {variant}"
      :retired(variant) => "{variant} is retired"
      :unknown_field(variant, field) => "{variant} has no field named {field}"
      :field_taken(variant, field) => "{variant} already has a field named {field}"
      :repeated_field(variant, version, field) =>
        "version {version} of {variant} would have two fields named {field}"
      :repeated_version(variant, version) =>
        "version {version} of {variant} would have the same fields as the one before it"
    }
  }
}

pub fn rename(edit catalog: Catalog, name: Str, field: Str, new_name: Str) fails RenameError {
  claim succeeds == can_rename(old catalog, name, field, new_name)
  claim if fails { identical(catalog, old catalog) }
  claim if succeeds { catalog.is_renamed_from(old catalog, name, field, new_name) }

  newest = catalog.newest(name) else fail :unknown_name(name)
  if newest.is_retired { fail :retired(name) }
  if not newest.has_field(field) { fail :unknown_field(name, field) }
  if newest.has_field(new_name) { fail :field_taken(name, new_name) }

  check_versions(catalog, name, field, new_name)
  catalog.rename_field(name, field, new_name)
}

// An older version may have the new name already. This fails only if `load` would refuse the
// result.
fn check_versions(catalog: Catalog, name: Str, field: Str, new_name: Str) fails RenameError {
  claim succeeds == catalog.has_no_clash(name, field, new_name)

  ids = catalog.version_ids(name)
  for at, id in ids {
    encoding = catalog.encodings[id]
    if encoding.has_field(field) and encoding.has_field(new_name) {
      fail :repeated_field(name, encoding.version, new_name)
    }

    if at > 0 and would_match(catalog.encodings[ids[at - 1]], encoding, field, new_name) {
      fail :repeated_version(name, encoding.version)
    }
  }
}

// Returns whether the two versions would have the same fields after the rename.
fn would_match(a: Encoding, b: Encoding, field: Str, new_name: Str) -> Bool {
  claim result == b.would_repeat(a, field, new_name)

  renamed_fields(a, field, new_name) == renamed_fields(b, field, new_name)
}

fn renamed_fields(encoding: Encoding, field: Str, new_name: Str) -> List<Field> {
  encoding.slots.map(
    slot => Field(if slot.name == field { new_name } else { slot.name }, slot.bits)
  )
}

// Whether the variant is in use, its newest version has the field and not the new name, and no
// older version clashes.
pub spec fn can_rename(catalog: Catalog, name: Str, field: Str, new_name: Str) -> Bool {
  catalog.has_no_clash(name, field, new_name) and any newest in catalog.encodings {
    newest.name == name
      and not newest.is_retired
      and (any slot in newest.slots { slot.name == field })
      and every slot in newest.slots { slot.name != new_name }
  }
}
