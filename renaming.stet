// Gives a field a new name in every version of its variant, without moving any bits.

import ./catalog { Catalog }

pub type RenameError =
  | unknown_name(variant: Text)
  | retired(variant: Text)
  | unknown_field(variant: Text, field: Text)
  | field_taken(variant: Text, field: Text)
  | field_was_used(variant: Text, version: Int, field: Text)

RenameError is Shown {
  fn text(self) -> Text {
    match self {
      :unknown_name(variant) => "no variant is named {variant}"
      :retired(variant) => "{variant} is retired"
      :unknown_field(variant, field) => "{variant} has no field named {field}"
      :field_taken(variant, field) => "{variant} already has a field named {field}"
      :field_was_used(variant, version, field) =>
        "version {version} of {variant} has a field named {field}"
    }
  }
}

pub fn rename(edit catalog: Catalog, name: Str, field: Str, new_name: Str) fails RenameError {
  claim succeeds == can_rename(old catalog, name, field, new_name)
  claim if fails { identical(catalog, old catalog) }
  claim if succeeds { catalog.is_renamed_from(old catalog, name, field, new_name) }

  newest_id = match catalog.status(name) {
    :unknown => fail :unknown_name(name)
    :retired(_) => fail :retired(name)
    :in_use(id) => id
  }

  newest = catalog.encodings[newest_id]
  if not newest.has_field(field) { fail :unknown_field(name, field) }
  if newest.has_field(new_name) { fail :field_taken(name, new_name) }

  // Across versions, a field is known only by its name, so sharing one would join two fields.
  for id in catalog.version_ids(name) {
    encoding = catalog.encodings[id]
    if encoding.has_field(new_name) { fail :field_was_used(name, encoding.version, new_name) }
  }

  catalog.rename_field(name, field, new_name)
}

// Whether the variant is in use, its newest version has the field, and no version has the new name.
pub spec fn can_rename(catalog: Catalog, name: Str, field: Str, new_name: Str) -> Bool {
  catalog.never_had_field(name, new_name) and any newest in catalog.encodings {
    newest.name == name
      and not newest.is_retired
      and any slot in newest.slots { slot.name == field }
  }
}
