// Gives a field a new name in every version of its variant, without moving any bits.

import ./catalog { Catalog }

pub type RenameError =
  | unknown_name(variant: Text)
  | retired(variant: Text)
  | unknown_field(variant: Text, field: Text)
  | field_taken(variant: Text, field: Text)

RenameError is Shown {
  fn text(self) -> Text {
    match self {
      :unknown_name(variant) => "no variant is named {variant}"
      :retired(variant) => "{variant} is retired"
      :unknown_field(variant, field) => "{variant} has no field named {field}"
      :field_taken(variant, field) => "{variant} already has a field named {field}"
    }
  }
}

pub fn rename(edit catalog: Catalog, name: Str, field: Str, new_name: Str) fails RenameError {
  newest = catalog.newest(name) else fail :unknown_name(name)
  if newest.is_retired { fail :retired(name) }
  if not newest.has_field(field) { fail :unknown_field(name, field) }
  if newest.has_field(new_name) { fail :field_taken(name, new_name) }

  catalog.rename_field(name, field, new_name)
}
