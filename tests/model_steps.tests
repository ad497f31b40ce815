// Steps that change a layout and the model together, and expect the same answer from both.

import oneword { Field, Layout, RenameError, Variant }
import ./model { Known, Model, has_repeats, number, patterns }

// There are few names, so that steps often use the same one.
type Name = Int where 0 <= it < 16
type Percent = Int where 0 <= it <= 100

// The payload is a share of the word, and the first of two fields has a share of that.
pub data Shape { name: Name, payload: Percent, first_field: Percent }

// What a list does with a variant that's in use.
type Edit = keep | leave_out | reshape(Shape) | reverse_fields | drop_field | rename_field

// These include the names that shapes and edits give, so that renames often clash.
type FieldName = a | b | a2 | c

pub type Step =
  | add(Shape)
  | retire(Name)
  | extend(List<Shape>, List<Name>)
  | follow(first: Shape?, edits: List<Edit>, is_reversed: Bool)
  | rename(position: Name, field: FieldName, new_name: FieldName)
  | save_and_load

fn Shape.variant(self, word_bits: Int) -> Variant {
  bits = word_bits * @payload / 100
  first = bits * @first_field / 100
  Variant("v{@name}", [Field("a", first), Field("b", bits - first)])
}

fn extend_both(edit layout: Layout, edit model: Model, shapes: [Shape], names: [Name]) {
  add = shapes.map(shape => shape.variant(model.word_bits))
  retire = names.map(name => "v{name}")
  if not model.allows(add, retire) {
    expect layout.extend(add, retire) fails _
    return
  }

  room = layout.extend(add, retire)
  model.retire(retire)
  add_to_model(edit model, layout, add)
  expect room.free_words == model.free_words()
}

// Chooses tags for the variants, and expects the layout to have chosen the same.
fn add_to_model(edit model: Model, layout: Layout, add: [Variant]) {
  for variant in add {
    length = model.word_bits - variant.fields.sum(field => field.bits)
    tag = model.lowest_free_tag(length) else panic("enough words are free, but no tag is")
    encoding = layout.encodings()[model.known.size]
    expect encoding.tag_digits() == tag
    expect encoding.tag() == number(tag) and encoding.tag_bits == tag.size
    expect not model.known.any(each => each.tag.starts_with(tag) or tag.starts_with(each.tag))
    model.known.push(Known { variant, tag })
  }
}

fn edited_list(model: Model, edits: [Edit]) -> List<Variant> {
  var variants = List<Variant>()
  for at, variant in model.in_use() {
    var fields = copy variant.fields
    match edits.get(at) else Edit.keep {
      :keep => {}
      :leave_out => continue
      :reshape(shape) => fields = shape.variant(model.word_bits).fields
      :reverse_fields => fields.reverse()
      :drop_field => _ = fields.pop()
      :rename_field => if not fields.is_empty() { fields[0].name += "2" }
    }

    variants.push(Variant(variant.name, fields))
  }

  variants
}

pub fn follow_both(edit layout: Layout, edit model: Model, variants: [Variant]) {
  names = variants.map(variant => variant.name)
  changed = variants.filter(variant => not model.in_use().has(variant))
  if Set.of(names).size < names.size
      or names.any(name => model.has_retired(name))
      or variants.any(variant => has_repeats(variant.fields))
      or changed.sum(patterns) > model.free_words() {
    expect layout.preview(variants) fails _
    expect layout.follow(variants) fails _
    return
  }

  changes = layout.preview(variants)
  expect layout.follow(variants) == changes

  old_names = model.in_use().map(variant => variant.name)
  changed_names = changed.map(variant => variant.name)
  expect changes.added == changed_names.filter(name => not old_names.has(name))
  expect changes.revised == changed_names.filter(name => old_names.has(name))
  expect changes.retired == old_names.filter(name => not names.has(name))

  model.retire(changes.revised + changes.retired)
  add_to_model(edit model, layout, changed)
  expect changes.room.free_words == model.free_words()
  expect layout.follow(variants.reversed()).is_empty()
}

pub fn rename_both(edit layout: Layout, edit model: Model, name: Str, field: Str, new_name: Str) {
  var expected: RenameError? = none, refusal: RenameError? = none
  model.rename_field(name, field, new_name) catch e { expected = e }
  layout.rename_field(name, field, new_name) catch e { refusal = e }
  expect refusal == expected
  expect layout.encodings().map(each => each.slots.map(slot => Field(slot.name, slot.bits)))
    == model.known.map(each => each.variant.fields)
}

pub fn take_steps(word_bits: Int, steps: [Step]) -> (Layout, Model) {
  var layout = Layout.new(word_bits, []), model = Model { word_bits }
  for step in steps {
    match step {
      :add(shape) => extend_both(edit layout, edit model, [shape], [])
      :retire(name) => extend_both(edit layout, edit model, [], [name])
      :extend(shapes, names) => extend_both(edit layout, edit model, shapes, names)
      :follow(first, edits, is_reversed) => {
        var variants = edited_list(model, edits)
        if first is some(shape) { variants.insert(0, shape.variant(word_bits)) }
        if is_reversed { variants.reverse() }
        follow_both(edit layout, edit model, variants)
      }
      :rename(position, field, new_name) => {
        names = model.known.map(each => each.variant.name) + ["unknown"]
        rename_both(
          edit layout,
          edit model,
          names[position % names.size],
          field.name,
          new_name.name,
        )
      }
      :save_and_load => layout = Layout.load(layout.save())
    }
  }

  (layout, model)
}
