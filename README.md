# oneword
Fits many variants, such as events, handles or commands, in one word of 1 to 64 bits. You list the variants and the widths of their fields, and it assigns tags and bit positions. You can add and retire variants later, or change or rename their fields, and no word that you've stored changes its meaning.

Add it to a program with `stet add DIR local/oneword`, where DIR is this folder. demo/main.stet is a whole program to start from.

## Using it
Make a layout once, and save it:

```stet
// src/create.stet
import io
import local/oneword { Field, Layout, Variant }

fn main() {
  layout = Layout.new(16, [
    Variant("click", [Field("x", 8), Field("y", 7)]),           // 0xxxxxxxxyyyyyyy
    Variant("key", [Field("modifiers", 4), Field("code", 8)]),  // 1000mmmmcccccccc
    Variant("quit"),                                            // 1001000000000000
  ])

  // This fails if the file exists. Replacing it would forget the tags that were given out since.
  io.save_new("events.json", layout.save())

  word = layout.pack("key", [1, 65])
  if layout.unpack(word) is some(value) {
    Console.print("{word.hex(4)} is {value.name()} {value.fields()}")  // 8141 is key [1, 65]
  }
}
```

**Never merge a saved layout.** A merged file may load and still give your stored words other meanings. To make Git stop with a conflict whenever two branches have changed one, commit this as .gitattributes, beside the layout and on every branch:

```gitattributes
events.json -merge
released.json -merge
```

When it stops:
1. Keep one branch's file whole, with `git checkout --ours events.json` or `--theirs`. For released.json, keep the later release's.
2. Make the other branch's changes again through the package, with `extend`, `follow` or `rename_field`.
3. Check the result against each layout whose words were stored, on either branch, with `check_continues` as shown below. If a layout is from before a rename, [make that rename in it first](#renaming-a-field).

If a check fails, start again from the other branch's file. If both branches stored words, neither way may pass, as when each gave the same tag to a different variant. Then keep the other layout too, and read its words only with it.

Once it's saved, **load the layout and extend it,** or have it [follow your list](#following-your-list). A new layout from an edited list knows nothing of the old tags.

```stet
// src/add_scroll.stet
import io
import local/oneword { Field, Layout, Variant }

fn main() {
  // Updates take turns. With a read and a save, two runs at once could give out the same tag.
  io.update("events.json", saved => {
    var layout = Layout.load(saved else fail io.error("events.json", :missing))
    _ = layout.extend(add: [Variant("scroll", [Field("lines", 12)])], retire: ["quit"])
    layout.save().into_bytes()
  })

  room = Layout.load(io.read("events.json")).room()
  Console.print("{room}")  // 24575 of 65536 words free, for a payload of up to 14 bits
}
```

Each of create and add_scroll is run once, and fails without changing the file if it's run again. A program that only packs and unpacks words just calls `Layout.load`.

At each release, keep a copy of events.json as released.json. Before the next one, **check that your layout continues it:**

```stet
// src/check_release.stet
import io
import local/oneword { Layout }

fn main() {
  released = Layout.load(io.read("released.json"))
  current = Layout.load(io.read("events.json"))
  current.check_continues(released)
  Console.print("events.json continues released.json")
}
```

If events.json was edited, or was extended from an old copy, this exits with 1 and a reason such as `scroll is replaced by zoom`.

The check knows only the two layouts that it's given. It can't tell whether released.json is really your last release's, or was edited too. Nor does it protect words that were stored with some other layout, such as one from a branch or from between two releases, unless you check against that one as well.

## Following your list
If your variants are listed in your source, `follow` works out what to add, revise and retire. **Retiring is for good,** and `follow` retires whatever is left out, even by a typo or because the list is out of date. So name the variants that you mean to retire, and save nothing if any other would go. The program follow_list updates the events.json that create made, and can be run again and again:

```stet
// src/follow_list.stet
import io
import local/oneword { Field, Layout, Variant }

const variants: List<Variant> = [
  Variant("click", [Field("x", 8), Field("y", 7)]),
  Variant("key", [Field("modifiers", 4), Field("code", 10)]),  // Its code had 8 bits.
  Variant("scroll", [Field("lines", 12)]),
]

const to_retire: List<Text> = ["quit"]

data WouldRetire { names: List<Text> }

fn main() -> u8 {
  var report = ""
  io.update("events.json", saved => {
    // Starting afresh when the file is missing would give out the old tags again.
    var layout = Layout.load(saved else fail io.error("events.json", :missing))
    changes = layout.follow(variants)

    // Check inside the update, so that no other run can add a variant before the save.
    others = changes.retired.filter(name => not to_retire.has(name))
    if not others.is_empty() { fail WouldRetire { names: others } }

    report = "{changes}"
    layout.save().into_bytes()
  }) catch WouldRetire { names } {
    for name in names { Log.line("won't retire {name}") }
    return 1
  }

  // This begins "added scroll; revised key; retired quit", and on a second run "no changes".
  Console.print(report)

  word = Layout.load(io.read("events.json")).upgrade(0x8141)
  Console.print("8141 is now {word.hex(4)}")  // 8141 is now c441
  0
}
```

With key spelled Key, it prints `won't retire key`, exits with 1 and leaves the file as it was.

**An out-of-date list can still revise variants back to their old fields,** which uses up room. So follow your list once for each release, and at startup only check that there's nothing to change:

```stet
// src/check_list.stet
import io
import local/oneword { Field, Layout, Variant }

const variants: List<Variant> = [
  Variant("click", [Field("x", 8), Field("y", 7)]),
  Variant("key", [Field("modifiers", 4), Field("code", 10)]),
  Variant("scroll", [Field("lines", 12)]),
]

fn main() -> u8 {
  changes = Layout.load(io.read("events.json")).preview(variants)
  if changes.is_empty() { return 0 }

  Log.line("events.json doesn't match this program's list: {changes}")
  1
}
```

A new name is added, and a variant in use that isn't listed is retired. One whose fields differ, in names, order or widths, is revised: it gets a new version, with a new id and tag, under the same name. Added and revised variants get those in the list's order, and otherwise order doesn't matter. `follow` refuses repeated names or fields, and what doesn't fit, with the same `LayoutError` as `extend`. It refuses a retired name with `:retired(variant)`.

Versions count from 1, and going back to earlier fields makes one more. In `pack`, `id_of` and `extend`'s `retire`, a name means its newest version, so look ids up again after you follow a list. `pack_id` refuses an older version's id with `:replaced(variant, version, newest_version)`, whatever the values are. Once the variant is retired, it refuses each of its ids with `:retired(variant)`.

An older version keeps its id, its tag and the room that it used. Its words still unpack, with that version's own fields. It counts as retired when it's unpacked, saved or checked, even while its variant is in use.

`upgrade` turns a stored word into one of its variant's newest version, so that your readers only have to know that one. It matches fields by name, whatever versions came between, and a new field is 0. To it, a field that's renamed only in your list is one that's gone and one that's new, so [rename it in the layout](#renaming-a-field) first.

| `UpgradeError` | Why the word is refused |
|-|-|
| `:unknown_word(word)` | No variant has it. |
| `:retired(variant)` | Its variant is no longer in use, whichever version the word has. |
| `:value_lost(variant, field, value)` | The value is too large for its new width, or isn't 0 and its field is gone. This is the first such field in the old version's order. |

## Renaming a field
`rename_field` gives a field a new name in every version of its variant that has it, so your readers need only one name for old and new words. It makes no version, moves no bit and uses no room. Run this once:

```stet
// src/rename_code.stet
import io
import local/oneword { Layout }

fn main() {
  io.update("events.json", saved => {
    var layout = Layout.load(saved else fail io.error("events.json", :missing))
    layout.rename_field("key", "code", "scancode")
    layout.save().into_bytes()
  })

  layout = Layout.load(io.read("events.json"))
  if layout.unpack(0x8141)?.field("scancode") is some(scancode) {
    Console.print("8141 has scancode {scancode}")  // 8141 has scancode 65
  }
}
```

**Make the rename before you follow the edited list,** and use the new name in your list from then on. `follow` guesses at no renames. If the list and the layout have different names for a field, it revises the variant, and no rename can undo that.

The saved text has no record of the old name, and `check_continues` compares field names. So **to check against a release from before a rename, load it and make the same rename in it first:**

```stet
// src/check_renamed.stet
import io
import local/oneword { Layout }

fn main() {
  var released = Layout.load(io.read("released.json"))
  released.rename_field("key", "code", "scancode")
  Layout.load(io.read("events.json")).check_continues(released)
  Console.print("events.json continues released.json")
}
```

Make several renames in their original order, and leave out one whose variant or field was added since that release. A release that has the field only in an older version refuses the rename, so check against that one before you rename.

A refused rename changes nothing, and gives the first of these that applies.

| `RenameError` | Why the rename is refused |
|-|-|
| `:unknown_name(variant)` | No variant has that name. |
| `:retired(variant)` | The variant is retired. |
| `:unknown_field(variant, field)` | Its newest version has no such field. |
| `:field_taken(variant, field)` | Its newest version already has a field of the new name, even if that's the same field. |
| `:field_was_used(variant, version, field)` | An older version has a field of the new name, and this is the oldest that does. The two fields would become one, so choose another name. |

## Reference
| Call | What it does |
|-|-|
| `Layout.new(word_bits, variants)` | Makes a first layout. |
| `pack(name, values)` | Returns a word, given an unsigned value for each field in order. |
| `id_of(name)`, `pack_id(id, values)` | Look a name up once, and then pack faster. An id is a version's position among all that the layout was given. |
| `unpack(word)` | Returns a `Value`, or none if no variant has that word. It allocates nothing. |
| `Value` | Has `id`, `name()`, `version()`, `is_retired()`, `field(name)`, `field_at(position)` and `fields()`. `is_retired()` is true for an older version too. |
| `is_in_use(name)` | Says whether the variant itself is in use, which means that its newest version isn't retired. |
| `upgrade(word)` | Brings a stored word up to date, or fails with an `UpgradeError`. A word that's up to date comes back unchanged. |
| `extend(add:, retire:)` | Adds and retires variants, all or none, and returns the `Room` that's left. |
| `follow(variants)` | Changes the layout to match your whole list, all or none, and returns the `Changes`. |
| `preview(variants)` | Returns or fails as `follow` would, and changes nothing. |
| `Changes` | Has the names `added` and `revised`, in the list's order, and `retired`, in the order of their newest ids. It also has the `room` that's left, and `is_empty()`. |
| `rename_field(name, field, new_name)` | Renames a field in every version of the named variant that has it, or fails with a `RenameError`. |
| `room()` | Returns a `Room`, with `free_words`, `widest_payload()` and `variants_of(payload_bits)`. |
| `encodings()` | Lists each version of each variant, with its `version`, `tag()` and `tag_bits`, and its fields' `slots`, each with a `shift` and a `mask`. |
| `save()`, `Layout.load(text)` | Write and read the layout as JSON. The package touches no files itself. |
| `check_continues(earlier)` | Fails with a `ContinuityError` unless some run of extensions and followed lists, or none, could have made this layout from the earlier one. It changes neither. |

A variant's tag takes the highest bits, and is as long as its fields allow. The fields follow in order, down to bit 0. So a variant with n bits of fields uses 2^n of the word's values, and any variants fit if those add up to no more than the word has. It makes no difference what order they come in, or how many extensions it takes.

A width has a ranged type, so if one comes from input, check it with `Bits.of(n)` or `WordBits.of(n)`.

A retired variant can't be packed, but its words still unpack. It keeps its tag and its name for good, so retiring frees no room. `extend` refuses any name that's taken, so to change a variant's fields, use `follow`.

Don't edit or merge a saved layout, and always extend the latest one. `load` refuses a file whose versions, tags, positions and room disagree, or in which an older version isn't retired, and then you should restore a good copy. But it can't tell that a file is out of date, or notice an edit or a merge that keeps it consistent, such as swapping two names or changing a newest version's `is_retired`. That's what `check_continues` is for.

The check allows new variants, new retirements and new versions of the variants that were in use. If it fails, it gives one reason, and a different width comes first. Otherwise it takes the earlier layout's lowest id that has something wrong, and gives the first of the other four that applies:

| `ContinuityError` | What's wrong |
|-|-|
| `:different_width(earlier_bits, later_bits)` | The word isn't as wide as it was. |
| `:missing(variant)` | The later layout has no variant with that id. |
| `:replaced(variant, replacement)` | That id has another name. |
| `:different_fields(variant)` | Its fields differ in their names, order or widths. |
| `:no_longer_retired(variant)` | It was retired, and now isn't. Or it was a retired variant's newest version, and the variant has gained another. |

## What's proved
These hold for every word width, list of variants, word and text. The claims are in oneword.stet, proved.stet, catalog.stet, encoding.stet, slot.stet and room.stet.

Words:
- No word belongs to two variants, or to two versions of one, and `unpack` finds the one that it belongs to, if any.
- `pack` succeeds exactly when the variant exists, isn't retired, and is given one value that fits for each field of its newest version. The word fits the layout's width, and unpacks as that version with those values.
- `pack` and `pack_id` call a variant retired exactly when it's no longer in use. While it's in use, an older version's id is refused as replaced, with the variant's name, that version and the newest.
- A word that unpacks packs back to itself, unless it's of an older version or a retired variant.
- A variant's tag takes the highest bits, and its fields fill the rest in their listed order. `tag_digits()` is that tag in binary, with `tag_bits` digits.
- `field_at` returns the number in that field's bits, and so does `(word & mask) >> shift`. `field(name)` returns the field of that name, and none only if there isn't one.

Layouts:
- `Layout.new` and `extend` succeed exactly when the bit patterns fit in the free words, no variant's name is used twice, no variant has two fields of one name, and each name to retire was in the layout. Each new variant has the fields that were listed. A refused extension changes nothing.
- Each version gets the lowest tag of its length that those before it left free.
- `extend` retires just the variants that it's asked to.
- The free words that are reported are those that no variant uses, retired or not, and `widest_payload` and `variants_of` are exact for that number.

Lists and versions:
- `follow` succeeds exactly when no name or field is repeated, no listed variant is retired, and the added and revised variants fit in the free words. Those get the next ids, in the list's order. A refused list changes nothing.
- After a list is followed, the variants in use are exactly those listed, with the listed fields. Following them again, in any order, succeeds and changes nothing.
- The report has just the names that were added, revised and retired, in the orders given above, and the room that's left.
- `preview` gives the same report, and is refused just when `follow` would be. It reports no changes exactly when the list has just the variants in use, once each, with their fields.
- A variant's versions count up from 1, each has other fields than the one before it, and all but the newest are retired. `id_of` gives the newest version's id, and `is_in_use` is true exactly when the variant exists and isn't retired.
- `upgrade` succeeds exactly when the word's variant is in use and no value would be lost. It gives a word of the newest version, in which each field has the value of the old word's field of that name, or 0 if it had none. A word that's up to date comes back unchanged.

Renames:
- `rename_field` succeeds exactly when none of [its five reasons](#renaming-a-field) applies, and a refused rename changes nothing.
- A rename never makes two fields into one. Renaming straight back always succeeds, and restores the saved text.
- The field gets the new name in each version of the variant that has it. In words of those versions, `field(new_name)` reads the value that the old name did. No other name changes, and nor does any id, version, tag, width, position or retirement.
- After a rename, every word unpacks with the same variant, version and values, in the same order, and the room is the same.

From one release of your program to the next:
- What `save` returns always loads, with the same width, room, ids, names, versions, tags and fields, and the same ones retired.
- If a text loads, even a damaged one, the layout is just what that text says, and these rules hold for it from then on.
- After any run of extensions, followed lists, renames, saves and loads, an old word unpacks with the same variant, version and values. Only a rename changes what its fields are called.
- After any such run, no word of a retired variant or an older version is packed again, by any variant.

The check:
- `check_continues` passes exactly when the word is as wide, each earlier version has the same id, name, version number, tag and fields, each that was retired still is, and no retired variant has gained a version.
- If it passes, every word that the earlier layout unpacks has the same variant, version and values in the later one. No word of a variant or version that was retired is packed again, by the later layout or any that's made from it.
- A layout that was made from another by any run of extensions, followed lists, saves and loads always passes, as long as no field was renamed. And if a layout passes, extending and following lists could have made it from the earlier one.
- If the check passes, and both layouts then accept the same rename, it still passes. The earlier one [may refuse that rename](#renaming-a-field).

`Layout.new`, `extend`, `follow`, `preview`, `rename_field`, `save`, `load`, `check_continues`, `pack`, `pack_id`, `unpack` and `upgrade` always end, and never panic. `unpack` allocates nothing.

### Where the proofs stop
- Your stored words are only protected if you load the latest text that was saved, unchanged. An old copy, or an edited or merged one, may load and read them differently. Storing the text is up to you, and loading one that an earlier version of this package saved is only tested.
- Across versions, a field is known only by its name. A list that brings back a dropped field's name brings back that field, so `field` and `upgrade` treat the two as one, even if they meant different things. A rename then renames both.
- The proofs rely on the claims of Stet's standard library, including those about its JSON, and suppose that memory doesn't run out.
- A width that's out of range, as in `Field("x", n)` where n is 65, panics in your code before the call begins.
- `field_at` checks its position as it runs, and panics if the variant has no such field.

## What's only tested
- That files from an earlier version of this package still load, and that the JSON keeps its member names and its spacing. The tests pin saved layouts of 8, 32 and 64 bits, one of 16 bits with a revised variant, and the meaning of some of their words.
- Which error a refusal gives, apart from packing's `:retired` and `:replaced`. That includes which reason and variant a failed check names, which field and value `upgrade` names, and that `preview` gives the same error as `follow`.
- The text of each error, of a `Room` and of `Changes`.
- That a file with one wrong byte is refused, or else differs only in a name. One file is tried, with ten wrong bytes at each position.
- That create and add_scroll don't replace a saved layout, or lose an extension when two run at once, and that check_release fails with the reason.
- That follow_list can be run twice, even at once, and retires only quit, or else names every other variant that would go and changes nothing. That check_list fails until follow_list has been run.
- That rename_code changes only the field's name in the saved text, and that check_renamed then passes.
- That with the .gitattributes above, Git stops when two branches have changed a layout in different ways, and merges cleanly when only one has. Nine changes are tried against each other.
- That 16,384 variants take at most 50 times as long to add and retire in small calls as in one.
- That a larger batch takes at most five times as long as any smaller one to add the same variants, and gives the same saved text. That's tried with 65,536 variants in six orders of widths, at seven sizes of batch, and with 262,144 of drawn widths, at four.
- That `check_continues` takes less time than loading its two layouts, with up to 65,536 variants or fields.
- That following a list and upgrading a word of each revised variant take at most 50 times as long as making the layout, with 262,144 variants or 65,536 fields.
- That a rename takes less time than loading the layout, with 65,536 variants or fields, or 10,000 versions. So does a rename in each of 65,536 variants that were never revised.

The tests also compare the package with a plain model, which chooses its own tags and reads words as strings of digits.

## Speed
bench/main.stet times the calls. With up to 256 variants of three fields, `pack_id` takes about 5 ns, `pack` 25 ns, and `unpack` with three field reads 10 to 25 ns. `unpack` is a binary search, and takes about 250 ns with a million variants, which take about a second to lay out and three to load. `check_continues` reads each earlier variant once, and takes about 60 ms for that million.

`follow` and `preview` go through the whole list and every version in the layout. Revising a million variants takes about two seconds, and finding no changes in them about half a second. With up to 256 variants, `upgrade` takes under 100 ns for an older version's word, and allocates one list for it.

`rename_field` goes through the ids between the variant's first version and its newest. That takes about 30 ms for a million of them, and under a microsecond for a small variant that was never revised.

Adding 65,536 variants one call at a time takes 25 to 350 ms. Each call moves the index entries of the variants whose tags are higher than a new one's, so in the worst order that time still grows with the square of the number of variants. A call moves each entry at most once, however many variants it adds, so add more than that in batches, as large as you like.
