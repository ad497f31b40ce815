# oneword
This Stet package fits many variants, such as events, handles or commands, in one word of 1 to 64 bits. You list the variants and the widths of their fields, and it makes a *layout*, which gives each variant a tag and each field its bits. You can add and retire variants later, or change or rename their fields, and no word that you've stored changes its meaning.

## Getting started
In the folder that holds this package's folder, oneword, start a project and add the package to it:

```sh
stet new events tool empty
cd events
stet add ../oneword local/oneword
```

Save each program below at the path in its first line.

### Make a layout, and pack a word
The program create makes a layout, saves it, and then packs and unpacks a key press:

```stet
// src/create.stet
import io
import local/oneword { Field, Layout, Variant }

fn main() {
  layout = Layout.new(16, [
    Variant("click", [Field("x", 8), Field("y", 7)]),           // 0xxxxxxxxyyyyyyy
    Variant("key", [Field("modifiers", 4), Field("code", 8)]),  // 1000mmmmcccccccc
    Variant("quit"),                                            // 1001000000000000
  ])

  // This fails if the file exists. Replacing it would forget the tags that were given out since.
  io.save_new("events.json", layout.save())

  word = layout.pack("key", [1, 65])
  if layout.unpack(word) is some(value) {
    Console.print("{word.hex(4)} is {value.name()} {value.fields()}")
  }
}
```

```console
$ stet run src/create.stet
8141 is key [1, 65]
```

**Never merge a saved layout.** A merged file may load and still give your stored words other meanings. Commit these lines in .gitattributes, beside the layout and on every branch, so that [Git stops with a conflict](#when-git-stops-at-a-layout) whenever two branches have changed one:

```gitattributes
events.json -merge
released.json -merge
```

### Change the variants
Once it's saved, **load the layout and extend it,** or have it [follow your list](#following-your-list), which can also change a variant's fields. A new layout from an edited list knows nothing of the old tags. The program add_scroll adds scroll, and retires quit for good:

```stet
// src/add_scroll.stet
import io
import local/oneword { Field, Layout, Variant }

fn main() {
  // Updates take turns. With a read and a save, two runs at once could give out the same tag.
  io.update("events.json", saved => {
    var layout = Layout.load(saved else fail io.error("events.json", :missing))
    _ = layout.extend(add: [Variant("scroll", [Field("lines", 12)])], retire: ["quit"])
    layout.save().into_bytes()
  })

  room = Layout.load(io.read("events.json")).room()
  Console.print("{room}")
}
```

```console
$ stet run src/add_scroll.stet
24575 of 65536 words free, for a payload of up to 14 bits
```

If you run create or add_scroll again, it fails without changing the file.

### Read the old word
A program that only packs and unpacks words just loads the layout. The program read_words finds that the word from before the change means what it did:

```stet
// src/read_words.stet
import io
import local/oneword { Layout }

fn main() {
  layout = Layout.load(io.read("events.json"))
  for word in [0x8141, layout.pack("scroll", [3])] {
    if layout.unpack(word) is some(value) {
      Console.print("{word.hex(4)} is {value.name()} {value.fields()}")
    }
  }
}
```

```console
$ stet run src/read_words.stet
8141 is key [1, 65]
a003 is scroll [3]
```

Later sections show how to [check a release](#checking-a-release) and [rename a field](#renaming-a-field), and [list every call](#reference). There's another whole program to start from in demo/main.stet.

## What's proved
The compiler proves these rules for every word width, list of variants, word and text. When a variant's fields change, it gets a new *version*, with a tag of its own.

**Words**
- No word belongs to two variants, or to two versions of one, and `unpack` finds the one that it belongs to, if any.
- `pack` succeeds exactly when the variant is in use and is given one value that fits for each field of its newest version. The word fits the layout's width, and unpacks as that version with those values.
- Packing calls a variant retired exactly when it's no longer in use. Until then, an older version's id is refused as replaced.
- A word that unpacks packs back to itself, unless it's of an older version or a retired variant.
- The tag takes the highest bits, and the fields fill the rest in their listed order. Reading a field by its position, by its name or by its mask and shift gives the number in its bits.

**Changes**
- `Layout.new` and `extend` succeed exactly when the bit patterns fit in the free words, no variant's name is used twice, no variant has two fields of one name, and each name to retire was in the layout. They add and retire just what they're asked to.
- Each version gets the lowest tag of its length that those before it left free, and the room that's reported is exact.
- `follow` succeeds exactly when no name or field is repeated, no listed variant is retired, and the added and revised variants fit. The variants in use are then exactly those listed, with the listed fields, and following them again, in any order, changes nothing.
- `follow` reports just what it added, revised and retired. `preview` gives the same report, and is refused just when `follow` would be. It reports no changes exactly when the layout matches the list.
- `upgrade` succeeds exactly when the word's variant is in use and no value would be lost. It gives a word of the newest version, in which each field has the value of the old word's field of that name, or 0 if it had none.
- `rename_field` succeeds exactly when none of [its five reasons](#renaming-a-field) applies, and changes nothing but that field's name. It never makes two fields into one, and renaming straight back always restores the saved text.
- A refused extension, list or rename changes nothing.

**From one release of your program to the next**
- What `save` returns always loads as the same layout. If any other text loads, even a damaged one, the layout is just what that text says, and these rules hold for it from then on.
- After any run of extensions, followed lists, renames, saves and loads, an old word unpacks with the same variant, version and values, and only a rename changes what its fields are called. No word of a retired variant or an older version is ever packed again.
- `check_continues` passes exactly when extending and following lists could have made the layout from the earlier one. If it passes, every word that the earlier layout unpacks means the same in the later one, and no word of a variant or version that was retired is packed again.
- If the check passes, and both layouts then accept the same rename, it still passes. The earlier one [may refuse that rename](#renaming-a-field).

`Layout.new`, `extend`, `follow`, `preview`, `rename_field`, `save`, `load`, `check_continues`, `pack`, `pack_id`, `unpack` and `upgrade` always end, and never panic. `unpack` allocates nothing. To read every claim in full, run `stet prove --list-claims` in this folder.

### Where the proofs stop
- Your stored words are only protected if you load the latest text that was saved, unchanged. An old copy, or an edited or merged one, may load and read them differently. Storing the text is up to you, and loading one that an earlier version of this package saved is only tested.
- Across versions, a field is known only by its name. A list that brings back a dropped field's name brings back that field, so `field` and `upgrade` treat the two as one, even if they meant different things. A rename then renames both. Two fields that were joined by a rename in an earlier version of this package stay joined too.
- The proofs rely on the claims of Stet's standard library, including those about its JSON, and suppose that memory doesn't run out.
- A width that's out of range, as in `Field("x", n)` where n is 65, panics in your code before the call begins.
- `field_at` checks its position as it runs, and panics if the word's version has no such field.

## What's only tested
- Files from an earlier version of this package still load, and the JSON keeps its member names and its spacing. The tests pin saved layouts of 8, 32 and 64 bits, one of 16 bits with a revised variant, and the meaning of some of their words.
- A refusal gives the right reason, and names the right variant, field and value, and `preview` gives the same one as `follow`. That's proved only for packing's `:retired` and `:replaced`.
- Each error, `Room` and `Changes` prints the right text.
- A file with one wrong byte is refused, or else differs only in a name. One file is tried, with ten wrong bytes at each position.
- The programs on this page run as shown. Neither create nor add_scroll replaces a saved layout, and nothing is lost when two extensions, or two runs of follow_list, happen at once. The program follow_list retires only quit, and rename_code changes only the field's name.
- With the .gitattributes above, Git stops when two branches have changed a layout in different ways, and merges cleanly when only one has. Nine changes are tried against each other. The steps after a conflict aren't tested.
- The calls stay quick on large layouts, within the bounds under [Speed](#speed).

The tests also compare the package with a plain model, which chooses its own tags and reads words as strings of digits.

## Checking a release
At each release, keep a copy of events.json as released.json. Before the next one, **check that your layout continues it:**

```stet
// src/check_release.stet
import io
import local/oneword { Layout }

fn main() {
  released = Layout.load(io.read("released.json"))
  current = Layout.load(io.read("events.json"))
  current.check_continues(released)
  Console.print("events.json continues released.json")
}
```

If events.json was edited, or was extended from an old copy, check_release exits with 1 and a reason such as `scroll is replaced by zoom`.

The check knows only the two layouts that it's given. It can't tell whether released.json is really your last release's, or was edited too. Nor does it protect words that were stored with some other layout, such as one from a branch or from between two releases, unless you check against that one as well. It allows any retirement, so it won't catch one that you didn't mean.

## Following your list
If your variants are listed in your source, `follow` works out what to add, revise and retire. **Retiring is for good,** and `follow` retires whatever is left out, even by a typo or because the list is out of date. So name the variants that you mean to retire, and save nothing if any other would go. The program follow_list updates the events.json that create made, and can be run again and again:

```stet
// src/follow_list.stet
import io
import local/oneword { Field, Layout, Variant }

const variants: List<Variant> = [
  Variant("click", [Field("x", 8), Field("y", 7)]),
  Variant("key", [Field("modifiers", 4), Field("code", 10)]),  // Its code had 8 bits.
  Variant("scroll", [Field("lines", 12)]),
]

const to_retire: List<Text> = ["quit"]

data WouldRetire { names: List<Text> }

fn main() -> u8 {
  var report = ""
  io.update("events.json", saved => {
    // Starting afresh when the file is missing would give out the old tags again.
    var layout = Layout.load(saved else fail io.error("events.json", :missing))
    changes = layout.follow(variants)

    // Check inside the update, so that no other run can add a variant before the save.
    others = changes.retired.filter(name => not to_retire.has(name))
    if not others.is_empty() { fail WouldRetire { names: others } }

    report = "{changes}"
    layout.save().into_bytes()
  }) catch WouldRetire { names } {
    for name in names { Log.line("won't retire {name}") }
    return 1
  }

  // Straight after create, this begins "added scroll; revised key; retired quit".
  // On a second run, it begins "no changes".
  Console.print(report)

  word = Layout.load(io.read("events.json")).upgrade(0x8141)
  Console.print("8141 is now {word.hex(4)}")  // 8141 is now c441
  0
}
```

With key spelled Key, follow_list prints `won't retire key`, exits with 1 and leaves the file as it was.

**An out-of-date list can still revise variants back to their old fields,** which uses up room. So follow your list once for each release, and at startup only check that there's nothing to change, as check_list does:

```stet
// src/check_list.stet
import io
import local/oneword { Field, Layout, Variant }

const variants: List<Variant> = [
  Variant("click", [Field("x", 8), Field("y", 7)]),
  Variant("key", [Field("modifiers", 4), Field("code", 10)]),
  Variant("scroll", [Field("lines", 12)]),
]

fn main() -> u8 {
  changes = Layout.load(io.read("events.json")).preview(variants)
  if changes.is_empty() { return 0 }

  Log.line("events.json doesn't match this program's list: {changes}")
  1
}
```

A new name is added, and a variant in use that isn't listed is retired. One whose fields differ, in names, order or widths, is revised: it gets a new version, with a new id and tag, under the same name. Added and revised variants get those in the list's order, and otherwise order doesn't matter. `follow` refuses repeated names or fields, and what doesn't fit, with the same `LayoutError` as `extend`. It refuses a retired name with `:retired(variant)`.

Versions count from 1, and going back to earlier fields makes one more. In `pack`, `id_of` and `extend`'s `retire`, a name means its newest version, so look ids up again after you follow a list. `pack_id` refuses an older version's id with `:replaced(variant, version, newest_version)`, whatever the values are. Once the variant is retired, it refuses each of its ids with `:retired(variant)`.

An older version keeps its id, its tag and the room that it used. Its words still unpack, with that version's own fields. It counts as retired when it's unpacked, saved or checked, even while its variant is in use.

**Code that goes by position must follow a reordering of fields,** or it swaps values with no error. If move (x 4, y 4) becomes move (y 4, x 4), an unchanged `pack("move", [3, 9])` puts 3 in y, and there's no way to pack by field name. `fields()` and `field_at` go by the word's own version, so old and new words give their values in different orders, and `field_at` panics at a position that only a newer version has. To be safe, read with `field(name)`, or upgrade the word first.

`upgrade` turns a stored word into one of its variant's newest version, so that your readers only have to know that one. It matches fields by name, whatever versions came between, and a new field is 0. To it, a field that's renamed only in your list is one that's gone and one that's new, so [rename it in the layout](#renaming-a-field) first.

| `UpgradeError` | Why the word is refused |
|-|-|
| `:unknown_word(word)` | No variant has it. |
| `:retired(variant)` | Its variant is no longer in use, whichever version the word has. |
| `:value_lost(variant, field, value)` | The value is too large for its new width, or isn't 0 and its field is gone. This is the first such field in the old version's order. |

## Renaming a field
`rename_field` gives a field a new name in every version of its variant that has it, so your readers need only one name for old and new words. It makes no version, moves no bit and uses no room. Run rename_code once:

```stet
// src/rename_code.stet
import io
import local/oneword { Layout }

fn main() {
  io.update("events.json", saved => {
    var layout = Layout.load(saved else fail io.error("events.json", :missing))
    layout.rename_field("key", "code", "scancode")
    layout.save().into_bytes()
  })

  layout = Layout.load(io.read("events.json"))
  if layout.unpack(0x8141)?.field("scancode") is some(scancode) {
    Console.print("8141 has scancode {scancode}")  // 8141 has scancode 65
  }
}
```

**Make the rename before you follow the edited list,** and use the new name in your list from then on. `follow` guesses at no renames. If the list and the layout have different names for a field, it revises the variant, and no rename can undo that. Stored words with anything but 0 in that field then don't upgrade. The same happens if an old build follows its old list after the rename.

The saved text has no record of the old name, and `check_continues` compares field names. So **to check against a release from before a rename, load it and make the same rename in it first:**

```stet
// src/check_renamed.stet
import io
import local/oneword { Layout }

fn main() {
  var released = Layout.load(io.read("released.json"))
  released.rename_field("key", "code", "scancode")
  Layout.load(io.read("events.json")).check_continues(released)
  Console.print("events.json continues released.json")
}
```

Make several renames in their original order, and leave out one whose variant or field was added since that release. A release that has the field only in an older version refuses the rename, so check against that one before you rename.

A refused rename changes nothing, and gives the first of these that applies.

| `RenameError` | Why the rename is refused |
|-|-|
| `:unknown_name(variant)` | No variant has that name. |
| `:retired(variant)` | The variant is retired. |
| `:unknown_field(variant, field)` | Its newest version has no such field. |
| `:field_taken(variant, field)` | Its newest version already has a field of the new name, even if that's the same field. |
| `:field_was_used(variant, version, field)` | An older version has a field of the new name, and this is the oldest that does. The two fields would become one, so choose another name. |

## When Git stops at a layout
With the [.gitattributes above](#make-a-layout-and-pack-a-word), Git stops with a conflict if two branches have changed a layout. Don't combine the two files, but take these steps:
1. Keep one branch's file whole, with `git checkout --ours events.json` or `--theirs`. For released.json, keep the later release's.
2. Make the other branch's changes again through the package, with `extend`, `follow` or `rename_field`.
3. Check the result against each layout whose words were stored, on either branch, with `check_continues` as shown below. If a layout is from before a rename, [make that rename in it first](#renaming-a-field).

If a check fails, start again from the other branch's file. If both branches stored words, neither way may pass, as when each gave the same tag to a different variant. Then keep the other layout too, and read its words only with it.

## Reference
| Call | What it does |
|-|-|
| `Layout.new(word_bits, variants)` | Makes a first layout. |
| `pack(name, values)` | Returns a word, given an unsigned value for each field in order. |
| `id_of(name)`, `pack_id(id, values)` | Look a name up once, and then pack faster. An id is a version's position among all that the layout was given. |
| `unpack(word)` | Returns a `Value`, or none if no variant has that word. It allocates nothing. |
| `Value` | Has `id`, `name()`, `version()`, `is_retired()`, `field(name)`, `field_at(position)` and `fields()`. `is_retired()` is true for an older version too. |
| `is_in_use(name)` | Says whether the variant itself is in use, which means that its newest version isn't retired. |
| `upgrade(word)` | Brings a stored word up to date, or fails with an `UpgradeError`. A word that's up to date comes back unchanged. |
| `extend(add:, retire:)` | Adds and retires variants, all or none, and returns the `Room` that's left. |
| `follow(variants)` | Changes the layout to match your whole list, all or none, and returns the `Changes`. |
| `preview(variants)` | Returns or fails as `follow` would, and changes nothing. |
| `Changes` | Has the names `added` and `revised`, in the list's order, and `retired`, in the order of their newest ids. It also has the `room` that's left, and `is_empty()`. |
| `rename_field(name, field, new_name)` | Renames a field in every version of the named variant that has it, or fails with a `RenameError`. |
| `room()` | Returns a `Room`, with `free_words`, `widest_payload()` and `variants_of(payload_bits)`. |
| `encodings()` | Lists each version of each variant, with its `version`, `tag()` and `tag_bits`, and its fields' `slots`, each with a `shift` and a `mask`. |
| `save()`, `Layout.load(text)` | Write and read the layout as JSON. The package touches no files itself. |
| `check_continues(earlier)` | Fails with a `ContinuityError` unless some run of extensions and followed lists, or none, could have made this layout from the earlier one. It changes neither. |

A variant's tag takes the highest bits, and is as long as its fields allow. The fields follow in order, down to bit 0. So a variant with n bits of fields uses 2^n of the word's values, and any variants fit if those add up to no more than the word has. It makes no difference what order they come in, or how many extensions it takes.

A width has a ranged type, so if one comes from input, check it with `Bits.of(n)` or `WordBits.of(n)`.

A retired variant can't be packed, but its words still unpack. It keeps its tag and its name for good, so retiring frees no room. `extend` refuses any name that's taken, so to change a variant's fields, use `follow`.

Don't edit or merge a saved layout, and always extend the latest one. `load` refuses a file whose versions, tags, positions and room disagree, or in which an older version isn't retired, and then you should restore a good copy. But it can't tell that a file is out of date, or notice an edit or a merge that keeps it consistent, such as swapping two names or changing a newest version's `is_retired`. That's what `check_continues` is for.

The check allows new variants, new retirements and new versions of the variants that were in use. If it fails, it gives one reason, and a different width comes first. Otherwise it takes the earlier layout's lowest id that has something wrong, and gives the first of the other four that applies:

| `ContinuityError` | What's wrong |
|-|-|
| `:different_width(earlier_bits, later_bits)` | The word isn't as wide as it was. |
| `:missing(variant)` | The later layout has no variant with that id. |
| `:replaced(variant, replacement)` | That id has another name. |
| `:different_fields(variant)` | Its fields differ in their names, order or widths. |
| `:no_longer_retired(variant)` | It was retired, and now isn't. Or it was a retired variant's newest version, and the variant has gained another, even if it's been retired again. |

## Speed
bench/main.stet times the calls. With up to 256 variants of three fields, `pack_id` takes about 5 ns, `pack` 25 ns, and `unpack` with three field reads 10 to 25 ns. `unpack` is a binary search, and takes about 250 ns with a million variants, which take about a second to lay out and three to load. `check_continues` reads each earlier variant once, and takes about 60 ms for that million.

`follow` and `preview` go through the whole list and every version in the layout. Revising a million variants takes about two seconds, and finding no changes in them about half a second. With up to 256 variants, `upgrade` takes under 100 ns for an older version's word, and allocates one list for it.

`rename_field` goes through the ids between the variant's first version and its newest. That takes about 30 ms for a million of them, and under a microsecond for a small variant that was never revised. So if one list revised every variant, renaming a field in each takes time that grows with the square of their number: about 12 seconds for 65,536 variants, and 7 minutes for 262,144.

Adding 65,536 variants one call at a time takes 25 to 350 ms. Each call moves the index entries of the variants whose tags are higher than a new one's, so in the worst order that time still grows with the square of the number of variants. A call moves each entry at most once, however many variants it adds, so add more than that in batches, as large as you like.

The tests check these bounds:
- 16,384 variants take at most 50 times as long to add and retire in small calls as in one.
- A larger batch takes at most five times as long as any smaller one to add the same variants, and gives the same saved text. That's tried with 65,536 variants in six orders of widths, at seven sizes of batch, and with 262,144 of drawn widths, at four.
- `check_continues` takes less time than loading its two layouts, with up to 65,536 variants or fields.
- Following a list and upgrading a word of each revised variant take at most 50 times as long as making the layout, with 262,144 variants or 65,536 fields.
- A rename takes less time than loading the layout, with 65,536 variants or fields, or 10,000 versions. So does a rename in each of 65,536 variants that were never revised.

## Working on the package
A change has to pass `stet prove --thorough` and `stet test --thorough --scripts`, and keep the rules in NOTES.md.

| Where | What's there |
|-|-|
| oneword.stet | All that users can import. |
| catalog.stet | The versions and their tags. Each job on them has a file beside it, such as extending.stet or saving.stet, and listing.stet checks their lists. |
| proved.stet, laws/ | The claims about several calls. Those about one call are on its function. |
| lemmas/ | The facts about catalogs that other proofs use. |
| tests/ | The tests that `stet test` runs in its sandbox, where time is simulated. |
| test/ | The scripts that `--scripts` adds, which need a real clock, real files, Git or a full-size layout. Stet looks for scripts only in a folder of this name. What they share is in test/support/. |
