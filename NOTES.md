# Notes

## Open questions about the spec
- **Should `load` notice an edit that leaves the file consistent?** SPEC.md doesn't speak of edited files, so it doesn't. Changing `is_retired` lets a retired variant be packed, swapping two names changes what old words mean, and deleting a retired last variant and correcting `free_words` gives its tag out again. A checksum would catch these, but the package as it is today would refuse files that have one, and two branches that each retire a variant could no longer be merged.
- **Should the package notice that a file is out of date?** It only sees one text, so it doesn't, and extending an old copy gives out tags that a later copy has used. It could offer a call that checks that one layout continues another, for a program to run against its last release's file. That would catch the edits above too, and wouldn't change the format.
- **What does a retired variant's word mean?** SPEC.md says that an old word's meaning never changes, so it still unpacks, and is marked as retired. Only packing is refused.
- **Can a retired name come back?** SPEC.md only speaks of tags. A name is refused too, since a program that matches on names would take an old word for the new variant.
- **Can a field be signed?** SPEC.md gives a field only a width, so every field is unsigned.
- **How wide is a word?** The user chooses, from 1 to 64 bits.

## Rules that always hold
1. No word is read as two variants.
2. What I pack is what I unpack. A value that doesn't fit its field is refused, and never cut short.
3. If my variants' bit patterns can fit in the word at all, I get a layout.
4. Extending a layout never changes what an old word means, and a refused extension changes nothing.
5. A retired tag is never given out again.
6. The room that's reported is the room that I can really use.
7. A saved layout loads as the same layout, in this release and in every later one.

## Other rules
- Variants get their tags in the order that they're listed, each the lowest tag of its length that's still free. Loading repeats that, so changing how tags are chosen would break rule 7.
- The word 0 belongs to the first variant, with every field 0. To make it mean "nothing", list a variant with no fields first.
- A field may have no bits, and then only holds 0. A layout may have no variants.
- A name can be any text, and names are compared byte for byte.
- Retiring a variant that's already retired does nothing. A variant can't be added and retired in one call.
- A word with bits set above the layout's width isn't unpacked.
- A saved layout with a member that this release doesn't know is refused.
