# Notes

## Open questions about the spec
- **What does a retired variant's word mean?** SPEC.md says that an old word's meaning never changes, so it still unpacks, and is marked as retired. Only packing is refused.
- **Can a retired name come back?** SPEC.md only speaks of tags. A name is refused too, since a program that matches on names would take an old word for the new variant.
- **Can a field be signed?** SPEC.md gives a field only a width, so every field is unsigned.
- **How wide is a word?** The user chooses, from 1 to 64 bits.

## Rules that always hold
1. No word is read as two variants.
2. What I pack is what I unpack. A value that doesn't fit its field is refused, and never cut short.
3. If my variants' bit patterns can fit in the word at all, I get a layout.
4. Extending a layout never changes what an old word means, and a refused extension changes nothing.
5. A retired tag is never given out again.
6. The room that's reported is the room that I can really use.
7. A saved layout loads as the same layout, in this release and in every later one.
