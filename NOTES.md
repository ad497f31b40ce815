# Notes

## Open questions about the spec
None.

## Rules that always hold
1. No word is read as two variants.
2. What I pack is what I unpack. A value that doesn't fit its field is refused, and never cut short.
3. If my variants' bit patterns can fit in the word at all, I get a layout.
4. Extending a layout never changes what an old word means, and a refused extension changes nothing.
5. A retired tag is never given out again.
6. The room that's reported is the room that I can really use.
7. A saved layout loads as the same layout, in this release and in every later one.
8. If `check_continues` says that a layout continues an earlier one, every word that the earlier one unpacks means the same in the later one, and no word of a variant that was retired can be packed again.
9. A layout that I made from another by any run of extensions, saves and loads passes that check.

## Other rules
- Variants get their tags in the order that they're listed, each the lowest tag of its length that's still free. Loading repeats that, so changing how tags are chosen would break rule 7.
- The word 0 belongs to the first variant, with every field 0. To make it mean "nothing", list a variant with no fields first.
- A field may have no bits, and then only holds 0. A layout may have no variants.
- A name can be any text, and names are compared byte for byte.
- Retiring a variant that's already retired does nothing. A variant can't be added and retired in one call.
- A word with bits set above the layout's width isn't unpacked.
- A saved layout with a member that this release doesn't know is refused.
- A saved layout has no checksum, so an edit that leaves it consistent still loads. Only the check against an earlier layout catches it.
- When `load` refuses a file's room, its text says to restore a good copy, and has no number in it, since even the wrong one could contain the right one. The `wrong_room` case still holds both numbers.
