# Notes

## Rules that always hold
1. No word is read as two variants, or as two versions of one.
2. What I pack is what I unpack. A value that doesn't fit its field is refused, and never cut short.
3. If my variants' bit patterns can fit in the word at all, I get a layout, and the room that's reported is the room that I can really use.
4. Extending a layout, following a list or renaming a field never changes what an old word means. It unpacks with its old variant, version, fields and values, in the same order, and only a rename changes what a field is called.
5. A refused call changes nothing.
6. No tag is given out twice, even if it's a retired variant's or an older version's.
7. A saved layout loads as the same layout, in this release and in every later one. Loading chooses the tags again, so the way that they're chosen can never change.
8. `check_continues` passes just when some run of extensions, followed lists, saves and loads could have made the layout from the earlier one. Then every word that the earlier one unpacks means the same, and no word of a variant that was retired can be packed again.
9. Bringing a word up to date never loses or changes a value. It gives a word of the newest version with the same value in each field that the two share, or it refuses.
10. After a list is followed, the variants in use are exactly those listed, with the listed fields, and following it again changes nothing.
11. A rename uses no room and never makes two fields into one. Renaming straight back always restores the saved text.
12. Packing calls a variant retired only if it's no longer in use.

## Other rules
- The word 0 belongs to the first variant, with every field 0. To make it mean "nothing", list a variant with no fields first.
- A word with bits set above the layout's width isn't unpacked.
- A field may have no bits, and then only holds 0. A layout may have no variants.
- A name can be any text, and names are compared byte for byte.
- Retiring a variant that's already retired does nothing. A variant can't be added and retired in one call.
- A list with several faults is refused for its first variant with a repeated name, a retired name or a repeated field, in that order. What doesn't fit comes after those.
- A saved version has a `version` member from version 2 on. A name that's repeated without one is refused as taken.
- A file is refused if its versions don't count up from 1, or if a version has the same fields as the one before it, since no list could have made that.
- A saved layout with a member that this release doesn't know is refused.
- When `load` refuses a file's room, its text says to restore a good copy, and has no number in it, since even the wrong one could contain the right one. The `wrong_room` case still holds both numbers.
