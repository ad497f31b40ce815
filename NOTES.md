# Notes

## Open questions about the spec
None.

## Rules that always hold
1. No word is read as two variants.
2. What I pack is what I unpack. A value that doesn't fit its field is refused, and never cut short.
3. If my variants' bit patterns can fit in the word at all, I get a layout.
4. Extending a layout or following a list never changes what an old word means: it unpacks with its old name, version, fields and values. A refused call changes nothing.
5. No tag is given out twice, even if it's a retired variant's or an older version's.
6. The room that's reported is the room that I can really use.
7. A saved layout loads as the same layout, in this release and in every later one.
8. If `check_continues` says that a layout continues an earlier one, every word that the earlier one unpacks means the same in the later one, and no word of a variant that was retired can be packed again.
9. A layout that I made from another by any run of extensions, followed lists, saves and loads passes that check, and no other layout does.
10. Bringing a word up to date never loses or changes a value. It gives a word of the newest version with the same value in each field that the two share, or it refuses.
11. After a list is followed, the variants in use are exactly those listed, with the listed fields, and following it again changes nothing.
12. After a field is renamed, every word unpacks with the same variant, version and values, in the same order, and the room is the same. A refused rename changes nothing.
13. A rename never makes two fields into one, and renaming straight back always restores the saved text.
14. Packing calls a variant retired only if it's no longer in use.

## Other rules
- Variants get their tags in the order that they're listed, each the lowest tag of its length that's still free. Loading repeats that, so changing how tags are chosen would break rule 7.
- The word 0 belongs to the first variant, with every field 0. To make it mean "nothing", list a variant with no fields first.
- A field may have no bits, and then only holds 0. A layout may have no variants.
- A name can be any text, and names are compared byte for byte.
- Retiring a variant that's already retired does nothing. A variant can't be added and retired in one call.
- A list with several faults is refused for its first variant with a repeated name, a retired name or a repeated field, in that order. What doesn't fit comes after those.
- When a retired variant has gained a version, the check finds that at the variant's newest id in the earlier layout. It does so even if the variant has been retired again.
- A saved variant has a `version` member from version 2 on. A name that's repeated without one is refused as taken.
- A file is refused if its versions don't count up from 1, or if a version has the same fields as the one before it, since no list could have made that.
- A word with bits set above the layout's width isn't unpacked.
- A saved layout with a member that this release doesn't know is refused.
- A saved layout has no checksum, so an edit or a merge that leaves it consistent still loads. Only the check against an earlier layout catches it.
- When `load` refuses a file's room, its text says to restore a good copy, and has no number in it, since even the wrong one could contain the right one. The `wrong_room` case still holds both numbers.
