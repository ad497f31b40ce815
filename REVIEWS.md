# Reviews

## 2027-01-07, at eea5917
**No bug was found.**

### What I tried
- 1.4 million calls from an importing program, a quarter of them built for JavaScript, against a model written for this review. They mixed extensions, lists, previews, renames, saves, loads, checks, packing, unpacking and upgrading, with words of 1 to 64 bits, fields of 0 to 64 bits, and names such as the empty one, NUL, `\ud800` and JSON. Every answer, error text and saved member agreed.
- Loading a file cut at every byte, doubled, nested, in UTF-16, or with repeated, missing or out-of-range members. All were refused, except one that lacked only its last newline. A byte-order mark, CR LF and reordered members load.
- The README's programs with a linked, dangling, empty and cut file, and 100 rounds of two renames and an extension at once. Nothing was lost.
- A million variants, each revised, then saved, loaded and checked: 6 s in all.

### For the owner to decide
README.md or NOTES.md names each of these gaps. I saw each happen, and the worst is first. Words have 16 bits unless it says otherwise, and A is the README's first layout.

1. **A rename onto a dropped field's name joins two unrelated fields, and renaming back doesn't part them.** Start with pay (user 4), and follow pay (cents 8). `upgrade(0x0007)` is refused, as user 7 would be lost. Rename cents to user, and then back to cents. Both calls succeed, and now 0x0007 upgrades to 0x0107, with cents 7: a user's number has become money. The check against the first layout passes after the first rename, and after the second once that's made in both. Should such a rename be refused, or have to be asked for?
2. **A field that's dropped and later listed again gets its old values.** Start with move (x 4), follow move (y 4), and then move (y 4, x 4). 0x0003 was refused, and now upgrades to 0x0103, with x 3, even if the new x means something else.
3. **An old copy or an edited file changes what stored words mean, and only the check can tell.** Add scroll (lines 12) to one copy of A and zoom (by 12) to another. Scroll's 0xA005 then reads as zoom, and that copy passes the check against A. A file with click's and key's names swapped loads too, as does one where a retired quit has `is_retired` false, and quit then packs again.
4. **Git can merge a rename with a revision, and the result loads.** From A, rename key's code to scancode on one branch, and follow the README's list on another. The merge is clean, and passes the check at startup and the one against A with the rename. But version 1 has scancode and version 2 has code, so 0x8141 no longer upgrades. If the rename swapped two names, `upgrade` succeeds with the values swapped. Only a check against the second branch fails.
5. **Following the edited list before renaming can't be put right.** In A, follow the list with key's code called scancode. 0x8141 no longer upgrades, and renaming scancode to code is refused as `repeated_version`, which isn't among the ticket's four refusals. Following A's list again lets it upgrade, but renaming code to scancode is then refused too, and 8192 words are gone. An old build that follows A's list after a proper rename does the like: once the new list is followed again, its words with a code above 0 don't upgrade.
6. **Following an out-of-date list retires newer variants for good.** Add scroll to A, and follow A's list. Scroll is retired, and a list that has it is refused from then on.
7. **Some releases can't be checked after a rename.** Release move (x 4, y 4) revised to move (y 4). Follow move (x 5, y 4), and rename x to col. The check says that move's fields differ, and the release refuses the same rename.
8. **Renaming a field in every variant of a revised layout takes quadratic time.** In a 64-bit layout whose variants were all revised by one list, it took 0.6 s for 16,384 variants, 12 s for 65,536 and 7 minutes for 262,144. Revising those 262,144 took 0.25 s. I don't count it as a bug, since the README gives the cost of each call, and few users could have so many variants.

## 2027-01-07, at fc07a88
**No bug was found.** This review looked where the one above didn't.

### What I tried
- Earlier versions of the package. I built one caller against cdf917b, 801593c, a1c5032 and this commit, and passed 2,000 layouts of 1 to 64 bits through each in turn and back to the first, extending them each time. Every saved byte and packed word matched a run of this commit alone. The two builds from before versions refuse a file with a revised variant.
- Those layouts rewritten by jq, Node and Python, and extended by a WebAssembly build. The results were the same.
- The README's way of checking against a release from before a rename, on 5 million small histories of up to four lists and renames. It always passed, except where the release has the field only in an older version (gap 7 above).
- The README's four programs that write, with a kill, a full disk or an I/O error at each file call: 837 runs. The file was always the old one or the new one, none succeeded without saving, and a second run left the right file.
- Forging or editing a `Layout`, `Encoding` or `Value` from outside, and keeping a `Value` while its layout changes. None compiles. Renaming by names borrowed from the same layout works, and so do 16 tasks that each change a copy of one.
- 20,000 names that share 2,000 bytes, and a 1 MB name with 100,000 fields, each in under a second. Making 80,000 versions of one variant took 3 s.
- `stet release` and `stet publish` in a copy. Both pass.

### For the owner to decide
I saw each of these happen, and the worst is first. The numbers go on from the list above.

9. **Git can merge a retirement with a revision, and the retirement is lost.** From A, retire key on one branch, and widen key's code to 10 bits on another. The merge is clean and loads, and key [1, 900] packs as 0xC784. The check against A passes, as does the one at startup with the second branch's list. The check against the first branch does fail, with "key is no longer retired". This is gap 4 with no rename in it. Should the README say never to merge a saved layout?
10. **One typo in a list retires a variant for good, and the release check passes.** In A, follow the list with key spelled Key. The report says "added Key; retired key", but a program like the README's has saved by the time that it prints this. Correcting the typo is refused, and 0x8141 no longer upgrades. Only an older copy of the file brings key back. The README warns of out-of-date lists, but doesn't say to preview a new one first.
11. **After fields are reordered, code that goes by position swaps values with no error.** Start with move (x 4, y 4), and follow move (y 4, x 4). An unchanged `pack("move", [3, 9])` now gives 0x0139, with x 9 and y 3, and there's no way to pack by field name. `fields()` gives [3, 9] for both that word and the stored 0x0039, whose x is 3. Likewise, after a (x 4) becomes a (x 4, y 2), `field_at(1)` panics on a stored word. Readers are safe if they use `field(name)` or upgrade first.
12. **Adding variants 129 to a call can be 200 times as slow as 128 to a call.** A million variants in a 64-bit word, each with one field of 1 to 32 bits, took 0.4 s at 1 or 128 to a call, 79 s at 129, and 10 s at 1,000. With 65,536 variants it's 13 ms against 200 ms. I don't count it as a bug, since the README says to add more than that in one call, though it only names the order as what makes this slow.
13. **`Catalog` is public, though the README doesn't mention it, and its calls can panic.** In a development build, `retire("zz")` on a `Catalog.new(4)` does. I found no way to reach a `Layout`'s own catalog, so no stored word is at risk.
