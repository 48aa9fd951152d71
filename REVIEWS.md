# Reviews

## 2027-01-06, at 36f0015
**No bug found.** Everything was tried from a separate program that added the package with `stet add`.

- **Answers.** `plan_skipping` was compared with a new slow model on every batch of up to four transfers among four places, with every choice of held places (35 million cases), and on 300,000 random batches of up to 19 transfers. Whether it refused, what it skipped, the outcome and the uses of the spare all agreed. `plan_checked` gave the remaining transfers the same steps, no step lost a value, and the way back restored every place from every count.
- **Size.** `plan`, `plan_skipping` and `way_back` were timed at 100,000 and a million transfers, in six shapes and for twelve kinds of place, including ones that a weak hash would confuse. Nothing was quadratic. Skipping among a million took up to 1.3 s for Ints, 5 s for file names and 11 s for records that hold a list of folders.
- **Odd places.** Empty and accented names, Chars, tuples, Durations, Frozen values, `none` saved as JSON, and a place nested a million deep all worked.
- **As a user.** README.md's three examples print what it shows. An importer could prove rules for its own record, variant and tuple, in the way that README.md describes.

### For the owner to decide
None of these breaks a stated rule, but each could hurt a user, and nothing warns them when it happens. README.md or NOTES.md names the first four.

1. **A wrong count makes the way back destroy a value.** Copy a to b and move c to a, with a and c held. If both steps were done but the saved count is 1, as after a crash between a step and saving its count, the way back is "remove b". That's the only copy of a's value. The same happens if an undo stops halfway, and the caller asks again with the smaller count. Should there be a safe way to resume when the count may be one behind?
2. **Two spellings of one place get past a checked plan.** Move a to B, with a and b held, is accepted with nothing skipped, and would destroy b on a file system that ignores case. Move a to b and b to ./a gives "move b ./a, move a b", which would destroy a. Moving a file into a folder that the batch also renames is accepted too. SPEC.md leaves this to the caller, but every file renamer will meet it.
3. **Undoing a replacement leaves the place empty.** Copy a to b, where b exists but is left off `held`, is undone by "remove b". `way_back` also accepts the steps of an unchecked `plan`, with the same result.
4. **A skip spreads back along a chain,** unlike the ticket's rule (question 1 in NOTES.md). Move 1 to 2 and 2 to 3, with all three held, skips both. The ticket's answer would destroy 2's value, so this looks right.
5. **A skipped transfer's source doesn't always stay behind.** Move 1 to 2, move 2 to 3 and copy 2 to x, with 1, 2 and 3 held, skips only the move of 2. Afterwards 2 holds 1's value, and its own is only at x. That's the ticket's rule, but a user who's told that 2 stayed behind might delete x as a spare copy.
6. **The demo's `print_skipping` prints `mv` for every step, even a copy.** That's right for the demo's own batch. But someone who copies it, and moves one file to both x and y, gets two `mv`s of that file, and the second would fail.

## 2027-01-06, second review, at 62a3ad7
**No bug found.** This looked where the review above didn't, again from a separate program that added the package.

- **Real files.** 3,000 random batches were planned with skipping and performed on disk. Each had the right outcome, and the way back restored the folder from every count (9,075 undos).
- **Earlier versions.** On 500,000 random batches, `plan` gave the same answers as before checking was added, and `plan_checked` and `way_back` the same as before skipping was.
- **Other places and builds.** All four calls gave the answers for Ints on 19 kinds of place, with 20,000 batches each. They included nested optionals, ranged Ints, i128, Decimals, bytes that aren't UTF-8, overlapping Strs and records that borrow. Plain, development and JavaScript builds agreed, and so did 16 tasks planning at once.
- **Size.** Skipping among a million took at most 1.4 s for a chain that ends in a fan, a chain or a cycle with a branch at every place, a shuffled chain, and one transfer repeated. It took 4 s for 100,000 names of 4 KB. Ways back that keep refilling a nearly full hash table stayed under 50 ms.
- **Saving and shipping.** Steps and steps back came back from JSON unchanged, with odd text, raw bytes and the extreme Ints, and no journal that was cut short would load. The package passes `stet release`, and so does an importer with `must not panic`.

### For the owner to decide
These are beside the six above, and each was seen on real files. None breaks a stated rule, since README.md's assumptions exclude them, but the package gives no sign when one happens.

7. **A count that's one too high destroys a value too.** Copy a to b and move c to a, with a and c held. If one step was done but the count is 2, the way back is "move a c, move b a". Both succeed, and c's value is gone. README.md warns only of a count that's short, so a reader may save the count before each step, which is no safer.
8. **Undoing twice destroys a file, even with only moves.** Move 1 to 2 and 2 to 3, with 1 and 2 held, and undo it. If the same saved steps are undone again, "move 2 1" replaces 1's value before "move 3 2" fails. A rename that refuses to replace would stop this and gap 7, since no step back should find its destination full. Should README.md advise that?
9. **Places that have changed lose the newer work.** Copy a to b, and later delete a. The way back is still "remove b", which is now the only copy. Likewise, a file that appears at a destination after the check is overwritten. README.md names both, but also suggests undoing "another day".
10. **A copy that fails halfway makes the way back remove the good copy.** Copy a to b and c to a, with a and c held. If the second copy empties a and then fails, as `cp` can on a full disk, the way back from 1 is "remove b", and a's value is gone. README.md says to copy under another name first, but the demo prints a plain `cp`.
11. **After a crash, "the spare place is in use" may mean that it has a value's only copy.** Swap a and b by copies, and stop after two of the three steps. Planning again is refused for the spare alone. If the user clears it as a leftover and retries, the batch is accepted, and both files end up with b's value.
12. **`mv` and `cp` don't always replace their destination, as a step has to.** With folders, copy a to b and move c to a ends with c inside a. And if a is a hard link to a file outside the batch, `cp` onto a overwrites that file too, which the way back doesn't restore. README.md's examples of places that aren't independent don't include links.
