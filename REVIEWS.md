# Reviews

## 2027-01-06, at 36f0015
**No bug found.** Everything was tried from a separate program that added the package with `stet add`.

- **Answers.** `plan_skipping` was compared with a new slow model on every batch of up to four transfers among four places, with every choice of held places (35 million cases), and on 300,000 random batches of up to 19 transfers. Whether it refused, what it skipped, the outcome and the uses of the spare all agreed. `plan_checked` gave the remaining transfers the same steps, no step lost a value, and the way back restored every place from every count.
- **Size.** `plan`, `plan_skipping` and `way_back` were timed at 100,000 and a million transfers, in six shapes and for twelve kinds of place, including ones that a weak hash would confuse. Nothing was quadratic. Skipping among a million took up to 1.3 s for Ints, 5 s for file names and 11 s for records that hold a list of folders.
- **Odd places.** Empty and accented names, Chars, tuples, Durations, Frozen values, `none` saved as JSON, and a place nested a million deep all worked.
- **As a user.** README.md's three examples print what it shows. An importer could prove rules for its own record, variant and tuple, in the way that README.md describes.

### For the owner to decide
None of these breaks a stated rule, but each could hurt a user, and nothing warns them when it happens. README.md or NOTES.md names the first four.

1. **A wrong count makes the way back destroy a value.** Copy a to b and move c to a, with a and c held. If both steps were done but the saved count is 1, as after a crash between a step and saving its count, the way back is "remove b". That's the only copy of a's value. The same happens if an undo stops halfway, and the caller asks again with the smaller count. Should there be a safe way to resume when the count may be one behind?
2. **Two spellings of one place get past a checked plan.** Move a to B, with a and b held, is accepted with nothing skipped, and would destroy b on a file system that ignores case. Move a to b and b to ./a gives "move b ./a, move a b", which would destroy a. Moving a file into a folder that the batch also renames is accepted too. SPEC.md leaves this to the caller, but every file renamer will meet it.
3. **Undoing a replacement leaves the place empty.** Copy a to b, where b exists but is left off `held`, is undone by "remove b". `way_back` also accepts the steps of an unchecked `plan`, with the same result.
4. **A skip spreads back along a chain,** unlike the ticket's rule (question 1 in NOTES.md). Move 1 to 2 and 2 to 3, with all three held, skips both. The ticket's answer would destroy 2's value, so this looks right.
5. **A skipped transfer's source doesn't always stay behind.** Move 1 to 2, move 2 to 3 and copy 2 to x, with 1, 2 and 3 held, skips only the move of 2. Afterwards 2 holds 1's value, and its own is only at x. That's the ticket's rule, but a user who's told that 2 stayed behind might delete x as a spare copy.
6. **The demo's `print_skipping` prints `mv` for every step, even a copy.** That's right for the demo's own batch. But someone who copies it, and moves one file to both x and y, gets two `mv`s of that file, and the second would fail.
