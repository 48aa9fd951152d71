# Notes

## Open questions
- **Does a rename or a move empty its source?** SPEC.md gives the outcome only as reading every source and then writing every destination. We take a rename and a move to be one thing, which leaves its source empty unless the batch also writes to that place. A caller whose places can't be emptied, such as registers, may perform every step as a copy, and gets SPEC.md's outcome to the letter.
- **What is a "comparable" type?** We take it to be any type that can be a Map's key, so that planning takes linear time. That leaves out some types that have `==`: floats, Urls, Maps, Sets, records with their own test, such as a name that ignores case, and whatever holds one of those. `Path` has no `==` at all. The compiler refuses them, and a caller has to plan over keys instead. The alternatives are a second function that takes a key for each place, or one that needs only `==` and takes quadratic time.
- **Should a rename that only changes a name's spelling take a step?** On a disk that ignores case, `a.JPG` and `a.jpg` are one place, so the caller has to give them one spelling. Renaming one to the other is then a transfer to itself, which takes no step, and the caller has to do it. The alternative is to return such a transfer as a step, which a compiler would have to leave out.

## Rules that must always hold
1. After the steps, every destination holds what its source held at the start. No value is overwritten while it's still needed.
2. A place that's moved away and isn't a destination ends up empty, and every other place that isn't a destination is left as it was.
3. The spare is used only to break a cycle, and a cycle costs at most one extra step. Otherwise there's one step for each destination that changes.
4. The spare's old contents are never read, and it holds nothing needed at the end. Once it's been used, it's emptied before it's used again, and before the plan ends.
5. A batch is refused exactly when it sends two different sources to one destination or mentions the spare, and the refusal points to transfers that really do so.
6. A step between two of the caller's places is one that the batch asked for, though a move may become a copy. A place that the batch moves away is empty when it's written to.
7. Planning takes time and memory in line with the batch, whatever its shape.

## Other rules
- A transfer from a place to itself takes no step, but that place is still a destination. So it keeps its value even if it's also moved elsewhere, and sending another source to it is a clash.
- A repeated transfer takes one step. If it's given both as a move and as a copy, it's a move.
- If a source is moved to several places, the last of those moves in the batch stays a move, and the others become copies.
- If a batch has several clashes, the one that's complete earliest is reported. A transfer that clashes in both ways is reported for mentioning the spare. If several earlier transfers go to the same destination, the first of them is named.
- A cycle always goes through the spare, even when one of its values is also copied to a place outside it that could have served instead. That keeps a rename from turning into a copy.
- The same batch always gets the same steps.
