# Notes

## Open questions
None.

## Rules that must always hold
1. After the steps, every destination holds what its source held at the start. No value is overwritten while it's still needed.
2. A place that's moved away and isn't a destination ends up empty, and every other place that isn't a destination is left as it was.
3. The spare is used only to break a cycle, and a cycle costs at most one extra step. Otherwise there's one step for each destination that changes.
4. The spare's old contents are never read, and it holds nothing needed at the end. Once it's been used, it's emptied before it's used again, and before the plan ends.
5. A batch is refused exactly when it sends two different sources to one destination or mentions the spare, and the refusal points to transfers that really do so.
6. A step between two of the caller's places is one that the batch asked for, though a move may become a copy. A place that the batch moves away is empty when it's written to.
7. A plan, a checked plan (skipping or not) and a way back (checked or not) each take time and memory in line with their input, whatever its shape. They take any type of place that can be a Map's key and be copied.
8. A checked plan that doesn't skip is refused exactly when there's a clash or a problem. A clash is given alone, and is the one that `plan` gives. Otherwise the problems given are all real, with none left out. They are:
   - a missing source: a transfer's source is empty, even if another transfer writes to it, or it's sent to itself
   - a lost value: a transfer's destination holds something, and isn't the source of any transfer
   - the spare in use: the spare holds something, and the batch has a cycle, which a transfer to itself isn't.
9. A checked plan that's accepted has exactly the steps that `plan` gives for the batch, with any skipped transfers left out. Rules 1 to 4 and 6 are about the transfers that remain.
10. A checked plan never loses a value, whether or not it skips. After each step, forward or back, everything that was held at the start is still held somewhere. Going back, that needs the count and places of rule 11 or 20.
11. After any number of a checked plan's steps, the way back leaves every place, the spare included, exactly as it started. It needs only the steps and that number.
12. A step back moves a value or removes a copy. It never writes to a place that holds something, or reads or removes an empty one, and it touches only places that the done steps wrote to or emptied. There are no more steps back than were done.
13. Whatever steps it's given, a way back (checked or not) ends without crashing. It refuses a count below zero or above the number of steps, whatever is held.
14. Programs that import the package keep building, even those that handle every case. So `Kind` and `Clash` get no new cases, `plan` fails only with a Clash, and `way_back` only with a BadCount.
15. A checked plan that skips leaves out a transfer exactly when its destination holds something and isn't the source of any transfer that goes ahead. So a skip spreads back along a chain. It skips no more than that forces, so a cycle and a transfer to itself always go ahead.
16. In a batch that it accepts, each transfer is either carried out or listed as skipped, never both. The list is in rising order, and has each number of a repeated transfer.
17. A skipped transfer's destination keeps the value that it had.
18. It refuses a batch for the same clash, missing sources and spare in use as rule 8, even in a transfer that would be skipped, and never for a lost value. Every number counts in the batch as it was given.
19. A batch that's accepted without skipping gets the same steps with it, and nothing is skipped.
20. If its count is exact or one short, and nothing else has changed the places, the checked way back restores every place exactly. That's so even if the step after the counted ones was a copy that left junk at its destination.
21. The steps say which places should be held at each point. One that they first name as a source starts held, and one first named as a destination starts empty. The checked way back compares only the places that some step names, done or not. If they're as the step after the counted ones would leave them, its answer is the way back from the count plus one. Otherwise, if they're as the counted steps leave them, it's the way back from the count.
22. Otherwise it's refused. The refusal identifies each place that isn't as the counted steps leave it, once, in the order that the steps first name them, source before destination.
23. For a checked plan's steps, whatever the count and held places, a checked way back that's accepted never writes to a held place, or reads or removes an empty one.

## Other rules
- A transfer from a place to itself takes no step, but that place is still a destination. So it keeps its value even if it's also moved elsewhere, and sending another source to it is a clash.
- A repeated transfer takes one step. If it's given both as a move and as a copy, it's a move.
- If a source is moved to several places, the last of those moves in the batch stays a move, and the others become copies.
- If a batch has several clashes, the one that's complete earliest is reported. A transfer that clashes in both ways is reported for mentioning the spare. If several earlier transfers go to the same destination, the first of them is named.
- A cycle always goes through the spare, even when one of its values is also copied to a place outside it that could have served instead. That keeps a rename from turning into a copy.
- The same batch always gets the same steps.
