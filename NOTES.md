# Notes

## Open questions
None.

## Rules that must always hold
A checked plan is one from `plan_checked` or `plan_skipping`. If it skips, rules 1 to 5 are about the transfers that remain.

### Any plan
1. After the steps, every destination holds what its source held at the start. No value is overwritten while it's still needed.
2. A place that's moved away and isn't a destination ends up empty, and every other place that isn't a destination is left as it was.
3. The spare is used only to break a cycle, and a cycle costs at most one extra step. Otherwise there's one step for each destination that changes.
4. The spare's old contents are never read, and it holds nothing needed at the end. Once it's been used, it's emptied before it's used again, and before the plan ends.
5. A step between two of the caller's places is one that the batch asked for, though a move may become a copy. A place that the batch moves away is empty when it's written to.
6. `plan` refuses a batch exactly when it sends two different sources to one destination or mentions the spare, and the clash points to transfers that really do so.

### A checked plan
7. It's refused exactly when the batch has a clash or a problem, even in a transfer that would be skipped. A clash is given alone, and is the one that `plan` gives. Otherwise the problems given are all real, with none left out. They are:
   - a missing source: a transfer's source is empty, even if another transfer writes to it, or it's sent to itself
   - a lost value, unless the plan skips: a transfer's destination holds something, and isn't the source of any transfer
   - the spare in use: the spare holds something, and the batch has a cycle, which a transfer to itself isn't.
8. Its steps are exactly those that `plan` gives for the transfers that aren't skipped. `plan_skipping` skips a transfer exactly when its destination holds something and isn't the source of any that goes ahead, and skips no more than that forces. So a skip spreads back along a chain, a cycle and a transfer to itself always go ahead, and nothing is skipped in a batch that `plan_checked` accepts.
9. Each transfer is either carried out or listed as skipped, never both, and a skipped one's destination keeps its value. The list is in rising order, and has each number of a repeated transfer. Every number, in a refusal too, counts in the batch as it was given.

### A way back
10. A checked plan can be undone from any step, and loses no value in either direction. After each step, forward or back, everything that was held at the start is still held somewhere, and the way back leaves every place, the spare included, exactly as it started. A step back moves a value or removes a copy. It never writes to a held place, or reads or removes an empty one, and touches only places that the undone steps wrote to or emptied. There are no more steps back than steps to undo.
    - For this, nothing else may have changed the places, and `way_back` needs only the steps and their exact count.
    - `way_back_checked`'s count may be one short, and the step after the counted ones may be a copy that left junk at its destination. Whatever the count and held places, a way back that it accepts never writes to a held place, or reads or removes an empty one.
11. The steps say which places should be held at each point. One that they first name as a source starts held, and one first named as a destination starts empty. `way_back_checked` compares only the places that some step names, done or not. If they're as the step after the counted ones would leave them, its answer is the way back from the count plus one. Otherwise, if they're as the counted steps leave them, it's the way back from the count. Otherwise it refuses, and identifies each place that isn't as the counted steps leave it, once, in the order that the steps first name them, source before destination.
12. Whatever steps it's given, a way back (checked or not) ends without crashing. It refuses a count below zero or above the number of steps, whatever is held.

### The package
13. All five calls take time and memory in line with their input, whatever its shape. They take any type of place that can be a Map's key and be copied.
14. Importers' programs and claims keep building, even those that handle every case. So public names and the order of their arguments stay, `Kind` and `Clash` get no new cases, `plan` fails only with a Clash, and `way_back` only with a BadCount.

## Other rules
- A place that's sent to itself is still a destination. So it keeps its value even if it's also moved elsewhere, and sending another source to it is a clash.
- A repeated transfer takes one step. If it's given both as a move and as a copy, it's a move.
- A source with several destinations is copied to all but one, and never from an earlier copy, unless that's in the spare. If the batch moves it to several, the last of those moves stays a move, and is done last.
- If a batch has several clashes, the one that's complete earliest is reported. A transfer that clashes in both ways is reported for mentioning the spare. If several earlier transfers go to the same destination, the first of them is named.
- Problems are given in the order of their transfers, with a missing source before a lost value, and the spare last. A place is given once, at the first transfer that has that problem with it.
- A cycle always goes through the spare, even when one of its values is also copied to a place outside it that could have served instead. That keeps a rename from turning into a copy. The spare is always emptied by a move.
- The same batch always gets the same steps.
