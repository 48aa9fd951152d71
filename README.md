# moveplan
Turns a batch of simultaneous renames, moves and copies into safe single steps, using one spare place to break cycles. It suits a bulk file renamer, or a compiler that shuffles registers before a call. It only plans, and you perform the steps.

Add it to your project with `stet add DIR local/moveplan`, where DIR is this folder.

```stet
import local/moveplan { Transfer, plan }

fn main() {
  batch = [Transfer.move("a", "b"), Transfer.move("b", "a"), Transfer.copy("b", "backup")]
  for step in plan(batch, "spare") { Console.print("{step.kind} {step.from} {step.to}") }
}
```
```text
move a spare
copy b backup
move b a
move spare b
```
demo/main.stet also shuffles registers, and explains a refusal.

## Using it
| Name | What it is |
|-|-|
| `Transfer.move(from, to)` | Replaces the value at `to`, and leaves `from` empty unless the batch also writes to it. A rename is a move. |
| `Transfer.copy(from, to)` | Replaces the value at `to`, and leaves `from` as it was. |
| `plan(batch, spare)` | Returns the steps to perform in order, or fails with a `Clash`. Each step is a Transfer, with a `kind`, a `from` and a `to`. |
| `:same_destination(i, j)` | A Clash: `batch[i]` and `batch[j]` send different sources to one destination. |
| `:mentions_spare(i)` | A Clash: `batch[i]` has the spare as its source or its destination. |

- A place is any type that can be a Map's key and be copied, such as text, an integer or your own variant or record. For a Path, a float or a record with its own test for `==`, plan over a key for each place, such as its name.
- **Different names must be independent places.** The planner can't tell that `a` and `./a` are one file, that `a/b` is inside `a`, or that `eax` is part of `rax`. Give each place one spelling first, and mind file systems that ignore case.
- A transfer from a place to itself takes no step. So if you gave `a.JPG` and `a.jpg` one spelling, the plan won't rename one to the other, and you have to do that yourself.
- The steps overwrite each destination, and may overwrite the spare. So choose a spare that holds nothing you need.
- A source with several destinations is copied to all but one, and moved last if the batch moves it. The spare is always emptied by a move.
- If your places can't be emptied, as with registers, perform every step as a copy.
- Time and memory grow in line with the batch. A million transfers take about 0.3 s between numbered places, and about a second between file names.

## What's proved
For every batch:
- After the steps, each destination holds what its source held at the start. Apart from the spare, any other place is empty if it was moved, and otherwise is as it was. If you perform every step as a copy, the same holds, except that nothing is emptied.
- No step reads a place that has been emptied, or the spare's old contents. The spare ends up with none of the batch's values, unless you perform moves as copies.
- One step writes to each destination that has a source other than itself. Every other step saves a place that's in a cycle to the spare, and there's at most one of those for each cycle.
- A step between two of your places has the source and the destination of one of the batch's transfers. So a copy is never read from another copy, unless that's in the spare.
- A move between two of your places is one that the batch asked for, and the last that it asked for from that source. The same goes for a move that's made in two steps, by way of the spare.
- A place that the batch moves away is empty by the time that it's written to. The spare is empty again before each cycle after the first is saved to it, and at the end if it was used. Neither holds if you perform moves as copies.
- A batch is refused exactly when it sends two different sources to one destination or mentions the spare, and the Clash points to transfers that do.
- Of several clashes, the one that's complete earliest is reported. A pair starts at the first transfer to its destination, and a transfer that clashes in both ways is reported for mentioning the spare.
- Planning always ends, and never panics, unless it runs out of memory, or a place is nested so deeply that comparing or hashing it overflows the stack. That takes a type that contains itself.

These are the claims on `plan`, whose terms are defined in rules.stet.

### Where the proofs stop
- Stet proves them for one type of place at a time. Here that's Int, Text, a record, a variant with fields and a type that contains itself, which are in proved.stet, and Str and the demo's registers. To have a rule proved for your own type, claim it on your function that calls `plan`, as in `claim if succeeds { moveplan.moves_away_first(result, batch) }`.
- They take your places to be independent, and each step to be performed in full. Nothing checks either.
- They set no limit on time or memory, which are only tested.

## What's only tested
- A batch gets the same steps, or the same Clash, whatever type its places are. That's tried on records, variants, optionals and a type that contains itself.
- Every cycle goes through the spare, even if a copy of one of its values could have served instead.
- `Transfer.move` and `Transfer.copy` build the transfers that they name, and a Clash's message is worded as it should be.
- The work of planning grows in line with the batch. tests/growth.tests counts it for numbered places in seven shapes, with repeated transfers and with a late clash, and allows nine times the work for eight times the batch.
- A batch of a million transfers is planned within 20 s of CPU time and 1 GiB. test/large.stet tries six shapes, whose steps it performs, and a cycle each of large numbers, file names, records and variants, whose steps it counts.
