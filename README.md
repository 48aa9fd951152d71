# moveplan
Some changes are meant to happen all at once, like swapping two names, but have to be made one at a time. This package turns a batch of moves and copies into safe single steps, and uses one spare place to break cycles. It suits a bulk file renamer, or a compiler that shuffles registers. It only plans, and you perform the steps.

## Planning a batch
Add the package with `stet add DIR local/moveplan`, where DIR is this folder. This program swaps a and b, and keeps a backup of b.

```stet
import local/moveplan { Transfer, plan_checked }

fn main() {
  batch = [Transfer.move("a", "b"), Transfer.move("b", "a"), Transfer.copy("b", "backup")]
  held = ["a", "b"]  // These places hold something now, and all others are empty.
  for step in plan_checked(batch, "spare", held) {
    Console.print("{step.kind} {step.from} {step.to}")
  }
}
```
```text
move a spare
copy b backup
move b a
move spare b
```

A move, such as a rename, empties its source, and a copy doesn't. A transfer from a place to itself takes no step. If your places can't be emptied, as with registers, perform every step as a copy.

A place is any type that can be a Map's key and be copied, such as text, an integer or your own record. For a Path, a float or a record with its own `==`, use a key such as its name. `held` may be in any order, and may repeat places or name others. A million transfers take about a second.

## Which call to choose
| Call | When to use it |
|-|-|
| `plan(batch, spare)` | Use it when destinations may be overwritten. It fails with a `Clash` if two different sources go to one destination, or if the batch mentions the spare. |
| `plan_checked(batch, spare, held)` | Use it when no value may be lost. It gives the same steps or Clash, but fails with `Problems` if a source is empty, a held destination isn't also a source, or a cycle needs a spare that's held. |
| `plan_skipping(batch, spare, held)` | Use it for a checked plan that skips the transfers that would lose a value, and does the rest. It returns the `steps` and the `skipped` indexes. One skip can cause others along a chain. A clash or any other problem still refuses the whole batch. |
| `way_back(steps, done)` | Use it to undo the first `done` steps of a checked plan straight away. Each step back is `:move(from, to)` or `:remove(place)`. A count that's out of range fails with `BadCount`. |
| `way_back_checked(steps, done, held)` | Use it to undo after a crash, or some time later, from saved steps and a saved count that may be one short. It also fails with `Mismatches` if the places held now fit neither that count nor the next. `mismatch.place(steps)` names each place at fault. |

demo/main.stet shuffles registers, explains refusals, undoes a batch and skips a file. tests/back.tests saves a plan as JSON and undoes it later.

## How a value can still be lost
### When you choose places
- **Different names must be independent places.** The planner can't tell that `a` and `./a` are one file, that `a/b` is inside `a`, or that `eax` is part of `rax`. Give each place one spelling, and mind file systems that ignore case. You then have to make any change of spelling yourself.
- **Hard and symbolic links aren't independent.** Writing to one can change a file outside the batch, which no way back restores. Moving a file also breaks a symbolic link to it.

### When you plan
- **`plan` overwrites each destination, and may overwrite the spare,** whatever they hold.
- **A checked plan trusts `held`,** and assumes that nothing else changes the places. You can leave a place off `held` to replace it on purpose, but its old value can't be brought back, and the way back leaves it empty.
- **A skipped transfer's source may not keep its value.** If another transfer from it goes ahead, that destination may end up with the only copy.

### When you perform the steps
- **A step has to replace its destination, even a folder.** `mv` and `cp` put the source inside the folder instead, where a later step or a way back can destroy it.
- **A move must happen in full or not at all.** A move between file systems is a copy and a removal, so it doesn't qualify.
- **Count a step only once it has finished.** Save the steps first, and save each count before you begin the next step. A count that's too high can make either way back destroy a value.

### When you undo
- **A way back is only right for a checked plan's steps,** and for places that a move really empties. It isn't for the steps of `plan`, or for registers.
- **`way_back` trusts its count, and can't tell if the places have changed.** If they have, or the count is even one short, it may remove a value's only copy. A step that failed has to have changed nothing, so write a copy under another name and rename it into place.
- **`way_back_checked` sees which places are held, but not what they hold.** It can miss an edit or a repeated undo, and then destroy a value. A swap, for one, leaves the same places held as it found.
- **If the first uncounted step is a copy, `way_back_checked` removes whatever is at its destination,** since the copy may have been cut short. That includes a place that you left off the plan's `held`, which otherwise causes a refusal until it's replaced. It also refuses if a failed copy has emptied a held destination.
- **If a step back fails, carry on from that step of the same list.** Neither call is meant for an undo that's half done, and asking again may remove a value's last copy.
- **After a crash, the spare may hold a value's only copy.** Undo first, and don't clear the spare to get past `:spare_in_use`.

## What's proved
These are the claims on the five calls. They assume that you heed the warnings above.

All five calls end and never panic, unless they run out of memory, or a place is nested too deeply to compare or hash.

After the steps of `plan`, each destination holds what its source held, even if you perform every step as a copy. Apart from the spare, any other place is empty if it was moved, and otherwise is unchanged. No step reads an emptied place or the spare's old contents, and a moved place or a used spare is emptied before it's written to. Each destination that changes takes one step, and each cycle at most one more, by way of the spare. Every step between your places is one that you asked for, though a move may become a copy.

The three planning calls refuse exactly when the table says, and give the earliest clash, or else every problem. `plan_skipping` skips no more than it has to, and a skipped transfer's destination keeps its value. Both checked plans have the steps of `plan` for the transfers that go ahead, and after each step every value is still held somewhere.

From any number of a checked plan's steps, `way_back` restores every place, and loses no value on the way. `way_back_checked` does the same if the count is exact or one short, and starts by removing a copy that was cut short. Both refuse exactly when the table says. Whatever the count and held places, a way back that `way_back_checked` accepts for such steps never writes to a held place, or reads or removes an empty one.

Stet proves these for one type of place at a time. proved.stet covers all five calls for Int, Text, Str, a record, a variant with fields, one without, and a type that contains itself. For your own type, claim a rule on your function that makes the call, as in `claim if succeeds { moveplan.moves_away_first(result, batch) }`. The files whose names end in rules.stet define those terms.

## What's only tested
- The answers are the same whatever type the places are.
- Every cycle goes through the spare, even if a copy of one of its values could have served.
- `Transfer.move`, `Transfer.copy`, `Mismatch.place`, a BadCount's numbers and the messages of refusals are right.
- Steps that were saved as JSON can be read back and undone.
- Each call's work grows in line with its input. With a million transfers, each stays within 1 GiB and 10 s of CPU time, or 20 s for `plan`, which is also tried on slower types of place.
