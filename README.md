# moveplan
Turns a batch of simultaneous renames, moves and copies into safe single steps, using one spare place to break cycles. It suits a bulk file renamer, or a compiler that shuffles registers before a call. It only plans, and you perform the steps. It can also check a batch against what exists, skip the transfers whose destinations are taken, and work out the way back from any step, even after a crash.

Add it to your project with `stet add DIR local/moveplan`, where DIR is this folder.

```stet
import local/moveplan { Transfer, plan }

fn main() {
  batch = [Transfer.move("a", "b"), Transfer.move("b", "a"), Transfer.copy("b", "backup")]
  for step in plan(batch, "spare") { Console.print("{step.kind} {step.from} {step.to}") }
}
```
```text
move a spare
copy b backup
move b a
move spare b
```
demo/main.stet also shuffles registers, explains refusals, undoes a batch and skips a file.

## Using it
| Name | What it is |
|-|-|
| `Transfer.move(from, to)` | Replaces the value at `to`, and leaves `from` empty unless the batch also writes to it. A rename is a move. |
| `Transfer.copy(from, to)` | Replaces the value at `to`, and leaves `from` as it was. |
| `plan(batch, spare)` | Returns the steps to perform in order, or fails with a `Clash`. Each step is a Transfer, with a `kind`, a `from` and a `to`. |
| `:same_destination(i, j)` | A Clash: `batch[i]` and `batch[j]` send different sources to one destination. |
| `:mentions_spare(i)` | A Clash: `batch[i]` has the spare as its source or its destination. |

- A place is any type that can be a Map's key and be copied, such as text, an integer or your own variant or record. For a Path, a float or a record with its own test for `==`, plan over a key for each place, such as its name.
- **Different names must be independent places.** The planner can't tell that `a` and `./a` are one file, that `a/b` is inside `a`, or that `eax` is part of `rax`. Give each place one spelling first, and mind file systems that ignore case.
- **Hard and symbolic links aren't independent places.** Writing to a link can change the file that it shares or points to, even one outside the batch, and no way back restores that. Moving a file also breaks a symbolic link to it.
- **A step has to replace its destination, even if that's a folder.** The usual move and copy commands, such as the `mv` and `cp` that the demo prints, put the source inside the folder instead. A later step, or a way back, can then destroy it along with the folder.
- A transfer from a place to itself takes no step. So if you gave `a.JPG` and `a.jpg` one spelling, the plan won't rename one to the other, and you have to do that yourself.
- The steps overwrite each destination, and may overwrite the spare. So choose a spare that holds nothing you need, or use a checked plan.
- A source with several destinations is copied to all but one, and moved last if the batch moves it. The spare is always emptied by a move.
- If your places can't be emptied, as with registers, perform every step as a copy.
- Time and memory grow in line with the batch. A million transfers take about 0.3 s between numbered places, and about a second between file names.

## A checked plan, and the way back
```stet
import local/moveplan { Problems, Transfer, plan_checked, way_back }

fn main() {
  batch = [Transfer.move("1", "2"), Transfer.move("2", "3")]
  _ = plan_checked(batch, "spare", ["1", "2", "3"]) catch Problems(problems) {
    for problem in problems.all { Console.print("refused: {problem}") }
  }

  steps = plan_checked(batch, "spare", ["1", "2"])
  for step in steps { Console.print("{step.kind} {step.from} {step.to}") }

  // Say that the first step was done, and the second failed.
  for step in way_back(steps, 1) {
    match step {
      :move(from, to) => Console.print("undo: move {from} {to}")
      :remove(place) => Console.print("undo: remove {place}")
    }
  }
}
```
```text
refused: transfer 1 would destroy the value at its destination
move 2 3
move 1 2
undo: move 3 2
```

| Name | What it is |
|-|-|
| `plan_checked(batch, spare, held)` | Returns the same steps as `plan`, or fails with the same `Clash`, or else with `Problems`. `held` lists the places that hold something now, in any order, and may repeat places or name others. Any other place is taken to be empty. |
| `Problems` | Its `all` lists every `Problem`, in the order of their numbers. Missing comes before lost for one transfer, and the spare comes last. A place is given once, at the first transfer that has that problem with it. |
| `:missing_source(i)` | A Problem: the source of `batch[i]` is empty. That counts even if the batch writes to it, and for a transfer to itself. |
| `:lost_value(i)` | A Problem: the destination of `batch[i]` holds something, and isn't the source of any transfer. |
| `:spare_in_use` | A Problem: the spare holds something, and the batch has a cycle. With no cycle, a full spare is left alone. |
| `way_back(steps, done)` | Returns the steps that put everything back after the first `done` of a checked plan's steps. `steps.size` is a full undo. It fails with a `BadCount` if `done` is below zero or above that. |
| `:move(from, to)` | A `StepBack`: moves a value to an empty place. |
| `:remove(place)` | A `StepBack`: empties a place that holds a copy. |

- **After a crash, a spare that's in use may hold a value's only copy.** Undo first, with `way_back_checked`, and don't clear the spare to get past `:spare_in_use`.
- To replace a place on purpose, leave it off `held`. **Its old value can't be brought back,** and the way back leaves it empty.
- **`way_back` trusts its count, and can't tell whether the places have changed.** If either is wrong, it may destroy a value. After a crash, or some time later, use `way_back_checked`, below.
- The way back is for places that a move really empties, so it isn't for registers.
- It's only right for a checked plan's steps. For steps from anywhere else, including `plan`, it only promises to end without crashing.
- For `way_back`, a step that failed counts as not done, so it has to have changed nothing. Write a copy under another name, say, and then rename it into place.
- If a step back fails, carry on from that step of the same list. Asking again with a smaller count gives different steps, which may remove a value's last copy.
- Each step back moves a value or removes a copy, and none makes a copy. None writes to a place that holds something, or reads or removes an empty one. They touch only places that the done steps wrote to or emptied, and there are no more of them than were done.
- Both calls take any type of place that `plan` does, and time and memory in line with their input. Checking a million numbered transfers takes about 0.5 s, and their way back under 0.1 s.

## Undoing after a crash
Save a checked plan's steps before you start. Each time that a step finishes, save the count before you begin the next. To undo after a crash, or another day, give `way_back_checked` the steps, the saved count and the places that hold something now.

```stet
import local/moveplan { Mismatches, Transfer, plan_checked, way_back_checked }

fn print_undo(steps: [Transfer<Str>], saved_count: Int, held: [Str]) {
  back = way_back_checked(steps, saved_count, held) catch Mismatches(mismatches) {
    for mismatch in mismatches.all {
      state = if mismatch.is_held { "shouldn't exist" } else { "is missing" }
      Console.print("refused: {mismatch.place(steps)} {state}")
    }

    return
  }

  for step in back {
    match step {
      :move(from, to) => Console.print("undo: move {from} {to}")
      :remove(place) => Console.print("undo: remove {place}")
    }
  }
}

fn main() {
  steps = plan_checked([Transfer.copy("a", "b"), Transfer.move("c", "a")], "spare", ["a", "c"])

  // Both steps were done, but the machine stopped before the second was counted.
  print_undo(steps, 1, ["a", "b"])

  // The same undo is asked for again, by mistake.
  print_undo(steps, 1, ["a", "c"])
}
```
```text
undo: move a c
undo: move b a
refused: b is missing
```

| Name | What it is |
|-|-|
| `way_back_checked(steps, done, held)` | Returns `way_back(steps, done + 1)` if there's a next step and the places are as it would leave them, or else `way_back(steps, done)` if they're as the counted steps leave them. Otherwise it fails with `Mismatches`. A count that's out of range is a `BadCount`, whatever is held. `held` may be in any order, and may repeat places or name others. |
| `Mismatches` | Its `all` has a `Mismatch` for each place that isn't as the counted steps leave it, once, in the order that the steps first name them, source before destination. |
| `Mismatch` | `place(steps)` is the place, and `is_held` says whether it's held now. `steps[at]` is the first step to name it, and `side` says whether that's as its `:source` or its `:destination`. |

The steps say which places should be held. One that they first name as a source starts held, and one first named as a destination starts empty. Only the places that some step names, done or not, are compared.

- **It sees which places are held, not what they hold.** So it can miss an edit, a repeated undo or a count that's too high, and may then destroy a value. A swap, for one, leaves the same places held as it found.
- **So count a step only once it has finished.** The count may be one short, but never too high.
- **A copy may be cut short, but a move must happen in full or not at all.** A move between file systems is really a copy and a removal, so it doesn't qualify. If a failed copy empties a destination that was held, the way back is refused.
- If the next step is a copy, whatever is at its destination is taken for that copy, and removed. That includes a place that you left off the plan's `held` to replace it. Until such a place is replaced, the way back is otherwise refused.
- If a step back fails, carry on from that step of the same list, as for `way_back`. The check isn't meant for an undo that's half done.
- It's only right for a checked plan's steps, skipping or not. For any others, it only promises to end without crashing.
- It takes any type of place that `plan` does, and time and memory in line with its input. A million numbered steps take about 0.3 s.

## Skipping destinations that are taken
```stet
import local/moveplan { Transfer, plan_skipping }

fn main() {
  batch = [Transfer.move("a", "x"), Transfer.move("b", "y"), Transfer.move("c", "z")]
  answer = plan_skipping(batch, "spare", ["a", "b", "c", "y"])
  for step in answer.steps { Console.print("{step.kind} {step.from} {step.to}") }
  for at in answer.skipped { Console.print("skipped {batch[at].from}: {batch[at].to} is taken") }
}
```
```text
move a x
move c z
skipped b: y is taken
```

| Name | What it is |
|-|-|
| `plan_skipping(batch, spare, held)` | A checked plan that leaves out each move or copy that would lose the value at its destination. It returns a `SkippingPlan`, or fails as `plan_checked` does, but never with a `:lost_value`. |
| `SkippingPlan` | Its `steps` are those that the batch gets with the skipped transfers left out, and `way_back` can undo them. Its `skipped` has the numbers of those transfers in rising order, with a repeated one under each of its numbers. |

- A transfer is skipped if its destination holds something, and isn't the source of any transfer that goes ahead.
- **So one skip can cause others.** If you move 1 to 2 and 2 to 3, and 3 is taken, then 2 stays where it is, and the move onto it is skipped too. A cycle and a transfer to itself are never skipped.
- Skipping every transfer isn't a failure, and gives no steps.
- A clash, a missing source or a spare in use still refuses the whole batch, even if the transfer at fault would have been skipped.
- Every number, in a refusal too, counts in the batch as you gave it.
- It takes any type of place that `plan` does, and time and memory in line with its input. A million numbered transfers take about a second.

## What's proved
All five calls always end and never panic, unless they run out of memory, or a place of a type that contains itself is nested so deeply that comparing or hashing it overflows the stack.

For `plan`, with any batch:
- After the steps, each destination holds what its source held at the start. Apart from the spare, any other place is empty if it was moved, and otherwise is as it was.
- No step reads a place that has been emptied, or the spare's old contents. The spare ends up with none of the batch's values.
- One step writes to each destination that has a source other than itself. The only extra steps save a place in a cycle to the spare, at most once for each cycle.
- A step between two of your places has the source and the destination of one of the batch's transfers. So a copy is never read from another copy, unless that's in the spare.
- A value is moved between two of your places only if the batch asks for that move, even when it goes by way of the spare. If the batch moves one source to several other places, only the last of those can stay a move.
- A place that the batch moves away is empty by the time that it's written to. Once the spare has been used, it's emptied before it's used again, and before the plan ends.
- A batch is refused exactly when it sends two different sources to one destination or mentions the spare, and the Clash points to transfers that do.
- The Clash is at the first transfer that mentions the spare or clashes with an earlier one. If it does both, it's reported for the spare. If it clashes with several, the first of them is named.

If you perform every step as a copy, each destination still gets its value. Nothing is emptied, so your other places stay as they were, and the spare keeps the last value that was saved to it.

For `plan_checked`, with any batch and any list of held places:
- It refuses exactly when there's a clash or a problem. A clash is the one that `plan` reports, and comes alone. Otherwise the problems given are all real, with none left out or repeated, each at its first transfer and in order.
- An accepted batch gets the steps that `plan` gives, and each of them reads a place that holds something.
- After each step, forward or back, everything that was held at the start is still held somewhere.
- After any number of steps, the way back leaves every place, the spare included, exactly as it started. No step back writes to a place that holds something, or reads or removes an empty one.

For `plan_skipping`, with any batch and any list of held places:
- It refuses exactly when there's a clash, a missing source or a spare in use. The refusal is the one that `plan_checked` gives, without its lost values.
- A transfer is skipped exactly when its destination holds something and isn't the source of any that goes ahead. The skipped numbers are in range and rising.
- It skips no more than it has to: `plan_checked` would refuse any selection of the batch's transfers that included a skipped one.
- `plan_checked` would accept the transfers that remain, and give them the same steps. So its rules about losing nothing and the way back hold here too, and a batch that it accepts as it stands has nothing skipped.
- After the steps, a skipped transfer's destination still has its old value, and every other transfer's destination has its source's. A skipped transfer's source isn't promised to stay as it was, since another transfer from it may go ahead.

For `way_back`, with any steps at all:
- It refuses exactly when the count is out of range. It touches only places that the done steps wrote to or emptied, and has no more steps than were done.
- If the last step that was done is a copy, it starts by removing that copy.

For `way_back_checked`, with any steps, count and held places:
- It gives the way back from the count plus one, or from the count, or refuses, exactly as its table says. The mismatches given are all real, with none left out or repeated, each at its first step and in order.

And if the steps are a checked plan's, skipping or not:
- Whatever the count and held places, a way back that it accepts never writes to a held place, or reads or removes an empty one.
- If the count is exact or one short, and nothing else has changed the places, it's accepted. It leaves every place exactly as it started, and every value is still held somewhere after each step back.
- If the step after the counted ones is a copy that was cut short and left its destination held, the way back is the one for the finished copy. That starts by removing the destination, so any junk there makes no difference.

These are the claims on the five functions. Their terms are defined in rules.stet, checked_rules.stet, skipping_rules.stet and checked_back_rules.stet.

### Where the proofs stop
- Stet proves them for one type of place at a time. Here that's Int, Text, Str, and the three sample types in proved.stet: a record, a variant with fields and a type that contains itself. To have a rule proved for your own type, claim it on your function that calls `plan`, as in `claim if succeeds { moveplan.moves_away_first(result, batch) }`.
- They assume that your places are independent, and that each step is performed in full or not at all, apart from the copy that `way_back_checked` allows to be cut short. For a checked plan, skipping or not, they also assume that `held` is right, that each move empties its source, and that nothing else changes the places. Nothing checks any of that.
- They assume that the count you give `way_back` is exactly the number of steps that were done. **If it's even one short, the way back may remove a value's only copy.** That can happen after a crash between performing a step and saving the count, which is what `way_back_checked` is for.
- They set no limit on time or memory, which are only tested.

## What's only tested
- A batch gets the same steps, Clash, problems, skipped transfers, way back and mismatches, whatever type its places are. That's tried on records, variants, optionals and a type that contains itself.
- Every cycle goes through the spare, even if a copy of one of its values could have served instead.
- `Transfer.move` and `Transfer.copy` build the transfers that they name, `Mismatch.place` gives the place that it points to, the messages of a Clash, a Problem, a BadCount and a Mismatch are worded as they should be, and a BadCount has the right numbers.
- Steps that were saved as JSON can be read back and undone.
- The work of planning grows in line with the batch. tests/growth.tests counts it for numbered places in seven shapes, with repeated transfers and with a late clash, and allows nine times the work for eight times the batch. It does the same for checking a batch, for skipping and for the way back, checked or not, in those shapes, and for a refusal with a problem at every place.
- A batch of a million transfers is planned within 20 s of CPU time and 1 GiB. test/large.stet tries six shapes, whose steps it performs, and a cycle each of large numbers, file names, records and variants, whose steps it counts.
- A million numbered transfers are checked, or refused, or given a way back, within 10 s of CPU time and 1 GiB each. test/large_checked.stet tries a cycle of moves, a cycle of copies and swaps, and performs their steps and their ways back.
- A cycle of a million moves that's stopped halfway gets its checked way back, or a refusal for a million places, within the same limits.
- A million numbered transfers are planned with skipping within the same limits. That script tries a batch with every other destination taken, and a chain in each direction that's skipped from end to end.
