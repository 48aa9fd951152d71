// Examples of undoing a checked plan. The spare is "t".

import json { Json }
import moveplan {
  BadCount, Mismatches, StepBack, Transfer, plan_checked, way_back, way_back_checked,
}

// Writes out the way back from a batch whose sources are held, with > for a move and - for removal.
fn undone(batch: [Transfer<Str>], done: Int) -> Text {
  steps = plan_checked(batch, "t", batch.map(transfer => transfer.from))
  way_back(steps, done).map(written).join(" ")
}

fn written(step: StepBack<Str>) -> Text {
  match step {
    :move(from, to) => "{from}>{to}"
    :remove(place) => "-{place}"
  }
}

test "moves are undone from the last that was done" {
  batch = [Transfer.move("1", "2"), Transfer.move("2", "3")]
  expect undone(batch, 0) == ""
  expect undone(batch, 1) == "3>2"
  expect undone(batch, 2) == "2>1 3>2"
}

test "a count below zero or above the number of steps is refused" {
  count = each(-1, 3, Int.min_value(), Int.max_value())
  expect way_back([Transfer.move(2, 3), Transfer.move(1, 2)], count) fails BadCount(bad)
    and bad == BadCount { done: count, step_count: 2 }
}

expect "{BadCount { done: 3, step_count: 2 }}" == "can't undo 3 of 2 steps"

test "a refused count's message has a single step in the singular" {
  expect way_back([Transfer.move("a", "b")], 2) fails BadCount(bad)
    and "{bad}" == "can't undo 2 of 1 step"
}

test "a swap is undone by way of the spare" {
  batch = [Transfer.move("a", "b"), Transfer.move("b", "a")]
  expect undone(batch, 1) == "t>a"
  expect undone(batch, 2) == "a>b t>a"
  expect undone(batch, 3) == "b>t a>b t>a"
}

test "a copy is removed, unless its source has been overwritten" {
  batch = [Transfer.copy("a", "b"), Transfer.move("c", "a")]
  expect undone(batch, 1) == "-b"
  expect undone(batch, 2) == "a>c b>a"
}

test "a swap by copies is undone without copying" {
  batch = [Transfer.copy("a", "b"), Transfer.copy("b", "a")]
  expect undone(batch, 1) == "-t"
  expect undone(batch, 2) == "-a t>a"
  expect undone(batch, 3) == "b>t a>b t>a"
}

test "only one of several copies goes back to a source that was overwritten" {
  batch = [Transfer.copy("a", "b"), Transfer.copy("a", "c"), Transfer.copy("d", "a")]
  expect undone(batch, 3) == "-a b>a -c"
}

data Journal { steps: List<Transfer<Text>>, done: Int }
Journal is Json

test "steps that were saved can be undone another day" {
  batch = [Transfer<Text>.copy("a", "b"), Transfer<Text>.move("c", "a")]
  saved = json.encode(Journal { steps: plan_checked(batch, "t", ["a", "c"]), done: 2 })
  journal = json.decode<Journal>(saved)
  back = way_back_checked(journal.steps, journal.done, ["a", "b"])
  expect back == [:move("a", "c"), :move("b", "a")]

  // If a new file has appeared at c since then, only the checked way back refuses to replace it.
  expect way_back_checked(journal.steps, journal.done, ["a", "b", "c"]) fails Mismatches(_)
  expect way_back(journal.steps, journal.done) == back
}

// Writes out the checked way back, from a saved count and the places that are held now.
fn recovered(steps: [Transfer<Str>], done: Int, held: [Str]) -> Text {
  way_back_checked(steps, done, held).map(written).join(" ")
}

test "a move that finished before its count was saved is undone too" {
  steps = [Transfer.copy("a", "b"), Transfer.move("c", "a")]
  expect recovered(steps, 1, ["a", "b"]) == "a>c b>a"
  expect recovered(steps, 1, ["a", "b", "c"]) == "-b"
}

test "a copy onto a held place is undone whether it was finished, cut short or never begun" {
  steps = [Transfer.copy("a", "b"), Transfer.copy("c", "a")]
  expect recovered(steps, 1, ["a", "b", "c"]) == "-a b>a"
}

test "a swap by copies is undone from an exact count, or one that's one short" {
  steps = [Transfer.copy("a", "t"), Transfer.copy("b", "a"), Transfer.move("t", "b")]
  expect recovered(steps, each(1, 2), ["a", "b", "t"]) == "-a t>a"
  expect recovered(steps, each(2, 3), ["a", "b"]) == "b>t a>b t>a"
}

test "a swap leaves the same places held as it found, so only the count says if it was done" {
  steps = [Transfer.move("a", "t"), Transfer.move("b", "a"), Transfer.move("t", "b")]
  expect recovered(steps, 0, ["a", "b"]) == ""
  expect recovered(steps, 3, ["a", "b"]) == "b>t a>b t>a"
}

test "whatever is at the next copy's destination is taken for that copy" {
  expect recovered([Transfer.copy("a", "b")], 0, ["a", "b"]) == "-b"
}

// Writes out the places that a checked way back is refused for, with + if held and - if empty.
fn refused_for(steps: [Transfer<Str>], done: Int, held: [Str]) -> Text {
  _ = way_back_checked(steps, done, held) catch Mismatches(mismatches) {
    return mismatches.all
      .map(it => "{if it.is_held { "+" } else { "-" }}{it.place(steps)}")
      .join(" ")
  }

  "not refused"
}

test "a copy isn't removed once its source is gone" {
  expect refused_for([Transfer.copy("a", "b")], 1, ["b"]) == "-a"
}

test "moves aren't undone twice" {
  steps = [Transfer.move("2", "3"), Transfer.move("1", "2")]
  expect recovered(steps, 2, ["3", "x", "2", "3"]) == "2>1 3>2"
  expect refused_for(steps, 2, ["1", "2"]) == "-3 +1"
}

test "a move that was counted but not done is refused" {
  steps = [Transfer.copy("a", "b"), Transfer.move("c", "a")]
  expect refused_for(steps, 2, ["a", "b", "c"]) == "+c"
}

test "a count that's two moves short is refused" {
  steps = [Transfer.move("2", "3"), Transfer.move("1", "2")]
  expect refused_for(steps, 0, ["2", "3"]) == "+3 -1"
}

test "a move that wasn't counted is undone if it's whole, and refused if it's half done" {
  steps = [Transfer.move("a", "b")]
  expect recovered(steps, 0, ["b"]) == "b>a"
  expect refused_for(steps, 0, ["a", "b"]) == "+b"
}

test "a copy that failed and deleted its destination is refused" {
  steps = [Transfer.copy("a", "b"), Transfer.copy("c", "a")]
  expect refused_for(steps, 1, ["b", "c"]) == "-a"
}

test "a place that only a later step names is compared too" {
  steps = [Transfer.move("a", "b"), Transfer.move("c", "d"), Transfer.move("e", "f")]
  expect refused_for(steps, 1, ["b", "c", "f"]) == "-e +f"
}

test "there are no steps back if nothing was done" {
  expect recovered([Transfer.copy("a", "b")], 0, ["a"]) == ""
  expect recovered([], 0, []) == ""
  expect recovered([], 0, ["a", "t"]) == ""
}

test "a checked way back refuses a count that's out of range, whatever is held" {
  steps = [Transfer.copy("a", "t"), Transfer.copy("b", "a"), Transfer.move("t", "b")]
  count = each(-1, 4, Int.min_value(), Int.max_value())
  held = ["a", "b", "t"][..each(0..=3)]
  expect way_back_checked(steps, count, held) fails BadCount(bad)
    and bad == BadCount { done: count, step_count: 3 }
}

test "a refusal says how each place differs" {
  expect way_back_checked([Transfer.move("a", "b")], 1, ["a"]) fails Mismatches(mismatches)
    and "{mismatches}"
      == "the source of step 0 is held, but should be empty; "
        + "the destination of step 0 is empty, but should be held"
}
