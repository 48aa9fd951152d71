// Examples of a checked plan that skips the transfers whose destinations are taken. The spare is
// "t".

import moveplan { Problems, Transfer, plan_checked, plan_skipping, way_back }

fn expect_plan(batch: [Transfer<Str>], held: [Str], steps: [Transfer<Str>], skipped: [Int]) {
  answer = plan_skipping(batch, "t", held)
  expect answer.steps == steps
  expect answer.skipped == skipped
}

test "a transfer to a taken place is skipped, and the others go ahead" {
  batch = [Transfer.move("a", "x"), Transfer.move("b", "y"), Transfer.move("c", "z")]
  held = ["a", "b", "c", "y"]
  expect_plan(batch, held, [batch[0], batch[2]], [1])
  expect way_back(plan_skipping(batch, "t", held).steps, 2) == [:move("z", "c"), :move("x", "a")]
  expect plan_checked(batch, "t", held) fails Problems(found) and found.all == [:lost_value(1)]
}

test "every transfer may be skipped, and a repeated one is listed under each of its numbers" {
  batch = [Transfer.move("a", "x"), Transfer.copy("b", "y"), Transfer.move("a", "x")]
  expect_plan(batch, ["a", "b", "x", "y"], [], [0, 1, 2])
}

test "a skipped move has no say in whether its source is moved or copied" {
  first = each(Transfer.move("a", "x"), Transfer.copy("a", "x"))
  expect_plan([first, Transfer.move("a", "y")], ["a", "y"], [first], [1])
}

test "a swap goes ahead beside a skipped copy, if the spare is empty" {
  batch = [Transfer.copy("a", "x"), Transfer.move("a", "b"), Transfer.move("b", "a")]
  steps = [Transfer.move("a", "t"), Transfer.move("b", "a"), Transfer.move("t", "b")]
  expect_plan(batch, ["a", "b", "x"], steps, [0])
  expect plan_skipping(batch, "t", ["a", "b", "x", "t"]) fails Problems(found)
    and found.all == [:spare_in_use]
}

test "a cycle goes ahead beside a skipped move, and can be undone" {
  batch = [
    Transfer.move("a", "b"),
    Transfer.move("b", "c"),
    Transfer.move("c", "a"),
    Transfer.move("c", "x"),
  ]

  steps = [Transfer.move("a", "t"), batch[2], batch[1], Transfer.move("t", "b")]
  expect_plan(batch, ["a", "b", "c", "x"], steps, [3])
  expect way_back(steps, 4) == [:move("b", "t"), :move("c", "b"), :move("a", "c"), :move("t", "a")]
}

test "a missing source is refused, even in a transfer that would be skipped" {
  batch = [Transfer.move("a", "x"), Transfer.move("b", "y"), Transfer.move("c", "z")]
  expect plan_skipping(batch, "t", ["a", "x", "z"]) fails Problems(found)
    and found.all == [:missing_source(1), :missing_source(2)]
}

test "a clash is refused, even between transfers that would be skipped" {
  batch = [Transfer.move("a", "x"), Transfer.move("b", "x")]
  expect plan_skipping(batch, "t", ["a", "b", "x"]) fails :same_destination(0, 1)
  expect plan_skipping([batch[0], Transfer.move("b", "t")], "t", [
    "a", "b", "x", "t",
  ]) fails :mentions_spare(1)
}

test "nothing is skipped in a transfer to itself, or in an empty batch" {
  batch = [Transfer.move("a", "a"), Transfer.copy("b", "c")]
  expect_plan(batch, ["a", "b"], [batch[1]], [])
  expect_plan(batch, ["a", "b", "c"], [], [1])
  expect_plan([], ["a", "b"], [], [])
}

test "a transfer is skipped if it would overwrite a value that stays behind" {
  last = each(Transfer.move("3", "4"), Transfer.copy("3", "4"))
  batch = [Transfer.move("2", "3"), Transfer.move("a", "b"), last, Transfer.move("1", "2")]
  expect_plan(batch, ["1", "2", "3", "4", "a"], [batch[1]], [0, 2, 3])
}

test "a skip stops spreading at a value that has somewhere else to go" {
  batch = [Transfer.move("1", "2"), Transfer.move("2", "3"), Transfer.copy("2", "x")]
  expect_plan(batch, ["1", "2", "3"], [batch[2], batch[0]], [1])
  expect_plan(batch, ["1", "2", "3", "x"], [], [0, 1, 2])
}
