// Examples of checking a batch against what exists. The spare is "t".

import moveplan { Problem, Problems, Transfer, plan_checked }

// The problems that the batch is refused for, which are none if it's accepted.
fn problems(batch: [Transfer<Str>], held: [Str]) -> List<Problem> {
  _ = plan_checked(batch, "t", held) catch Problems(found) { return found.all }
  []
}

test "renumbering onto a photo that exists is refused" {
  batch = [Transfer.move("1", "2"), Transfer.move("2", "3")]
  expect problems(batch, ["1", "2", "3"]) == [:lost_value(1)]
}

test "held places may be in any order, repeated or outside the batch" {
  batch = [Transfer.move("1", "2"), Transfer.move("2", "3")]
  expect plan_checked(batch, "t", ["2", "t", "1", "2", "z"]) == [batch[1], batch[0]]
}

test "every problem is given once, in order" {
  batch = [
    Transfer.move("x", "c"),
    Transfer.move("a", "b"),
    Transfer.move("b", "a"),
    Transfer.copy("x", "d"),
    Transfer.move("e", "e"),
    Transfer.move("x", "c"),
  ]

  expect problems(batch, ["a", "b", "c", "d", "t"])
    == [:missing_source(0), :lost_value(0), :lost_value(3), :missing_source(4), :spare_in_use]
}

test "a clash is given alone, even if there are problems too" {
  batch = [Transfer.move("x", "c"), Transfer.move("a", "y"), Transfer.move("b", "y")]
  expect plan_checked(batch, "t", ["c"]) fails :same_destination(1, 2)
  expect plan_checked([batch[0], Transfer.move("a", "t")], "t", ["c"]) fails :mentions_spare(1)
}

test "a source is missing even if another transfer writes to it" {
  expect problems([Transfer.move("a", "b"), Transfer.move("b", "c")], ["a"]) == [:missing_source(1)]
}

test "neither a transfer to itself nor an empty batch needs the spare" {
  expect plan_checked([Transfer.move("a", "a")], "t", ["a", "t"]).is_empty()
  expect plan_checked<Str>([], "t", ["a", "t"]).is_empty()
}

test "a swap is accepted only if the spare is empty" {
  batch = [Transfer.move("a", "b"), Transfer.move("b", "a")]
  expect problems(batch, ["a", "b", "t"]) == [:spare_in_use]
  expect plan_checked(batch, "t", ["a", "b"])
    == [Transfer.move("a", "t"), Transfer.move("b", "a"), Transfer.move("t", "b")]
}

test "a place may be replaced if its value lives on in a copy" {
  batch = [Transfer.copy("a", "b"), Transfer.move("c", "a")]
  expect plan_checked(batch, "t", ["a", "c"]) == batch
}

test "a swap by copies is accepted" {
  expect plan_checked([Transfer.copy("a", "b"), Transfer.copy("b", "a")], "t", ["a", "b"])
    == [Transfer.copy("a", "t"), Transfer.copy("b", "a"), Transfer.move("t", "b")]
}

test "each problem has a message, and a refusal gives them all" {
  expect "{Problem.missing_source(4)}" == "the source of transfer 4 is missing"
  expect "{Problem.lost_value(0)}" == "transfer 0 would destroy the value at its destination"
  expect "{Problem.spare_in_use}" == "the spare place is in use, and a cycle needs it"
  expect "{Problems { all: [:missing_source(4), :spare_in_use] }}"
    == "the source of transfer 4 is missing; the spare place is in use, and a cycle needs it"
}
