// Writes out a plan whose spare is "t", with > for a move and + for a copy.
fn planned(batch: [Transfer<Str>]) -> Text {
  steps = plan(batch, "t")
  steps.map(step => "{step.from}{if step.kind == :move { ">" } else { "+" }}{step.to}").join(" ")
}

expect planned([]) == ""
expect planned([Transfer.move("a", "a"), Transfer.copy("b", "b")]) == ""

test "a chain is done from its far end, without the spare" {
  batch = [Transfer.move("a", "b"), Transfer.move("b", "c"), Transfer.move("c", "d")]
  expect planned(batch) == "c>d b>c a>b"
}

test "a swap takes one extra step" {
  expect planned([Transfer.move("a", "b"), Transfer.move("b", "a")]) == "a>t b>a t>b"
}

test "a swap by copies still leaves the spare empty" {
  expect planned([Transfer.copy("a", "b"), Transfer.copy("b", "a")]) == "a+t b+a t>b"
}

test "two cycles use the spare one after the other" {
  batch = [
    Transfer.move("a", "b"),
    Transfer.move("x", "y"),
    Transfer.move("b", "a"),
    Transfer.move("y", "x"),
  ]

  expect planned(batch) == "a>t b>a t>b x>t y>x t>y"
}

test "a source is copied before it's moved, even if the copy has to wait" {
  batch = [Transfer.move("a", "b"), Transfer.copy("a", "c"), Transfer.move("c", "d")]
  expect planned(batch) == "c>d a+c a>b"
}

test "each copy is read from the source, and not from an earlier copy" {
  batch = [Transfer.copy("a", "b"), Transfer.copy("a", "c"), Transfer.move("a", "d")]
  expect planned(batch) == "a+b a+c a>d"
  expect planned([batch[0], batch[1], batch[2], Transfer.move("d", "a")]) == "a>t d>a t+b t+c t>d"
}

test "a value in a cycle can also go to places outside it" {
  batch = [Transfer.copy("a", "b"), Transfer.move("b", "a"), Transfer.move("a", "c")]
  expect planned(batch) == "a>t b>a t+b t>c"
}

test "of several moves from one source, the last stays a move, even by way of the spare" {
  moves = [Transfer.move("a", "b"), Transfer.move("a", "c"), Transfer.move("a", "b")]
  expect planned(moves) == "a+c a>b"
  expect planned([Transfer.move("c", "a"), moves[0], moves[1], moves[2]]) == "c>t a+c a>b t>a"
  expect planned([moves[0], moves[1], moves[2], Transfer.move("c", "a")]) == "a>t c>a t+c t>b"
}

test "a place that's sent to itself keeps its value when it's also moved" {
  expect planned([Transfer.move("a", "b"), Transfer.move("a", "a")]) == "a+b"
}

test "two different sources for one destination are refused" {
  batch = [Transfer.move("a", "c"), Transfer.move("x", "y"), Transfer.copy("b", "c")]
  expect plan(batch, "spare") fails :same_destination(0, 2)
}

test "a place that's sent to itself can't receive anything else" {
  batch = [Transfer.move("a", "a"), Transfer.move("b", "a")]
  expect plan(batch, "spare") fails :same_destination(0, 1)
}

test "a repeated transfer isn't a clash" {
  batch = [Transfer.move(1, 2), Transfer.copy(1, 2)]
  expect plan(batch, 0) == [Transfer.move(1, 2)]
}

test "the spare is refused as a source, a destination or both" {
  (from, to) = each(("spare", "c"), ("c", "spare"), ("spare", "spare"))
  batch = [Transfer.move("a", "b"), Transfer.copy(from, to)]
  expect plan(batch, "spare") fails :mentions_spare(1)
}

test "the earliest clash is the one that's reported" {
  batch = [Transfer.move(1, 3), Transfer.move(2, 3), Transfer.move(0, 3)]
  expect plan(batch, 0) fails :same_destination(0, 1)
  expect plan(batch, 2) fails :mentions_spare(1)
}

test "a clash names the first transfer to its destination, even if that's repeated" {
  batch = [Transfer.copy(1, 3), Transfer.move(1, 3), Transfer.move(2, 3)]
  expect plan(batch, 0) fails :same_destination(0, 2)
}

test "a clash that's complete earlier is reported before one that starts earlier" {
  batch = [Transfer.move(1, 5), Transfer.move(2, 6), Transfer.move(3, 6), Transfer.move(4, 5)]
  expect plan(batch, 0) fails :same_destination(1, 2)
}

test "a clash says which transfers are at fault" {
  expect "{Clash.mentions_spare(4)}" == "transfer 4 mentions the spare place"
  expect "{Clash.same_destination(0, 2)}"
    == "transfers 0 and 2 send different sources to one destination"
}
