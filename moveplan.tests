test "two different sources for one destination are refused" {
  batch = [Transfer.move("a", "c"), Transfer.move("x", "y"), Transfer.copy("b", "c")]
  expect check_batch(batch, "spare") fails :same_destination(0, 2)
}

test "a place that's sent to itself can't receive anything else" {
  batch = [Transfer.move("a", "a"), Transfer.move("b", "a")]
  expect check_batch(batch, "spare") fails :same_destination(0, 1)
}

test "a repeated transfer isn't a clash" {
  batch = [Transfer.move(1, 2), Transfer.copy(1, 2)]
  expect check_batch(batch, 0) == Map.of_pairs([(2, 1)])
}

test "the spare is refused as a source, a destination or both" {
  (from, to) = each(("spare", "c"), ("c", "spare"), ("spare", "spare"))
  batch = [Transfer.move("a", "b"), Transfer.copy(from, to)]
  expect check_batch(batch, "spare") fails :mentions_spare(1)
}

test "the earliest clash is the one that's reported" {
  batch = [Transfer.move(1, 3), Transfer.move(2, 3), Transfer.move(0, 3)]
  expect check_batch(batch, 0) fails :same_destination(0, 1)
  expect check_batch(batch, 2) fails :mentions_spare(1)
}

test "a clash says which transfers are at fault" {
  expect "{Clash.mentions_spare(4)}" == "transfer 4 mentions the spare place"
  expect "{Clash.same_destination(0, 2)}"
    == "transfers 0 and 2 send different sources to one destination"
}
