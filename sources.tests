fn grouped(batch: [Transfer<Int>]) -> List<(Int, Source<Int>)> {
  group(batch, Map.of(batch, transfer => (transfer.to, transfer.from))).into_list()
}

test "a source's move is its last step, wherever it is in the batch" {
  batch = [Transfer.copy(1, 2), Transfer.move(1, 3), Transfer.copy(1, 4)]
  expect grouped(batch) == [(1, Source { copies: [2, 4], last: 3, kind: :move })]
}

test "of several moves from one source, only the last stays a move" {
  batch = [Transfer.move(1, 2), Transfer.move(1, 3)]
  expect grouped(batch) == [(1, Source { copies: [2], last: 3, kind: :move })]
}

test "a repeated transfer counts once, and as a move if it's ever given as one" {
  batch = [Transfer.copy(1, 2), Transfer.move(1, 2), Transfer.copy(1, 2)]
  expect grouped(batch) == [(1, Source { copies: [], last: 2, kind: :move })]
}

test "a place that's only sent to itself isn't a source" {
  expect grouped([Transfer.move(1, 1)]).is_empty()
}

test "a place that's also sent to itself is never moved away" {
  batch = [Transfer.move(1, 1), Transfer.move(1, 2)]
  expect grouped(batch) == [(1, Source { copies: [], last: 2, kind: :copy })]
}
