fn sources_in_order(writers: [Int?]) -> List<Int> { turns(writers).map(turn => turn.source) }

test "independent sources keep their order" {
  expect sources_in_order([none, none, none]) == [0, 1, 2]
}

test "a source goes before its writer" {
  expect sources_in_order([none, 0, 1]) == [2, 1, 0]
  expect sources_in_order([1, 2, none]) == [0, 1, 2]
  expect sources_in_order([none, 0, 0]) == [1, 2, 0]
}

test "each cycle is marked at its first turn" {
  expect turns([1, 0, 3, 4, 2]) == [
    Turn { source: 1, cycle_size: 2 },
    Turn { source: 0 },
    Turn { source: 4, cycle_size: 3 },
    Turn { source: 2 },
    Turn { source: 3 },
  ]
}

test "sources that a cycle writes to go before it, and aren't part of it" {
  expect turns([1, 2, 1, 2]) == [
    Turn { source: 0 },
    Turn { source: 3 },
    Turn { source: 2, cycle_size: 2 },
    Turn { source: 1 },
  ]
}
