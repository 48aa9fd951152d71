// Decides in what order the sources send their values, and finds the cycles that stand in the way.
//
// The sources are numbered from 0. A source's writer is the other source, if any, whose value is
// going to its place. So a source has to send its own value before its writer does.

part proofs/plan/order

// One source's turn to send its value. If a cycle starts here, `cycle_size` is the number of turns
// in it, and otherwise it's 0. Each source in a cycle is overwritten by the next, and the last by
// the first, so the last one's value has to be saved before the cycle starts.
pub data Turn { source: Int, cycle_size: Int = 0 }

// Gives each source one turn, which comes before its writer's unless it's the last of a cycle.
pub fn turns(writers: [Int?]) -> List<Turn> {
  proved require every writer in writers {
    if writer is some(source) { 0 <= source < writers.size }
  }

  claim is_schedule(result, writers)
  claim every source in 0..writers.size { has_turn(result, source) }

  var backward = List<Turn>(), seen = List.filled(writers.size, false), path = List<Int>()
  for first in reverse 0..writers.size {
    // The turns so far are a complete schedule for the sources that have been seen.
    invariant is_schedule(backward.reversed(), writers)

    spec later = backward.reversed()

    // A source has only one writer, so all that must wait for `first` lie along one path. It ends
    // at a source with no writer, or runs into an earlier path, or runs into itself.
    var next: Int? = first
    while next is some(source) and not seen[source] {
      // Each source on the path is written by the next, and none of them has a turn yet.
      invariant is_path(path, next, writers, later)
      invariant every i in 0..writers.size { seen[i] == (has_turn(later, i) or path.has(i)) }
      invariant every i in first + 1..writers.size { seen[i] }
      invariant seen[first] or next == first
      decreases seen.count(is_seen => not is_seen)

      seen[source] = true
      path.push(source)
      next = writers[source]
    }

    // The path may have run into an earlier one, so its turns come before all of those.
    for at, source in reverse path {
      invariant backward.size == later.size + path.size - at
      invariant every k in 0..later.size { backward[k] == later[later.size - 1 - k] }
      invariant every k in at..path.size {
        is_turn_at(backward[later.size + path.size - 1 - k], path, next, k)
      }

      backward.push(Turn { source, cycle_size: if next == source { path.size - at } else { 0 } })
    }

    proof path_goes_first(path, next, writers, later, backward.reversed())
    path.clear()
  }

  backward.reverse()
  backward
}

// The claims above are written in terms of these definitions, which are never compiled.

pub spec fn has_turn(turns: [Turn], source: Int) -> Bool {
  any turn in turns { turn.source == source }
}

pub spec fn is_schedule(turns: [Turn], writers: [Int?]) -> Bool {
  (every at, turn in turns {
    0 <= turn.source < writers.size and 0 <= turn.cycle_size <= turns.size - at
  })
    and no_repeats(turns)
    and writers_wait(turns, writers)
    and cycles_are_real(turns, writers)
}

pub spec fn no_repeats(turns: [Turn]) -> Bool {
  every i, a in turns {
    every j, b in turns { a.source != b.source or i == j }
  }
}

// Each source's writer has a turn, and it's a later one unless the two begin and end a cycle.
pub spec fn writers_wait(turns: [Turn], writers: [Int?]) -> Bool {
  every i, turn in turns {
    if writers.get(turn.source) is some(some(writer)) {
      any j in 0..turns.size {
        turns[j].source == writer and (i < j or j + turns[j].cycle_size - 1 == i)
      }
    }
  }
}

// In a cycle, each source is written by the next and the last by the first. No two cycles overlap.
pub spec fn cycles_are_real(turns: [Turn], writers: [Int?]) -> Bool {
  every first, turn in turns {
    every at in first..min(first + turn.cycle_size, turns.size) {
      next = if at + 1 < min(first + turn.cycle_size, turns.size) { at + 1 } else { first }
      writers.get(turns[at].source) == some(some(turns[next].source))
        and (at == first or turns[at].cycle_size == 0)
    }
  }
}
