// Decides in what order the sources send their values, and finds the cycles that stand in the way.
//
// The sources are numbered from 0. A source's writer is the other source, if any, whose value is
// going to its place. So a source has to send its own value before its writer does.

// One source's turn to send its value. If a cycle starts here, `cycle_size` is the number of turns
// in it, and otherwise it's 0. Each source in a cycle is overwritten by the next, and the last by
// the first, so the last one's value has to be saved before the cycle starts.
pub data Turn { source: Int, cycle_size: Int = 0 }

// Gives each source one turn, which comes before its writer's unless it's the last of a cycle.
pub fn turns(writers: [Int?]) -> List<Turn> {
  var backward = List<Turn>(), seen = List.filled(writers.size, false), path = List<Int>()
  for start in reverse 0..writers.size {
    // A source has only one writer, so all that must wait for `start` lie along one path. It ends
    // at a source with no writer, or runs into an earlier path, or runs into itself.
    var next: Int? = start
    while next is some(source) and not seen[source] {
      seen[source] = true
      path.push(source)
      next = writers[source]
    }

    // The path may have run into an earlier one, so its turns come before all of those.
    for at, source in reverse path {
      backward.push(Turn { source, cycle_size: if next == source { path.size - at } else { 0 } })
    }

    path.clear()
  }

  backward.reverse()
  backward
}
