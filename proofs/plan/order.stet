// The lemma behind the claims of `turns`.

part of order

// Whether `path` leads from writer to writer, and on to `next`, through sources that have no turn.
spec fn is_path(path: [Int], next: Int?, writers: [Int?], later: [Turn]) -> Bool {
  (if next is some(source) { 0 <= source < writers.size } else { true })
    and every i, source in path {
      0 <= source < writers.size
        and not has_turn(later, source)
        and writers[source] == (if i + 1 < path.size { some(path[i + 1]) } else { next })
        and every j, other in path { source != other or i == j }
    }
}

spec fn is_turn_at(turn: Turn, path: [Int], next: Int?, at: Int) -> Bool {
  require 0 <= at < path.size

  turn.source == path[at] and turn.cycle_size == if next == path[at] { path.size - at } else { 0 }
}

// A schedule is still one after a finished path's turns are put in front of it.
proof fn path_goes_first(path: [Int], next: Int?, writers: [Int?], later: [Turn], all: [Turn]) {
  require is_schedule(later, writers), is_path(path, next, writers, later)
  require if next is some(source) { has_turn(later, source) or path.has(source) }
  require all.size == path.size + later.size, all[path.size..] == later
  require every at in 0..path.size { is_turn_at(all[at], path, next, at) }
  claim no_repeats(all)
  claim writers_wait(all, writers)
  claim cycles_are_real(all, writers)
  claim is_schedule(all, writers)
  claim every source in 0..writers.size {
    has_turn(all, source) == (has_turn(later, source) or path.has(source))
  }
}
