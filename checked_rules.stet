// The definitions that the claims of `plan_checked` are written in, along with those in rules.stet.
// None of them is compiled. `held` has the places that are held before the first step.

part of moveplan

pub spec fn has_no_problems<Place: Key>(
  batch: [Transfer<Place>],
  spare: Place,
  held: [Place],
) -> Bool {
  transfers_are_safe(batch, held) and not (held.has(spare) and has_cycle(batch))
}

// Whether each source holds something, and each destination that holds something is a source.
pub spec fn transfers_are_safe<Place: Key>(batch: [Transfer<Place>], held: [Place]) -> Bool {
  every transfer in batch {
    held.has(transfer.from) and (not held.has(transfer.to) or is_source(batch, transfer.to))
  }
}

pub spec fn is_source<Place: Key>(batch: [Transfer<Place>], place: Place) -> Bool {
  any transfer in batch { transfer.from == place }
}

pub spec fn has_cycle<Place: Key>(batch: [Transfer<Place>]) -> Bool {
  any cycle: List<Place> { cycle.size > 0 and is_cycle(cycle, batch) }
}

// Whether the batch really has this problem, and no earlier transfer has it with the same place.
pub spec fn has_problem<Place: Key>(
  problem: Problem,
  batch: [Transfer<Place>],
  spare: Place,
  held: [Place],
) -> Bool {
  match problem {
    :missing_source(at) => is_first_missing(at, batch, held)
    :lost_value(at) => is_first_lost(at, batch, held)
    :spare_in_use => held.has(spare) and has_cycle(batch)
  }
}

pub spec fn is_first_missing<Place: Key>(at: Int, batch: [Transfer<Place>], held: [Place]) -> Bool {
  0 <= at < batch.size
    and not held.has(batch[at].from)
    and every earlier in 0..at { batch[earlier].from != batch[at].from }
}

pub spec fn is_first_lost<Place: Key>(at: Int, batch: [Transfer<Place>], held: [Place]) -> Bool {
  0 <= at < batch.size
    and held.has(batch[at].to)
    and not is_source(batch, batch[at].to)
    and every earlier in 0..at { batch[earlier].to != batch[at].to }
}

// Whether each problem comes strictly before the next, so that none is given twice.
pub spec fn are_in_order(problems: [Problem]) -> Bool {
  every at in 1..problems.size { comes_before(problems[at - 1], problems[at]) }
}

pub spec fn comes_before(first: Problem, second: Problem) -> Bool {
  match (first, second) {
    (:spare_in_use, _) => false
    (_, :spare_in_use) => true
    (:missing_source(a), :lost_value(b)) => a <= b
    (:missing_source(a) | :lost_value(a), :missing_source(b) | :lost_value(b)) => a < b
  }
}

// What a place holds after these steps, or none if it's empty. Each held place starts with a value
// of its own, which is named after that place.
pub spec fn value_after<Place: Key + Copy>(
  steps: [Transfer<Place>],
  held: [Place],
  place: Place,
) -> Place? {
  if origin(steps, place, true) is some(first) and held.has(first) { first } else { none }
}

// Whether everything that was held at the start is still held somewhere after each step.
pub spec fn loses_nothing<Place: Key + Copy>(steps: [Transfer<Place>], held: [Place]) -> Bool {
  every done in 0..=steps.size {
    every value in held {
      any place: Place { value_after(steps[..done], held, place) == some(value) }
    }
  }
}

// Whether each step sends a value to another place, which is empty or has been copied.
pub spec fn is_reversible<Place: Key + Copy>(steps: [Transfer<Place>], held: [Place]) -> Bool {
  every at, step in steps { can_follow(steps[..at], step, held) }
}

pub spec fn can_follow<Place: Key + Copy>(
  earlier: [Transfer<Place>],
  step: Transfer<Place>,
  held: [Place],
) -> Bool {
  step.from != step.to
    and value_after(earlier, held, step.from) is not none
    and (value_after(earlier, held, step.to) is none or is_copied(earlier, step.to))
}

// Whether the last step to touch this place copied its value elsewhere.
pub spec fn is_copied<Place: Key + Copy>(steps: [Transfer<Place>], place: Place) -> Bool {
  last = steps.last() else return false
  if last.to == place { return false }
  if last.from == place { return last.kind == :copy }
  is_copied(steps[..steps.size - 1], place)
}
