// The definitions that the claims of `plan_checked` and `way_back` are written in, along with those
// in rules.stet. None of them is compiled.

part of moveplan

pub spec fn has_no_problems<Place: Key>(
  batch: [Transfer<Place>],
  spare: Place,
  held: [Place],
) -> Bool {
  transfers_are_safe(batch, held) and not (held.has(spare) and has_cycle(batch))
}

// Whether each source holds something, and each destination that holds something is a source.
pub spec fn transfers_are_safe<Place: Key>(batch: [Transfer<Place>], held: [Place]) -> Bool {
  every transfer in batch {
    held.has(transfer.from) and (not held.has(transfer.to) or is_source(batch, transfer.to))
  }
}

pub spec fn is_source<Place: Key>(batch: [Transfer<Place>], place: Place) -> Bool {
  any transfer in batch { transfer.from == place }
}

pub spec fn has_cycle<Place: Key>(batch: [Transfer<Place>]) -> Bool {
  any cycle: List<Place> { cycle.size > 0 and is_cycle(cycle, batch) }
}

// Whether the batch really has this problem, and no earlier transfer has it with the same place.
pub spec fn has_problem<Place: Key>(
  problem: Problem,
  batch: [Transfer<Place>],
  spare: Place,
  held: [Place],
) -> Bool {
  match problem {
    :missing_source(at) => is_first_missing(at, batch, held)
    :lost_value(at) => is_first_lost(at, batch, held)
    :spare_in_use => held.has(spare) and has_cycle(batch)
  }
}

pub spec fn is_first_missing<Place: Key>(at: Int, batch: [Transfer<Place>], held: [Place]) -> Bool {
  0 <= at < batch.size
    and not held.has(batch[at].from)
    and every earlier in 0..at { batch[earlier].from != batch[at].from }
}

pub spec fn is_first_lost<Place: Key>(at: Int, batch: [Transfer<Place>], held: [Place]) -> Bool {
  0 <= at < batch.size
    and held.has(batch[at].to)
    and not is_source(batch, batch[at].to)
    and every earlier in 0..at { batch[earlier].to != batch[at].to }
}

// Whether each problem comes strictly before the next, so that none is given twice.
pub spec fn are_in_order(problems: [Problem]) -> Bool {
  every at in 1..problems.size { comes_before(problems[at - 1], problems[at]) }
}

pub spec fn comes_before(first: Problem, second: Problem) -> Bool {
  match (first, second) {
    (:spare_in_use, _) => false
    (_, :spare_in_use) => true
    (:missing_source(a), :lost_value(b)) => a <= b
    (:missing_source(a) | :lost_value(a), :missing_source(b) | :lost_value(b)) => a < b
  }
}
