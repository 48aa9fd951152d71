// Checks a batch against the places that hold something, so that its plan can't lose a value.

part of moveplan

// Why a batch isn't safe to start. Each number is the index of the first transfer in the batch that
// has this problem with its place.
pub type Problem =
  | missing_source(Int)  // Its source is empty.
  | lost_value(Int)      // Its destination holds something, and isn't the source of any transfer.
  | spare_in_use         // The spare holds something, and the batch has a cycle.

Problem is Shown {
  fn text(self) -> Text {
    match self {
      :missing_source(at) => "the source of transfer {at} is missing"
      :lost_value(at) => "transfer {at} would destroy the value at its destination"
      :spare_in_use => "the spare place is in use, and a cycle needs it"
    }
  }
}

// All of a batch's problems, in the order of their transfers. For one transfer, a missing source
// comes before a lost value. The spare comes last.
pub data Problems { all: List<Problem> }

Problems is Shown {
  fn text(self) -> Text { @all.map(problem => "{problem}").join("; ") }
}

// Returns the same steps as `plan`, if they can be performed without losing a value. `held` has the
// places that hold something now, in any order, and every other place is taken to be empty.
pub fn plan_checked<Place: Key + Copy>(
  batch: [Transfer<Place>],
  spare: Place,
  held: [Place],
) -> List<Transfer<Place>> fails Clash | Problems {
  claim terminates
  claim never panics except ["deep values"]  // As for `plan`.

  claim succeeds == (is_allowed(batch, spare) and has_no_problems(batch, spare, held))
  claim if succeeds { result == plan(batch, spare) }
  claim if succeeds { loses_nothing(result, held) and is_reversible(result, held) }

  claim if fails Clash(clash) {
    is_real(clash, batch, spare) and is_earliest(clash, batch, spare)
  }

  claim if fails Problems(found) {
    is_allowed(batch, spare)
      and not found.all.is_empty()
      and are_in_order(found.all)
      and every problem: Problem {
        found.all.has(problem) == has_problem(problem, batch, spare, held)
      }
  }

  steps = plan(batch, spare)
  var problems = transfer_problems(batch, held)
  proof some_transfer_is_first(problems, batch, held)

  // A plan writes to the spare exactly when the batch has a cycle.
  proof spare_is_for_cycles(steps, batch, spare)
  if held.has(spare) and steps.any(step => step.to == spare) { problems.push(:spare_in_use) }
  if not problems.is_empty() { fail Problems { all: problems } }

  proof checked_plan_is_safe(steps, batch, spare, held)
  steps
}

// Returns the missing sources and the lost values, each at the first transfer that has it.
fn transfer_problems<Place: Key + Copy>(batch: [Transfer<Place>], held: [Place]) -> List<Problem> {
  claim lists_problems(result, batch, held, batch.size, batch.size)

  full = Set.of(held)
  var sources = Set<Place>()
  for at, transfer in batch {
    invariant every place: Place { sources.has(place) == is_source(batch[..at], place) }

    sources.add(transfer.from)
  }

  var problems = List<Problem>(), missing = Set<Place>(), lost = Set<Place>()
  for at, transfer in batch {
    invariant lists_problems(problems, batch, held, at, at)
    invariant every place: Place {
      missing.has(place) == (not held.has(place) and any i in 0..at { batch[i].from == place })
    }

    invariant every place: Place {
      lost.has(place)
        == (held.has(place)
          and not is_source(batch, place)
          and any i in 0..at { batch[i].to == place })
    }

    spec unchecked = problems
    if not full.has(transfer.from) and missing.add(transfer.from) {
      problems.push(:missing_source(at))
    }

    proof source_is_checked(unchecked, problems, batch, held, at)
    spec half_checked = problems
    if full.has(transfer.to) and not sources.has(transfer.to) and lost.add(transfer.to) {
      problems.push(:lost_value(at))
    }

    proof destination_is_checked(half_checked, problems, batch, held, at)
  }

  problems
}
