// Checks a batch against the places that hold something, so that its plan can't lose a value.

part of moveplan

// Why a batch isn't safe to start. Each number is the index of the first transfer in the batch that
// has this problem with its place.
pub type Problem =
  | missing_source(Int)  // Its source is empty.
  | lost_value(Int)      // Its destination holds something, and isn't the source of any transfer.
  | spare_in_use         // The spare holds something, and the batch has a cycle.

Problem is Shown {
  fn text(self) -> Text {
    match self {
      :missing_source(at) => "the source of transfer {at} is missing"
      :lost_value(at) => "transfer {at} would destroy the value at its destination"
      :spare_in_use => "the spare place is in use, and a cycle needs it"
    }
  }
}

// All of a batch's problems, in the order of their transfers. For one transfer, a missing source
// comes before a lost value. The spare comes last.
pub data Problems { all: List<Problem> }

Problems is Shown {
  fn text(self) -> Text { @all.map(problem => "{problem}").join("; ") }
}

// Returns the same steps as `plan`, if they can be performed without losing a value. `held` has the
// places that hold something now, in any order, and every other place is taken to be empty.
pub fn plan_checked<Place: Key + Copy>(
  batch: [Transfer<Place>],
  spare: Place,
  held: [Place],
) -> List<Transfer<Place>> fails Clash | Problems {
  steps = plan(batch, spare)
  var problems = transfer_problems(batch, Set.of(held))

  // A plan writes to the spare exactly when the batch has a cycle.
  if held.has(spare) and steps.any(step => step.to == spare) { problems.push(:spare_in_use) }
  if not problems.is_empty() { fail Problems { all: problems } }
  steps
}

// Returns the missing sources and the lost values, each at the first transfer that has it.
fn transfer_problems<Place: Key + Copy>(
  batch: [Transfer<Place>],
  held: Set<Place>,
) -> List<Problem> {
  var sources = Set<Place>()
  for transfer in batch { sources.add(transfer.from) }

  var problems = List<Problem>(), missing = Set<Place>(), lost = Set<Place>()
  for at, transfer in batch {
    if not held.has(transfer.from) and missing.add(transfer.from) {
      problems.push(:missing_source(at))
    }

    if held.has(transfer.to) and not sources.has(transfer.to) and lost.add(transfer.to) {
      problems.push(:lost_value(at))
    }
  }

  problems
}
