// The definitions that the claims of `plan_skipping` are written in, along with those in rules.stet
// and checked_rules.stet. None of them is compiled.

part of moveplan

// Whether the batch has no problems, other than lost values.
pub spec fn can_skip<Place: Key>(batch: [Transfer<Place>], spare: Place, held: [Place]) -> Bool {
  (every transfer in batch { held.has(transfer.from) })
    and not (held.has(spare) and has_cycle(batch))
}

// The batch with the transfers at these indexes left out.
pub spec fn remaining<Place: Key + Copy>(
  batch: [Transfer<Place>],
  skipped: [Int],
) -> [Transfer<Place>] {
  claim result.size <= batch.size

  last = batch.last() else return []
  earlier = remaining(batch[..batch.size - 1], skipped)
  if skipped.has(batch.size - 1) { earlier } else { earlier + [last] }
}

// Whether these are indexes below `end`, in rising order, with none given twice.
pub spec fn are_rising(skipped: [Int], end: Int) -> Bool {
  (every at in skipped { 0 <= at < end })
    and every i in 1..skipped.size { skipped[i - 1] < skipped[i] }
}

// Whether a transfer is skipped exactly when its destination holds something, and isn't the source
// of any transfer that remains.
pub spec fn skips_taken<Place: Key + Copy>(
  skipped: [Int],
  batch: [Transfer<Place>],
  held: [Place],
) -> Bool {
  every at, transfer in batch {
    skipped.has(at)
      == (held.has(transfer.to) and not is_source(remaining(batch, skipped), transfer.to))
  }
}

// Whether no skipped transfer could have gone ahead safely, along with any choice of the others.
// Without this, `skips_taken` would allow a whole cycle to be skipped.
pub spec fn skips_fewest<Place: Key>(
  skipped: [Int],
  batch: [Transfer<Place>],
  held: [Place],
) -> Bool {
  every choice: List<Transfer<Place>> {
    if is_safe_choice(choice, batch, held) {
      every at, transfer in batch { not (skipped.has(at) and choice.has(transfer)) }
    }
  }
}

pub spec fn is_safe_choice<Place: Key>(
  choice: [Transfer<Place>],
  batch: [Transfer<Place>],
  held: [Place],
) -> Bool {
  transfers_are_safe(choice, held) and every transfer in choice { batch.has(transfer) }
}

// Whether, after the steps, a skipped transfer's destination has its own value and not its
// source's, and every other transfer's destination has its source's.
pub spec fn is_done_or_skipped<Place: Key + Copy>(
  steps: [Transfer<Place>],
  skipped: [Int],
  batch: [Transfer<Place>],
  held: [Place],
) -> Bool {
  every at, transfer in batch {
    value = value_after(steps, held, transfer.to)
    if skipped.has(at) {
      value == some(transfer.to) and transfer.to != transfer.from
    } else {
      value == some(transfer.from)
    }
  }
}
