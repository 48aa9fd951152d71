// The definitions that the claims of `plan_skipping` are written in, along with those in rules.stet
// and checked_rules.stet. None of them is compiled.

part of moveplan

// Whether the batch has no problems, other than lost values.
pub spec fn can_skip<Place: Key>(batch: [Transfer<Place>], spare: Place, held: [Place]) -> Bool {
  (every transfer in batch { held.has(transfer.from) })
    and not (held.has(spare) and has_cycle(batch))
}
