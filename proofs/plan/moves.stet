// The lemmas behind the claims that `plan` only makes the moves and copies that were asked for.

part of moveplan

spec fn Job.knows_moves(self) -> Bool {
  @has_batch() and @is_grouped() and ends_with_moves(@sources, @batch)
}

// Whether the steps that `after` adds to `before` are all copies, apart from `last`.
spec fn adds_copies_and<Place: Key>(
  before: [Transfer<Place>],
  after: [Transfer<Place>],
  last: Transfer<Place>,
) -> Bool {
  every step in after { step.kind == :copy or step == last or before.has(step) }
}

proof fn saving_is_asked_for<Place: Key + Copy>(
  job: Job<Place>,
  before: [Transfer<Place>],
  after: [Transfer<Place>],
  source: Int,
) {
  require job.has_batch(), 0 <= source < job.sources.size
  require moves_only_as_asked(before, job.batch, job.spare)

  spec kind = job.sources.value_at(source).kind

  require after == before + [Transfer { kind, from: job.sources.key_at(source), to: job.spare }]

  claim moves_only_as_asked(after, job.batch, job.spare)
}

// A source's value is sent from its own place with its own kind of step, or else from the spare.
proof fn sending_is_asked_for<Place: Key + Copy>(
  job: Job<Place>,
  before: [Transfer<Place>],
  after: [Transfer<Place>],
  position: Int,
) {
  require job.knows_moves(), 0 <= position < job.sources.size

  spec place = job.sources.key_at(position)
  spec source = job.sources.value_at(position)
  spec direct = Transfer<Place> { kind: source.kind, from: place, to: source.last }
  spec from_spare = Transfer { kind: Kind.move, from: job.spare, to: source.last }

  require moves_only_as_asked(before, job.batch, job.spare)
  require adds_copies_and(before, after, direct) or adds_copies_and(before, after, from_spare)

  claim moves_only_as_asked(after, job.batch, job.spare)
}

// Whether each step that `after` adds to `before` goes from `holder` to a destination of `source`.
spec fn adds_only_from<Place: Key>(
  before: [Transfer<Place>],
  after: [Transfer<Place>],
  holder: Place,
  source: Source<Place>,
) -> Bool {
  every step in after {
    before.has(step)
      or (step.from == holder and (step.to == source.last or source.copies.has(step.to)))
  }
}

proof fn sending_keeps_to_batch<Place: Key + Copy>(
  job: Job<Place>,
  before: [Transfer<Place>],
  after: [Transfer<Place>],
  position: Int,
) {
  require job.has_batch(), job.is_grouped(), 0 <= position < job.sources.size

  spec place = job.sources.key_at(position)
  spec source = job.sources.value_at(position)

  require keeps_to_batch(before, job.batch, job.spare)
  require adds_only_from(before, after, place, source)
    or adds_only_from(before, after, job.spare, source)

  claim keeps_to_batch(after, job.batch, job.spare)

  prove every to: Place {
    if to == source.last or source.copies.has(to) { goes_to(job.source_of, place, to) }
  }
}
