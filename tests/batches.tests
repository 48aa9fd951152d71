// The batches and the held places that the other tests try. Places are numbered from 0.

import moveplan { Kind, Transfer }

// There are few places, so that generated transfers often overlap.
pub const place_count = 7
pub const spare = 0

pub type AnyPlace = Int where 0 <= it < place_count
pub type OrdinaryPlace = Int where 1 <= it < place_count

// A generated batch with no clash. Its transfers are in any order, and may be repeated.
pub data AllowedBatch {
  source_of: [OrdinaryPlace; place_count],
  picks: List<(Kind, OrdinaryPlace)>,
}

pub fn AllowedBatch.list(self) -> List<Transfer<Int>> {
  @picks.map(((kind, to)) => Transfer<Int> { kind, from: @source_of[to], to })
}

// Generated transfers that follow no rule, so they may clash or mention the spare.
pub data AnyTransfers { picks: List<(Kind, AnyPlace, AnyPlace)> }

pub fn AnyTransfers.list(self) -> List<Transfer<Int>> {
  @picks.map(((kind, from, to)) => Transfer<Int> { kind, from, to })
}

// A small batch has four places, and the spare makes five.
pub const small_place_count = 5

// Runs the test once for each small batch that has at most one transfer to each place.
pub fn each_small_batch() -> List<Transfer<Int>> {
  var batch = List<Transfer<Int>>()
  for to in 1..small_place_count {
    from = each(0..small_place_count)
    if from != spare { batch.push(Transfer { kind: each(:move, :copy), from, to }) }
  }

  batch
}

pub fn sources(batch: [Transfer<Int>]) -> List<Int> { batch.map(transfer => transfer.from) }

pub fn numbers_below(end: Int) -> List<Int> { List.filled_by(end, number => number) }

// Every way to choose which of the places below `end` are held.
pub fn choices_of_held(end: Int) -> List<List<Int>> {
  List.filled_by(1 << end, bits => numbers_below(end).filter(place => ((bits >> place) & 1) == 1))
}
