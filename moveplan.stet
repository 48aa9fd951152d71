// Turns a batch of simultaneous renames, moves and copies into safe single steps, using one spare
// place to break cycles.

pub module

// A move leaves its source empty, and a copy leaves it as it was. A rename is a move.
pub type Kind = move | copy

// Sends the value in one place to another, replacing whatever is there. A batch is a list of these
// that are meant to happen at once, and a plan is a list to perform one at a time.
pub data Transfer<Place> { kind: Kind, from: Place, to: Place }

pub fn Transfer.move(take from: Place, take to: Place) -> Transfer<Place> {
  Transfer { kind: :move, from, to }
}

pub fn Transfer.copy(take from: Place, take to: Place) -> Transfer<Place> {
  Transfer { kind: :copy, from, to }
}

// Why a batch was refused. Each number is the index of a transfer in the batch.
pub type Clash =
  | same_destination(Int, Int)  // Their sources differ. The earlier transfer comes first.
  | mentions_spare(Int)

Clash is Shown {
  fn text(self) -> Text {
    match self {
      :same_destination(first, second) =>
        "transfers {first} and {second} send different sources to one destination"
      :mentions_spare(at) => "transfer {at} mentions the spare place"
    }
  }
}

// Returns the source of each destination, or fails with the first clash in the batch.
fn check_batch<Place: Key + Copy>(batch: [Transfer<Place>], spare: Place) -> Map<Place, Place>
    fails Clash {
  var source_of = Map<Place, Place>()
  for at, transfer in batch {
    if transfer.from == spare or transfer.to == spare { fail :mentions_spare(at) }
    if source_of.get_or_insert(transfer.to, transfer.from) != transfer.from {
      first = batch.find_where(other => other.to == transfer.to) else panic("it's in the batch")
      fail :same_destination(first, at)
    }
  }

  source_of
}
