// Decides what a delivery does with each name in the delivery folder.
import ./outbox { Found }
import ./pictures { Hash, Id }

// What the program may have delivered under one name. While a file is being replaced, that's both
// pictures, since a kill could leave either.
pub type Receipt = List<Hash>

pub type Step =
  | keep(Hash)
  | write(Id, replaced: Hash?)
  | remove(Hash)
  | forget       // the name isn't needed, and nothing of the program's has it
  | avoid(Text)  // this path is in the way
  | skip         // the survey failed here

// `wanted` is the picture that belongs at `path`, if any does.
pub fn step(path: Str, wanted: Id?, receipt: Receipt, found: Found) -> Step {
  if found.is_unknown(path) { return :skip }
  if found.files.get(path) is some(held) {
    if wanted is some(picture) and pictures.hash(picture) == held { return :keep(held) }
    if receipt.has(held) {
      return if wanted is some(picture) { :write(picture, held) } else { :remove(held) }
    }
  }

  if wanted is some(picture) {
    if found.occupant(path) is some(obstacle) { :avoid(obstacle) } else { :write(picture, none) }
  } else if found.unreadable.has(path) and not receipt.is_empty() {
    :avoid(path)
  } else {
    :forget
  }
}

// Returns the receipt to save before this step is taken, in place of the `earlier` one.
pub fn Step.receipt(self, path: Str, earlier: Receipt, found: Found) -> Receipt {
  match self {
    :keep(held) | :remove(held) => [held]
    :write(picture, replaced) => write_receipt(picture, replaced)
    :avoid(_) => if found.unreadable.has(path) { earlier } else { [] }
    :forget => []
    :skip => earlier
  }
}

pub fn write_receipt(picture: Id, replaced: Hash?) -> Receipt {
  hash = copy pictures.hash(picture)
  if replaced is some(held) { [held, hash] } else { [hash] }
}
