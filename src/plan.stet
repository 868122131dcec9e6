// Decides what a delivery does with each name in the delivery folder.
import ./outbox { Found }
import ./pictures { Hash, Id }

// What the program may have delivered under one name. While a file is being replaced, that's both
// pictures, since a kill could leave either.
pub type Receipt = List<Hash>

pub type Step =
  | keep(Hash)
  | write(Id, replaced: Hash?)
  | remove(Hash)
  | forget       // the name isn't needed, and nothing of the program's has it
  | avoid(Text)  // this path is in the way
  | skip         // the survey failed here

// `wanted` is the picture that belongs at `path`, if any does.
pub fn step(path: Str, wanted: Id?, receipt: Receipt, found: Found) -> Step {
  // A file is only replaced or removed if it has bytes that were delivered under its name.
  claim if result is :remove(held) | :write(_, some(held)) {
    found.files.get(path) == held and receipt.has(held)
  }

  // A name that's needed is never given up, and only gets its own picture.
  claim if result is :remove(_) | :forget { wanted is none }
  claim if result is :write(picture, _) { wanted == picture }

  // A file is kept as it is just when it's already right, whoever put it there.
  claim (result is :keep(_))
    == (not found.is_unknown(path)
      and wanted is some(picture)
      and found.files.get(path) is some(held)
      and held == pictures.hash(picture))

  // No file of the program's is left outdated, unless the survey failed.
  claim if found.failures.is_empty() and found.files.get(path) is some(held) and receipt.has(held) {
    result is :keep(_) | :remove(_) | :write(_, some(_))
  }

  if found.is_unknown(path) { return :skip }
  if found.files.get(path) is some(held) {
    if wanted is some(picture) and pictures.hash(picture) == held { return :keep(held) }
    if receipt.has(held) {
      return if wanted is some(picture) { :write(picture, held) } else { :remove(held) }
    }
  }

  if wanted is some(picture) {
    if found.occupant(path) is some(obstacle) { :avoid(obstacle) } else { :write(picture, none) }
  } else if found.unreadable.has(path) and not receipt.is_empty() {
    :avoid(path)
  } else {
    :forget
  }
}

// Returns the receipt to save before this step is taken, in place of the `earlier` one.
pub fn Step.receipt(self, path: Str, earlier: Receipt, found: Found) -> Receipt {
  match self {
    :keep(held) | :remove(held) => [held]
    :write(picture, replaced) => write_receipt(picture, replaced)
    :avoid(_) => if found.unreadable.has(path) { earlier } else { [] }
    :forget => []
    :skip => earlier
  }
}

pub fn write_receipt(picture: Id, replaced: Hash?) -> Receipt {
  hash = copy pictures.hash(picture)
  if replaced is some(held) { [held, hash] } else { [hash] }
}

pub proof fn receipts_are_true(path: Str, wanted: Id?, earlier: Receipt, found: Found) {
  // Nobody else's bytes become the program's, unless they're the right ones for that name.
  claim every hash in step(path, wanted, earlier, found).receipt(path, earlier, found) {
    earlier.has(hash) or (wanted is some(picture) and hash == pictures.hash(picture))
  }

  // A kill leaves the program's old file or its new one, and the receipt has both.
  claim if found.files.get(path) is some(held) and earlier.has(held) {
    step(path, wanted, earlier, found).receipt(path, earlier, found).has(held)
  }

  claim if step(path, wanted, earlier, found) is :write(picture, _) {
    step(path, wanted, earlier, found).receipt(path, earlier, found).has(pictures.hash(picture))
  }
}
