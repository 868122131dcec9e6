// What the artist means by moving a link.
import ./catalog { Catalog }
import ./layout { Links, Spot }
import ./moves { Move }
import ./tidy { Contents }

// `placed` are the links that were there before the artist's changes.
pub fn update_pins(edit known: Catalog, moved: [Move], placed: Links, found: Contents) {
  // Unless the artist has moved or deleted a link, every pin stays.
  claim if moved.is_empty() and every path, picture in placed { found.links.get(path) == picture } {
    identical(known.pins, old known.pins)
  }

  for path, picture in placed {
    if found.links.get(path) == picture or found.others.has(path) { continue }
    spot = Spot.of(path) else continue
    if spot.role == :pin
        and known.pins.get(spot.video) == picture
        and is_released(spot, picture, moved, found) {
      known.release(spot.video)
    }
  }

  for move in moved {
    if move.to.role == :pin { known.pin(move.to.video, move.picture) }
  }
}

// Judges a pin whose link is no longer at `spot`. Deleting a video's whole folder says nothing
// about its pin, so that folder is made again as it was.
fn is_released(spot: Spot, picture: Str, moved: [Move], found: Contents) -> Bool {
  has_other_link = found.links.any((path, shown) => {
    shown == picture
      and Spot.of(path) is some(other)
      and other.video == spot.video
      and other.role == :pin
  })

  not has_other_link and (found.folders.has(spot.video) or moved.any(move => move.from == spot))
}
