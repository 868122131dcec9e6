// What the artist means by moving a link.
import ./catalog { Catalog, Place }
import ./grouping { Families }
import ./layout { Links, Spot }
import ./moves { Move }
import ./tidy { Contents }

// `placed` are the links that were there before the artist's changes.
pub fn update_pins(edit known: Catalog, moved: [Move], placed: Links, found: Contents) {
  // Unless the artist has moved or deleted a link, every pin stays.
  claim if moved.is_empty() and every path, picture in placed { found.links.get(path) == picture } {
    identical(known.pins, old known.pins)
  }

  for path, picture in placed {
    if found.links.get(path) == picture or found.others.has(path) { continue }
    spot = Spot.of(path) else continue
    if spot.role == :pin
        and known.pins.get(spot.video) == picture
        and is_released(spot, picture, moved, found) {
      known.release(spot.video)
    }
  }

  for move in moved {
    if move.to.role == :pin { known.pin(move.to.video, move.picture) }
  }
}

// Judges a pin whose link is no longer at `spot`. Deleting a video's whole folder says nothing
// about its pin, so that folder is made again as it was.
fn is_released(spot: Spot, picture: Str, moved: [Move], found: Contents) -> Bool {
  has_other_link = found.links.any((path, shown) => {
    shown == picture
      and Spot.of(path) is some(other)
      and other.video == spot.video
      and other.role == :pin
  })

  not has_other_link and (found.folders.has(spot.video) or moved.any(move => move.from == spot))
}

pub fn regroup(edit families: Families, moved: [Move]) {
  corrections = moved.filter_map(move => {
    from = try move.from
    if from.role == :pin or move.to.role == :pin { none } else { (move.picture, from, move.to) }
  })

  var alternatives = Map<Place, Place>()
  for (_, from, to) in corrections {
    if from.role != :alternative { continue }
    before = Place { video: from.video, alternative: from.name }
    alternatives[before] = destination(from, to, from.name)
  }

  families.move_alternatives(place => alternatives.get(place) else place)
  for (picture, from, to) in corrections {
    if from.role == :alternative { continue }
    place = destination(from, to, families.catalog.revision(picture).place.alternative)
    families.move_revision(picture, place)
  }

  // A video that has lost all its pictures was renamed or merged, so its other names follow too.
  var successors = Map.of(corrections, ((_, from, to)) => (from.video, to.video))
  for revision in families.catalog.survivors() { successors.swap_remove(revision.place.video) }
  families.move_alternatives(place => Place {
    ..place,
    video: successors.get(place.video) else place.video,
  })
}

// `alternative` is the one that the link's picture is in now.
fn destination(from: Spot, to: Spot, alternative: Str) -> Place {
  name = match (from.role, to.role) {
    (:alternative, :revision) => grouping.main_alternative
    (_, :alternative) if from.video == to.video or from.name != to.name => to.name
    else => alternative
  }

  Place { video: to.video, alternative: name.first_bytes(grouping.max_label_bytes) }
}
