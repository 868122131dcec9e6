// What the artist means by moving a link.
import ./catalog { Catalog, Place }
import ./grouping { Families }
import ./layout { Links, Spot }
import ./moves { Move }
import ./pictures { Id }
import ./routes
import ./tidy { Contents }

// `placed` are the links that were there before the artist's changes.
pub fn update_pins(edit known: Catalog, moved: [Move], placed: Links, found: Contents) {
  // Unless the artist has moved or deleted a link, every pin stays.
  claim if moved.is_empty() and every path, picture in placed { found.links.get(path) == picture } {
    identical(known.pins, old known.pins)
  }

  // Whatever happens to other videos, a pin stays while its own link does, unless it gets a new
  // one.
  claim every video: Text {
    if not moved.any(move => move.asks_for_pin() and move.to.video == video)
        and has_its_pin_links(video, placed, found.links) {
      known.pins.get(video) == (old known.pins).get(video)
    }
  }

  // A link that's moved into pinned/ or over CURRENT always counts, and nothing else makes a pin.
  claim every move in moved {
    if move.asks_for_pin() {
      known.pins.get(move.to.video) is some(picture) and asks_for_pin(moved, move.to.video, picture)
    }
  }

  // A new link in pinned/ wins over a chosen one, and one that came along with a renamed folder.
  claim every move in moved {
    if move.to.role == :pin and not move.is_carried {
      known.pins.get(move.to.video) is some(picture) and is_new_pin(moved, move.to.video, picture)
    }
  }

  // Without one, a chosen link replaces any old pin, even in a renamed folder.
  claim every move in moved {
    if move.is_chosen {
      known.pins.get(move.to.video) is some(picture)
        and (is_choice(moved, move.to.video, picture) or is_new_pin(moved, move.to.video, picture))
    }
  }

  claim every video, picture in known.pins {
    (old known.pins).get(video) == picture or asks_for_pin(moved, video, picture)
  }

  // Emptying a video's pinned/ releases its pin.
  claim every path, picture in placed {
    if Spot.of(path) is some(spot)
        and spot.role == :pin
        and found.folders.has(spot.video)
        and not found.others.has(path)
        and (every other, _ in found.links { not is_pin_link(other, spot.video) })
        and not moved.any(move => move.asks_for_pin() and move.to.video == spot.video) {
      known.pins.get(spot.video) != picture
    }
  }

  // Pinning and releasing move no picture, and make none newer.
  claim identical(known.revisions, old known.revisions) and identical(known.files, old known.files)

  for path, picture in placed {
    if found.links.get(path) == picture or found.others.has(path) { continue }
    spot = Spot.of(path) else continue
    if spot.role == :pin
        and known.pins.get(spot.video) == picture
        and is_released(spot, picture, moved, found) {
      known.release(spot.video)
    }
  }

  requested = requested_pins(moved)
  spec remaining = known.pins
  for video, picture in requested {
    invariant every other: Text {
      known.pins.get(other)
        == if requested.has(other) and not _rest.has(other) {
          requested.get(other)
        } else {
          remaining.get(other)
        }
    }

    known.pin(video, picture)
  }
}

fn requested_pins(moved: [Move]) -> Map<Text, Id> {
  claim every move in moved { not move.asks_for_pin() or result.has(move.to.video) }
  claim every video, picture in result { asks_for_pin(moved, video, picture) }
  claim every move in moved {
    if move.to.role == :pin and not move.is_carried {
      result.get(move.to.video) is some(picture) and is_new_pin(moved, move.to.video, picture)
    }
  }

  claim every move in moved {
    if move.is_chosen {
      result.get(move.to.video) is some(picture)
        and (is_choice(moved, move.to.video, picture) or is_new_pin(moved, move.to.video, picture))
    }
  }

  // Each kind of request replaces those before it.
  var pins = Map<Text, Id>()
  add_pins(edit pins, moved.filter(move => move.to.role == :pin and move.is_carried))
  add_pins(edit pins, moved.filter(move => move.is_chosen))
  add_pins(edit pins, moved.filter(move => move.to.role == :pin and not move.is_carried))
  pins
}

fn add_pins(edit pins: Map<Text, Id>, requests: [Move]) {
  claim every video: Text {
    if requests.any(move => move.to.video == video) {
      any move in requests { move.to.video == video and pins.get(video) == move.picture }
    } else {
      pins.get(video) == (old pins).get(video)
    }
  }

  for move in requests { pins[move.to.video] = move.picture }
}

// Takes the pins from the links, for when the records are lost. `copied` names the copies.
pub fn restore_pins(edit known: Catalog, found: Links, copied: Set<Id>) {
  // A link in pinned/ to a picture's copy gives its video a pin, whatever became of the export.
  claim every path, picture in found {
    if Spot.of(path) is some(spot)
        and spot.role == :pin
        and copied.has(picture)
        and pictures.is_id(picture) {
      known.pins.has(spot.video)
    }
  }

  // Nothing else is pinned.
  claim every video, picture in known.pins {
    (old known.pins).get(video) == picture or any path, shown in found {
      shown == picture and copied.has(picture) and is_pin_link(path, video)
    }
  }

  // The exports keep their places and their dates.
  claim every id, revision in old known.revisions { known.revisions.get(id) == revision }

  current = layout.current_pictures(found)
  for path, picture in found {
    spot = Spot.of(path) else continue
    if spot.role != :pin or not copied.has(picture) or not pictures.is_id(picture) { continue }

    // Of two links, the one that CURRENT agrees with is the old pin, which the other replaces.
    if known.pins.has(spot.video) and current.has((spot.video, picture)) { continue }
    name = if spot.name == layout.current_name { routes.main_alternative } else { spot.name[..] }
    known.restore_pin(picture, Place {
      video: spot.video,
      alternative: name.first_bytes(routes.max_label_bytes),
    })
  }
}

pub spec fn is_pin_link(path: Str, video: Str) -> Bool {
  Spot.of(path) is some(spot) and spot.video == video and spot.role == :pin
}

spec fn has_its_pin_links(video: Str, placed: Links, found: Links) -> Bool {
  every path, picture in placed { not is_pin_link(path, video) or found.get(path) == picture }
}

spec fn asks_for_pin(moved: [Move], video: Str, picture: Str) -> Bool {
  any move in moved {
    move.asks_for_pin() and move.to.video == video and move.picture == picture
  }
}

spec fn is_choice(moved: [Move], video: Str, picture: Str) -> Bool {
  any move in moved {
    move.is_chosen and move.to.video == video and move.picture == picture
  }
}

spec fn is_new_pin(moved: [Move], video: Str, picture: Str) -> Bool {
  any move in moved {
    move.to.role == :pin
      and move.to.video == video
      and move.picture == picture
      and not move.is_carried
  }
}

// Judges a pin whose link is no longer at `spot`. Deleting a video's whole folder says nothing
// about its pin, so that folder is made again as it was.
fn is_released(spot: Spot, picture: Str, moved: [Move], found: Contents) -> Bool {
  has_other_link = found.links.any((path, shown) => {
    shown == picture
      and Spot.of(path) is some(other)
      and other.video == spot.video
      and other.role == :pin
  })

  has_moved =
    moved.any(move => move.from == spot or (move.is_carried and move.from?.video == spot.video))
  not has_other_link and (found.folders.has(spot.video) or has_moved)
}

pub fn regroup(edit families: Families, moved: [Move]) {
  // A correction only moves pictures out of the videos that links were moved from.
  claim every id, revision in old families.catalog.revisions {
    if not moved.any(move => corrects(move, id, revision.place.video)) {
      families.catalog.revisions.get(id)?.place == revision.place
    }
  }

  // It changes no pin, and makes no picture newer or older.
  claim identical(families.catalog.pins, old families.catalog.pins)
  claim every id: Id {
    families.catalog.revisions.get(id)?.made == (old families.catalog.revisions).get(id)?.made
  }

  renamed = Map.of_pairs(moved.filter_map(move => {
    from = try move.from
    if from.role == :pin or move.asks_for_pin() or not move.is_carried { return none }
    (copy from.video, copy move.to.video)
  }))

  corrections = moved.filter_map(move => {
    from = try move.from
    if from.role == :pin or move.asks_for_pin() or move.is_carried { return none }
    own_video = renamed.get(from.video) else from.video
    if move.to.role == :current and move.to.video == own_video { return none }
    (move.picture, from, move.to)
  })

  var alternatives = Map<Place, Place>()
  for (_, from, to) in corrections {
    invariant every place, _ in alternatives {
      any (_, source, _) in corrections { source.video == place.video }
    }

    if from.role != :alternative { continue }
    before = Place { video: from.video, alternative: from.name }
    alternatives[before] = if to.role == :revision {
      main_place(to.video, moved)
    } else {
      destination(from, to, from.name)
    }
  }

  // A current link may show a pinned picture of another video's, which stays where it is.
  singles = corrections.filter(((picture, from, _)) => match from.role {
    :revision => true
    :current => families.catalog.revision(picture).place.video == from.video
    :alternative | :pin => false
  })

  families.move_alternatives(place => {
    alternatives.get(place) else Place { ..place, video: renamed.get(place.video) else place.video }
  })

  for (picture, from, to) in singles {
    invariant every id, revision in old families.catalog.revisions {
      if not moved.any(move => corrects(move, id, revision.place.video)) {
        families.catalog.revisions.get(id)?.place == revision.place
      }
    }

    place = destination(from, to, families.catalog.revision(picture).place.alternative)
    families.move_revision(picture, place)
  }

  // A video that has lost all its pictures was renamed or merged, so its other names follow too.
  var successors = Map.of(corrections, ((_, from, to)) => (from.video, to.video))

  for revision in families.catalog.survivors() { successors.swap_remove(revision.place.video) }

  prove every video, _ in successors {
    any move in moved {
      move.from is some(from)
        and from.video == video
        and from.role != :pin
        and not move.asks_for_pin()
    }
  }

  families.move_alternatives(place => Place {
    ..place,
    video: successors.get(place.video) else place.video,
  })
}

// After a crash, a revision's link may still be in the folder of a video that the picture has left.
spec fn corrects(move: Move, picture: Str, video: Str) -> Bool {
  move.from is some(from)
    and from.role != :pin
    and not move.asks_for_pin()
    and (from.video == video or (from.role == :revision and move.picture == picture))
}

// Returns where a video's main alternative is, since one of the moves may have renamed it.
fn main_place(video: Str, moved: [Move]) -> Place {
  from = Spot { video, role: :alternative, name: routes.main_alternative }
  renamed = moved.first_where(move => move.from == from and move.to.video == video)
  destination(from, renamed?.to else from, from.name)
}

// `alternative` is the one that the link's picture is in now.
fn destination(from: Spot, to: Spot, alternative: Str) -> Place {
  is_named = to.role == :alternative and (from.video == to.video or from.name != to.name)
  name = if is_named { to.name[..] } else { alternative }
  Place { video: to.video, alternative: name.first_bytes(routes.max_label_bytes) }
}
