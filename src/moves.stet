// Works out which links the artist has moved, by comparing the tidy folder with how it was left.
import json { Json }
import ./layout { Links, Spot }
import ./pictures { Id }

// The links that aren't news. It's saved before any link is changed, so that after a crash the
// program's own half-finished work isn't taken for the artist's.
pub data Ledger {
  placed: Links = Links(),   // were there when it was saved
  planned: Links = Links(),  // may have been made since
}

pub Ledger is Json

pub data Move {
  picture: Id,
  from: Spot?,  // none if the link was copied
  to: Spot,
  is_carried: Bool = false,  // it only moved because its video's folder was renamed
}

pub fn Ledger.moves(self, found: Links) -> List<Move> {
  // A move ends at a link that's new, and starts at one that's gone.
  claim every move in result {
    @has_arrived(found, move.to, move.picture)
      and (move.from is none or move.from is some(from) and @has_left(found, from, move.picture))
  }

  // No new link is overlooked.
  claim every path, picture in found {
    if @placed.get(path) != picture
        and @planned.get(path) != picture
        and Spot.of(path) is some(spot) {
      any move in result { move.to == spot and move.picture == picture }
    }
  }

  var vacated = Map<Id, List<Spot>>()
  add_missing(edit vacated, @placed, found)
  add_missing(edit vacated, @planned, found)

  arrived = layout.difference(layout.difference(found, @placed), @planned)
  var moves =
    arrived.filter_map((path, picture) => Move { picture, from: none, to: try Spot.of(path) })

  // Several links show the same picture, so the likeliest pairs are matched first.
  refilled = Set.of(moves.map(move => move.to))
  for wanted in Likeness.all {
    invariant every picture, spots in vacated {
      every spot in spots { @has_left(found, spot, picture) }
    }

    invariant every each in moves {
      each.from is none or each.from is some(from) and @has_left(found, from, each.picture)
    }

    for edit move in moves {
      if move.from is not none { continue }
      edit spots = vacated.get(move.picture) else continue
      at = spots.find_where(spot => likeness(spot, move.to, refilled) == wanted) else continue
      move.from = spots.remove(at)
    }
  }

  renamed = renamed_folders(moves, @placed, found)
  for edit move in moves {
    move.is_carried = move.old_folder() is some(video) and renamed.get(video) == move.to.video
  }

  moves
}

// Returns the video that the link came from, if it has kept its name and its role.
fn Move.old_folder(self) -> Text? {
  from = try @from
  if from.name == @to.name and from.role == @to.role { from.video } else { none }
}

// A folder was renamed if it has no links left, and its revisions/ has turned up in a new one.
fn renamed_folders(moves: [Move], placed: Links, found: Links) -> Map<Text, Text> {
  var renamed = Map.of_pairs(moves.filter_map(move => {
    if move.to.role == :revision { (try move.old_folder(), move.to.video) } else { none }
  }))

  if renamed.is_empty() { return renamed }
  (before, after) = (layout.videos(placed), layout.videos(found))
  renamed.retain((from, to) => not after.has(from) and not before.has(to))
  renamed
}

fn add_missing(edit vacated: Map<Id, List<Spot>>, expected: Links, found: Links) {
  claim every picture, spots in vacated {
    every spot in spots {
      is_missing(expected, found, spot, picture)
        or ((old vacated).get(picture) is some(earlier) and earlier.has(spot))
    }
  }

  for path, picture in layout.difference(expected, found) {
    spot = Spot.of(path) else continue
    vacated.get_or_insert(picture, []).push(spot)
  }
}

pub spec fn Ledger.has_arrived(self, found: Links, spot: Spot, picture: Str) -> Bool {
  any path, shown in found {
    shown == picture
      and Spot.of(path) == spot
      and @placed.get(path) != picture
      and @planned.get(path) != picture
  }
}

pub spec fn Ledger.has_left(self, found: Links, spot: Spot, picture: Str) -> Bool {
  is_missing(@placed, found, spot, picture) or is_missing(@planned, found, spot, picture)
}

// The video's folder has just the links that were left there.
pub spec fn Ledger.is_untouched(self, found: Links, video: Str) -> Bool {
  every path: Text {
    if Spot.of(path) is some(spot) and spot.video == video {
      found.get(path) == @placed.get(path) and not @planned.has(path)
    }
  }
}

spec fn is_missing(expected: Links, found: Links, spot: Spot, picture: Str) -> Bool {
  any path, shown in expected {
    shown == picture and Spot.of(path) == spot and found.get(path) != picture
  }
}

// The last two are unlikely, since such a link has its own reason to be gone: another was moved
// over it, or it was deleted to release a pin.
type Likeness = name_and_role | name | role | neither | replaced | released

fn likeness(from: Spot, to: Spot, refilled: Set<Spot>) -> Likeness {
  if from.name == to.name and from.role == to.role { return :name_and_role }
  if from.role == :pin and to.role != :pin { return :released }
  if refilled.has(from) { return :replaced }
  if from.name == to.name { return :name }
  if from.role == to.role { :role } else { :neither }
}
