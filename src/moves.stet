// Works out which links the artist has moved, by comparing the tidy folder with how it was left.
import json { Json }
import ./layout { Links, Spot }
import ./paths { has_picture_extension }
import ./pictures { Id }

// The links that aren't news. It's saved before any link is changed, so that after a crash the
// program's own half-finished work isn't taken for the artist's.
pub data Ledger {
  placed: Links = Links(),   // were there when it was saved
  planned: Links = Links(),  // may have been made since
}

pub Ledger is Json

pub data Move {
  picture: Id,
  from: Spot?,  // none if the link was copied
  to: Spot,
  is_carried: Bool = false,  // it only moved because its video's folder was renamed
  is_chosen: Bool = false,   // it replaced another picture as its own video's CURRENT
}

// `dangling` has those of the `found` links that were moved to another depth.
pub fn Ledger.moves(self, found: Links, dangling: Set<Text> = Set()) -> List<Move> {
  // A move ends at a link that's new, and starts at one that's gone.
  claim every move in result {
    @has_arrived(found, move.to, move.picture)
      and (move.from is none or move.from is some(from) and @has_left(found, from, move.picture))
  }

  // No new link is overlooked.
  claim every path, picture in found {
    if @placed.get(path) != picture
        and @planned.get(path) != picture
        and Spot.of(path) is some(spot) {
      any move in result { move.to == spot and move.picture == picture }
    }
  }

  // Only an alternative's or a revision's link is chosen, in its own video's folder or a renamed
  // one, and never for the picture that was current.
  claim every move in result {
    if move.is_chosen {
      move.to.role == :current
        and move.from is some(from)
        and from.role is :alternative | :revision
        and (from.video == move.to.video or not layout.has_video(@placed, move.to.video))
        and not layout.is_current(@placed, from.video, move.picture)
    }
  }

  claim every move in result {
    not (move.is_carried and layout.has_video(@placed, move.to.video))
  }

  var vacated = Map<Id, List<Spot>>()
  add_missing(edit vacated, @placed, found)
  add_missing(edit vacated, @planned, found)

  arrived = layout.difference(layout.difference(found, @placed), @planned)
  var moves =
    arrived.filter_map((path, picture) => Move { picture, from: none, to: try Spot.of(path) })

  // Several links show the same picture, so the likeliest pairs are matched first.
  refilled = Set.of(moves.map(move => move.to))
  from_other_depth = Set.of(dangling.filter_map(path => Spot.of(path)))
  for wanted in Likeness.all {
    invariant every picture, spots in vacated {
      every spot in spots { @has_left(found, spot, picture) }
    }

    invariant every each in moves {
      each.from is none or each.from is some(from) and @has_left(found, from, each.picture)
    }

    for edit move in moves {
      if move.from is not none { continue }
      edit spots = vacated.get(move.picture) else continue
      at = spots.find_where(
        spot => likeness(spot, move.to, refilled, from_other_depth.has(move.to)) == wanted
      ) else continue
      move.from = spots.remove(at)
    }
  }

  renamed = renamed_folders(moves, @placed, found)
  was_current = layout.current_pictures(@placed).union(layout.current_pictures(@planned))
  made_current = layout.current_pictures(with_picture_extensions(arrived))
  for edit move in moves {
    move.is_carried = move.old_folder() is some(video) and renamed.get(video) == move.to.video
    move.is_chosen = move.from is some(from)
      and from.role is :alternative | :revision
      and move.to.role == :current
      and (renamed.get(from.video) else from.video) == move.to.video
      and made_current.has((move.to.video, move.picture))
      and not was_current.has((from.video, move.picture))
  }

  moves
}

fn with_picture_extensions(take links: Links) -> Links {
  links.retain((path, _) => has_picture_extension(path))
  links
}

pub fn Move.asks_for_pin(self) -> Bool { @to.role == :pin or @is_chosen }

// Returns the video that the link came from, if it has kept its name and its role.
fn Move.old_folder(self) -> Text? {
  from = try @from
  if from.name == @to.name and from.role == @to.role { from.video } else { none }
}

// A folder was renamed if it has no links left, and its revisions/ has turned up in a new one.
fn renamed_folders(moves: [Move], placed: Links, found: Links) -> Map<Text, Text> {
  var renamed = Map.of_pairs(moves.filter_map(move => {
    if move.to.role == :revision { (try move.old_folder(), move.to.video) } else { none }
  }))

  if renamed.is_empty() { return renamed }
  (before, after) = (layout.videos(placed), layout.videos(found))
  renamed.retain((from, to) => not after.has(from) and not before.has(to))
  renamed
}

fn add_missing(edit vacated: Map<Id, List<Spot>>, expected: Links, found: Links) {
  claim every picture, spots in vacated {
    every spot in spots {
      is_missing(expected, found, spot, picture)
        or ((old vacated).get(picture) is some(earlier) and earlier.has(spot))
    }
  }

  for path, picture in layout.difference(expected, found) {
    spot = Spot.of(path) else continue
    vacated.get_or_insert(picture, []).push(spot)
  }
}

pub spec fn Ledger.has_arrived(self, found: Links, spot: Spot, picture: Str) -> Bool {
  any path, shown in found {
    shown == picture
      and Spot.of(path) == spot
      and @placed.get(path) != picture
      and @planned.get(path) != picture
  }
}

pub spec fn Ledger.has_left(self, found: Links, spot: Spot, picture: Str) -> Bool {
  is_missing(@placed, found, spot, picture) or is_missing(@planned, found, spot, picture)
}

// The video's folder has just the links that were left there.
pub spec fn Ledger.is_untouched(self, found: Links, video: Str) -> Bool {
  every path: Text {
    if Spot.of(path) is some(spot) and spot.video == video {
      found.get(path) == @placed.get(path) and not @planned.has(path)
    }
  }
}

spec fn is_missing(expected: Links, found: Links, spot: Spot, picture: Str) -> Bool {
  any path, shown in expected {
    shown == picture and Spot.of(path) == spot and found.get(path) != picture
  }
}

// The last three are unlikely. Such a link has its own reason to be gone, since another was moved
// over it or it was deleted to release a pin, or else its target doesn't fit.
type Likeness =
  | name_and_role
  | name
  | role
  | chosen_alternative
  | chosen_revision
  | both_current
  | neither
  | replaced
  | released
  | wrong_depth

fn likeness(from: Spot, to: Spot, refilled: Set<Spot>, has_changed_depth: Bool) -> Likeness {
  if to.role == :current {
    if from.role == :alternative and from.video == to.video { return :chosen_alternative }
    if from.role == :revision and from.video == to.video { return :chosen_revision }
    if from.role == :current { return :both_current }
  }

  if from.name == to.name and from.role == to.role { return :name_and_role }
  if from.role == :pin and to.role != :pin { return :released }
  if refilled.has(from) { return :replaced }
  if from.name == to.name { return :name }
  if from.role != to.role { return :neither }
  if has_changed_depth { :wrong_depth } else { :role }
}
