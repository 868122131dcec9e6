// Works out which links the artist has moved, by comparing the tidy folder with how it was left.
import json { Json }
import ./layout { Links, Spot }
import ./pictures { Id }

// The links that aren't news. It's saved before any link is changed, so that after a crash the
// program's own half-finished work isn't taken for the artist's.
pub data Ledger {
  placed: Links = Links(),   // were there when it was saved
  planned: Links = Links(),  // may have been made since
}

pub Ledger is Json

// `from` is none if the link was copied.
pub data Move { picture: Id, from: Spot?, to: Spot }

pub fn Ledger.moves(self, found: Links) -> List<Move> {
  var vacated = Map<Id, List<Spot>>()
  for expected in [@placed, @planned] {
    for path, picture in layout.difference(expected, found) {
      vacated.get_or_insert(picture, []).push(Spot.of(path) else continue)
    }
  }

  arrived = layout.difference(layout.difference(found, @placed), @planned)
  var moves =
    arrived.filter_map((path, picture) => Move { picture, from: none, to: try Spot.of(path) })

  // Several links show the same picture, so the likeliest pairs are matched first.
  for wanted in Likeness.all {
    for edit move in moves {
      if move.from is not none { continue }
      edit spots = vacated.get(move.picture) else continue
      at = spots.find_where(spot => likeness(spot, move.to) == wanted) else continue
      move.from = spots.remove(at)
    }
  }

  moves
}

type Likeness = name_and_role | name | role | neither

fn likeness(from: Spot, to: Spot) -> Likeness {
  if from.name == to.name {
    if from.role == to.role { :name_and_role } else { :name }
  } else {
    if from.role == to.role { :role } else { :neither }
  }
}
