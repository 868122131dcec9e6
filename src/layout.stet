// Which links the tidy folder should have, and what a link's position in it means.
import ./catalog { Catalog, Revision }
import ./names
import ./pictures { Id }

// Each link's picture, by the link's path below the tidy folder.
pub type Links = Map<Text, Id>

pub const pin_folder = "pinned"
pub const revision_folder = "revisions"
const current_name = "CURRENT"

// Linux allows 255 bytes in a name, and this leaves room for the extension.
const max_stem_bytes = 250

pub type Role = alternative | revision | current | pin

// `name` is the link's name without its extension.
pub data Spot { video: Text, role: Role, name: Text }

// Returns none for a path that means nothing in the tidy folder.
pub fn Spot.of(path: Str) -> Spot? {
  name = names.stem(path)
  steps = path.split('/').list()
  role: Role = match steps {
    [_, _] => if name == current_name { :current } else { :alternative }
    [_, folder, _] if folder == pin_folder => :pin
    [_, folder, _] if folder == revision_folder => :revision
    else => return none
  }

  Spot { video: steps[0], role, name }
}

pub fn links(known: Catalog) -> Links {
  var all = Links()
  for video, picture in known.choices() { add(edit all, video, current_name, picture) }
  for video, picture in known.pins {
    add(edit all, "{video}/{pin_folder}", known.revision(picture).place.alternative, picture)
  }

  exports = known.export_paths()
  for place, revisions in known.survivors().group_by(revision => revision.place) {
    add(edit all, place.video, place.alternative, catalog.newest(revisions).picture)
    for at, revision in revisions.sorted_by(revision => (revision.made, revision.arrival)) {
      name = "{place.alternative} {at + 1} - {names.stem(exports[revision.picture])}"
      add(edit all, "{place.video}/{revision_folder}", name, revision.picture)
    }
  }

  all
}

fn add(edit all: Links, folder: Str, name: Str, picture: Id) {
  all["{folder}/{name.first_bytes(max_stem_bytes)}.{pictures.extension(picture)}"] = picture
}

// Returns the links that `others` lacks, or has with another picture.
pub fn difference(all: Links, others: Links) -> Links {
  claim every path: Text {
    result.get(path) == if all.get(path) == others.get(path) { none } else { all.get(path) }
  }

  var rest = copy all
  rest.retain((path, picture) => others.get(path) != picture)
  rest
}

pub fn videos(all: Links) -> Set<Text> { Set.of(all.filter_map((path, _) => Spot.of(path)?.video)) }
