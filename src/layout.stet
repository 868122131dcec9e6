// Which links the tidy folder should have, and what a link's position in it means.
import ./catalog { Catalog, History, Place, Revision }
import ./paths { stem }
import ./pictures { Id }

// Each link's picture, by the link's path below the tidy folder.
pub type Links = Map<Text, Id>

pub const pin_folder = "pinned"
pub const revision_folder = "revisions"
pub const current_name = "CURRENT"

// Linux allows 255 bytes in a name, and this leaves room for the extension.
const max_stem_bytes = 250

pub type Role = alternative | revision | current | pin

// `name` is the link's name without its extension.
pub data Spot { video: Text, role: Role, name: Text }

// Returns none for a path that means nothing in the tidy folder.
pub fn Spot.of(path: Str) -> Spot? {
  claim never panics

  (video, some(inside)) = path.cut('/') else return none
  name = stem(path)
  role: Role = match inside.cut('/') {
    (_, none) => if name == current_name { :current } else { :alternative }
    (_, some(file)) if file.has('/') => return none
    (folder, _) if folder == pin_folder => :pin
    (folder, _) if folder == revision_folder => :revision
    else => return none
  }

  Spot { video, role, name }
}

// Returns true if a link at this spot is read back as being there, and not as some other link.
fn Spot.is_sound(self) -> Bool {
  not @video.has('/') and not @name.has('/') and match @role {
    :current => @name == current_name
    :alternative => @name != current_name
    :revision | :pin => true
  }
}

fn Spot.path(self, picture: Str) -> Text {
  require @is_sound() and not picture.has('/')
  claim Spot.of(result) == self

  file = "{@name}.{pictures.extension(picture)}"
  match @role {
    :alternative | :current => "{@video}/{file}"
    :pin => "{@video}/{pin_folder}/{file}"
    :revision => "{@video}/{revision_folder}/{file}"
  }
}

// `links` relies on this, so a catalog is tested when it's loaded.
pub fn has_sound_names(known: Catalog) -> Bool {
  known.revisions.all(
    (id, revision) => alternative_spot(revision.place).is_sound() and not id.has('/')
  ) and known.pins.all((video, _) => current_spot(video).is_sound())
}

fn current_spot(video: Str) -> Spot { Spot { video, role: :current, name: current_name } }

fn alternative_spot(place: Place) -> Spot {
  Spot { video: place.video, role: :alternative, name: place.alternative }
}

// `histories` number the revisions, and may have more pictures than survive in `known`.
pub fn links(known: Catalog, histories: [History]) -> Links {
  // Each video with a choice has a current link, each alternative with a surviving picture has a
  // link, and each pin has one.
  claim every video, _ in known.choices() {
    any path, _ in result { Spot.of(path) == current_spot(video) }
  }

  claim every revision in known.survivors() {
    any path, _ in result { Spot.of(path) == alternative_spot(revision.place) }
  }

  claim every video, _ in known.pins {
    any path, _ in result {
      Spot.of(path) is some(spot) and spot.video == video and spot.role == :pin
    }
  }

  // None has two, such as CURRENT.png beside CURRENT.jpg.
  claim every path, _ in result {
    every other, _ in result { path == other or Spot.of(path) != Spot.of(other) }
  }

  // There are no other links, and each shows the right picture.
  claim every path, picture in result {
    Spot.of(path) is some(spot) and match spot.role {
      :current => known.choices().get(spot.video) == picture
      :pin => known.pins.get(spot.video) == picture
      :alternative => is_newest_at(known.survivors(), spot, picture)
      :revision => is_in_video(known.survivors(), spot.video, picture)
    }
  }

  var all = chosen_spots(known.choices(), known)
  add_alternatives(edit all, known.survivors(), known.export_paths(), numbers_in(histories))
  with_paths(all)
}

fn numbers_in(histories: [History]) -> Map<Id, Int> {
  var numbers = Map<Id, Int>()
  for history in histories {
    for at, picture in history { numbers[picture] = at + 1 }
  }

  numbers
}

fn chosen_spots(choices: Map<Text, Id>, known: Catalog) -> Map<Spot, Id> {
  claim every video, _ in choices { result.has(current_spot(video)) }
  claim every video, _ in known.pins {
    any spot, _ in result { spot.video == video and spot.role == :pin }
  }

  claim every spot, picture in result {
    (spot.role == :current and choices.get(spot.video) == picture)
      or (spot.role == :pin and known.pins.get(spot.video) == picture)
  }

  var all = Map<Spot, Id>()
  for video, picture in choices { all[current_spot(video)] = picture }
  for video, picture in known.pins {
    all[Spot { video, role: :pin, name: known.revision(picture).place.alternative }] = picture
  }

  all
}

fn with_paths(spots: Map<Spot, Id>) -> Links {
  claim every path, picture in result { Spot.of(path) is some(spot) and spots.get(spot) == picture }
  claim every spot, _ in spots {
    any path, _ in result { Spot.of(path) == spot }
  }

  claim every path, _ in result {
    every other, _ in result { path == other or Spot.of(path) != Spot.of(other) }
  }

  var all = Links()
  for spot, picture in spots {
    invariant every path, shown in all {
      Spot.of(path) is some(at) and spots.get(at) == shown and not _rest.has(at)
    }

    invariant every at, _ in spots {
      _rest.has(at) or any path, _ in all { Spot.of(path) == at }
    }

    link = spot.path(picture)
    all[link] = picture
  }

  all
}

spec fn is_in_video(revisions: [Revision], video: Str, picture: Str) -> Bool {
  any revision in revisions {
    revision.picture == picture and revision.place.video == video
  }
}

spec fn is_newest_at(revisions: [Revision], spot: Spot, picture: Str) -> Bool {
  any chosen in revisions {
    chosen.picture == picture
      and is_at(chosen, spot)
      and every other in revisions { not is_at(other, spot) or catalog.is_no_newer(other, chosen) }
  }
}

spec fn is_at(revision: Revision, spot: Spot) -> Bool {
  revision.place.video == spot.video and revision.place.alternative == spot.name
}

fn add_alternatives(
  edit all: Map<Spot, Id>,
  survivors: [Revision],
  exports: Map<Id, Text>,
  numbers: Map<Id, Int>,
) {
  claim every spot, _ in old all { all.has(spot) }
  claim every revision in survivors { all.has(alternative_spot(revision.place)) }
  claim every spot, picture in all {
    (old all).get(spot) == picture
      or (spot.role == :alternative and is_newest_at(survivors, spot, picture))
      or (spot.role == :revision and is_in_video(survivors, spot.video, picture))
  }

  for place, revisions in survivors.group_by(revision => revision.place) {
    all[alternative_spot(place)] = catalog.newest(revisions).picture
    add_revisions(edit all, revisions, exports, numbers)
  }
}

// `revisions` are those of one alternative, and each has a path in `exports` and one of the
// `numbers`.
fn add_revisions(
  edit all: Map<Spot, Id>,
  revisions: [Revision],
  exports: Map<Id, Text>,
  numbers: Map<Id, Int>,
) {
  claim every spot, _ in old all { all.has(spot) }
  claim every spot, picture in all {
    (old all).get(spot) == picture
      or (spot.role == :revision and is_in_video(revisions, spot.video, picture))
  }

  for revision in revisions {
    (place, picture) = (revision.place, revision.picture)
    title = "{place.alternative} {numbers[picture]} - {stem(exports[picture])}"
    all[Spot { video: place.video, role: :revision, name: title.first_bytes(max_stem_bytes) }] =
      picture
  }
}

// Returns the links that `others` lacks, or has with another picture.
pub fn difference(all: Links, others: Links) -> Links {
  claim every path: Text {
    result.get(path) == if all.get(path) == others.get(path) { none } else { all.get(path) }
  }

  var rest = copy all
  rest.retain((path, picture) => others.get(path) != picture)
  rest
}

pub fn videos(all: Links) -> Set<Text> {
  claim every video: Text { result.has(video) == has_video(all, video) }

  Set.of(all.filter_map((path, _) => Spot.of(path)?.video))
}

pub spec fn has_video(all: Links, video: Str) -> Bool {
  any path, _ in all { Spot.of(path)?.video == video }
}

// Returns the video and the picture of each current link.
pub fn current_pictures(all: Links) -> Set<(Text, Id)> {
  claim every video: Text, picture: Id {
    result.has((video, picture)) == is_current(all, video, picture)
  }

  Set.of(all.filter_map((path, picture) => {
    spot = try Spot.of(path)
    if spot.role == :current { (copy spot.video, copy picture) } else { none }
  }))
}

pub spec fn is_current(all: Links, video: Str, picture: Str) -> Bool {
  any path, shown in all {
    shown == picture
      and Spot.of(path) is some(spot)
      and spot.video == video
      and spot.role == :current
  }
}
