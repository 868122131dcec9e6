// Which files the delivery folder should have.
import ./catalog { Catalog }
import ./layout { Links, Spot }
import ./pictures { Hash, Id }

// Each file's picture, by the file's path below the delivery folder.
pub type Files = Map<Text, Id>

const compare_folder = "compare"

pub fn files(links: Links) -> Files {
  compared = undecided_videos(links)
  var all = Files()
  for link, picture in links {
    spot = Spot.of(link) else continue
    if spot.role == :current {
      all["{spot.video}.{pictures.extension(picture)}"] = picture
    } else if spot.role == :alternative and compared.has(spot.video) {
      all["{compared_stem(spot.video, spot.name)}.{pictures.extension(picture)}"] = picture
    }
  }

  all
}

// Returns the videos that have two or more alternatives, and no pin.
fn undecided_videos(links: Links) -> Set<Text> {
  var with_one = Set<Text>(), with_two = Set<Text>(), pinned = Set<Text>()
  for link, _ in links {
    spot = Spot.of(link) else continue
    if spot.role == :pin { pinned.add(spot.video) }
    if spot.role != :alternative { continue }
    if with_one.has(spot.video) { with_two.add(spot.video) } else { with_one.add(spot.video) }
  }

  with_two.difference(pinned)
}

// The files that should have been delivered, and haven't been.
pub type Awaited { stems: Set<Text> = Set(), pictures: Set<(Bool, Hash)> = Set() }

pub fn Awaited.of(missing: Files) -> Awaited {
  var awaited = Awaited {}
  for path, picture in missing {
    awaited.stems.add(path.cut_last('.').0)
    awaited.pictures.add((is_compared(path), copy pictures.hash(picture)))
  }

  awaited
}

// Tells whether one of them takes over from the file at `path`, which holds `held`. That's so if it
// has the same name in another format, the same picture, or the place that the picture is in now.
pub fn Awaited.has_successor_of(self, path: Str, held: Hash, known: Catalog) -> Bool {
  (stem, some(extension)) = path.cut_last('.') else return false
  if @stems.has(stem) or @pictures.has((is_compared(path), held)) { return true }
  place = known.revisions.get("{held}.{extension}")?.place else return false
  @stems.has(
    if is_compared(path) { compared_stem(place.video, place.alternative) } else { place.video }
  )
}

fn is_compared(path: Str) -> Bool { path.has('/') }

fn compared_stem(video: Str, alternative: Str) -> Text { "{compare_folder}/{video}/{alternative}" }
