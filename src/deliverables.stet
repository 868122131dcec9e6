// Which files the delivery folder should have.
import ./catalog { Catalog }
import ./decisions
import ./layout { Links, Spot }
import ./pictures { Hash, Id }

// Each file's picture, by the file's path below the delivery folder.
pub type Files = Map<Text, Id>

const compare_folder = "compare"

pub fn files(links: Links) -> Files {
  // Each current link has a file that's named after its video.
  claim every link, picture in links {
    if Spot.of(link) is some(spot) and spot.role == :current {
      result.has("{spot.video}.{pictures.extension(picture)}")
    }
  }

  // Each file has the picture of the link that it's named after. A pinned video has none to
  // compare.
  claim every path, picture in result {
    any link, shown in links {
      shown == picture and Spot.of(link) is some(spot) and match spot.role {
        :current => path == "{spot.video}.{pictures.extension(picture)}"
        :alternative => not is_pinned(links, spot.video)
          and path == "compare/{spot.video}/{spot.name}.{pictures.extension(picture)}"
        :pin | :revision => false
      }
    }
  }

  compared = undecided_videos(links)
  var all = Files()
  for link, picture in links {
    spot = Spot.of(link) else continue
    if spot.role == :current {
      all["{spot.video}.{pictures.extension(picture)}"] = picture
    } else if spot.role == :alternative and compared.has(spot.video) {
      all["{compared_stem(spot.video, spot.name)}.{pictures.extension(picture)}"] = picture
    }
  }

  all
}

spec fn is_pinned(links: Links, video: Str) -> Bool {
  any link, _ in links { decisions.is_pin_link(link, video) }
}

// Returns the videos that have two or more alternatives, and no pin.
fn undecided_videos(links: Links) -> Set<Text> {
  claim every video in result { not is_pinned(links, video) }

  pinned = Set.of(links.filter_map((link, _) => {
    spot = try Spot.of(link)
    if spot.role == :pin { copy spot.video } else { none }
  }))

  var with_one = Set<Text>(), with_two = Set<Text>()
  for link, _ in links {
    spot = Spot.of(link) else continue
    if spot.role != :alternative { continue }
    if with_one.has(spot.video) { with_two.add(spot.video) } else { with_one.add(spot.video) }
  }

  with_two.difference(pinned)
}

// The files that should have been delivered, and haven't been.
pub type Awaited { stems: Set<Text> = Set(), pictures: Set<(Bool, Hash)> = Set() }

pub fn Awaited.of(missing: Files) -> Awaited {
  var awaited = Awaited {}
  for path, picture in missing {
    awaited.stems.add(path.cut_last('.').0)
    awaited.pictures.add((is_compared(path), copy pictures.hash(picture)))
  }

  awaited
}

// Tells whether one of them takes over from the file at `path`, which holds `held`. That's so if it
// has the same name in another format, the same picture, or the place that the picture is in now.
pub fn Awaited.has_successor_of(self, path: Str, held: Hash, known: Catalog) -> Bool {
  (stem, some(extension)) = path.cut_last('.') else return false
  if @stems.has(stem) or @pictures.has((is_compared(path), held)) { return true }
  place = known.revisions.get("{held}.{extension}")?.place else return false
  @stems.has(
    if is_compared(path) { compared_stem(place.video, place.alternative) } else { place.video }
  )
}

fn is_compared(path: Str) -> Bool { path.has('/') }

fn compared_stem(video: Str, alternative: Str) -> Text { "{compare_folder}/{video}/{alternative}" }
