// Which files the delivery folder should have.
import ./layout { Links, Spot }
import ./pictures { Id }

// Each file's picture, by the file's path below the delivery folder.
pub type Files = Map<Text, Id>

const compare_folder = "compare"

pub fn files(links: Links) -> Files {
  compared = undecided_videos(links)
  var all = Files()
  for link, picture in links {
    spot = Spot.of(link) else continue
    if spot.role == :current {
      all["{spot.video}.{pictures.extension(picture)}"] = picture
    } else if spot.role == :alternative and compared.has(spot.video) {
      all["{compare_folder}/{spot.video}/{spot.name}.{pictures.extension(picture)}"] = picture
    }
  }

  all
}

// Returns the videos that have two or more alternatives, and no pin.
fn undecided_videos(links: Links) -> Set<Text> {
  var with_one = Set<Text>(), with_two = Set<Text>(), pinned = Set<Text>()
  for link, _ in links {
    spot = Spot.of(link) else continue
    if spot.role == :pin { pinned.add(spot.video) }
    if spot.role != :alternative { continue }
    if with_one.has(spot.video) { with_two.add(spot.video) } else { with_one.add(spot.video) }
  }

  with_two.difference(pinned)
}
