// Every picture that was ever exported, which files hold them now, and which one each link gets.
import json { Json }
import ./pictures { Id }

pub data Place { video: Text, alternative: Text }

// One picture, however many files hold it.
pub data Revision {
  picture: Id,
  place: Place,
  made: Moment,
  arrival: Size,  // how many revisions were seen before it, which settles a tie in `made`
}

pub fn Revision.is_newer_than(self, other: Revision) -> Bool {
  @made > other.made or (@made == other.made and @arrival > other.arrival)
}

pub type Catalog {
  // A revision outlives its files, so that it's still an old one if it comes back from the trash.
  pub readonly revisions: Map<Id, Revision> = Map(),
  pub readonly files: Map<Text, Id> = Map(),  // the last whole picture at each export's path
  pub readonly pins: Map<Text, Id> = Map(),   // by video
}

pub Catalog is Json

pub fn Catalog.new() -> Catalog { Catalog {} }

// The rest of the program relies on this, so a catalog is tested when it's loaded.
pub fn Catalog.is_consistent(self) -> Bool {
  @revisions.all((id, revision) => revision.picture == id and id.has('.'))
    and @files.all((_, id) => @revisions.has(id))
    and @pins.all((_, id) => @revisions.has(id))
}

// Notes that the file at `path` holds this picture. `place` and `made` only count if it's new.
pub fn Catalog.record(edit self, path: Str, picture: Id, place: Place, made: Moment) {
  // A copied or touched export changes no revision's age or place.
  claim if (old @revisions).has(picture) { identical(@revisions, old @revisions) }
  claim if not (old @revisions).has(picture) {
    @revisions.get(picture) is some(added)
      and added.picture == picture
      and added.place == place
      and added.made == made
  }

  claim every other: Id {
    other == picture or @revisions.get(other) == (old @revisions).get(other)
  }

  claim @files.get(path) == picture
  claim identical(@pins, old @pins)

  if not @revisions.has(picture) {
    @revisions[picture] = Revision { picture, place, made, arrival: @revisions.size }
  }

  @files[path] = picture
}

pub fn Catalog.forget_files(edit self, paths: Set<Text>) {
  claim every path: Text {
    @files.get(path) == if paths.has(path) { none } else { (old @files).get(path) }
  }

  claim identical(@revisions, old @revisions) and identical(@pins, old @pins)

  @files.retain((path, _) => not paths.has(path))
}

pub fn Catalog.revision(self, picture: Str) -> read Revision {
  @revisions.get(picture) else panic("only a recorded picture is looked up")
}

pub fn Catalog.regroup(edit self, picture: Id, place: Place) {
  claim every id: Id { @revisions.get(id)?.made == (old @revisions).get(id)?.made }
  claim identical(@pins, old @pins)

  edit revision = @revisions.get(picture) else panic("only a recorded picture is regrouped")
  revision.place = place
}

pub fn Catalog.regroup_all(edit self, destination: fn(Place) -> Place) {
  for _, edit revision in @revisions { revision.place = destination(revision.place) }
}

pub fn Catalog.pin(edit self, video: Str, picture: Id) {
  claim @pins.get(video) == picture
  claim every other: Text { other == video or @pins.get(other) == (old @pins).get(other) }

  @pins[video] = picture
}

// Pins a picture that there may be no record of. Its date is then unknown, so it ranks as the
// oldest, and isn't taken for a new export if it comes back from the trash.
pub fn Catalog.restore_pin(edit self, picture: Id, place: Place) {
  if not @revisions.has(picture) {
    @revisions[picture] = Revision {
      picture,
      place,
      made: Moment.epoch(),
      arrival: @revisions.size,
    }
  }

  @pin(place.video, picture)
}

pub fn Catalog.release(edit self, video: Str) {
  claim not @pins.has(video)
  claim every other: Text { other == video or @pins.get(other) == (old @pins).get(other) }

  @pins.swap_remove(video)
}

// Returns each video that has a pin or a revision, even a deleted one.
pub fn Catalog.videos(self) -> Set<Text> {
  var videos = Set.of(@pins.keys())
  for _, revision in @revisions { videos.add(revision.place.video) }
  videos
}

// Returns the first file that was seen with each surviving picture.
pub fn Catalog.export_paths(self) -> Map<Id, Text> {
  var paths = Map<Id, Text>()
  for path, picture in @files {
    if not paths.has(picture) { paths[picture] = path }
  }

  paths
}

// Returns the files that hold each of these pictures, in order.
pub fn Catalog.files_of(self, pictures: [Id]) -> Map<Id, List<Text>> {
  var paths = Map.of(pictures, picture => (copy picture, List<Text>()))
  for path, picture in @files {
    if edit paths.get(picture) is some(found) { found.push(path) }
  }

  for _, edit found in paths { found.sort() }
  paths
}

// Returns the revisions that some file still holds.
pub fn Catalog.survivors(self) -> List<Revision> {
  claim every revision in result {
    @revisions.values().has(revision) and @files.values().has(revision.picture)
  }

  claim every revision in @revisions.values() {
    if @files.values().has(revision.picture) { result.has(revision) }
  }

  held = Set.of(@files.values())
  @revisions.values().filter(revision => held.has(revision.picture))
}

// One alternative's surviving pictures, oldest first.
pub type History = List<Id>

pub fn Catalog.histories(self) -> List<History> {
  claim every history in result {
    any revision in @survivors() { @is_history_of(revision.place, history) }
  }

  claim every revision in @survivors() {
    any history in result { @is_history_of(revision.place, history) }
  }

  @survivors()
    .group_by(revision => revision.place)
    .map((_, revisions) => oldest_first(revisions).map(revision => copy revision.picture))
}

spec fn Catalog.is_history_of(self, place: Place, history: [Id]) -> Bool {
  history == oldest_first(@survivors().filter(revision => revision.place == place))
    .map(revision => revision.picture)
}

fn oldest_first(revisions: [Revision]) -> List<Revision> {
  claim is_permutation(result, revisions)
  claim every later in 0..result.size {
    every at in 0..later { is_no_newer(result[at], result[later]) }
  }

  revisions.sorted_by(revision => (revision.made, revision.arrival))
}

pub fn newest(revisions: [Revision]) -> Revision {
  require not revisions.is_empty()
  claim revisions.has(result) and every other in revisions { is_no_newer(other, result) }

  var best = revisions[0]
  for revision in revisions {
    if revision.is_newer_than(best) { best = revision }
  }

  best
}

// Returns the picture for each video's current link.
pub fn Catalog.choices(self) -> Map<Text, Id> {
  claim every video, pinned in @pins { result.get(video) == pinned }
  claim every revision in @survivors() { result.has(revision.place.video) }

  // Without a pin, nobody gets a deleted picture, an outdated one or another video's.
  claim every video, picture in result {
    @pins.has(video) or is_latest(@survivors(), video, picture)
  }

  var choices = @pins
  survivors = @survivors()
  for video, revisions in survivors.group_by(revision => revision.place.video) {
    if choices.has(video) { continue }
    choices[video] = newest(revisions).picture
  }

  choices
}

pub spec fn is_latest(revisions: [Revision], video: Str, picture: Str) -> Bool {
  any chosen in revisions {
    chosen.picture == picture
      and chosen.place.video == video
      and every other in revisions { other.place.video != video or is_no_newer(other, chosen) }
  }
}

pub spec fn is_no_newer(other: Revision, chosen: Revision) -> Bool {
  other.made <= chosen.made and (other.made != chosen.made or other.arrival <= chosen.arrival)
}
