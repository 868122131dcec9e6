// Knows which video and alternative each name leads to, and learns more names from renames.
part older_names

import ./catalog { Place }
import ./names { Name, Reading }
import ./words

// The alternative of an export whose name doesn't give one.
pub const main_alternative = "main"

// Linux allows 255 bytes in a name, and a link's name needs room for a number and an extension.
pub const max_label_bytes = 200

pub type Routes {
  places: Map<Text, Place> = Map(),  // where new pictures go, by the keys of their names

  // These aren't saved. A video's own name leads to it, unless that name has a route.
  videos: Set<Text> = Set(),
  videos_by_key: Map<Text, Text> = Map(),
}

pub Routes is StandIn {
  fn stand_in(self) -> Map<Text, Place> { @places }
  fn from_stand_in(take places: Map<Text, Place>) -> Routes? { Routes { places } }
}

pub fn Routes.new() -> Routes { Routes {} }

// Makes just these videos known by their names, which the artist may have given to their folders.
// Such a name only becomes a route once an export uses it, so one that's given up again is free.
pub fn Routes.note_videos(edit self, take videos: Set<Text>) {
  if videos == @videos { return }  // Working out the keys is slow.
  @videos_by_key = Map.of(videos.keys().sorted(), video => (key_of(video), copy video))
  @videos = videos
}

// Makes a video's own name a route, since an export has used it.
pub fn Routes.use_name_of(edit self, video: Str) {
  key = key_of(video)
  if @look_up(key) is some(base) { @places[key] = base }
}

// Decides how an export's path is read, which depends on the names that are known.
pub fn Routes.read_name(self, path: Str) -> Name {
  usual = @choose(names.readings(path))
  @older_dated_name(path, usual) else usual
}

// The first known reading wins, or else the first that can start a video.
fn Routes.choose(self, readings: [Reading]) -> Name {
  if readings is [only] { return only.name }
  chosen = readings.first_where(reading => @is_known(reading.name))
    else readings.first_where(reading => reading.can_start_video)
    else panic("every path can start a video")
  chosen.name
}

fn Routes.is_known(self, name: Name) -> Bool {
  // The alternative "volcano blue" doesn't make "volcano blue 12" a known title.
  if name.title.last() is some(word)
      and words.kind(word) == :look
      and name.doubtful_number is not none {
    return @look_up(name.title_key()) is not none
  }

  @find(name) is not none
}

// Looks for the name itself, and then for the longest known title that it starts with. So "volcano
// face" is an alternative of "volcano", but "volcano part 2" is another video.
pub fn Routes.find(self, name: Name) -> Place? {
  if @look_up(name.key()) is some(place) { return place }
  if @look_up(name.title_key()) is some(base) { return varied(base, name.variant) }
  if name.is_from_folder { return none }
  for size in reverse names.shortest_title_size(name.title)..=name.title.size {
    extra = name.title[size..]
    base = @look_up(words.key(name.title[..size])) else continue
    if extra.is_empty() or name.doubtful_number is none {
      return varied(base, extra + name.variant)
    }
  }

  none
}

// Finds a place only if the name spells out its video. A learned name such as "upload" mustn't take
// a picture out of its family, since any video's export may be given that name.
pub fn Routes.named_place(self, name: Name) -> Place? {
  place = try @find(name)
  if name.has_title() and spells(name, place.video) { place } else { none }
}

// Finds a place only if this very name has a route.
pub fn Routes.get(self, name: Name) -> Place? { @places.get(name.key()) }

fn Routes.look_up(self, key: Str) -> Place? {
  if @places.get(key) is some(place) { return place }
  @older_route(key) else Place { video: try @videos_by_key.get(key), alternative: main_alternative }
}

// Returns where a name leads from now on, which is a new video unless its title is known.
pub fn Routes.route(edit self, name: Name) -> Place { @route_into(name, label(name.full_title())) }

// Returns where a name leads from now on, which is into `video` unless its title is known.
fn Routes.route_into(edit self, name: Name, video: Str) -> Place {
  bare = Name { ..name, variant: [] }
  base = @find(bare) else Place { video, alternative: main_alternative }
  place = @find(name) else varied(base, name.variant)
  @places[bare.key()] = base
  @places[name.key()] = place
  place
}

// Returns where a picture goes from `before` when its file is renamed, and learns the new name.
pub fn Routes.place_after_rename(edit self, before: Place, old_name: Name, name: Name) -> Place {
  if before.video == names.untitled { return @route(name) }
  if @learn_title(before, old_name, name) { return before }
  if @find(name) is some(found) {
    return if found.video == before.video { found } else { @named_place(name) else before }
  }

  if not name.has_title() { return before }

  // A name that nobody has used becomes another name for this family.
  if name.variant.is_empty() or name.is_from_folder { @places[name.key()] = before }
  if name.is_from_folder { before } else { @route_into(name, before.video) }
}

// Returns true if a rename only gave a file another title. Its new name then leads to `place`,
// where its picture is, so that the artist's corrections carry over.
fn Routes.learn_title(edit self, place: Place, old_name: Name, name: Name) -> Bool {
  if not name.has_title() or @places.has(name.key()) { return false }
  if @named_place(name) is some(named) and named.video != place.video { return false }
  (old_base, old_variant) = @split_at_title(old_name)
  (base, variant) = @split_at_title(name)
  if variant != old_variant { return false }

  if base is none {
    // The file may have been named after the video that its alternative was given to.
    @places[name.title_key()] = match old_base {
      some(kept) if kept.video == place.video or not spells(name, place.video) => kept
      else => Place { video: place.video, alternative: main_alternative }
    }
  }

  @places[name.key()] = place
  true
}

// Returns where the shortest known title in a name leads, and the words after it.
fn Routes.split_at_title(self, name: Name) -> (Place?, List<Text>) {
  title = name.full_title()
  shortest = if name.is_from_folder { title.size } else { names.shortest_title_size(title) }
  for size in shortest..title.size {
    extra = title[size..]
    if @look_up(words.key(title[..size])) is some(base) { return (base, extra + name.variant) }
  }

  (@places.get(name.title_key()), name.variant)
}

pub fn Routes.move_all(edit self, destination: fn(Place) -> Place) {
  for _, edit place in @places { place = destination(place) }
}

// Makes a name and its title follow a picture that was moved, unless one of the names that are
// `left_behind` has the same.
pub fn Routes.move_name(edit self, name: Name, from: Place, to: Place, left_behind: [Name]) {
  if left_behind.any(other => other.key() == name.key()) { return }
  if @places.get(name.key()) == from { @places[name.key()] = to }
  if left_behind.any(other => other.title_key() == name.title_key()) { return }
  if edit @places.get(name.title_key()) is some(base) and base.video == from.video {
    base.video = to.video
  }
}

fn spells(name: Name, video: Str) -> Bool { name.key().starts_with(key_of(video)) }

fn key_of(video: Str) -> Text { words.key(words.split(video)) }

fn varied(base: Place, variant: [Text]) -> Place {
  if variant.is_empty() { return base }
  var parts = copy variant
  if base.alternative != main_alternative { parts.insert(0, base.alternative) }
  Place { video: base.video, alternative: label(parts) }
}

fn label(parts: [Text]) -> Text { parts.join("-").first_bytes(max_label_bytes) }
