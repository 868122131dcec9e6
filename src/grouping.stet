// Decides which video and alternative a picture belongs to, and remembers what it has learned.
import json { Json }
import ./catalog { Catalog, Place }
import ./exports { Export, Survey }
import ./names { Name }
import ./pictures { Id }
import ./words

// The alternative of an export whose name doesn't give one.
pub const main_alternative = "main"

// Linux allows 255 bytes in a name, and a link's name needs room for a number and an extension.
pub const max_label_bytes = 200

pub type Families {
  pub catalog: Catalog,
  routes: Map<Text, Place> = Map(),     // where new pictures go, by the keys of their names
  corrected: Map<Text, Place> = Map(),  // the files that the artist has placed one by one
  placed_by_hand: Set<Id> = Set(),      // such pictures, which outlast their files

  // The pictures whose files have changed, and that have none left whose name leads to their video.
  // If one had none before either, these were its files. Their names are overruled, as by a
  // correction.
  strays: Map<Id, List<Text>> = Map(),

  // The videos whose own names have no route, by the keys of those names.
  unrouted: Map<Text, Text> = Map(),
}

pub Families is Json

pub fn Families.new() -> Families { Families { catalog: Catalog() } }

pub fn Families.is_consistent(self) -> Bool {
  @catalog.is_consistent() and @strays.all((picture, _) => @catalog.revisions.has(picture))
}

// Takes in all that has changed among the exports.
pub fn Families.follow_exports(edit self, survey: Survey, now: Moment) {
  proved require exports.is_oldest_first(survey.found)

  // Nothing that happens among the exports changes a pin, or the age of a known picture.
  claim identical(@catalog.pins, old @catalog.pins)
  claim every id: Id {
    if (old @catalog.revisions).has(id) {
      @catalog.revisions.get(id)?.made == (old @catalog.revisions).get(id)?.made
    }
  }

  // A new picture is as old as the oldest file that holds it, so a copy doesn't make it younger.
  claim if (every _, revision in old @catalog.revisions { revision.made <= now }) {
    every export in survey.found {
      (old @catalog.revisions).has(export.picture)
        or (@catalog.revisions.get(export.picture) is some(added) and added.made <= export.made)
    }
  }

  // A deleted file no longer keeps its picture alive.
  claim every path in survey.gone { not @catalog.files.has(path) }

  // The artist may just have given a video its name, which these exports can already use.
  @note_video_names()

  // These go by the files as they were, so they come before any is added or removed.
  @note_changes(@changed_pictures(survey))
  renames = survey.found.filter_map(export => {
    Rename { picture: export.picture, from: try export.renamed_from, to: export.path }
  })

  if not renames.is_empty() { @note_renames(renames, @unrenamed_files(survey)) }

  @add_all(survey.found, now)
  @remove(survey.gone)

  // This goes by the files that are left, and by the videos that the new ones have started.
  @follow_names()
}

// Returns the pictures that gain or lose a file in the survey.
fn Families.changed_pictures(self, survey: Survey) -> List<Id> {
  files = @catalog.files
  filled = survey.found.filter(export => files.get(export.path) != export.picture)
  emptied = survey.gone.keys() + filled.map(export => copy export.path)
  filled.map(export => copy export.picture) + emptied.filter_map(path => copy (try files.get(path)))
}

// Returns what each file holds after the survey, leaving out those that were renamed.
fn Families.unrenamed_files(self, survey: Survey) -> Map<Text, Id> {
  vacated = survey.gone.union(Set.of(survey.found.filter_map(export => export.renamed_from)))
  var files = copy @catalog.files
  files.retain((path, _) => not vacated.has(path))
  for export in survey.found {
    files.swap_remove(export.path)
    if export.renamed_from is none { files[export.path] = export.picture }
  }

  files
}

fn Families.add_all(edit self, found: [Export], now: Moment) {
  proved require exports.is_oldest_first(found)
  claim identical(@catalog.pins, old @catalog.pins)
  claim every id: Id {
    if (old @catalog.revisions).has(id) {
      @catalog.revisions.get(id)?.made == (old @catalog.revisions).get(id)?.made
    }
  }

  claim if (every _, revision in old @catalog.revisions { revision.made <= now }) {
    every export in found {
      (old @catalog.revisions).has(export.picture)
        or (@catalog.revisions.get(export.picture) is some(added) and added.made <= export.made)
    }
  }

  // While the clock is set back to before the latest revision, new pictures rank as they arrive.
  latest = @catalog.revisions.map((_, revision) => revision.made).max()
  spec before = @catalog.revisions
  spec is_on_time = every _, revision in old @catalog.revisions { revision.made <= now }

  for at, export in found {
    invariant every i in 0..at { @catalog.revisions.has(found[i].picture) }
    invariant if is_on_time {
      every id, revision in @catalog.revisions {
        before.has(id) or every i in 0..found.size {
          (i < at and found[i].picture != id) or revision.made <= found[i].made
        }
      }
    }

    made = if latest is some(time) and now < time { max(time, export.made) } else { export.made }
    @add(export.path, export.picture, made)
  }
}

// Makes each video known by its name, which the artist may have given to its folder. That only
// becomes a route once an export uses it, so a name that's given up again is free.
fn Families.note_video_names(edit self) {
  claim identical(@catalog, old @catalog)

  videos = @catalog.revisions.map((_, revision) => copy revision.place.video) + @catalog.pins.keys()
  @unrouted = Map.of(Set.of(videos).keys().sorted(), video => (key_of(video), copy video))
  @unrouted.retain((key, _) => not @routes.has(key))
}

// Notes that the file at `path` holds a whole picture.
fn Families.add(edit self, path: Str, picture: Id, made: Moment) {
  // Copying or touching an export makes no picture newer or older, and no export changes a pin.
  claim every id: Id {
    if (old @catalog.revisions).has(id) {
      @catalog.revisions.get(id)?.made == (old @catalog.revisions).get(id)?.made
    }
  }

  claim identical(@catalog.pins, old @catalog.pins)

  // A touch moves no picture, and a copy moves none that the artist has placed by hand.
  claim every id, revision in old @catalog.revisions {
    if id != picture or (old @catalog.files).get(path) == id or any file, chosen in @corrected {
      chosen == revision.place and @catalog.files.get(file) == id
    } {
      @catalog.revisions.get(id)?.place == revision.place
    }
  }

  // A new picture gets this date, and no other is added.
  claim (old @catalog.revisions).has(picture) or @catalog.revisions.get(picture)?.made == made
  claim every id in @catalog.revisions.keys() { id == picture or (old @catalog.revisions).has(id) }

  name = @read_name(path)
  known = @catalog.revisions.get(picture)?.place
  is_touch = @catalog.files.get(path) == picture

  // A copy teaches nothing about its name, since it may be the template for another video.
  place = known else @corrected.get(path) else @route(name, label(name.full_title()))
  @catalog.record(path, picture, place, made)
  if known?.video != names.untitled or is_touch or @was_placed_by_hand(picture, place) { return }
  if @named_place(name) is some(named) { @regroup_by_name(picture, named) }
}

fn Families.regroup_by_name(edit self, picture: Id, to: Place) {
  from = copy @catalog.revision(picture).place
  if from == to { return }
  key = key_of(to.video)
  if from.video != to.video and @look_up(key) is some(base) { @routes[key] = base }
  @placed_by_hand.swap_remove(picture)
  @catalog.regroup(picture, to)
}

// A date marks a revision, unless it's part of a title that's already on record.
fn Families.read_name(self, path: Str) -> Name {
  usual = names.parse(path, name => @is_known(name))
  dated = names.parse(path, name => @is_known(name), keeps_dates: true)
  if usual.title.size > dated.title.size and @is_known(usual) { return usual }

  // In a subfolder, the date isn't in the title but among the words after it.
  key = if dated.is_from_folder { dated.key() } else { dated.title_key() }
  if @routes.has(key) { dated } else { usual }
}

fn Families.is_known(self, name: Name) -> Bool {
  // The alternative "volcano blue" doesn't make "volcano blue 12" a known title.
  if name.title.last() is some(word)
      and words.kind(word) == :look
      and name.doubtful_number is not none {
    return @look_up(name.title_key()) is not none
  }

  @find(name) is not none
}

fn Families.was_placed_by_hand(self, picture: Str, place: Place) -> Bool {
  @placed_by_hand.has(picture)
    or @corrected.any((path, chosen) => chosen == place and @catalog.files.get(path) == picture)
}

data Rename { picture: Id, from: Text, to: Text }

// The caller adds the new paths and removes the old ones. The renames all count at once, since one
// file may have taken the name that another gave up. `others` are the files that weren't renamed.
fn Families.note_renames(edit self, renames: [Rename], others: Map<Text, Id>) {
  claim every id: Id {
    @catalog.revisions.get(id)?.made == (old @catalog.revisions).get(id)?.made
  }

  claim identical(@catalog.pins, old @catalog.pins)

  // While another file holds a picture in its place, the renamed one is only a copy.
  renamed = Set.of(renames.map(rename => rename.picture))
  copied = Set.of(others.filter_map((path, picture) => {
    if renamed.has(picture) and @holds_in_place(path, picture) { picture } else { none }
  }))

  var carried = Map<Text, Place>()
  for rename in renames {
    (old_name, name) = (@read_name(rename.from), @read_name(rename.to))
    if @corrected.swap_remove(rename.from) is some(chosen) {
      carried[rename.to] = chosen
    } else if not copied.has(rename.picture) and name.key() != old_name.key() {
      place = @place_after_rename(copy @catalog.revision(rename.picture).place, old_name, name)
      @regroup_by_name(rename.picture, place)
    }
  }

  for path, place in carried { @corrected[path] = place }
}

fn Families.holds_in_place(self, path: Str, picture: Str) -> Bool {
  name = @read_name(path)
  (@corrected.get(path) else @find(name)) == @catalog.revision(picture).place
    or @is_overruled(picture, name)
}

fn Families.remove(edit self, paths: Set<Text>) {
  @catalog.forget_files(paths)
  @corrected.retain((path, _) => not paths.has(path))
}

// `changed` are the pictures that are about to gain or lose a file.
fn Families.note_changes(edit self, changed: [Id]) {
  claim identical(@catalog, old @catalog)

  for path, chosen in @corrected {
    if @catalog.files.get(path) is some(picture) and @catalog.revision(picture).place == chosen {
      @placed_by_hand.add(picture)
    }
  }

  known = changed.filter(picture => @catalog.revisions.has(picture) and not @strays.has(picture))
  for picture, paths in @catalog.files_of(known) {
    @strays[picture] = if @is_at_home(picture, paths) { [] } else { paths }
  }
}

// Once the files have changed, moves each picture whose files are all named for the same other
// video.
fn Families.follow_names(edit self) {
  claim every id: Id {
    @catalog.revisions.get(id)?.made == (old @catalog.revisions).get(id)?.made
  }

  claim identical(@catalog.pins, old @catalog.pins)
    and identical(@catalog.files, old @catalog.files)

  // No export's name undoes a revision's move by hand.
  claim every id: Id {
    if (old @placed_by_hand).has(id) {
      @catalog.revisions.get(id)?.place == (old @catalog.revisions).get(id)?.place
    }
  }

  for picture, paths in @catalog.files_of(@strays.keys()) {
    invariant every id: Id {
      if (old @placed_by_hand).has(id) {
        @placed_by_hand.has(id)
          and @catalog.revisions.get(id)?.place == (old @catalog.revisions).get(id)?.place
      }
    }

    if not @placed_by_hand.has(picture) and @agreed_place(picture, paths) is some(place) {
      @regroup_by_name(picture, place)
    }

    if @is_at_home(picture, paths) or (paths.is_empty() and @strays[picture].is_empty()) {
      @strays.swap_remove(picture)
    }
  }
}

// Returns where a rename to the first of `paths` would put the picture, if a rename to any of them
// would put it in the same other known video.
fn Families.agreed_place(self, picture: Str, paths: [Text]) -> Place? {
  video = @catalog.revision(picture).place.video
  places = paths.map(path => {
    name = @read_name(path)
    if not name.has_title() or @is_overruled(picture, name) { return none }
    if video == names.untitled { @find(name) } else { @named_place(name) }
  })

  [some(first), ..] = places else return none
  if first.video != video and places.all(place => place?.video == first.video) {
    first
  } else {
    none
  }
}

fn Families.is_at_home(self, picture: Str, paths: [Text]) -> Bool {
  paths.any(path => @find(@read_name(path))?.video == @catalog.revision(picture).place.video)
}

fn Families.is_overruled(self, picture: Str, name: Name) -> Bool {
  @strays.get(picture) is some(paths) and paths.any(path => @read_name(path).key() == name.key())
}

// Moves whole alternatives, with their deleted revisions and their future ones. They all move at
// once, so two of them can swap names.
pub fn Families.move_alternatives(edit self, destination: fn(Place) -> Place) {
  claim every id, revision in old @catalog.revisions {
    @catalog.revisions.get(id)?.place == destination(revision.place)
  }

  claim every id: Id {
    @catalog.revisions.get(id)?.made == (old @catalog.revisions).get(id)?.made
  }

  @catalog.regroup_all(destination)
  for _, edit place in @routes { place = destination(place) }
  for _, edit place in @corrected { place = destination(place) }
}

// Moves one picture. Later exports over its file follow it. So do those with names like its file's,
// unless it leaves such a file behind.
pub fn Families.move_revision(edit self, picture: Id, to: Place) {
  claim @catalog.revisions.get(picture)?.place == to
  claim @catalog.revisions.get(picture)?.made == (old @catalog.revisions).get(picture)?.made
  claim every other: Id {
    other == picture or @catalog.revisions.get(other) == (old @catalog.revisions).get(other)
  }

  from = copy @catalog.revision(picture).place
  if from == to { return }
  @catalog.regroup(picture, to)
  left_behind = @names_in(from.video)
  for path, held in @catalog.files {
    if held != picture { continue }
    @placed_by_hand.add(picture)
    name = @read_name(path)

    // A copy whose name leads elsewhere keeps that route.
    if (@corrected.get(path) else @routes.get(name.key())) != from { continue }
    @corrected[path] = to
    if left_behind.any(other => other.key() == name.key()) { continue }
    if @routes.get(name.key()) == from { @routes[name.key()] = to }
    if left_behind.any(other => other.title_key() == name.title_key()) { continue }
    if edit @routes.get(name.title_key()) is some(base) and base.video == from.video {
      base.video = to.video
    }
  }
}

fn Families.names_in(self, video: Str) -> List<Name> {
  @catalog.files.filter_map((path, picture) => {
    if @catalog.revision(picture).place.video == video { @read_name(path) } else { none }
  })
}

fn Families.place_after_rename(edit self, before: Place, old_name: Name, name: Name) -> Place {
  if before.video == names.untitled { return @route(name, label(name.full_title())) }
  if @learn_title(before, old_name, name) { return before }
  if @find(name) is some(found) {
    return if found.video == before.video { found } else { @named_place(name) else before }
  }

  if not name.has_title() { return before }

  // A name that nobody has used becomes another name for this family.
  if name.variant.is_empty() or name.is_from_folder { @routes[name.key()] = before }
  if name.is_from_folder { before } else { @route(name, before.video) }
}

// Returns true if a rename only gave a file another title. Its new name then leads to `place`,
// where its picture is, so that the artist's corrections carry over.
fn Families.learn_title(edit self, place: Place, old_name: Name, name: Name) -> Bool {
  if not name.has_title() or @routes.has(name.key()) { return false }
  if @named_place(name) is some(named) and named.video != place.video { return false }
  (old_base, old_variant) = @split_at_title(old_name)
  (base, variant) = @split_at_title(name)
  if variant != old_variant { return false }

  if base is none {
    // The file may have been named after the video that its alternative was given to.
    @routes[name.title_key()] = match old_base {
      some(kept) if kept.video == place.video or not spells(name, place.video) => kept
      else => Place { video: place.video, alternative: main_alternative }
    }
  }

  @routes[name.key()] = place
  true
}

// Returns where the shortest known title in a name leads, and the words after it.
fn Families.split_at_title(self, name: Name) -> (Place?, List<Text>) {
  title = name.full_title()
  for size in 1..title.size {
    extra = title[size..]
    if name.is_from_folder or belongs_to_title(extra) { continue }
    if @look_up(words.key(title[..size])) is some(base) { return (base, extra + name.variant) }
  }

  (@routes.get(name.title_key()), name.variant)
}

// Finds a place only if the name spells out its video. A learned name such as "upload" mustn't take
// a picture out of its family, since any video's export may be given that name.
fn Families.named_place(self, name: Name) -> Place? {
  place = try @find(name)
  if name.has_title() and spells(name, place.video) { place } else { none }
}

fn spells(name: Name, video: Str) -> Bool { name.key().starts_with(key_of(video)) }

fn key_of(video: Str) -> Text { words.key(words.split(video)) }

// Returns where a name leads from now on, which is into `video` unless its title is known.
fn Families.route(edit self, name: Name, video: Str) -> Place {
  claim identical(@catalog, old @catalog)

  bare = Name { ..name, variant: [] }
  base = @find(bare) else Place { video, alternative: main_alternative }
  place = @find(name) else varied(base, name.variant)
  @routes[bare.key()] = base
  @routes[name.key()] = place
  place
}

// Looks for the name itself, and then for the longest known title that it starts with. So "volcano
// face" is an alternative of "volcano", but "volcano part 2" is another video.
fn Families.find(self, name: Name) -> Place? {
  if @look_up(name.key()) is some(place) { return place }
  if @look_up(name.title_key()) is some(base) { return varied(base, name.variant) }
  if name.is_from_folder { return none }
  for size in reverse 1..=name.title.size {
    extra = name.title[size..]
    if belongs_to_title(extra) { break }
    base = @look_up(words.key(name.title[..size])) else continue
    if extra.is_empty() or name.doubtful_number is none {
      return varied(base, extra + name.variant)
    }
  }

  none
}

fn Families.look_up(self, key: Str) -> Place? {
  if @routes.get(key) is some(place) { return place }

  // Older records have "the final boss" as an alternative of "the", which may have been corrected.
  if key.strip_prefix("thefinal") is some(rest)
      and @routes.has("the")
      and @routes.get("the{rest}") is some(place)
      and place.video != "the" {
    return place
  }

  Place { video: try @unrouted.get(key), alternative: main_alternative }
}

// The only marker in a title is that of "the final".
fn belongs_to_title(extra: [Text]) -> Bool {
  extra.any(word => words.kind(word) is :number | :series | :marker)
}

fn varied(base: Place, variant: [Text]) -> Place {
  if variant.is_empty() { return base }
  var parts = copy variant
  if base.alternative != main_alternative { parts.insert(0, base.alternative) }
  Place { video: base.video, alternative: label(parts) }
}

fn label(parts: [Text]) -> Text { parts.join("-").first_bytes(max_label_bytes) }
