// Decides which video and alternative a picture belongs to, and remembers what it has learned.
import json { Json }
import ./catalog { Catalog, Place }
import ./exports { Export, Survey }
import ./names { Name }
import ./pictures { Id }
import ./routes { Routes }

pub type Families {
  pub catalog: Catalog,
  routes: Routes = Routes(),

  // The pictures that the artist has placed one by one. No copy's name moves these.
  placed_by_hand: Set<Id> = Set(),

  // Where a later export over each of their files goes, whatever the file's name says.
  file_routes: Map<Text, Place> = Map(),

  // The pictures whose files have changed, and that have none left whose name leads to their video.
  strays: Map<Id, Stray> = Map(),
}

pub Families is Json {
  file_routes as "corrected"
  removed = ["unrouted"]
}

type Stray =
  | free  // it may follow any name
  // It had these files before the change, and none led to its video then either. So a correction
  // has overruled their names.
  | overruling(List<Text>)

Stray is StandIn {
  fn stand_in(self) -> List<Text> {
    match self {
      :free => []
      :overruling(paths) => paths
    }
  }

  fn from_stand_in(take paths: List<Text>) -> Stray? {
    if paths.is_empty() { Stray.free } else { Stray.overruling(paths) }
  }
}

pub fn Families.new() -> Families { Families { catalog: Catalog() } }

pub fn Families.is_consistent(self) -> Bool {
  @catalog.is_consistent() and @strays.all((picture, _) => @catalog.revisions.has(picture))
}

// Takes in all that has changed among the exports.
pub fn Families.follow_exports(edit self, survey: Survey, now: Moment) {
  proved require exports.is_oldest_first(survey.found)

  // Nothing that happens among the exports changes a pin, or the age of a known picture.
  claim identical(@catalog.pins, old @catalog.pins)
  claim every id: Id {
    if (old @catalog.revisions).has(id) {
      @catalog.revisions.get(id)?.made == (old @catalog.revisions).get(id)?.made
    }
  }

  // A new picture is as old as the oldest file that holds it, so a copy doesn't make it younger.
  claim if (every _, revision in old @catalog.revisions { revision.made <= now }) {
    every export in survey.found {
      (old @catalog.revisions).has(export.picture)
        or (@catalog.revisions.get(export.picture) is some(added) and added.made <= export.made)
    }
  }

  // A deleted file no longer keeps its picture alive.
  claim every path in survey.gone { not @catalog.files.has(path) }

  // The artist may just have given a video its name, which these exports can already use.
  @note_video_names()

  // These go by the files as they were, so they come before any is added or removed.
  @adopt_routed_pictures()
  @note_strays(@changed_pictures(survey))
  renames = survey.found.filter_map(export => {
    Rename { picture: export.picture, from: try export.renamed_from, to: export.path }
  })

  if not renames.is_empty() { @note_renames(renames, @unrenamed_files(survey)) }

  @add_all(survey.found, now)
  @remove(survey.gone)

  // This goes by the files that are left, and by the videos that the new ones have started.
  @follow_names()
}

// Returns the pictures that gain or lose a file in the survey.
fn Families.changed_pictures(self, survey: Survey) -> List<Id> {
  files = @catalog.files
  filled = survey.found.filter(export => files.get(export.path) != export.picture)
  emptied = survey.gone.keys() + filled.map(export => copy export.path)
  filled.map(export => copy export.picture) + emptied.filter_map(path => copy (try files.get(path)))
}

// Returns what each file holds after the survey, leaving out those that were renamed.
fn Families.unrenamed_files(self, survey: Survey) -> Map<Text, Id> {
  vacated = survey.gone.union(Set.of(survey.found.filter_map(export => export.renamed_from)))
  var files = copy @catalog.files
  files.retain((path, _) => not vacated.has(path))
  for export in survey.found {
    files.swap_remove(export.path)
    if export.renamed_from is none { files[export.path] = export.picture }
  }

  files
}

fn Families.add_all(edit self, found: [Export], now: Moment) {
  proved require exports.is_oldest_first(found)
  claim identical(@catalog.pins, old @catalog.pins)
  claim every id: Id {
    if (old @catalog.revisions).has(id) {
      @catalog.revisions.get(id)?.made == (old @catalog.revisions).get(id)?.made
    }
  }

  claim if (every _, revision in old @catalog.revisions { revision.made <= now }) {
    every export in found {
      (old @catalog.revisions).has(export.picture)
        or (@catalog.revisions.get(export.picture) is some(added) and added.made <= export.made)
    }
  }

  // While the clock is set back to before the latest revision, new pictures rank as they arrive.
  latest = @catalog.revisions.map((_, revision) => revision.made).max()
  spec before = @catalog.revisions
  spec is_on_time = every _, revision in old @catalog.revisions { revision.made <= now }

  for at, export in found {
    invariant every i in 0..at { @catalog.revisions.has(found[i].picture) }
    invariant if is_on_time {
      every id, revision in @catalog.revisions {
        before.has(id) or every i in 0..found.size {
          (i < at and found[i].picture != id) or revision.made <= found[i].made
        }
      }
    }

    made = if latest is some(time) and now < time { max(time, export.made) } else { export.made }
    @add(export.path, export.picture, made)
  }
}

// The videos' names aren't saved, so this is needed once the records have been loaded.
pub fn Families.note_video_names(edit self) {
  claim identical(@catalog, old @catalog)

  @routes.note_videos(@catalog.videos())
}

// Notes that the file at `path` holds a whole picture.
fn Families.add(edit self, path: Str, picture: Id, made: Moment) {
  // Copying or touching an export makes no picture newer or older, and no export changes a pin.
  claim every id: Id {
    if (old @catalog.revisions).has(id) {
      @catalog.revisions.get(id)?.made == (old @catalog.revisions).get(id)?.made
    }
  }

  claim identical(@catalog.pins, old @catalog.pins)

  // A copy moves no picture that the artist has placed by hand.
  claim every id, revision in old @catalog.revisions {
    if (old @placed_by_hand).has(id) { @catalog.revisions.get(id)?.place == revision.place }
  }

  // Nor does it move one that a file's route holds in its place, and a touch moves none at all.
  claim every id, revision in old @catalog.revisions {
    if id != picture or (old @catalog.files).get(path) == id or any file, chosen in @file_routes {
      chosen == revision.place and @catalog.files.get(file) == id
    } {
      @catalog.revisions.get(id)?.place == revision.place
    }
  }

  // A new picture gets this date, and no other is added.
  claim (old @catalog.revisions).has(picture) or @catalog.revisions.get(picture)?.made == made
  claim every id in @catalog.revisions.keys() { id == picture or (old @catalog.revisions).has(id) }

  name = @routes.read_name(path)
  known = @catalog.revisions.get(picture)?.place
  is_touch = @catalog.files.get(path) == picture

  // A copy teaches nothing about its name, since it may be the template for another video.
  place = known else @file_routes.get(path) else @routes.route(name)
  @catalog.record(path, picture, place, made)

  // But it gives an untitled picture its video, unless a file's route holds it there.
  if known?.video != names.untitled or is_touch or @is_routed_to(picture, place) { return }
  if @routes.named_place(name) is some(named) { @follow_copy(picture, named) }
}

// Moves a picture to where a copy's name leads, unless the artist has placed it.
fn Families.follow_copy(edit self, picture: Id, to: Place) {
  claim every id: Id {
    if (old @placed_by_hand).has(id) {
      @placed_by_hand.has(id)
        and @catalog.revisions.get(id)?.place == (old @catalog.revisions).get(id)?.place
    }
  }

  if not @placed_by_hand.has(picture) { @regroup_by_name(picture, to) }
}

// A picture that a name has moved is no longer where the artist placed it.
fn Families.regroup_by_name(edit self, picture: Id, to: Place) {
  from = copy @catalog.revision(picture).place
  if from == to { return }
  if from.video != to.video { @routes.use_name_of(to.video) }
  @placed_by_hand.swap_remove(picture)
  @catalog.regroup(picture, to)
}

// A picture that was saved over a routed file counts as placed by hand from the next look on, so
// that it stays once the file has gone. In older records, the routes are the only sign of that.
fn Families.adopt_routed_pictures(edit self) {
  claim identical(@catalog, old @catalog)

  for path, route in @file_routes {
    if @catalog.files.get(path) is some(picture) and @catalog.revision(picture).place == route {
      @placed_by_hand.add(picture)
    }
  }
}

// Returns true if one of the picture's files has a route to this place.
fn Families.is_routed_to(self, picture: Str, place: Place) -> Bool {
  @file_routes.any((path, route) => route == place and @catalog.files.get(path) == picture)
}

data Rename { picture: Id, from: Text, to: Text }

// The caller adds the new paths and removes the old ones. The renames all count at once, since one
// file may have taken the name that another gave up. `others` are the files that weren't renamed.
fn Families.note_renames(edit self, renames: [Rename], others: Map<Text, Id>) {
  claim every id: Id {
    @catalog.revisions.get(id)?.made == (old @catalog.revisions).get(id)?.made
  }

  claim identical(@catalog.pins, old @catalog.pins)

  // While another file holds a picture in its place, the renamed one is only a copy.
  renamed = Set.of(renames.map(rename => rename.picture))
  copied = Set.of(others.filter_map((path, picture) => {
    if renamed.has(picture) and @holds_in_place(path, picture) { picture } else { none }
  }))

  var carried = Map<Text, Place>()
  for rename in renames {
    (old_name, name) = (@routes.read_name(rename.from), @routes.read_name(rename.to))
    if @file_routes.swap_remove(rename.from) is some(chosen) {
      carried[rename.to] = chosen
    } else if not copied.has(rename.picture) and name.key() != old_name.key() {
      before = @catalog.revision(rename.picture).place
      place = @routes.place_after_rename(before, old_name, name)
      @regroup_by_name(rename.picture, place)
    }
  }

  for path, place in carried { @file_routes[path] = place }
}

fn Families.holds_in_place(self, path: Str, picture: Str) -> Bool {
  name = @routes.read_name(path)
  (@file_routes.get(path) else @routes.find(name)) == @catalog.revision(picture).place
    or @is_overruled(picture, name)
}

fn Families.remove(edit self, paths: Set<Text>) {
  @catalog.forget_files(paths)
  @file_routes.retain((path, _) => not paths.has(path))
}

// `changed` are the pictures that are about to gain or lose a file. Each counts as a stray until
// `follow_names` finds it at home.
fn Families.note_strays(edit self, changed: [Id]) {
  claim identical(@catalog, old @catalog)

  known = changed.filter(picture => @catalog.revisions.has(picture) and not @strays.has(picture))
  for picture, paths in @catalog.files_of(known) {
    is_free = paths.is_empty() or @is_at_home(picture, paths)
    @strays[picture] = if is_free { :free } else { :overruling(paths) }
  }
}

// Once the files have changed, moves each picture whose files are all named for the same other
// video.
fn Families.follow_names(edit self) {
  claim every id: Id {
    @catalog.revisions.get(id)?.made == (old @catalog.revisions).get(id)?.made
  }

  claim identical(@catalog.pins, old @catalog.pins)
    and identical(@catalog.files, old @catalog.files)

  // No export's name undoes a revision's move by hand.
  claim every id: Id {
    if (old @placed_by_hand).has(id) {
      @catalog.revisions.get(id)?.place == (old @catalog.revisions).get(id)?.place
    }
  }

  for picture, paths in @catalog.files_of(@strays.keys()) {
    invariant every id: Id {
      if (old @placed_by_hand).has(id) {
        @placed_by_hand.has(id)
          and @catalog.revisions.get(id)?.place == (old @catalog.revisions).get(id)?.place
      }
    }

    if @agreed_place(picture, paths) is some(place) { @follow_copy(picture, place) }
    if @is_at_home(picture, paths) or (paths.is_empty() and @strays[picture] is :free) {
      @strays.swap_remove(picture)
    }
  }
}

// Returns where a rename to the first of `paths` would put the picture, if a rename to any of them
// would put it in the same other known video.
fn Families.agreed_place(self, picture: Str, paths: [Text]) -> Place? {
  video = @catalog.revision(picture).place.video
  places = paths.map(path => {
    name = @routes.read_name(path)
    if not name.has_title() or @is_overruled(picture, name) { return none }
    if video == names.untitled { @routes.find(name) } else { @routes.named_place(name) }
  })

  [some(first), ..] = places else return none
  if first.video != video and places.all(place => place?.video == first.video) {
    first
  } else {
    none
  }
}

fn Families.is_at_home(self, picture: Str, paths: [Text]) -> Bool {
  paths.any(
    path => @routes.find(@routes.read_name(path))?.video == @catalog.revision(picture).place.video
  )
}

fn Families.is_overruled(self, picture: Str, name: Name) -> Bool {
  @strays.get(picture) is some(:overruling(paths))
    and paths.any(path => @routes.read_name(path).key() == name.key())
}

// Moves whole alternatives, with their deleted revisions and their future ones. They all move at
// once, so two of them can swap names.
pub fn Families.move_alternatives(edit self, destination: fn(Place) -> Place) {
  claim every id, revision in old @catalog.revisions {
    @catalog.revisions.get(id)?.place == destination(revision.place)
  }

  claim every id: Id {
    @catalog.revisions.get(id)?.made == (old @catalog.revisions).get(id)?.made
  }

  @catalog.regroup_all(destination)
  @routes.move_all(destination)
  for _, edit place in @file_routes { place = destination(place) }
}

// Moves one picture. Later exports over its file follow it. So do those with names like its file's,
// unless it leaves such a file behind.
pub fn Families.move_revision(edit self, picture: Id, to: Place) {
  claim @catalog.revisions.get(picture)?.place == to
  claim @catalog.revisions.get(picture)?.made == (old @catalog.revisions).get(picture)?.made
  claim every other: Id {
    other == picture or @catalog.revisions.get(other) == (old @catalog.revisions).get(other)
  }

  from = copy @catalog.revision(picture).place
  if from == to { return }
  @catalog.regroup(picture, to)
  left_behind = @names_in(from.video)
  for path, held in @catalog.files {
    if held != picture { continue }
    @placed_by_hand.add(picture)
    name = @routes.read_name(path)

    // A copy whose name leads elsewhere keeps that route.
    if (@file_routes.get(path) else @routes.get(name)) != from { continue }
    @file_routes[path] = to
    @routes.move_name(name, from, to, left_behind)
  }
}

fn Families.names_in(self, video: Str) -> List<Name> {
  @catalog.files.filter_map((path, picture) => {
    if @catalog.revision(picture).place.video == video { @routes.read_name(path) } else { none }
  })
}
