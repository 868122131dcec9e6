// Plays generated histories of several videos, with any number of changes between two runs, and
// compares the whole tidy folder with a model of SPEC.md and NOTES.md that has none of the
// program's code.
import system { FileTime }
import server/scenarios { run_command }
import ./runs { with_birth_times }
import ./samples { half_a_picture }
import ./studio { delete, duplicate, everything_in, move, shown, write }

type Video = volcano | glacier | etna
type Alternative = main | blue | icy
data Place { video: Video, alternative: Alternative }

table Name     | file: Str                     | video: Video | alternative: Alternative {
  volcano      | "volcano-final.png"           | :volcano     | :main
  volcano2     | "volcano-final2.png"          | :volcano     | :main
  volcano3     | "volcano-final3.png"          | :volcano     | :main
  volcano_blue | "volcano-final-blue-copy.png" | :volcano     | :blue
  glacier      | "glacier.png"                 | :glacier     | :main
  glacier_blue | "glacier-blue.png"            | :glacier     | :blue
}

fn Name.path(self) -> Text { "in/{@file}" }
fn Name.place(self) -> Place { Place { video: @video, alternative: @alternative } }

type Picture = Int
type Keep = Int where 1 <= it <= 2

// A u8 picks one of the pictures or links that there are.
type Step =
  | run
  | export(Name)
  | export_by_rename(Name)
  | crash(Name)
  | restore(Name, u8)
  | restore_unseen_backup(Name)
  | remove(Name)
  | touch(Name)
  | duplicate(from: Name, to: Name, keeps_date: Bool)
  | rename(from: Name, to: Name)
  | pin(u8)
  | pin_in(u8, Video)
  | move_over_current(u8, keeps_extension: Bool)
  | release(u8)
  | move_alternative(u8, Place)
  | make_alternative(u8, Alternative)
  | rename_video(u8, Video)

type Role = current | alternative | revision | pin
data Link { path: Text, role: Role, video: Video, picture: Picture }

type Steps = List<Step> where it.size <= 40

data File {
  picture: Picture?,          // none if it's half written
  seen_as: Name? = none,      // its name at the last run
  is_original: Bool = false,  // its picture was first exported to it
  is_backup: Bool = false,
}

type Model {
  // What the artist has done.
  files: Map<Name, File> = Map(),
  history: List<Picture> = [],  // oldest first
  keep: Keep? = none,

  // What the program should know after the last run.
  places: Map<Picture, Place> = Map(),
  held: Map<Name, Picture> = Map(),
  routes: Map<Place, Place> = Map.of(Name.all, name => (name.place(), name.place())),
  corrected: Map<Name, Place> = Map(),
  placed_by_hand: Set<Picture> = Set(),
  strays: Map<Picture, List<Place>> = Map(),  // each with the names that a correction overruled
  pins: Map<Video, Picture> = Map(),
  links: List<Link> = [],
  copies: Set<Text> = Set(),  // their labels

  // Since the last run.
  has_tie: Bool = false,             // two files hold an unseen picture with the same date
  disturbed: Set<Picture> = Set(),   // a link to each of these was moved, replaced or deleted
  newly_pinned: Set<Video> = Set(),  // a link arrived in the pinned/ of each
  has_correction: Bool = false,
}

fn Model.survivors(self) -> List<Picture> {
  @history.filter(picture => @held.values().has(picture))
}

// Returns each alternative's newest pictures, of those that a copy or an export still has.
fn Model.untrimmed(self) -> List<Picture> {
  whole =
    @survivors().filter(picture => @copies.has("{picture}") or not @holders(picture).is_empty())
  var kept = List<Picture>()
  for _, picture in reverse whole {
    newer = kept.count(other => @places[other] == @places[picture])
    if not (@keep is some(limit) and newer >= limit) { kept.push(picture) }
  }

  kept
}

fn Model.expected_links(self) -> Map<Text, Text> {
  var links = Map<Text, Text>(), counts = Map<Place, Int>()
  for picture in @survivors() {
    place = @places[picture]
    counts.increment(place)
    if not @untrimmed().has(picture) { continue }
    links["{place.video}/CURRENT.png"] = "{picture}"
    links["{place.video}/{place.alternative}.png"] = "{picture}"
    links["{place.video}/revisions/{place.alternative} {counts[place]}"] = "{picture}"
  }

  for video, picture in @pins {
    links["{video}/CURRENT.png"] = "{picture}"
    links["{video}/pinned/{@places[picture].alternative}.png"] = "{picture}"
  }

  links
}

fn link_at(path: Str) -> Link {
  role: Role = if path.contains("/pinned/") {
    :pin
  } else if path.contains("/revisions/") {
    :revision
  } else if path.contains("CURRENT") {
    :current
  } else {
    :alternative
  }

  video = Video.from_name(path.cut('/').0) else panic("the model has no such video")
  Link { path, role, video, picture: shown(path)?.to_int() else panic("it shows no picture") }
}

fn Model.run(edit self) {
  before = copy self
  @notice_renames()
  @notice_files()
  for picture in before.places.keys() { @follow_names(picture, before) }
  options = if @keep is some(limit) { "--keep {limit}" } else { "" }
  expect run_command("in tidy --once {options}").exit_code == 0

  // A revision's link ends in the name of any one file that holds it.
  paths = everything_in("tidy").keys().filter(path => not path.starts_with(".realfinal/"))
  @links = paths.map(path => link_at(path))
  found = Map.of(@links, link => (copy link.path.cut_text(" - ").0, "{link.picture}"))
  expect found.size == paths.size and found == @expected_links()
  @copies = Set.of(found.values())
  expect studio.copied() == @copies.keys().sorted()
  (@has_tie, @disturbed, @newly_pinned, @has_correction) = (false, Set(), Set(), false)
}

fn Model.renamed_from(self, name: Name) -> Name? {
  (from, picture) = (try @files[name].seen_as, try @files[name].picture)
  if from != name and @held.get(from) == picture { from } else { none }
}

// Returns this file's picture if the file wasn't renamed, and its name fits the picture's place.
fn Model.kept_in_place_by(self, name: Name) -> Picture? {
  was_vacated = @files.keys().any(other => @renamed_from(other) == name)
  picture = try (@files[name].picture else if was_vacated { none } else { @held.get(name) })
  fits = @places.get(picture) == @route(name) or @overruled(picture).has(name.place())
  if @renamed_from(name) is none and fits { picture } else { none }
}

fn Model.overruled(self, picture: Picture) -> List<Place> {
  if @strays.get(picture) is some(names) { return names }
  if @is_at_home(picture) { [] } else { @names_of(picture).map(name => name.place()) }
}

fn Model.notice_renames(edit self) {
  kept = @files.keys().filter_map(name => @kept_in_place_by(name))
  var carried = Map<Name, Place>()
  for name, file in @files {
    (some(from), some(picture)) = (@renamed_from(name), file.picture) else continue
    route = @routes[name.place()]
    if @corrected.swap_remove(from) is some(place) {
      carried[name] = place
    } else if from.place() != name.place()
        and not kept.has(picture)
        and (route.video == name.video or route.video == @places[picture].video) {
      @places[picture] = route
    }
  }

  for name, place in carried { @corrected[name] = place }
}

fn Model.notice_files(edit self) {
  for name, file in @files {
    picture = file.picture else continue
    @held[name] = picture
    if file.is_original { @places[picture] = @route(name) }
  }

  for name, edit file in @files { file = File { picture: file.picture, seen_as: name } }
  @held.retain((name, _) => @files.has(name))
  @corrected.retain((name, _) => @files.has(name))
}

// Once each of a picture's exports is named for the same other video, it goes there.
fn Model.follow_names(edit self, picture: Picture, before: Model) {
  (names, earlier) = (@names_of(picture), before.names_of(picture))
  if earlier.any(name => before.corrected.get(name) == @places[picture]) {
    @placed_by_hand.add(picture)
  }

  if @places[picture] != before.places[picture] { @placed_by_hand.swap_remove(picture) }
  if names != earlier { @strays[picture] = before.overruled(picture) }
  overruled = copy (@strays.get(picture) else return)
  if names.first() is some(first)
      and first.video != @places[picture].video
      and not @placed_by_hand.has(picture)
      and names.all(
        name => name.video == first.video and @routes[name.place()].video == first.video
      )
      and not names.any(name => overruled.has(name.place())) {
    @places[picture] = @routes[first.place()]
  }

  if @is_at_home(picture) { @strays.swap_remove(picture) }
}

fn Model.names_of(self, picture: Picture) -> List<Name> {
  @held.keys().filter(name => @held[name] == picture).sorted_by(name => name.file)
}

fn Model.is_at_home(self, picture: Picture) -> Bool {
  @names_of(picture).any(name => @routes[name.place()].video == @places[picture].video)
}

fn Model.route(self, name: Name) -> Place { @corrected.get(name) else @routes[name.place()] }

fn Model.holders(self, picture: Picture?) -> List<Name> {
  @files.keys().filter(name => picture is not none and @files[name].picture == picture)
}

// A few changes destroy the only evidence of a picture's age or name, as NOTES.md says. Before
// those, the program gets to run.
fn Model.hides_history(self, step: Step) -> Bool {
  match step {
    :run | :pin(_) | :pin_in(_, _) | :move_over_current(_, _) | :release(_) => false
    :move_alternative(_, _) | :make_alternative(_, _) | :rename_video(_, _) => false
    :export(name) | :restore_unseen_backup(name) | :restore(name, _) => @overwrites_unseen(name)
    :export_by_rename(name) | :remove(name) | :crash(name) => @leaves_only_copies(name)
    :touch(name) => @files.get(name) is some(file)
      and file.is_original
      and (file.seen_as is not none or file.is_backup)
    :duplicate(_, to, _) => @overwrites_unseen(to)
    :rename(from, to) => @has_tie
      or @leaves_only_copies(to)
      or @holders(@files.get(from)?.picture).any(name => {
        name != from and @files[name].seen_as is some(earlier) and earlier != name
      })
  }
}

fn Model.is_unseen(self, name: Name) -> Bool {
  @files.get(name)?.picture is some(picture) and not @places.has(picture)
}

fn Model.overwrites_unseen(self, name: Name) -> Bool {
  @files.get(name) is some(file) and (file.seen_as is none or @leaves_only_copies(name))
}

fn Model.leaves_only_copies(self, name: Name) -> Bool {
  @files.get(name) is some(file) and file.is_original and @holders(file.picture).size > 1
}

fn Model.overwrite(edit self, name: Name, file: File) {
  @files[name] = File { ..file, seen_as: @files.get(name)?.seen_as }
}

fn Model.play(edit self, step: Step) {
  if @hides_history(step) { @run() }
  fresh = @history.size
  match step {
    :run => @run()
    :export(name) => {
      studio.export(name.file, "{fresh}")
      @overwrite(name, File { picture: fresh, is_original: true })
      @history.push(fresh)
    }
    :export_by_rename(name) => {
      studio.export(".temporary", "{fresh}")
      move("in/.temporary", name.path())
      @files[name] = File { picture: fresh, is_original: true }
      @history.push(fresh)
    }
    :crash(name) => {
      write(name.path(), half_a_picture())
      @overwrite(name, File { picture: none })
    }
    :restore(name, pick) => {
      picture = @places.keys()[Int(pick) % @places.size]
      studio.export(name.file, "{picture}")
      @overwrite(name, File { picture })
    }
    :restore_unseen_backup(name) => {
      studio.export(name.file, "{fresh}")
      studio.set_date(name.path(), FileTime.from_seconds(1_000_000_000 - fresh))
      @overwrite(name, File { picture: fresh, is_original: true, is_backup: true })
      @history.insert(0, fresh)
    }
    :remove(name) => if @files.swap_remove(name) is not none { delete(name.path()) }
    :touch(name) => if @files.has(name) { studio.touch(name.path()) }
    :duplicate(from, to, keeps_date) => if from != to and @files.has(from) {
      duplicate(from.path(), to.path(), keeps_date)
      @has_tie = @has_tie or (keeps_date and @is_unseen(from))
      @overwrite(to, File { picture: @files[from].picture })
    }
    :rename(from, to) => if from != to and @files.swap_remove(from) is some(file) {
      move(from.path(), to.path())
      @files[to] = file
    }
    else => if not @decide(step) {
      @run()
      expect @decide(step)
    }
  }
}

fn Model.pick(self, number: u8, role: Role?) -> Link? {
  links = @links.filter(link => role is none or role == link.role)
  if links.is_empty() { none } else { links[Int(number) % links.size] }
}

// Returns false, and does nothing, if the links that were moved since the last run would make this
// one ambiguous.
fn Model.decide(edit self, step: Step) -> Bool {
  match step {
    :pin(number) => @pin(@pick(number, none) else return true, none)
    :pin_in(number, video) => @pin(@pick(number, none) else return true, video)
    :move_over_current(number, keeps_extension) =>
      @move_over_current(@pick(number, none) else return true, keeps_extension)
    :release(number) => @release(@pick(number, :pin) else return true)
    :move_alternative(number, to) =>
      @move_alternative(@pick(number, :alternative) else return true, to)
    :make_alternative(number, name) =>
      @make_alternative(@pick(number, :revision) else return true, name)
    :rename_video(number, to) => @rename_video(@pick(number, :current)?.video else return true, to)
    else => panic("this step moves no link")
  }
}

fn Model.pin(edit self, link: Link, other_video: Video?) -> Bool {
  video = other_video else link.video
  if link.role == :pin and link.video == video { return true }
  if not @disturb([link.picture, @pins.get(video) else link.picture]) { return false }
  move("tidy/{link.path}", "tidy/{video}/pinned/{link.path.cut_last('/').1 else ""}")
  if link.role == :pin { @pins.swap_remove(link.video) }
  @pins[video] = link.picture
  @newly_pinned.add(video)
  true
}

fn Model.move_over_current(edit self, link: Link, keeps_extension: Bool) -> Bool {
  if link.role == :current { return true }
  current = @links.first_where(
    other => other.video == link.video and other.role == :current
  )?.picture else panic("each video has a current link")
  if not @disturb([link.picture, current]) { return false }
  move(
    "tidy/{link.path}",
    "tidy/{link.video}/CURRENT.{if keeps_extension { "png" } else { "jpg" }}",
  )
  if @newly_pinned.has(link.video) { return true }
  if link.role == :pin {
    @pins.swap_remove(link.video)
  } else if link.picture != current {
    @pins[link.video] = link.picture
  }

  true
}

fn Model.release(edit self, link: Link) -> Bool {
  if not @disturb([link.picture]) { return false }
  delete("tidy/{link.path}")
  @pins.swap_remove(link.video)
  true
}

fn Model.move_alternative(edit self, link: Link, to: Place) -> Bool {
  if not @correct(link, to) { return false }
  from = @places[link.picture]
  @regroup(place => if place == from { to } else { place })
  if not @survivors().any(picture => @places[picture].video == from.video) {
    @merge(from.video, to.video)
  }

  true
}

fn Model.make_alternative(edit self, link: Link, alternative: Alternative) -> Bool {
  (from, to) = (@places[link.picture], Place { video: link.video, alternative })
  if from == to { return true }
  if not @correct(link, to) { return false }
  @places[link.picture] = to
  @placed_by_hand.add(link.picture)
  for name, picture in @held {
    if picture == link.picture and @route(name) == from { @corrected[name] = to }
  }

  true
}

fn Model.rename_video(edit self, from: Video, to: Video) -> Bool {
  if @links.any(link => link.video == to) { return true }
  if not @disturb(@links.map(link => link.picture)) { return false }
  move("tidy/{from}", "tidy/{to}")
  @merge(from, to)
  if @pins.swap_remove(from) is some(picture) { @pins[to] = picture }
  true
}

// Moves a link to where an alternative's goes.
fn Model.correct(edit self, link: Link, to: Place) -> Bool {
  path = "{to.video}/{to.alternative}.png"
  affected = @links.filter(other => other == link or other.path == path)
  if @has_correction or not @disturb(affected.map(other => other.picture)) { return false }
  move("tidy/{link.path}", "tidy/{path}")
  @has_correction = true
  true
}

fn Model.disturb(edit self, pictures: [Picture]) -> Bool {
  if pictures.any(picture => @disturbed.has(picture)) { return false }
  @disturbed.extend(pictures)
  true
}

fn Model.merge(edit self, from: Video, to: Video) {
  @regroup(place => if place.video == from { Place { ..place, video: to } } else { place })
}

fn Model.regroup(edit self, destination: fn(Place) -> Place) {
  for _, edit place in @places { place = destination(place) }
  for _, edit place in @routes { place = destination(place) }
  for _, edit place in @corrected { place = destination(place) }
}

fn check_history(steps: [Step]) {
  after_history(steps, _ => {})
}

fn after_history(steps: [Step], scene: fn(Model)) {
  with_birth_times(() => {
    var model = Model {}
    for name in Name.all {
      if name != :volcano3 { model.play(:export(name)) }
    }

    model.run()
    for step in steps { model.play(step) }
    model.run()
    scene(model)
  })
}

test "any history gives the links that the model does" (steps: Steps) with scenarios {
  set_time_limit(120s)
  check_history(steps)
}

// Generated lists tend to be short, and some faults take several decisions to set up.
test "a long history does too" (steps: [Step; 50]) with scenarios {
  set_time_limit(120s)
  check_history(steps)
}

data Spell { keep: Keep?, steps: [Step; 4] }

test "so does one in which --keep comes and goes" (spells: [Spell; 10]) with scenarios {
  set_time_limit(120s)
  after_history([:export(:volcano3)], start => {
    var model = copy start
    for spell in spells {
      model.keep = spell.keep
      for step in spell.steps { model.play(step) }
      exports = (everything_in("in"), studio.stamps_in("in"))
      model.run()
      expect (everything_in("in"), studio.stamps_in("in")) == exports
    }
  })
}

test "an unseen picture is placed by its original, wherever it's copied" with scenarios {
  set_time_limit(120s)
  (from, to) = (each(Name.all), each(Name.all))
  first = each(Step.export(from), Step.export_by_rename(from), Step.restore_unseen_backup(from))
  check_history([first, :duplicate(from, to, true)])
}

test "renaming a folder that has only a pin doesn't place that picture by hand" with scenarios {
  check_history([
    :pin_in(0, :glacier),
    :remove(:glacier),
    :restore(:glacier_blue, 0),
    :run,
    :rename_video(0, :etna),
    :run,
    :restore(:volcano_blue, 4),
  ])
}

test "a revision that's renamed to the CURRENT it already is goes with its alternative"
    with scenarios {
  check_history([
    :export(:volcano),
    :remove(:glacier),
    :run,
    :make_alternative(10, :blue),
    :export(:volcano2),
    :pin_in(139, :volcano),
    :run,
    :export(:volcano_blue),
    :remove(:glacier_blue),
    :run,
    :move_over_current(130, false),
    :move_alternative(0, Place { video: :etna, alternative: :blue }),
  ])
}

test "after any history, losing the records loses no pin" (steps: [Step; 25]) with scenarios {
  set_time_limit(120s)
  after_history(steps, model => {
    delete("tidy/.realfinal/state.json")
    expect run_command("in fresh --once").exit_code == 0
    for is_first in [true, false] {
      result = run_command("in tidy --once")
      expect result.exit_code == 0
      if not model.links.is_empty() { expect result.stderr.contains("were missing") == is_first }
      for video, picture in model.pins {
        expect shown("{video}/CURRENT.png") == "{picture}"
        expect studio.pinned_in(video.name) == ["{picture}"]
      }

      expect model.unpinned_links("tidy") == model.unpinned_links("fresh")
    }
  })
}

// Leaves out the two links that show each of the model's pins.
fn Model.unpinned_links(self, folder: Str) -> Map<Text, Text> {
  var links = studio.links_in(folder)
  for video, _ in @pins {
    links.retain(
      (path, _) => path != "{video}/CURRENT.png" and not path.starts_with("{video}/pinned/")
    )
  }

  links
}

// What the creator does to one of the files that there are.
type Meddling = nothing | change(u8) | remove(u8) | rename_over(u8, u8)

data Round { steps: [Step; 3], meddling: Meddling }

// The labels of the files in the delivery folder, and of those among them that are the program's.
data Delivery { files: Map<Text, Text> = Map(), own: Map<Text, Text> = Map() }

fn Model.expected_files(self) -> Map<Text, Text> {
  var files = Map<Text, Text>()
  places = Set.of(@survivors().map(picture => @places[picture]))
  for picture in @survivors() {
    Place { video, alternative } = @places[picture]
    files["{video}.png"] = "{picture}"
    if places.count(place => place.video == video) >= 2 and not @pins.has(video) {
      files["compare/{video}/{alternative}.png"] = "{picture}"
    }
  }

  for video, picture in @pins { files["{video}.png"] = "{picture}" }
  files
}

// The pictures are all PNGs, so a file only gets a successor when its picture moves.
fn Model.is_successor(self, path: Str, earlier: Str, label: Str) -> Bool {
  Place { video, alternative } = @places[label.to_int() else panic("it's the program's picture")]
  path.starts_with("compare/") == earlier.starts_with("compare/")
    and (@expected_files()[path] == label
      or path == "{video}.png"
      or path == "compare/{video}/{alternative}.png")
}

// Returns the files that are in the way.
fn Delivery.update(edit self, model: Model) -> List<Text> {
  expected = model.expected_files()
  @own.retain((path, label) => @files.get(path) == label)
  for path, label in expected {
    if @own.has(path) or not @files.has(path) { @files[path] = label }
    if @files[path] == label { @own[path] = label }
  }

  obstacles = expected.keys().filter(path => not @own.has(path))
  for path, label in copy @own {
    if expected.has(path) or obstacles.any(next => model.is_successor(next, path, label)) {
      continue
    }

    @files.swap_remove(path)
    @own.swap_remove(path)
  }

  obstacles
}

fn Delivery.meddle(edit self, meddling: Meddling) {
  paths = @files.keys()
  if paths.is_empty() { return }
  match meddling {
    :nothing => {}
    :change(number) => {
      path = paths[Int(number) % paths.size]
      write("out/{path}", samples.picture("X"))
      @files[path] = "X"
    }
    :remove(number) => {
      path = paths[Int(number) % paths.size]
      delete("out/{path}")
      @files.swap_remove(path)
    }
    :rename_over(first, second) => {
      (from, to) = (paths[Int(first) % paths.size], paths[Int(second) % paths.size])
      move("out/{from}", "out/{to}")
      if @files.swap_remove(from) is some(label) { @files[to] = label }
    }
  }

  // A folder that the creator has emptied is the creator's to remove.
  for folder in Video.all.map(video => "compare/{video}") + ["compare"] {
    if not @files.any((path, _) => path.starts_with(folder)) { delete("out/{folder}") }
  }
}

test "any history delivers the files that the model does" (rounds: [Round; 10]) with scenarios {
  set_time_limit(120s)
  after_history([], start => {
    var model = copy start, out = Delivery {}
    for round in rounds {
      for step in round.steps { model.play(step) }
      result = run_command("in tidy --once --deliver out")
      model.run()
      obstacles = out.update(model)
      expect studio.delivered() == out.files.map((path, label) => "{path}: {label}").sorted()
      expect result.exit_code == 0 and result.stderr.count("out/") == obstacles.size
      for path in obstacles { expect result.stderr.contains("out/{path}") }
      out.meddle(round.meddling)
    }
  })
}
