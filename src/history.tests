// Plays generated histories of several videos, with any number of changes between two runs, and
// compares the whole tidy folder with a model of SPEC.md and NOTES.md that has none of the
// program's code.
import system { FileTime }
import server/scenarios { run_command }
import ./samples { half_a_picture }
import ./studio { delete, duplicate, everything_in, move, shown, write }

type Video = volcano | glacier | etna
type Alternative = main | blue | icy
data Place { video: Video, alternative: Alternative }

table Name     | file: Str                     | video: Video | alternative: Alternative {
  volcano      | "volcano-final.png"           | :volcano     | :main
  volcano2     | "volcano-final2.png"          | :volcano     | :main
  volcano3     | "volcano-final3.png"          | :volcano     | :main
  volcano_blue | "volcano-final-blue-copy.png" | :volcano     | :blue
  glacier      | "glacier.png"                 | :glacier     | :main
  glacier_blue | "glacier-blue.png"            | :glacier     | :blue
}

fn Name.path(self) -> Text { "in/{@file}" }
fn Name.place(self) -> Place { Place { video: @video, alternative: @alternative } }

type Picture = Int

// A u8 picks one of the pictures that there are.
type Step =
  | run
  | export(Name)
  | export_by_rename(Name)
  | crash(Name)
  | restore(Name, u8)
  | restore_unseen_backup(Name)
  | remove(Name)
  | touch(Name)
  | duplicate(from: Name, to: Name, keeps_date: Bool)
  | rename(from: Name, to: Name)

type Steps = List<Step> where it.size <= 40

data File {
  picture: Picture?,          // none if it's half written
  seen_as: Name? = none,      // its name at the last run
  is_original: Bool = false,  // its picture was first exported to it
  is_backup: Bool = false,
}

type Model {
  // What the artist has done.
  files: Map<Name, File> = Map(),
  history: List<Picture> = [],  // oldest first

  // What the program should know after the last run.
  places: Map<Picture, Place> = Map(),
  held: Map<Name, Picture> = Map(),
  routes: Map<Place, Place> = Map.of(Name.all, name => (name.place(), name.place())),

  has_tie: Bool = false,  // two files hold an unseen picture with the same date
}

fn Model.survivors(self) -> List<Picture> {
  @history.filter(picture => @held.values().has(picture))
}

fn Model.expected_links(self) -> Map<Text, Text> {
  var links = Map<Text, Text>(), counts = Map<Place, Int>()
  for picture in @survivors() {
    place = @places[picture]
    counts.increment(place)
    links["{place.video}/CURRENT.png"] = "{picture}"
    links["{place.video}/{place.alternative}.png"] = "{picture}"
    links["{place.video}/revisions/{place.alternative} {counts[place]}"] = "{picture}"
  }

  links
}

fn Model.run(edit self) {
  @notice_renames()
  @notice_files()
  expect run_command("in tidy --once").exit_code == 0

  // A revision's link ends in the name of any one file that holds it.
  paths = everything_in("tidy").keys().filter(path => not path.starts_with(".realfinal/"))
  found = Map.of(paths, path => (copy path.cut_text(" - ").0, shown(path) else "nothing"))
  expect found.size == paths.size and found == @expected_links()
}

fn Model.notice_renames(edit self) {
  for name, file in @files {
    (some(from), some(picture)) = (file.seen_as, file.picture) else continue
    if @held.get(from) != picture or from.place() == name.place() { continue }
    @places[picture] = @routes[name.place()]
  }
}

fn Model.notice_files(edit self) {
  for name, edit file in @files {
    if file.picture is some(picture) {
      @held[name] = picture
      if file.is_original { @places[picture] = @routes[name.place()] }
    }

    file = File { picture: file.picture, seen_as: name }
  }

  @held.retain((name, _) => @files.has(name))
  @has_tie = false
}

fn Model.holders(self, picture: Picture?) -> List<Name> {
  @files.keys().filter(name => picture is not none and @files[name].picture == picture)
}

// A few changes destroy the only evidence of a picture's age or name, as NOTES.md says. Before
// those, the program gets to run.
fn Model.hides_history(self, step: Step) -> Bool {
  match step {
    :run => false
    :export(name) | :restore_unseen_backup(name) | :restore(name, _) => @overwrites_unseen(name)
    :export_by_rename(name) | :remove(name) | :crash(name) => @leaves_only_copies(name)
    :touch(name) => @files.get(name) is some(file)
      and file.is_original
      and (file.seen_as is not none or file.is_backup)
    :duplicate(from, to, keeps_date) =>
      @overwrites_unseen(to) or (keeps_date and @is_unseen(from) and from.place() != to.place())
    :rename(from, to) => @has_tie
      or @leaves_only_copies(to)
      or @holders(@files.get(from)?.picture).any(name => {
        name != from and @files[name].seen_as is some(earlier) and earlier != name
      })
  }
}

fn Model.is_unseen(self, name: Name) -> Bool {
  @files.get(name)?.picture is some(picture) and not @places.has(picture)
}

fn Model.overwrites_unseen(self, name: Name) -> Bool {
  @files.get(name) is some(file) and (file.seen_as is none or @leaves_only_copies(name))
}

fn Model.leaves_only_copies(self, name: Name) -> Bool {
  @files.get(name) is some(file) and file.is_original and @holders(file.picture).size > 1
}

fn Model.overwrite(edit self, name: Name, file: File) {
  @files[name] = File { ..file, seen_as: @files.get(name)?.seen_as }
}

fn Model.play(edit self, step: Step) {
  if @hides_history(step) { @run() }
  fresh = @history.size
  match step {
    :run => @run()
    :export(name) => {
      studio.export(name.file, "{fresh}")
      @overwrite(name, File { picture: fresh, is_original: true })
      @history.push(fresh)
    }
    :export_by_rename(name) => {
      studio.export(".temporary", "{fresh}")
      move("in/.temporary", name.path())
      @files[name] = File { picture: fresh, is_original: true }
      @history.push(fresh)
    }
    :crash(name) => {
      write(name.path(), half_a_picture())
      @overwrite(name, File { picture: none })
    }
    :restore(name, pick) => {
      picture = @places.keys()[Int(pick) % @places.size]
      studio.export(name.file, "{picture}")
      @overwrite(name, File { picture })
    }
    :restore_unseen_backup(name) => {
      studio.export(name.file, "{fresh}")
      studio.set_date(name.path(), FileTime.from_seconds(1_000_000_000 - fresh))
      @overwrite(name, File { picture: fresh, is_original: true, is_backup: true })
      @history.insert(0, fresh)
    }
    :remove(name) => if @files.swap_remove(name) is not none { delete(name.path()) }
    :touch(name) => if @files.has(name) { studio.touch(name.path()) }
    :duplicate(from, to, keeps_date) => if from != to and @files.has(from) {
      duplicate(from.path(), to.path(), keeps_date)
      @has_tie = @has_tie or (keeps_date and @is_unseen(from))
      @overwrite(to, File { picture: @files[from].picture })
    }
    :rename(from, to) => if from != to and @files.swap_remove(from) is some(file) {
      move(from.path(), to.path())
      @files[to] = file
    }
  }
}

fn check_history(steps: [Step]) {
  scenarios.run(studio.main_with_birth_times, autostart: false, () => {
    var model = Model {}
    for name in Name.all {
      if name != :volcano3 { model.play(:export(name)) }
    }

    model.run()
    for step in steps { model.play(step) }
    model.run()
  })
}

test "any history gives the links that the model does" (steps: Steps) with scenarios {
  set_time_limit(120s)
  check_history(steps)
}
