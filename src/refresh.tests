// These try the rules on generated histories, through crashes, and against the artist's races.
import sim
import server/scenarios { run_command, set_disk_fault, start_command, wait }
import ./runs { interrupt_each_step, tidy_up_allowing_warnings, without_birth_times }
import ./samples
import ./setups { leave_an_export_pending }
import ./studio { delete, export, make_link, move, names_in, pinned_in, set_mode, shown, write }

const once = "in tidy --once"

table File  | path: Str             | alternative: Str {
  first     | "final.png"           | "main"
  second    | "final2.png"          | "main"
  blue      | "final-blue.png"      | "blue"
  blue_copy | "final-blue-copy.png" | "blue"
}

type Picture = Int where 0 <= it <= 5
type Step = save(File, Picture) | crash(File) | remove(File) | pin(File) | release

// What the spec says, with none of the program's code.
type Model {
  history: List<(Picture, Text)> = [],  // each picture and its alternative, oldest first
  files: Map<Text, Picture> = Map(),
  pinned: Text? = none,
}

fn Model.newest(self, alternatives: [Str]) -> Text? {
  for _, (picture, alternative) in reverse @history {
    if alternatives.has(alternative) and @files.values().has(picture) { return "{picture}" }
  }

  none
}

fn Model.play(edit self, step: Step) {
  match step {
    :save(file, picture) => {
      export(file.path, "{picture}")
      @files[file.path] = picture
      if not @history.any(seen => seen.0 == picture) { @history.push((picture, file.alternative)) }
    }
    :crash(file) => write("in/{file.path}", samples.half_a_picture())
    :remove(file) => {
      delete("in/{file.path}")
      @files.swap_remove(file.path)
    }
    :pin(file) => if @newest([file.alternative]) is some(label) {
      move("tidy/untitled/{file.alternative}.png", "tidy/untitled/pinned/{file.alternative}.png")
      @pinned = label
    }
    :release => if @pinned.take() is not none { delete("tidy/untitled/pinned") }
  }
}

test "the links match a model of the spec" (steps: List<Step>) with scenarios {
  set_time_limit(120s)
  without_birth_times(() => {
    write("in/notes.txt", "")
    var model = Model {}
    for step in steps {
      model.play(step)
      tidy_up_allowing_warnings()
      expect shown("untitled/CURRENT.png") == (model.pinned else model.newest(["main", "blue"]))
      expect shown("untitled/main.png") == model.newest(["main"])
      expect shown("untitled/blue.png") == model.newest(["blue"])
    }
  })
}

test "decisions survive kills, power cuts and a failing disk" with scenarios {
  set_time_limit(120s)
  without_birth_times(() => {
    leave_an_export_pending()
    move("tidy/untitled/main.png", "tidy/untitled/pinned/best.png")
    if each(false, true) { tidy_up_allowing_warnings() }
    move("tidy/untitled/blue.png", "tidy/untitled/icy.png")
    move("tidy/untitled", "tidy/glacier")
    export("final-blue2.png", "bluer")
    simulate(() => { _ = run_command(once) })
    expect shown("glacier/CURRENT.png") is some("blue" | "one")
    simulate(() => { _ = run_command(once) })

    tidy_up_allowing_warnings()
    expect shown("glacier/CURRENT.png") == "one" and shown("glacier/pinned/main.png") == "one"
    expect shown("glacier/main.png") == "two" and shown("glacier/icy.png") == "bluer"
    expect names_in("tidy") == [".realfinal", "glacier"]
  })
}

test "a link that's moved in the middle of a refresh still counts" with scenarios {
  set_time_limit(120s)
  without_birth_times(() => {
    leave_an_export_pending()
    to = each("pinned/main.png", "plain.png")
    moved = interrupt_each_step(once, _ => {
      label = shown("untitled/main.png")
      move("tidy/untitled/main.png", "tidy/untitled/{to}")
      label
    }) else return

    tidy_up_allowing_warnings()
    expect shown("untitled/{to}") == if to == "plain.png" { "two" } else { moved.seen }
    expect shown("untitled/CURRENT.png") == shown("untitled/{to}")
  })
}

test "a pin stays if its video's folder is deleted or renamed during a refresh" with scenarios {
  set_time_limit(120s)
  without_birth_times(() => {
    leave_an_export_pending()
    move("tidy/untitled/main.png", "tidy/untitled/pinned/main.png")
    tidy_up_allowing_warnings()
    export("final-red.png", "red")
    video = each("untitled", "glacier")
    _ = interrupt_each_step(once, _ => {
      if video == "untitled" {
        delete("tidy/untitled")
      } else {
        move("tidy/untitled", "tidy/{video}")
      }
    }) else return

    tidy_up_allowing_warnings()
    expect shown("{video}/CURRENT.png") == "one" and shown("{video}/red.png") == "red"
    expect names_in("tidy") == [".realfinal", video]
  })
}

test "an export that's overwritten or renamed in the middle of a refresh is whole" with scenarios {
  set_time_limit(120s)
  without_birth_times(() => {
    leave_an_export_pending()
    is_renamed = each(false, true)
    meanwhile = interrupt_each_step(once, _ => {
      if is_renamed {
        move("in/final.png", "in/final2.png")
      } else {
        write("in/final.png", samples.half_a_picture())
      }

      shown("untitled/main.png")
    }) else return

    expect meanwhile.seen is some("one" | "two")
      and shown("untitled/main.png") is some("one" | "two")
    was_taken = shown("untitled/main.png") == "two"
    tidy_up_allowing_warnings()
    expect shown("untitled/main.png") == if is_renamed or was_taken { "two" } else { "one" }
  })
}

const records = "tidy/{tidy.state_file}"

// "one" is pinned, and only its copy is left.
fn pin_and_lose_records() {
  leave_an_export_pending()
  move("tidy/untitled/main.png", "tidy/untitled/pinned/main.png")
  tidy_up_allowing_warnings()
  delete(records)
}

test "a pin outlasts kills, power cuts and a failing disk after the records are lost"
    with scenarios {
  set_time_limit(120s)
  without_birth_times(() => {
    pin_and_lose_records()
    move("tidy/untitled/pinned/main.png", "tidy/untitled/pinned/CURRENT.png")
    simulate(() => { _ = run_command(once) })
    expect shown("untitled/CURRENT.png") == "one"
    if each(false, true) { delete(records) }
    tidy_up_allowing_warnings()
    expect shown("untitled/CURRENT.png") == "one" and pinned_in("untitled") == ["one"]
  })
}

test "a pin is restored under any name, and its picture stays old if it comes back" with scenarios {
  without_birth_times(() => {
    pin_and_lose_records()
    name = each("main.png", "CURRENT.png", "best", "x".repeat(255))
    move("tidy/untitled/pinned/main.png", "tidy/My Video/pinned/{name}")
    tidy_up_allowing_warnings()
    expect shown("My Video/CURRENT.png") == "one" and pinned_in("My Video") == ["one"]
    move("tidy/untitled/blue.png", "tidy/My Video/blue.png")
    delete("tidy/My Video/pinned")
    export("final9.png", "one")
    tidy_up_allowing_warnings()
    expect shown("My Video/CURRENT.png") == "blue"
  })
}

test "a pin that's made while the records are lost replaces the old one" with scenarios {
  without_birth_times(() => {
    pin_and_lose_records()
    move("tidy/untitled/blue.png", "tidy/untitled/pinned/{each("a", "z")}.png")
    tidy_up_allowing_warnings()
    expect shown("untitled/CURRENT.png") == "blue" and pinned_in("untitled") == ["blue"]
  })
}

test "a link that leads to no picture's copy isn't restored as a pin" with scenarios {
  without_birth_times(() => {
    pin_and_lose_records()
    delete("tidy/.realfinal")
    write("tidy/.realfinal/copies/notes", "mine")
    make_link("tidy/untitled/pinned/notes.png", "../../.realfinal/copies/notes")
    expect run_command(once).stderr.contains("were missing")
    tidy_up_allowing_warnings()
    expect shown("untitled/CURRENT.png") == "two" and pinned_in("untitled").is_empty()
  })
}

test "the records aren't made afresh while a pin can't be read" with scenarios {
  without_birth_times(() => {
    pin_and_lose_records()
    for folder in ["tidy/lost+found", "tidy/untitled/private"] {
      write("{folder}/1", "")
      set_mode(folder, 0)
    }

    folder = each("tidy/untitled", "tidy/untitled/pinned")
    set_mode(folder, 0)
    expect run_command(once).exit_code == 1
    set_mode(folder, 0o755)
    tidy_up_allowing_warnings()
    expect shown("untitled/CURRENT.png") == "one"
  })
}

test "the watcher warns once of each loss, however often it has to try" with scenarios {
  without_birth_times(() => {
    pin_and_lose_records()
    set_disk_fault(:full)
    process = start_command("in tidy")
    wait(20s)
    set_disk_fault(:ok)
    for losses in 1..=2 {
      wait(1m)
      expect process.stderr().count("were missing") == losses
      expect shown("untitled/CURRENT.png") == "one"
      delete(records)
    }
  })
}

test "a first run that's killed or has no exports leaves no records to miss" with scenarios {
  set_time_limit(120s)
  without_birth_times(() => {
    write("in/notes.txt", "")
    if each(false, true) { export("final.png", "one") }
    kill_a_run()
    result = run_command(once)
    expect result.exit_code == 0 and result.stderr == ""
  })
}

test "the program's own change to CURRENT is no pin, wherever it's killed" with scenarios {
  set_time_limit(120s)
  without_birth_times(() => {
    leave_an_export_pending()
    expected = change_the_choice()
    kill_a_run()
    video = each("untitled", "glacier")
    if video != "untitled" { move("tidy/untitled", "tidy/{video}") }
    tidy_up_allowing_warnings()
    expect shown("{video}/CURRENT.png") == expected and pinned_in(video).is_empty()
  })
}

test "nor is it one after kills, power cuts and a failing disk" with scenarios {
  set_time_limit(120s)
  without_birth_times(() => {
    leave_an_export_pending()
    expected = change_the_choice()
    for _ in 0..2 {
      simulate(() => { _ = run_command(once) })
    }

    tidy_up_allowing_warnings()
    expect shown("untitled/CURRENT.png") == expected and pinned_in("untitled").is_empty()
  })
}

// Gives the program each reason to change CURRENT, and returns what that should then show.
fn change_the_choice() -> Text {
  reason = each("export", "deletion", "release", "format")
  if reason == "export" { return "two" }
  if reason == "release" {
    move("tidy/untitled/blue.png", "tidy/untitled/pinned/blue.png")
  }

  if reason == "format" { write("in/final.png", samples.whole_bmp_or_webp("bmp")) }
  tidy_up_allowing_warnings()
  delete(if reason == "release" { "tidy/untitled/pinned/blue.png" } else { "in/final.png" })
  if reason == "release" { "two" } else { "blue" }
}

test "a move over CURRENT outlasts kills, power cuts and a failing disk" with scenarios {
  set_time_limit(120s)
  without_birth_times(() => {
    leave_an_export_pending()
    move("tidy/untitled/revisions/main 1 - final.png", "tidy/untitled/CURRENT.{each("png", "jpg")}")
    simulate(() => { _ = run_command(once) })
    tidy_up_allowing_warnings()
    expect shown("untitled/CURRENT.png") == "one" and pinned_in("untitled") == ["one"]
    expect shown("untitled/main.png") == "two"
  })
}

test "a link that's moved over CURRENT in the middle of a refresh is pinned" with scenarios {
  set_time_limit(120s)
  without_birth_times(() => {
    leave_an_export_pending()
    link = "untitled/{each("main", "blue")}.png"
    moved = interrupt_each_step(once, _ => {
      labels = (shown(link), shown("untitled/CURRENT.png"))
      move("tidy/{link}", "tidy/untitled/CURRENT.png")
      labels
    }) else return

    (chosen, replaced) = moved.seen
    tidy_up_allowing_warnings()
    expect pinned_in("untitled").first() == if chosen == replaced { none } else { chosen }
    expect shown("untitled/CURRENT.png") == if chosen == replaced { "two" } else { chosen }
  })
}

// Kills it before each of its file operations in turn, and lastly lets it finish.
fn kill_a_run() { _ = interrupt_each_step(once, caller => sim.kill(caller)) }

test "a new export is the newest even after the clock was set back" {
  var state = State {}
  for (path, second) in [("final.png", 5000), ("final2.png", 1000), ("final3.png", 1001)] {
    now = Moment.from_seconds(second)
    state.apply(samples.survey_of(path, path, now), now)
    expect state.families.catalog.choices().get("untitled") == path
  }
}

fn State.see(edit self, path: Str, picture: Str, renamed_from: Text? = none) {
  @apply(samples.survey_of(path, picture, Moment.epoch(), renamed_from), Moment.epoch())
}

test "duplicating an export and renaming the duplicate is the same as copying it" {
  var copied = State {}
  originals = ["final.png", "volcano.png", "volcano-blue.png", "glacier/final.png"]
  for path in originals { copied.see(path, path) }
  original = each(originals)
  name = each("final-red", "volcano2", "volcano-red", "glacier/final2", "etna", "etna/red")

  var renamed = copy copied
  duplicate = original.replace(".png", each(" copy.png", " (2).png"))
  renamed.see(duplicate, original)
  renamed.see("{name}.png", original, renamed_from: duplicate)
  copied.see("{name}.png", original)
  expect renamed == copied
}

fn State.lose(edit self, path: Str) {
  @apply(Survey { stamps: Stamps(), gone: Set.of([copy path]) }, Moment.epoch())
}

fn State.place_of(self, picture: Str) -> Text {
  place = @families.catalog.revision(picture).place
  "{place.video}/{place.alternative}"
}

test "exporting a picture again takes it to any known video that a rename would" {
  var state = State {}
  originals = ["final.png", "volcano.png", "volcano-blue.png", "glacier/final.png", "reef.png"]
  for path in originals { state.see(path, path) }

  // volcano is also called lava, and reef's folder is renamed.
  state.see("volcano9.png", "other")
  state.see("lava.png", "other", renamed_from: "volcano9.png")
  state.families.move_alternatives(place => {
    if place.video == "reef" { catalog.Place { ..place, video: "Atoll" } } else { place }
  })

  wrong = each(originals)
  title = each("volcano", "glacier", "lava", "reef", "atoll", "etna", "final")
  right = "{title}{each("-v2", " blue", " face", " 15", "/final", "/red", " part 2")}.png"
  if originals.has(right) { return }
  var renamed = copy state
  renamed.see(right, wrong, renamed_from: wrong)
  (from, to) = (state.place_of(wrong), renamed.place_of(wrong))

  is_deleted_first = each(true, false)
  if is_deleted_first { state.lose(wrong) }
  state.see(right, wrong)
  if not is_deleted_first { state.lose(wrong) }
  video = to.cut('/').0
  is_other_known = video != from.cut('/').0 and video is "volcano" | "glacier" | "Atoll"
  expect state.place_of(wrong) == if is_other_known { to } else { from }
}

// The program wrote these when it read "the final boss", 101/face and "dev update 12" in other
// ways.
const older_records: [u8] = embed "../test/samples/older-records.json"

test "no picture in older records moves because its name is now read differently" {
  older = json.decode_saved<State>(older_records)
  var state = copy older
  for title in ["the final boss", "the final countdown", "dev update 12", "101/face"] {
    state.see("{title} v2.png", title)
  }

  path = each(older.families.catalog.files.keys())
  (picture, other) = (older.families.catalog.files[path], path.replace(".png", " copy.png"))
  match each("touch", "restore", "rename", "copy") {
    "touch" => state.see(path, picture)
    "restore" => {
      state.lose(path)
      state.see(each(path, other), picture)
    }
    "rename" => state.see(other, picture, renamed_from: path)
    else => {
      state.see(other, picture)
      state.see("space.png", picture, renamed_from: other)
      state.lose("space.png")
    }
  }

  for id, revision in older.families.catalog.revisions {
    expect state.families.catalog.revision(id) == revision
  }

  expect state.families.catalog.pins == older.families.catalog.pins
}

test "the corrections in older records still count" {
  var state = json.decode_saved<State>(older_records)
  state.see("the final frontier v2.png", "frontier")
  state.see("the final boss v2.png", "boss")
  expect state.place_of("frontier") == "space/main"
    and state.place_of("boss") == "the-final-boss/main"

  state.see("etna-v2.png", "B.png", renamed_from: "the final countdown.png")
  expect state.place_of("B.png") == "etna/main"

  // Of these two, only the first was placed by hand.
  for path in ["oops.png", "101/face.png"] { state.lose(path) }
  state.see("space-v2.png", "I.png")
  state.see("space-v3.png", "E.png")
  expect state.place_of("I.png") == "etna/main" and state.place_of("E.png") == "space/main"
}

test "a stray's overruled names are read from the records, and saved again as they were" {
  overruled = each(`[]`, `["space-v1.png"]`)
  strays = `"strays":{"E.png":` + overruled + `}`
  fields = strays + `,"unrouted":{"space":"space"},"corrected"`
  var state = json.decode_saved<State>(older_records.replace(`"corrected"`, fields))
  expect json.encode(state).contains(strays)

  state.see("space-v3.png", "E.png")
  state.lose("101/face.png")
  expect state.place_of("E.png") == if overruled == `[]` { "space/main" } else { "face/main" }
}
