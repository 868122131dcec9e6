// These try the rules on generated histories, through crashes, and against the artist's races.
import server/scenarios { run_command }
import ./runs { interrupt_each_step, kill_a_run, tidy_up_allowing_warnings, without_birth_times }
import ./samples
import ./setups { leave_an_export_pending }
import ./studio { delete, export, move, names_in, pinned_in, shown, write }

const once = "in tidy --once"

table File  | path: Str             | alternative: Str {
  first     | "final.png"           | "main"
  second    | "final2.png"          | "main"
  blue      | "final-blue.png"      | "blue"
  blue_copy | "final-blue-copy.png" | "blue"
}

type Picture = Int where 0 <= it <= 5
type Step = save(File, Picture) | crash(File) | remove(File) | pin(File) | release

// What the spec says, with none of the program's code.
type Model {
  history: List<(Picture, Text)> = [],  // each picture and its alternative, oldest first
  files: Map<Text, Picture> = Map(),
  pinned: Text? = none,
}

fn Model.newest(self, alternatives: [Str]) -> Text? {
  for _, (picture, alternative) in reverse @history {
    if alternatives.has(alternative) and @files.values().has(picture) { return "{picture}" }
  }

  none
}

fn Model.play(edit self, step: Step) {
  match step {
    :save(file, picture) => {
      export(file.path, "{picture}")
      @files[file.path] = picture
      if not @history.any(seen => seen.0 == picture) { @history.push((picture, file.alternative)) }
    }
    :crash(file) => write("in/{file.path}", samples.half_a_picture())
    :remove(file) => {
      delete("in/{file.path}")
      @files.swap_remove(file.path)
    }
    :pin(file) => if @newest([file.alternative]) is some(label) {
      move("tidy/untitled/{file.alternative}.png", "tidy/untitled/pinned/{file.alternative}.png")
      @pinned = label
    }
    :release => if @pinned.take() is not none { delete("tidy/untitled/pinned") }
  }
}

test "the links match a model of the spec" (steps: List<Step>) with scenarios {
  set_time_limit(120s)
  without_birth_times(() => {
    write("in/notes.txt", "")
    var model = Model {}
    for step in steps {
      model.play(step)
      tidy_up_allowing_warnings()
      expect shown("untitled/CURRENT.png") == (model.pinned else model.newest(["main", "blue"]))
      expect shown("untitled/main.png") == model.newest(["main"])
      expect shown("untitled/blue.png") == model.newest(["blue"])
    }
  })
}

test "decisions survive kills, power cuts and a failing disk" with scenarios {
  set_time_limit(120s)
  without_birth_times(() => {
    leave_an_export_pending()
    move("tidy/untitled/main.png", "tidy/untitled/pinned/best.png")
    if each(false, true) { tidy_up_allowing_warnings() }
    move("tidy/untitled/blue.png", "tidy/untitled/icy.png")
    move("tidy/untitled", "tidy/glacier")
    export("final-blue2.png", "bluer")
    simulate(() => { _ = run_command(once) })
    expect shown("glacier/CURRENT.png") is some("blue" | "one")
    simulate(() => { _ = run_command(once) })

    tidy_up_allowing_warnings()
    expect shown("glacier/CURRENT.png") == "one" and shown("glacier/pinned/main.png") == "one"
    expect shown("glacier/main.png") == "two" and shown("glacier/icy.png") == "bluer"
    expect names_in("tidy") == [".realfinal", "glacier"]
  })
}

test "a link that's moved in the middle of a refresh still counts" with scenarios {
  set_time_limit(120s)
  without_birth_times(() => {
    leave_an_export_pending()
    to = each("pinned/main.png", "plain.png")
    moved = interrupt_each_step(once, _ => {
      label = shown("untitled/main.png")
      move("tidy/untitled/main.png", "tidy/untitled/{to}")
      label
    }) else return

    tidy_up_allowing_warnings()
    expect shown("untitled/{to}") == if to == "plain.png" { "two" } else { moved.seen }
    expect shown("untitled/CURRENT.png") == shown("untitled/{to}")
  })
}

test "a pin stays if its video's folder is deleted or renamed during a refresh" with scenarios {
  set_time_limit(120s)
  without_birth_times(() => {
    leave_an_export_pending()
    move("tidy/untitled/main.png", "tidy/untitled/pinned/main.png")
    tidy_up_allowing_warnings()
    export("final-red.png", "red")
    video = each("untitled", "glacier")
    _ = interrupt_each_step(once, _ => {
      if video == "untitled" {
        delete("tidy/untitled")
      } else {
        move("tidy/untitled", "tidy/{video}")
      }
    }) else return

    tidy_up_allowing_warnings()
    expect shown("{video}/CURRENT.png") == "one" and shown("{video}/red.png") == "red"
    expect names_in("tidy") == [".realfinal", video]
  })
}

test "an export that's overwritten or renamed in the middle of a refresh is whole" with scenarios {
  set_time_limit(120s)
  without_birth_times(() => {
    leave_an_export_pending()
    is_renamed = each(false, true)
    meanwhile = interrupt_each_step(once, _ => {
      if is_renamed {
        move("in/final.png", "in/final2.png")
      } else {
        write("in/final.png", samples.half_a_picture())
      }

      shown("untitled/main.png")
    }) else return

    expect meanwhile.seen is some("one" | "two")
      and shown("untitled/main.png") is some("one" | "two")
    was_taken = shown("untitled/main.png") == "two"
    tidy_up_allowing_warnings()
    expect shown("untitled/main.png") == if is_renamed or was_taken { "two" } else { "one" }
  })
}

test "the program's own change to CURRENT is no pin, wherever it's killed" with scenarios {
  set_time_limit(120s)
  without_birth_times(() => {
    leave_an_export_pending()
    expected = change_the_choice()
    kill_a_run()
    video = each("untitled", "glacier")
    if video != "untitled" { move("tidy/untitled", "tidy/{video}") }
    tidy_up_allowing_warnings()
    expect shown("{video}/CURRENT.png") == expected and pinned_in(video).is_empty()
  })
}

test "nor is it one after kills, power cuts and a failing disk" with scenarios {
  set_time_limit(120s)
  without_birth_times(() => {
    leave_an_export_pending()
    expected = change_the_choice()
    for _ in 0..2 {
      simulate(() => { _ = run_command(once) })
    }

    tidy_up_allowing_warnings()
    expect shown("untitled/CURRENT.png") == expected and pinned_in("untitled").is_empty()
  })
}

// Gives the program each reason to change CURRENT, and returns what that should then show.
fn change_the_choice() -> Text {
  reason = each("export", "deletion", "release", "format")
  if reason == "export" { return "two" }
  if reason == "release" {
    move("tidy/untitled/blue.png", "tidy/untitled/pinned/blue.png")
  }

  if reason == "format" { write("in/final.png", samples.whole_bmp_or_webp("bmp")) }
  tidy_up_allowing_warnings()
  delete(if reason == "release" { "tidy/untitled/pinned/blue.png" } else { "in/final.png" })
  if reason == "release" { "two" } else { "blue" }
}

test "a move over CURRENT outlasts kills, power cuts and a failing disk" with scenarios {
  set_time_limit(120s)
  without_birth_times(() => {
    leave_an_export_pending()
    move("tidy/untitled/revisions/main 1 - final.png", "tidy/untitled/CURRENT.{each("png", "jpg")}")
    simulate(() => { _ = run_command(once) })
    tidy_up_allowing_warnings()
    expect shown("untitled/CURRENT.png") == "one" and pinned_in("untitled") == ["one"]
    expect shown("untitled/main.png") == "two"
  })
}

test "a link that's moved over CURRENT in the middle of a refresh is pinned" with scenarios {
  set_time_limit(120s)
  without_birth_times(() => {
    leave_an_export_pending()
    link = "untitled/{each("main", "blue")}.png"
    moved = interrupt_each_step(once, _ => {
      labels = (shown(link), shown("untitled/CURRENT.png"))
      move("tidy/{link}", "tidy/untitled/CURRENT.png")
      labels
    }) else return

    (chosen, replaced) = moved.seen
    tidy_up_allowing_warnings()
    expect pinned_in("untitled").first() == if chosen == replaced { none } else { chosen }
    expect shown("untitled/CURRENT.png") == if chosen == replaced { "two" } else { chosen }
  })
}
