// These try the rule that the artist's own files in the tidy folder are never changed or removed.
import sim
import server/scenarios { run_command }
import ./main
import ./studio { delete, everything_in, export, make_link, move, names_in, write }

const once = "in tidy --once"

fn tidy_up() { expect run_command(once).exit_code == 0 }

fn with_links(scene: fn()) {
  scenarios.run(main.main, autostart: false, () => {
    export("etna-final.png", "one")
    export("etna-blue.png", "blue")
    tidy_up()
    scene()
  })
}

// Everywhere that the program makes, replaces or removes something, now or later.
const places = [
  "etna",
  "fuji",
  "etna/CURRENT.png",
  "etna/main.png",
  "etna/blue.png",
  "etna/red.png",
  "etna/notes.txt",
  "etna/pinned",
  "etna/pinned/main.png",
  "etna/revisions",
  "etna/revisions/blue 1 - etna-blue.png",
  "etna/revisions/main 2 - etna-final2.png",
  ".realfinal/copies/saved here.png",
]

type Kind = file | link | folder

// Puts something of the artist's at `place`, and returns the path that has to go on holding "mine".
fn put_own(kind: Kind, place: Str) -> Text {
  delete("tidy/{place}")
  path = if kind == :folder { "{place}/sketch.png" } else { "{place}" }
  if kind == :link { make_link("tidy/{path}", "mine") } else { write("tidy/{path}", "mine") }
  path
}

test "the artist's files, links and folders are left alone wherever they are" with scenarios {
  set_time_limit(120s)
  with_links(() => {
    move("tidy/etna/main.png", "tidy/etna/pinned/main.png")
    tidy_up()
    place = each(places)
    own = put_own(each(Kind.all), place)
    for stage in 0..4 {
      match stage {
        0 => for name in ["etna-final2.png", "etna-red.png", "fuji.png"] { export(name, name) }
        1 => delete("in/etna-blue.png")
        2 => if not "etna/pinned/main.png".starts_with(place) {
          delete("tidy/etna/pinned/main.png")
        }
        else => for name in names_in("in") { delete("in/{name}") }
      }

      tidy_up()
      expect everything_in("tidy").get(own) == "mine"
    }
  })
}

// Runs a refresh that replaces main.png and removes blue.png, and calls `interrupt` before each of
// its file operations in turn. Then it runs another refresh, and calls `check`.
fn interrupt_refresh(interrupt: concurrent fn(Int), check: fn()) {
  with_links(() => {
    export("etna-final2.png", "two")
    delete("in/etna-blue.png")
    operation = each(1..=250)
    (_, interrupted) = sim.pause_at_file_operation(
      operation,
      1m,
      () => run_command(once),
      caller => {
        interrupt(caller)
        true
      },
    )
    if operation == 250 { expect interrupted is none }  // So no operation was left out.
    if interrupted is none { return }
    tidy_up()
    check()
  })
}

test "nothing of a killed run's own is left behind" with scenarios {
  set_time_limit(120s)
  interrupt_refresh(
    caller => sim.kill(caller),
    () => {
      for name in names_in("in") { delete("in/{name}") }
      tidy_up()
      expect everything_in("tidy").keys() == [".realfinal/state.json"]
    },
  )
}
