// These try the rule that the artist's own files in the tidy folder are never changed or removed.
import sim
import server/scenarios { main_host, read_file, run_command }
import ./runs {
  interrupt_each_step, tidy_up_allowing_warnings, tidy_up_quietly, without_birth_times,
}
import ./setups { start_volcano }
import ./studio { delete, everything_in, export, make_link, move, names_in, set_mode, shown, write }

const once = "in tidy --once"

fn start_etna() {
  export("etna-final.png", "one")
  export("etna-blue.png", "blue")
  tidy_up_allowing_warnings()
}

// Everywhere that the program makes, replaces or removes something, now or later.
const places = [
  "etna",
  "fuji",
  "etna/CURRENT.png",
  "etna/main.png",
  "etna/blue.png",
  "etna/red.png",
  "etna/notes.txt",
  "etna/pinned",
  "etna/pinned/main.png",
  "etna/revisions",
  "etna/revisions/blue 1 - etna-blue.png",
  "etna/revisions/main 2 - etna-final2.png",
  ".realfinal/copies/saved here.png",
]

type Kind = file | link | folder

// Puts something of the artist's at `place`, and returns the path that has to go on holding "mine".
fn put_own(kind: Kind, place: Str) -> Text {
  delete("tidy/{place}")
  path = if kind == :folder { "{place}/sketch.png" } else { "{place}" }
  if kind == :link { make_link("tidy/{path}", "mine") } else { write("tidy/{path}", "mine") }
  path
}

test "the artist's files, links and folders are left alone wherever they are" with scenarios {
  set_time_limit(120s)
  without_birth_times(() => {
    start_etna()
    move("tidy/etna/main.png", "tidy/etna/pinned/main.png")
    tidy_up_allowing_warnings()
    place = each(places)
    own = put_own(each(Kind.all), place)
    for stage in 0..4 {
      match stage {
        0 => for name in ["etna-final2.png", "etna-red.png", "fuji.png"] { export(name, name) }
        1 => delete("in/etna-blue.png")
        2 => if not "etna/pinned/main.png".starts_with(place) {
          delete("tidy/etna/pinned/main.png")
        }
        else => for name in names_in("in") { delete("in/{name}") }
      }

      tidy_up_allowing_warnings()
      expect everything_in("tidy").get(own) == "mine"
    }
  })
}

test "a folder that can't be read, such as lost+found, doesn't hold the links up" with scenarios {
  without_birth_times(() => {
    start_etna()
    write("tidy/lost+found/1", "")
    set_mode("tidy/lost+found", 0)
    export("etna-final2.png", "two")
    tidy_up_allowing_warnings()
    expect shown("etna/CURRENT.png") == "two"
  })
}

test "another tidy folder inside this one keeps its links and its pins" with scenarios {
  without_birth_times(() => {
    start_etna()
    expect run_command("in tidy/client --once").exit_code == 0
    move("tidy/client/etna/main.png", "tidy/client/etna/pinned/main.png")
    for _ in 0..2 {
      tidy_up_allowing_warnings()
      expect run_command("in tidy/client --once").stdout == "etna: etna-final.png (pinned)\n"
    }
  })
}

test "such folders are left alone wherever they are" with scenarios {
  without_birth_times(() => {
    start_etna()
    place = each("fuji", "archive/2026", "etna/red.png", "etna/old", "etna/pinned/old")
    (folder, is_readable) = ("tidy/{place}", each(true, false))
    expect run_command("in {folder} --once").exit_code == 0
    before = everything_in(folder)
    if not is_readable { set_mode(folder, 0) }
    for name in ["etna-red.png", "fuji.png", "etna-final2.png"] { export(name, name) }
    tidy_up_allowing_warnings()
    set_mode(folder, 0o755)
    expect everything_in(folder) == before and shown("etna/CURRENT.png") == "etna-final2.png"
  })
}

test "a pin isn't released while its link can't be read" with scenarios {
  without_birth_times(() => {
    start_etna()
    move("tidy/etna/main.png", "tidy/etna/pinned/main.png")
    tidy_up_allowing_warnings()
    folder = each("tidy/etna", "tidy/etna/pinned")
    set_mode(folder, 0)
    expect run_command(once).exit_code == 1
    set_mode(folder, 0o755)
    tidy_up_allowing_warnings()
    expect shown("etna/CURRENT.png") == "one"
  })
}

// Runs a refresh that replaces main.png and removes blue.png, and calls `interrupt` before each of
// its file operations in turn. Then it runs another refresh, and calls `check`.
fn interrupt_refresh(interrupt: concurrent fn(Int), check: fn()) {
  without_birth_times(() => {
    start_etna()
    export("etna-final2.png", "two")
    delete("in/etna-blue.png")
    _ = interrupt_each_step(once, interrupt) else return
    tidy_up_allowing_warnings()
    check()
  })
}

test "nothing of a killed run's own is left behind" with scenarios {
  set_time_limit(120s)
  interrupt_refresh(
    caller => sim.kill(caller),
    () => {
      for name in names_in("in") { delete("in/{name}") }
      tidy_up_allowing_warnings()
      expect everything_in("tidy").keys() == [".realfinal/state.json"]
    },
  )
}

test "a file that's saved over a link in the middle of a refresh stays there" with scenarios {
  set_time_limit(120s)
  link = each("etna/main.png", "etna/blue.png")
  interrupt_refresh(
    _ => { _ = put_own(:file, link) },
    () => { expect everything_in("tidy").get(link) == "mine" },
  )
}

test "a file that a killed run had moved aside is given back" with scenarios {
  without_birth_times(() => {
    start_etna()
    write("tidy/etna/recovered 1", "earlier")
    own = put_own(each(Kind.all), "etna/{spare_name}")
    export("etna-final2.png", "two")
    tidy_up_allowing_warnings()
    expect everything_in("tidy").get(own.replace(spare_name, "recovered 2")) == "mine"
    expect everything_in("tidy").get("etna/recovered 1") == "earlier"
    expect shown("etna/CURRENT.png") == "two"
  })
}

test "links are replaced and removed on a disk that can't swap, such as NFS" with scenarios {
  without_birth_times(() => {
    start_etna()
    main_host().edit_disk(disk => {
      disk.supports_swaps = false
      disk.supports_new_renames = false
    })

    export("etna-final2.png", "two")
    delete("in/etna-blue.png")
    tidy_up_allowing_warnings()
    expect shown("etna/CURRENT.png") == "two"
    expect names_in("tidy/etna") == ["CURRENT.png", "main.png", "pinned", "revisions"]
  })
}

test "a file that's saved over a link is left alone" with scenarios {
  without_birth_times(() => {
    start_volcano()
    delete("tidy/volcano/main.png")
    write("tidy/volcano/main.png", "mine")
    export("volcano-final3.png", "three")
    expect run_command("in tidy --once").stderr
      == "realfinal: something is in the way of the link volcano/main.png\n"
    expect shown("volcano/CURRENT.png") == "three"
    for name in names_in("in") { delete("in/{name}") }
    _ = tidy_up_quietly()
    expect read_file("tidy/volcano/main.png") == "mine"
  })
}
