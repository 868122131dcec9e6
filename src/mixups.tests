// Everyday steps after which the creator could get the wrong picture, or none. These run the real
// main on a simulated machine.
import io
import server/scenarios { run_command, start_command, wait }
import ./runs { deliver_allowing_warnings, export_each, interrupt_each_step, with_birth_times }
import ./samples
import ./studio {
  delete, delivered, duplicate, export, hold_open, move, names_in, pinned_in, revisions_of,
  set_mode, shown, touch, write,
}

fn catch_up(is_watching: Bool) {
  if is_watching { wait(5s) } else { deliver_allowing_warnings() }
}

test "a copy stays old while its original is still open" with scenarios {
  with_birth_times(() => {
    is_watching = each(false, true)
    export("volcano-v1.png", "A")
    writer = hold_open("in/volcano-v1.png")
    if is_watching { _ = start_command("in tidy --deliver out") }
    catch_up(is_watching)
    export("volcano-v2.png", "B")
    catch_up(is_watching)
    duplicate("in/volcano-v1.png", "in/volcano-v1 copy.png", keeps_date: false)
    catch_up(is_watching)
    expect shown("volcano/CURRENT.png") == "B" and delivered() == ["volcano.png: B"]

    writer.close()
    catch_up(is_watching)
    expect shown("volcano/CURRENT.png") == "B" and delivered() == ["volcano.png: B"]
    expect revisions_of("volcano") == ["main 1 - volcano-v1.png: A", "main 2 - volcano-v2.png: B"]
  })
}

type Obstacle = open | denied

// An export, and then a copy. Each u8 picks one of the exports so far.
data Round { obstacle: Obstacle?, is_seen_first: Bool, copied: u8, cleared: u8? }

// The pictures' labels grow, so that the longer of two is the newer.
fn nth_label(at: Int) -> Text { "A".repeat(at + 1) }
fn nth_path(at: Int) -> Text { "in/volcano-v{at}.png" }

test "no copy outranks a newer export, whatever holds up its original" (rounds: [Round; 6])
    with scenarios {
  set_time_limit(120s)
  with_birth_times(() => {
    export_each([("volcano-v0.png", nth_label(0))], deliver_allowing_warnings)
    var obstacles: List<Obstacle?> = [none], writers = Map<Int, io.File>()
    for round in rounds {
      at = obstacles.size
      write(nth_path(at), samples.picture(nth_label(at)))
      if round.obstacle == :open { writers[at] = hold_open(nth_path(at)) }
      if round.obstacle == :denied { set_mode(nth_path(at), 0) }
      obstacles.push(round.obstacle)
      if round.is_seen_first { deliver_allowing_warnings() }

      export("volcano copy {at}.png", nth_label(at - Int(round.copied) % obstacles.size))
      deliver_allowing_warnings()
      newest = obstacles.find_last_where(obstacle => obstacle is none) else panic("v0 is clear")
      expect shown("volcano/CURRENT.png") is some(label) and label >= nth_label(newest)

      cleared = Int(round.cleared else continue) % obstacles.size
      if writers.swap_remove(cleared) is some(writer) { writer.close() }
      set_mode(nth_path(cleared), 0o644)
      obstacles[cleared] = none
    }

    writers.clear()
    for at in 0..obstacles.size { set_mode(nth_path(at), 0o644) }
    deliver_allowing_warnings()
    expect revisions_of("volcano").size == obstacles.size
    for at in 0..obstacles.size {
      expect revisions_of("volcano")
        .any(line => line.starts_with("main {at + 1} ") and line.ends_with(": {nth_label(at)}"))
    }
  })
}

test "nor does one whose original is touched or renamed in the middle of a look" with scenarios {
  set_time_limit(120s)
  with_birth_times(() => {
    export("volcano-v1.png", "A")
    export("volcano-v2.png", "BB")
    export("volcano-v1 copy.png", "A")
    is_renamed = each(false, true)
    _ = interrupt_each_step("in tidy --once", _ => {
      if is_renamed {
        move("in/volcano-v1.png", "in/volcano-v0.png")
      } else {
        touch("in/volcano-v1.png")
      }
    })

    expect shown("volcano/CURRENT.png") == "BB"
    deliver_allowing_warnings()
    expect delivered() == ["volcano.png: BB"] and revisions_of("volcano").size == 2
  })
}

test "an open export places its picture, and may still be given another" with scenarios {
  with_birth_times(() => {
    export_each([("glacier-v1.png", "G")], deliver_allowing_warnings)
    export("volcano-v1.png", "A")
    writer = hold_open("in/volcano-v1.png")
    export(each("upload.png", "glacier-v2.png"), "A")
    deliver_allowing_warnings()
    export("volcano-v1.png", "B")
    deliver_allowing_warnings()
    expect delivered() == ["glacier.png: G", "volcano.png: A"]
    writer.close()
    deliver_allowing_warnings()
    expect shown("volcano/CURRENT.png") == "B"
  })
}

test "an export that may be a copy of an unreadable one waits, with a warning" with scenarios {
  with_birth_times(() => {
    export_each([("volcano-v0.png", "first")], deliver_allowing_warnings)
    export("volcano-v1.png", "A")
    set_mode("in/volcano-v1.png", 0)
    export("volcano-v2.png", "B")
    deliver_allowing_warnings()
    export("volcano-v0.png", "C")
    move("in/volcano-v0.png", "in/volcano-v3.png")
    expect run_command("in tidy --once").stderr
      .contains("volcano-v3.png may be a copy of volcano-v1.png")
    expect shown("volcano/CURRENT.png") == "B"
    set_mode("in/volcano-v1.png", 0o644)
    deliver_allowing_warnings()
    expect shown("volcano/CURRENT.png") == "C"

    // Once its picture is known, a file that can't be read holds nothing up.
    set_mode("in/volcano-v1.png", 0)
    export("volcano-v4.png", "D")
    deliver_allowing_warnings()
    expect shown("volcano/CURRENT.png") == "D"
  })
}

const misnamed = [("volcano-v1.png", "A"), ("glacier-v1.png", "G"), ("glacier-v2.png", "B")]

// Deletes one export of B and makes another, in either order, and with or without a run in between.
fn export_again(wrong: Str, right: Str) {
  is_deleted_first = each(true, false)
  if is_deleted_first { delete("in/{wrong}") } else { export(right, "B") }
  if each(true, false) { deliver_allowing_warnings() }
  if is_deleted_first { export(right, "B") } else { delete("in/{wrong}") }
  deliver_allowing_warnings()
}

test "a picture that's exported again under the right name moves there" with scenarios {
  with_birth_times(() => {
    export_each(misnamed, deliver_allowing_warnings)
    export_again("glacier-v2.png", "volcano-v2.png")
    expect delivered() == ["glacier.png: G", "volcano.png: B"]
    expect revisions_of("volcano") == ["main 1 - volcano-v1.png: A", "main 2 - volcano-v2.png: B"]
  })
}

test "it keeps its date" with scenarios {
  exported = [("glacier-v1.png", "G"), ("glacier-v2.png", "B"), ("volcano-v1.png", "A")]
  with_birth_times(() => {
    export_each(exported, deliver_allowing_warnings)
    export_again("glacier-v2.png", "volcano-v2.png")
    expect delivered() == ["glacier.png: G", "volcano.png: A"]
    expect revisions_of("volcano") == ["main 1 - volcano-v2.png: B", "main 2 - volcano-v1.png: A"]
  })
}

test "it stays until each of its exports is named for that video" with scenarios {
  with_birth_times(() => {
    export_each(misnamed, deliver_allowing_warnings)
    export("etna.png", "E")
    other = each("glacier-v2.png", "etna-v2.png", "upload.png", "final.png")
    for name in ["volcano-v2.png", "volcano-v3.png", other] { export(name, "B") }
    if other != "glacier-v2.png" { delete("in/glacier-v2.png") }
    deliver_allowing_warnings()
    expect delivered() == ["etna.png: E", "glacier.png: B", "volcano.png: A"]
    if each(true, false) { delete("in/{other}") } else { export(other, "G") }
    deliver_allowing_warnings()
    expect delivered() == ["etna.png: E", "glacier.png: G", "volcano.png: B"]
  })
}

test "if they name several alternatives there, the first by name decides" with scenarios {
  with_birth_times(() => {
    export_each(misnamed, deliver_allowing_warnings)
    for name in ["volcano-red.png", "volcano-blue.png"] {
      export(name, "B")
      deliver_allowing_warnings()
    }

    delete("in/glacier-v2.png")
    deliver_allowing_warnings()
    expect delivered() == [
      "compare/volcano/blue.png: B",
      "compare/volcano/main.png: A",
      "glacier.png: G",
      "volcano.png: B",
    ]
  })
}

test "it moves once that video is known" with scenarios {
  with_birth_times(() => {
    export_each(misnamed, deliver_allowing_warnings)
    export_again("glacier-v2.png", "etna-v1.png")
    expect shown("glacier/CURRENT.png") == "B"
    export("etna-v2.png", "E")
    deliver_allowing_warnings()
    expect shown("glacier/CURRENT.png") == "G"
    expect revisions_of("etna") == ["main 1 - etna-v1.png: B", "main 2 - etna-v2.png: E"]
  })
}

test "its pin stays behind" with scenarios {
  with_birth_times(() => {
    export_each(misnamed, deliver_allowing_warnings)
    move("tidy/glacier/main.png", "tidy/glacier/pinned/main.png")
    export_again("glacier-v2.png", "volcano-v2.png")
    expect delivered() == ["glacier.png: B", "volcano.png: B"]
    expect pinned_in("glacier") == ["B"] and pinned_in("volcano").is_empty()
  })
}

test "a revision that was placed by hand stays when it's exported again" with scenarios {
  with_birth_times(() => {
    export_each(misnamed, deliver_allowing_warnings)
    link = each("etna/main.png", "glacier/icy.png", "untitled/main.png")
    move("tidy/glacier/revisions/main 2 - glacier-v2.png", "tidy/{link}")
    deliver_allowing_warnings()
    export_again("glacier-v2.png", each("volcano-v2.png", "glacier-v3.png"))
    expect shown(link) == "B"
  })
}

test "a picture that's copied over that revision's file stays too, from the next look on"
    with scenarios {
  with_birth_times(() => {
    export_each(misnamed, deliver_allowing_warnings)
    move("tidy/glacier/revisions/main 2 - glacier-v2.png", "tidy/volcano/revisions/b.png")
    deliver_allowing_warnings()
    export("glacier-v2.png", "A")
    has_looked = each(true, false)
    if has_looked { deliver_allowing_warnings() }
    delete("in/volcano-v1.png")
    deliver_allowing_warnings()
    expect shown("volcano/CURRENT.png") == if has_looked { "A" } else { none }
  })
}

test "titles that begin with \"the final\" are different videos" with scenarios {
  exported = [
    ("the final boss.png", "A"),
    ("The Final Countdown/v1.png", "B"),
    ("the final boss final2.png", "C"),
  ]
  with_birth_times(() => {
    export_each(exported, deliver_allowing_warnings)
    expect delivered() == ["the-final-boss.png: C", "the-final-countdown.png: B"]
  })
}

test "exports stay in a numbered subfolder's video" with scenarios {
  exported = [
    ("101/final.png", "A"),
    ("102/final.png", "B"),
    ("101/face.png", "C"),
    ("102/face.png", "D"),
  ]
  with_birth_times(() => {
    export_each(exported, deliver_allowing_warnings)
    expect names_in("tidy") == [".realfinal", "101", "102"]
    expect revisions_of("101") == ["face 1 - face.png: C", "main 1 - final.png: A"]
    expect revisions_of("102") == ["face 1 - face.png: D", "main 1 - final.png: B"]
    expect delivered().has("101.png: C") and delivered().has("102.png: D")
  })
}

test "numbered videos stay apart after a word such as update, a or no" with scenarios {
  exported = [
    ("dev update 12 final.png", "A"),
    ("dev update 13 final.png", "B"),
    ("dev update 13 final2.png", "C"),
    ("dev update 12.png", "D"),
    ("galaxy a54/final.png", "E"),
    ("galaxy a55/final.png", "F"),
    ("symphony no 5 final.png", "G"),
    ("symphony no 9 final.png", "H"),
  ]
  with_birth_times(() => {
    export_each(exported, deliver_allowing_warnings)
    expect delivered() == [
      "dev-update-12.png: D",
      "dev-update-13.png: C",
      "galaxy-a-54.png: E",
      "galaxy-a-55.png: F",
      "symphony-no-5.png: G",
      "symphony-no-9.png: H",
    ]
  })
}

test "a numbered video that's split off by hand gets just its own later exports" with scenarios {
  with_birth_times(() => {
    export_each([("dev.png", "A"), ("dev update 14 final.png", "B")], deliver_allowing_warnings)
    link = "main 2 - dev update 14 final.png"
    move("tidy/dev/revisions/{link}", "tidy/dev-update-14/{link}")
    deliver_allowing_warnings()
    export("dev update 14 final2.png", "C")
    export("dev update 15 final.png", "D")
    deliver_allowing_warnings()
    expect delivered() == ["dev-update-14.png: C", "dev.png: D"]
  })
}

test "such a number starts no video after a known title, or in a folder that sorts files"
    with scenarios {
  exported = [
    ("volcano.png", "A"),
    ("volcano blue 2 final.png", "B"),
    ("volcano fix 2 final.png", "C"),
    ("backup 2/glacier.png", "D"),
    ("2027/desert.png", "E"),
    ("2027-01/reef.png", "F"),
    ("2027/01/canyon.png", "G"),
  ]
  with_birth_times(() => {
    export_each(exported, deliver_allowing_warnings)
    expect revisions_of("volcano") == [
      "blue 1 - volcano blue 2 final.png: B",
      "main 1 - volcano.png: A",
      "main 2 - volcano fix 2 final.png: C",
    ]
    expect names_in("tidy") == [".realfinal", "canyon", "desert", "glacier", "reef", "volcano"]
  })
}
