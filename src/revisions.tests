// These try which files count as exports, and which of them is the newest.
import io
import server/scenarios { run_command, start_command, wait }
import ./runs {
  deliver_allowing_warnings, deliver_quietly, export_each, interrupt_each_step, tidy_up_quietly,
  with_birth_times, without_birth_times,
}
import ./samples
import ./setups { start_volcano }
import ./studio {
  delete, delivered, duplicate, export, hold_open, inode_of, make_link, move, names_in,
  revisions_of, set_mode, shown, touch, write,
}

test "a symbolic link to a picture or a folder isn't an export" with scenarios {
  with_birth_times(() => {
    export_each([("volcano-v1.png", "A")], deliver_quietly)
    write("elsewhere/final.png", samples.picture("B"))
    make_link("in/volcano-v2.png", "../elsewhere/final.png")
    make_link("in/glacier", "../elsewhere")
    deliver_quietly()
    expect delivered() == ["volcano.png: A"]
  })
}

test "a link keeps the last whole picture of a file that's half overwritten" with scenarios {
  without_birth_times(() => {
    start_volcano()
    write("in/volcano-final2.png", samples.half_a_picture())
    expect run_command("in tidy --once").stderr.contains("volcano-final2.png isn't a whole")
    expect shown("volcano/CURRENT.png") == "two"
    export("volcano-final2.png", "three")
    _ = tidy_up_quietly()
    expect shown("volcano/CURRENT.png") == "three"
  })
}

test "a BMP or WebP becomes current only once its reserved room is filled" with scenarios {
  without_birth_times(() => {
    start_volcano()
    extension = each("bmp", "webp")
    name = "volcano-final3.{extension}"
    whole = samples.whole_bmp_or_webp(extension)
    var reserved = copy whole
    for at in whole.size * 3 / 4..whole.size { reserved[at] = 0 }
    write("in/{name}", reserved)
    expect run_command("in tidy --once").stderr.contains("{name} ends in blank bytes")
    expect shown("volcano/CURRENT.png") == "two"
    write("in/{name}", whole)
    expect tidy_up_quietly() == "volcano: {name}\n"
  })
}

test "an export that changes while it settles is left for the next run" with scenarios {
  with_birth_times(() => {
    export_each([("volcano-v1.png", "A")], () => tidy_up_quietly())
    export("volcano-v2.png", "B")
    process = start_command("in tidy --once --settle 4s")
    wait(2s)
    export("volcano-v2.png", "C")
    expect process.wait_for_exit(1m) == 0
    expect process.stderr() == "realfinal: some exports were still changing\n"
    expect shown("volcano/CURRENT.png") == "A"
    _ = tidy_up_quietly()
    expect revisions_of("volcano") == ["main 1 - volcano-v1.png: A", "main 2 - volcano-v2.png: C"]
  })
}

test "deleting falls back, until nothing of the video is left" with scenarios {
  without_birth_times(() => {
    start_volcano()
    delete("in/volcano-final2.png")
    _ = tidy_up_quietly()
    expect shown("volcano/main.png") == "one" and shown("volcano/CURRENT.png") == "blue"
    for name in names_in("in") { delete("in/{name}") }
    expect tidy_up_quietly() == ""
    expect names_in("tidy") == [".realfinal"] and names_in("tidy/.realfinal/copies").is_empty()
  })
}

test "a copied, rewritten or restored export stays old" with scenarios {
  without_birth_times(() => {
    start_volcano()
    export("volcano-final.png", "one")
    export("volcano-final9.png", "one")
    delete("in/volcano-final-blue-copy.png")
    expect tidy_up_quietly() == "volcano: volcano-final2.png\n"
    export("restored.png", "blue")
    expect tidy_up_quietly() == "volcano: volcano-final2.png\n"
    expect shown("volcano/blue.png") == "blue"
  })
}

test "a touched export stays old, even with a deleted file's inode number" with scenarios {
  with_birth_times(() => {
    export("volcano-final.png", "one")
    export("volcano-final2.png", "two")
    _ = tidy_up_quietly()
    freed = inode_of("in/volcano-final.png")
    delete("in/volcano-final.png")
    export("volcano-final3.png", "three")
    expect inode_of("in/volcano-final3.png") == freed
    export("volcano-final4.png", "four")
    touch("in/volcano-final3.png")
    expect tidy_up_quietly() == "volcano: volcano-final4.png\n"
  })
}

test "a copy stays old even if its original is touched before either has settled" with scenarios {
  with_birth_times(() => {
    export("volcano-final.png", "one")
    export("volcano-final2.png", "two")
    export("volcano-final copy.png", "one")
    _ = start_command("in tidy")
    wait(500ms)
    touch("in/volcano-final.png")
    wait(5s)
    expect shown("volcano/CURRENT.png") == "two"
  })
}

test "a copy that keeps its date doesn't take a new picture from its video" with scenarios {
  with_birth_times(() => {
    export("volcano-final2.png", "two")
    _ = tidy_up_quietly()
    export("volcano-final2.png", "three")
    duplicate("in/volcano-final2.png", "in/upload.png", keeps_date: true)
    expect tidy_up_quietly() == "volcano: volcano-final2.png\n"
  })
}

test "an export over an old file is the newest, even if it's renamed at once" with scenarios {
  with_birth_times(() => {
    export("volcano-final.png", "one")
    export("volcano-final2.png", "two")
    _ = start_command("in tidy")
    wait(5s)
    export("volcano-final.png", "three")
    wait(500ms)
    move("in/volcano-final.png", "in/volcano-final3.png")
    wait(5s)
    expect shown("volcano/CURRENT.png") == "three"
    expect names_in("tidy/volcano/revisions").size == 2
  })
}

fn catch_up(is_watching: Bool) {
  if is_watching { wait(5s) } else { deliver_allowing_warnings() }
}

test "a copy stays old while its original is still open" with scenarios {
  with_birth_times(() => {
    is_watching = each(false, true)
    export("volcano-v1.png", "A")
    writer = hold_open("in/volcano-v1.png")
    if is_watching { _ = start_command("in tidy --deliver out") }
    catch_up(is_watching)
    export("volcano-v2.png", "B")
    catch_up(is_watching)
    duplicate("in/volcano-v1.png", "in/volcano-v1 copy.png", keeps_date: false)
    catch_up(is_watching)
    expect shown("volcano/CURRENT.png") == "B" and delivered() == ["volcano.png: B"]

    writer.close()
    catch_up(is_watching)
    expect shown("volcano/CURRENT.png") == "B" and delivered() == ["volcano.png: B"]
    expect revisions_of("volcano") == ["main 1 - volcano-v1.png: A", "main 2 - volcano-v2.png: B"]
  })
}

type Obstacle = open | denied

// An export, and then a copy. Each u8 picks one of the exports so far.
data Round { obstacle: Obstacle?, is_seen_first: Bool, copied: u8, cleared: u8? }

// The pictures' labels grow, so that the longer of two is the newer.
fn nth_label(at: Int) -> Text { "A".repeat(at + 1) }

fn nth_path(at: Int) -> Text { "in/volcano-v{at}.png" }

test "no copy outranks a newer export, whatever holds up its original" (rounds: [Round; 6])
    with scenarios {
  set_time_limit(120s)
  with_birth_times(() => {
    export_each([("volcano-v0.png", nth_label(0))], deliver_allowing_warnings)
    var obstacles: List<Obstacle?> = [none], writers = Map<Int, io.File>()
    for round in rounds {
      at = obstacles.size
      write(nth_path(at), samples.picture(nth_label(at)))
      if round.obstacle == :open { writers[at] = hold_open(nth_path(at)) }
      if round.obstacle == :denied { set_mode(nth_path(at), 0) }
      obstacles.push(round.obstacle)
      if round.is_seen_first { deliver_allowing_warnings() }

      export("volcano copy {at}.png", nth_label(at - Int(round.copied) % obstacles.size))
      deliver_allowing_warnings()
      newest = obstacles.find_last_where(obstacle => obstacle is none) else panic("v0 is clear")
      expect shown("volcano/CURRENT.png") is some(label) and label >= nth_label(newest)

      cleared = Int(round.cleared else continue) % obstacles.size
      if writers.swap_remove(cleared) is some(writer) { writer.close() }
      set_mode(nth_path(cleared), 0o644)
      obstacles[cleared] = none
    }

    writers.clear()
    for at in 0..obstacles.size { set_mode(nth_path(at), 0o644) }
    deliver_allowing_warnings()
    expect revisions_of("volcano").size == obstacles.size
    for at in 0..obstacles.size {
      expect revisions_of("volcano")
        .any(line => line.starts_with("main {at + 1} ") and line.ends_with(": {nth_label(at)}"))
    }
  })
}

test "nor does one whose original is touched or renamed in the middle of a look" with scenarios {
  set_time_limit(120s)
  with_birth_times(() => {
    export("volcano-v1.png", "A")
    export("volcano-v2.png", "BB")
    export("volcano-v1 copy.png", "A")
    is_renamed = each(false, true)
    _ = interrupt_each_step("in tidy --once", _ => {
      if is_renamed {
        move("in/volcano-v1.png", "in/volcano-v0.png")
      } else {
        touch("in/volcano-v1.png")
      }
    })

    expect shown("volcano/CURRENT.png") == "BB"
    deliver_allowing_warnings()
    expect delivered() == ["volcano.png: BB"] and revisions_of("volcano").size == 2
  })
}

test "an open export places its picture, and may still be given another" with scenarios {
  with_birth_times(() => {
    export_each([("glacier-v1.png", "G")], deliver_allowing_warnings)
    export("volcano-v1.png", "A")
    writer = hold_open("in/volcano-v1.png")
    export(each("upload.png", "glacier-v2.png"), "A")
    deliver_allowing_warnings()
    export("volcano-v1.png", "B")
    deliver_allowing_warnings()
    expect delivered() == ["glacier.png: G", "volcano.png: A"]
    writer.close()
    deliver_allowing_warnings()
    expect shown("volcano/CURRENT.png") == "B"
  })
}

test "an export that may be a copy of an unreadable one waits, with a warning" with scenarios {
  with_birth_times(() => {
    export_each([("volcano-v0.png", "first")], deliver_allowing_warnings)
    export("volcano-v1.png", "A")
    set_mode("in/volcano-v1.png", 0)
    export("volcano-v2.png", "B")
    deliver_allowing_warnings()
    export("volcano-v0.png", "C")
    move("in/volcano-v0.png", "in/volcano-v3.png")
    expect run_command("in tidy --once").stderr
      .contains("volcano-v3.png may be a copy of volcano-v1.png")
    expect shown("volcano/CURRENT.png") == "B"
    set_mode("in/volcano-v1.png", 0o644)
    deliver_allowing_warnings()
    expect shown("volcano/CURRENT.png") == "C"

    // Once its picture is known, a file that can't be read holds nothing up.
    set_mode("in/volcano-v1.png", 0)
    export("volcano-v4.png", "D")
    deliver_allowing_warnings()
    expect shown("volcano/CURRENT.png") == "D"
  })
}
