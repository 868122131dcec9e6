// These tests run the real main on a simulated machine.
import server/scenarios {
  CommandResult, becomes_true, consistently, read_file, run_command, set_disk_fault, start_command,
  wait,
}
import ./runs { export_each, tidy_up_quietly, with_birth_times, without_birth_times }
import ./samples
import ./setups { start_volcano }
import ./studio {
  delete, duplicate, everything_in, export, inode_of, move, names_in, pinned_in, revisions_of,
  shown, touch, write,
}

test "each alternative gets a link, and so does the current choice" with scenarios {
  without_birth_times(() => {
    start_volcano()
    expect names_in("tidy/volcano")
      == ["CURRENT.png", "blue.png", "main.png", "pinned", "revisions"]
    expect shown("volcano/CURRENT.png") == "two"
    expect shown("volcano/main.png") == "two"
    expect shown("volcano/blue.png") == "blue"
    expect shown("volcano/revisions/main 1 - volcano-final.png") == "one"
  })
}

test "a link keeps the last whole picture of a file that's half overwritten" with scenarios {
  without_birth_times(() => {
    start_volcano()
    write("in/volcano-final2.png", samples.half_a_picture())
    expect run_command("in tidy --once").stderr.contains("volcano-final2.png isn't a whole")
    expect shown("volcano/CURRENT.png") == "two"
    export("volcano-final2.png", "three")
    _ = tidy_up_quietly()
    expect shown("volcano/CURRENT.png") == "three"
  })
}

test "a BMP or WebP becomes current only once its reserved room is filled" with scenarios {
  without_birth_times(() => {
    start_volcano()
    extension = each("bmp", "webp")
    name = "volcano-final3.{extension}"
    whole = samples.whole_bmp_or_webp(extension)
    var reserved = copy whole
    for at in whole.size * 3 / 4..whole.size { reserved[at] = 0 }
    write("in/{name}", reserved)
    expect run_command("in tidy --once").stderr.contains("{name} ends in blank bytes")
    expect shown("volcano/CURRENT.png") == "two"
    write("in/{name}", whole)
    expect tidy_up_quietly() == "volcano: {name}\n"
  })
}

test "a copied, rewritten or restored export stays old" with scenarios {
  without_birth_times(() => {
    start_volcano()
    export("volcano-final.png", "one")
    export("volcano-final9.png", "one")
    delete("in/volcano-final-blue-copy.png")
    expect tidy_up_quietly() == "volcano: volcano-final2.png\n"
    export("restored.png", "blue")
    expect tidy_up_quietly() == "volcano: volcano-final2.png\n"
    expect shown("volcano/blue.png") == "blue"
  })
}

test "a touched export stays old, even with a deleted file's inode number" with scenarios {
  with_birth_times(() => {
    export("volcano-final.png", "one")
    export("volcano-final2.png", "two")
    _ = tidy_up_quietly()
    freed = inode_of("in/volcano-final.png")
    delete("in/volcano-final.png")
    export("volcano-final3.png", "three")
    expect inode_of("in/volcano-final3.png") == freed
    export("volcano-final4.png", "four")
    touch("in/volcano-final3.png")
    expect tidy_up_quietly() == "volcano: volcano-final4.png\n"
  })
}

test "a copy stays old even if its original is touched before either has settled" with scenarios {
  with_birth_times(() => {
    export("volcano-final.png", "one")
    export("volcano-final2.png", "two")
    export("volcano-final copy.png", "one")
    _ = start_command("in tidy")
    wait(500ms)
    touch("in/volcano-final.png")
    wait(5s)
    expect shown("volcano/CURRENT.png") == "two"
  })
}

test "a copy that keeps its date doesn't take a new picture from its video" with scenarios {
  with_birth_times(() => {
    export("volcano-final2.png", "two")
    _ = tidy_up_quietly()
    export("volcano-final2.png", "three")
    duplicate("in/volcano-final2.png", "in/upload.png", keeps_date: true)
    expect tidy_up_quietly() == "volcano: volcano-final2.png\n"
  })
}

test "an export over an old file is the newest, even if it's renamed at once" with scenarios {
  with_birth_times(() => {
    export("volcano-final.png", "one")
    export("volcano-final2.png", "two")
    _ = start_command("in tidy")
    wait(5s)
    export("volcano-final.png", "three")
    wait(500ms)
    move("in/volcano-final.png", "in/volcano-final3.png")
    wait(5s)
    expect shown("volcano/CURRENT.png") == "three"
    expect names_in("tidy/volcano/revisions").size == 2
  })
}

test "a copy with a deleted file's inode number isn't that file renamed" with scenarios {
  with_birth_times(() => {
    export("volcano.png", "lava")
    export("glacier.png", "ice")
    _ = tidy_up_quietly()
    freed = inode_of("in/volcano.png")
    delete("in/volcano.png")

    // A rename would make an alternative.
    export("volcano-blue.png", "lava")
    expect inode_of("in/volcano-blue.png") == freed
    _ = tidy_up_quietly()
    expect shown("volcano/CURRENT.png") == "lava" and shown("glacier/CURRENT.png") == "ice"
    expect shown("volcano/main.png") == "lava" and shown("volcano/blue.png") is none
  })
}

test "deleting falls back, until nothing of the video is left" with scenarios {
  without_birth_times(() => {
    start_volcano()
    delete("in/volcano-final2.png")
    _ = tidy_up_quietly()
    expect shown("volcano/main.png") == "one" and shown("volcano/CURRENT.png") == "blue"
    for name in names_in("in") { delete("in/{name}") }
    expect tidy_up_quietly() == ""
    expect names_in("tidy") == [".realfinal"] and names_in("tidy/.realfinal/copies").is_empty()
  })
}

test "a renamed export brings its new name into the family" with scenarios {
  without_birth_times(() => {
    start_volcano()
    move("in/volcano-final2.png", "in/lava.png")
    export("lava2.png", "three")
    expect tidy_up_quietly() == "volcano: lava2.png\n"
  })
}

test "a duplicate that's renamed for another video leaves its original alone" with scenarios {
  without_birth_times(() => {
    start_volcano()
    export("volcano-final2 copy.png", "two")
    _ = tidy_up_quietly()
    move("in/volcano-final2 copy.png", "in/glacier.png")
    _ = tidy_up_quietly()
    export("glacier.png", "ice")
    _ = tidy_up_quietly()
    expect shown("volcano/CURRENT.png") == "two" and shown("glacier/CURRENT.png") == "ice"
  })
}

test "a file that's saved over a link is left alone" with scenarios {
  without_birth_times(() => {
    start_volcano()
    delete("tidy/volcano/main.png")
    write("tidy/volcano/main.png", "mine")
    export("volcano-final3.png", "three")
    expect run_command("in tidy --once").stderr
      == "realfinal: something is in the way of the link volcano/main.png\n"
    expect shown("volcano/CURRENT.png") == "three"
    for name in names_in("in") { delete("in/{name}") }
    _ = tidy_up_quietly()
    expect read_file("tidy/volcano/main.png") == "mine"
  })
}

test "lost links and copies are made again" with scenarios {
  without_birth_times(() => {
    start_volcano()
    delete(each("tidy/volcano/CURRENT.png", "tidy/volcano", "tidy/.realfinal/copies"))
    _ = tidy_up_quietly()
    expect shown("volcano/CURRENT.png") == "two"
  })
}

test "a damaged state file stops the program, and nothing is changed" with scenarios {
  without_birth_times(() => {
    start_volcano()
    saved = read_file("tidy/.realfinal/state.json") else ""
    damaged = each(
      "oops",
      `{"families":{"catalog":{"pins":{"volcano":"a.png"}}}}`,
      `{"families":{"catalog":{},"strays":{"a.png":[]}}}`,
      saved.replace(`"blue"`, `"CURRENT"`),
      saved.replace(`"volcano"`, `"a/b"`),
    )
    write("tidy/.realfinal/state.json", damaged)
    result = run_command("in tidy --once")
    expect result.exit_code == 1 and result.stderr.contains("can't use tidy/.realfinal/state.json")
    expect read_file("tidy/.realfinal/state.json") == damaged and shown("volcano/main.png") == "two"
  })
}

test "missing and nested folders are refused" with scenarios {
  without_birth_times(() => {
    start_volcano()
    expect run_command("x tidy")
      == CommandResult { exit_code: 1, stderr: "realfinal: x: no such file or folder\n" }
    expect run_command(each("in in", "in in/tidy", "tidy/volcano tidy")).exit_code == 2
  })
}

test "--settle needs a time above zero, or nothing is made" with scenarios {
  with_birth_times(() => {
    export("volcano-v1.png", "A")
    before = names_in("")
    settle = each("0s", "5", "soon")
    expect run_command("in tidy --once --deliver out --settle {settle}").exit_code == 2
    expect names_in("") == before
  })
}

test "an export that changes while it settles is left for the next run" with scenarios {
  with_birth_times(() => {
    export_each([("volcano-v1.png", "A")], () => tidy_up_quietly())
    export("volcano-v2.png", "B")
    process = start_command("in tidy --once --settle 4s")
    wait(2s)
    export("volcano-v2.png", "C")
    expect process.wait_for_exit(1m) == 0
    expect process.stderr() == "realfinal: some exports were still changing\n"
    expect shown("volcano/CURRENT.png") == "A"
    _ = tidy_up_quietly()
    expect revisions_of("volcano") == ["main 1 - volcano-v1.png: A", "main 2 - volcano-v2.png: C"]
  })
}

const records = "tidy/.realfinal/state.json"

// Deletes the records, and brings the tidy folder up to date.
fn lose_records() {
  delete(records)
  result = run_command("in tidy --once")
  expect result.exit_code == 0 and result.stderr.contains("the records were missing")
}

test "a pin whose export is gone outlasts damaged and deleted records" with scenarios {
  with_birth_times(() => {
    export_each([("volcano-final.png", "A")], () => tidy_up_quietly())
    move("tidy/volcano/main.png", "tidy/volcano/pinned/main.png")
    _ = tidy_up_quietly()
    export("volcano-final.png", "B")
    _ = tidy_up_quietly()
    write(records, "junk")
    before = everything_in("tidy")
    result = run_command("in tidy --once")
    expect result.exit_code == 1 and everything_in("tidy") == before
    expect result.stderr.contains("deleting the file keeps the pins and forgets the corrections")

    lose_records()
    expect shown("volcano/CURRENT.png") == "A" and pinned_in("volcano") == ["A"]
    expect shown("volcano/main.png") == "B"
    _ = tidy_up_quietly()
    delete("tidy/volcano/pinned/main.png")
    _ = tidy_up_quietly()
    expect shown("volcano/CURRENT.png") == "B"
  })
}

test "a pin stays in its renamed folder when the records are lost" with scenarios {
  with_birth_times(() => {
    export_each([("volcano-final.png", "A"), ("volcano-final2.png", "B")], () => tidy_up_quietly())
    move("tidy/volcano/revisions/main 1 - volcano-final.png", "tidy/volcano/pinned/a.png")
    _ = tidy_up_quietly()
    move("tidy/volcano", "tidy/lava")
    if each(true, false) { _ = tidy_up_quietly() }
    delete(records)
    expect run_command("in tidy --once").exit_code == 0
    expect shown("lava/CURRENT.png") == "A" and pinned_in("lava") == ["A"]
  })
}

test "a dated export is a revision of its video" with scenarios {
  exported = [
    ("volcano_final.png", "A"),
    ("volcano_20270107_final.png", "B"),
    ("volcano 2027-01-08 v2 blue.png", "C"),
  ]
  with_birth_times(() => {
    export_each(exported, () => tidy_up_quietly())
    expect names_in("tidy") == [".realfinal", "volcano"] and shown("volcano/main.png") == "B"
    expect shown("volcano/blue.png") == "C" and shown("volcano/CURRENT.png") == "C"
  })
}

test "a vlog's date and a sequel's number are part of the title" with scenarios {
  with_birth_times(() => {
    for title in ["vlog 2027-01-07", "vlog 2027-01-08", "rocky 2", "rocky 3"] {
      export("{title} final.png", title)
      _ = tidy_up_quietly()
    }

    expect names_in("tidy")
      == [".realfinal", "rocky-2", "rocky-3", "vlog-2027-01-07", "vlog-2027-01-08"]
  })
}

fn soon_shows(label: Str) -> Bool {
  becomes_true(5s, () => shown("volcano/CURRENT.png") == label)
}

test "the watcher follows exports and links as they change" with scenarios {
  without_birth_times(() => {
    start_volcano()
    process = start_command("in tidy")
    wait(1s)
    export("volcano/final3.png", "three")
    expect soon_shows("three")
    move("tidy/volcano/blue.png", "tidy/volcano/pinned/blue.png")
    expect soon_shows("blue")
    delete("tidy/volcano/pinned/blue.png")
    expect soon_shows("three")
    delete("in/volcano")
    expect soon_shows("two")
    wait(2m)
    expect process.stderr() == ""
    expect process.stdout().lines() == [
      "volcano: volcano-final2.png",
      "volcano: volcano/final3.png",
      "volcano: volcano-final-blue-copy.png (pinned)",
      "volcano: volcano/final3.png",
      "volcano: volcano-final2.png",
    ]
  })
}

test "the watcher says when a video has no exports left" with scenarios {
  with_birth_times(() => {
    export("volcano-v1.png", "A")
    process = start_command("in tidy")
    expect becomes_true(5s, () => process.stdout() == "volcano: volcano-v1.png\n")
    delete("in/volcano-v1.png")
    wait(5s)
    expect process.stdout().lines() == ["volcano: volcano-v1.png", "volcano: no exports left"]
    expect names_in("tidy") == [".realfinal"]
  })
}

test "a link holds still while its export is renamed again and again" with scenarios {
  without_birth_times(() => {
    start_volcano()
    _ = start_command("in tidy")
    for number in 2..8 {
      move("in/volcano-final{number}.png", "in/volcano-final{number + 1}.png")
      expect consistently(700ms, () => shown("volcano/CURRENT.png") == "two")
    }
  })
}

test "a second run on the same tidy folder is refused" with scenarios {
  without_birth_times(() => {
    start_volcano()
    _ = start_command("in tidy")
    wait(1s)
    expect run_command("in tidy --once")
      == CommandResult { exit_code: 1, stderr: "realfinal: another realfinal is using tidy\n" }
  })
}

test "the watcher keeps its links through a full disk, and then catches up" with scenarios {
  without_birth_times(() => {
    start_volcano()
    process = start_command("in tidy")
    export("volcano-final3.png", "three")
    set_disk_fault(:full)
    expect consistently(10s, () => shown("volcano/CURRENT.png") == "two")
    set_disk_fault(:ok)
    expect soon_shows("three") and process.stderr().count("trying again") == 1
  })
}

test "the watcher stops if its exports folder is moved, and the links stay" with scenarios {
  without_birth_times(() => {
    start_volcano()
    process = start_command("in tidy")
    wait(1s)
    move("in", "elsewhere/in")
    expect process.wait_for_exit(5s) == 1 and shown("volcano/CURRENT.png") == "two"
  })
}

test "the watcher stops if its exports folder is removed and made again" with scenarios {
  without_birth_times(() => {
    start_volcano()
    for name in names_in("in") { delete("in/{name}") }
    process = start_command("in tidy")
    wait(5s)
    delete("in")
    export("volcano-final3.png", "three")
    expect process.wait_for_exit(1m) == 1
  })
}

test "the watcher stops whenever a path no longer leads to the folder that it has" with scenarios {
  without_birth_times(() => {
    write("work/in/final.png", samples.picture("one"))
    write("shared/tidy/notes.txt", "")
    process = start_command("work/in shared/tidy")
    wait(5s)
    folder = each("work", "work/in", "shared", "shared/tidy")
    if each(false, true) { delete(folder) } else { move(folder, "old/folder") }
    if each(false, true) {
      for path in ["work/in/notes.txt", "shared/tidy/notes.txt"] { write(path, "") }
    }

    expect process.wait_for_exit(1m) == 1 and process.stderr().contains("moved or removed")
  })
}
