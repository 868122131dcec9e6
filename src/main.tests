// These tests run the real main on a simulated machine.
import server/scenarios {
  CommandResult, becomes_true, consistently, read_file, run_command, set_disk_fault, start_command,
  wait,
}
import ./runs { export_each, tidy_up_quietly, with_birth_times, without_birth_times }
import ./samples { half_a_picture }
import ./studio { delete, export, inode_of, move, names_in, pinned_in, shown, touch, write }

fn start_volcano() {
  export("volcano-final.png", "one")
  export("volcano-final-blue-copy.png", "blue")
  export("volcano-final2.png", "two")
  expect tidy_up_quietly() == "volcano: volcano-final2.png\n"
}

test "each alternative gets a link, and so does the current choice" with scenarios {
  without_birth_times(() => {
    start_volcano()
    expect names_in("tidy/volcano")
      == ["CURRENT.png", "blue.png", "main.png", "pinned", "revisions"]
    expect shown("volcano/CURRENT.png") == "two"
    expect shown("volcano/main.png") == "two"
    expect shown("volcano/blue.png") == "blue"
    expect shown("volcano/revisions/main 1 - volcano-final.png") == "one"
  })
}

test "a link keeps the last whole picture of a file that's half overwritten" with scenarios {
  without_birth_times(() => {
    start_volcano()
    write("in/volcano-final2.png", half_a_picture())
    expect run_command("in tidy --once").stderr.contains("volcano-final2.png isn't a whole")
    expect shown("volcano/CURRENT.png") == "two"
    export("volcano-final2.png", "three")
    _ = tidy_up_quietly()
    expect shown("volcano/CURRENT.png") == "three"
  })
}

test "a BMP or WebP becomes current only once its reserved room is filled" with scenarios {
  without_birth_times(() => {
    start_volcano()
    extension = each("bmp", "webp")
    name = "volcano-final3.{extension}"
    whole = samples.whole_bmp_or_webp(extension)
    var reserved = copy whole
    for at in whole.size * 3 / 4..whole.size { reserved[at] = 0 }
    write("in/{name}", reserved)
    expect run_command("in tidy --once").stderr.contains("{name} ends in blank bytes")
    expect shown("volcano/CURRENT.png") == "two"
    write("in/{name}", whole)
    expect tidy_up_quietly() == "volcano: {name}\n"
  })
}

test "a copied, rewritten or restored export stays old" with scenarios {
  without_birth_times(() => {
    start_volcano()
    export("volcano-final.png", "one")
    export("volcano-final9.png", "one")
    delete("in/volcano-final-blue-copy.png")
    expect tidy_up_quietly() == "volcano: volcano-final2.png\n"
    export("restored.png", "blue")
    expect tidy_up_quietly() == "volcano: volcano-final2.png\n"
    expect shown("volcano/blue.png") == "blue"
  })
}

test "a touched export stays old, even with a deleted file's inode number" with scenarios {
  with_birth_times(() => {
    export("volcano-final.png", "one")
    export("volcano-final2.png", "two")
    _ = tidy_up_quietly()
    freed = inode_of("in/volcano-final.png")
    delete("in/volcano-final.png")
    export("volcano-final3.png", "three")
    expect inode_of("in/volcano-final3.png") == freed
    export("volcano-final4.png", "four")
    touch("in/volcano-final3.png")
    expect tidy_up_quietly() == "volcano: volcano-final4.png\n"
  })
}

test "a copy stays old even if its original is touched before either has settled" with scenarios {
  with_birth_times(() => {
    export("volcano-final.png", "one")
    export("volcano-final2.png", "two")
    export("volcano-final copy.png", "one")
    _ = start_command("in tidy")
    wait(500ms)
    touch("in/volcano-final.png")
    wait(5s)
    expect shown("volcano/CURRENT.png") == "two"
  })
}

test "a copy that keeps its date doesn't take a new picture from its video" with scenarios {
  with_birth_times(() => {
    export("volcano-final2.png", "two")
    _ = tidy_up_quietly()
    export("volcano-final2.png", "three")
    studio.duplicate("in/volcano-final2.png", "in/upload.png", keeps_date: true)
    expect tidy_up_quietly() == "volcano: volcano-final2.png\n"
  })
}

test "an export over an old file is the newest, even if it's renamed at once" with scenarios {
  with_birth_times(() => {
    export("volcano-final.png", "one")
    export("volcano-final2.png", "two")
    _ = start_command("in tidy")
    wait(5s)
    export("volcano-final.png", "three")
    wait(500ms)
    move("in/volcano-final.png", "in/volcano-final3.png")
    wait(5s)
    expect shown("volcano/CURRENT.png") == "three"
    expect names_in("tidy/volcano/revisions").size == 2
  })
}

test "a copy with a deleted file's inode number isn't that file renamed" with scenarios {
  with_birth_times(() => {
    export("volcano.png", "lava")
    export("glacier.png", "ice")
    _ = tidy_up_quietly()
    freed = inode_of("in/volcano.png")
    delete("in/volcano.png")

    // A rename would make an alternative.
    export("volcano-blue.png", "lava")
    expect inode_of("in/volcano-blue.png") == freed
    _ = tidy_up_quietly()
    expect shown("volcano/CURRENT.png") == "lava" and shown("glacier/CURRENT.png") == "ice"
    expect shown("volcano/main.png") == "lava" and shown("volcano/blue.png") is none
  })
}

test "deleting falls back, until nothing of the video is left" with scenarios {
  without_birth_times(() => {
    start_volcano()
    delete("in/volcano-final2.png")
    _ = tidy_up_quietly()
    expect shown("volcano/main.png") == "one" and shown("volcano/CURRENT.png") == "blue"
    for name in names_in("in") { delete("in/{name}") }
    expect tidy_up_quietly() == ""
    expect names_in("tidy") == [".realfinal"] and names_in("tidy/.realfinal/copies").is_empty()
  })
}

test "a renamed export brings its new name into the family" with scenarios {
  without_birth_times(() => {
    start_volcano()
    move("in/volcano-final2.png", "in/lava.png")
    export("lava2.png", "three")
    expect tidy_up_quietly() == "volcano: lava2.png\n"
  })
}

test "a duplicate that's renamed for another video leaves its original alone" with scenarios {
  without_birth_times(() => {
    start_volcano()
    export("volcano-final2 copy.png", "two")
    _ = tidy_up_quietly()
    move("in/volcano-final2 copy.png", "in/glacier.png")
    _ = tidy_up_quietly()
    export("glacier.png", "ice")
    _ = tidy_up_quietly()
    expect shown("volcano/CURRENT.png") == "two" and shown("glacier/CURRENT.png") == "ice"
  })
}

test "a file that's saved over a link is left alone" with scenarios {
  without_birth_times(() => {
    start_volcano()
    delete("tidy/volcano/main.png")
    write("tidy/volcano/main.png", "mine")
    export("volcano-final3.png", "three")
    expect run_command("in tidy --once").stderr
      == "realfinal: something is in the way of the link volcano/main.png\n"
    expect shown("volcano/CURRENT.png") == "three"
    for name in names_in("in") { delete("in/{name}") }
    _ = tidy_up_quietly()
    expect read_file("tidy/volcano/main.png") == "mine"
  })
}

test "lost links and copies are made again" with scenarios {
  without_birth_times(() => {
    start_volcano()
    delete(each("tidy/volcano/CURRENT.png", "tidy/volcano", "tidy/.realfinal/copies"))
    _ = tidy_up_quietly()
    expect shown("volcano/CURRENT.png") == "two"
  })
}

test "a damaged state file stops the program, and nothing is changed" with scenarios {
  without_birth_times(() => {
    start_volcano()
    saved = read_file("tidy/.realfinal/state.json") else ""
    damaged = each(
      "oops",
      `{"families":{"catalog":{"pins":{"volcano":"a.png"}}}}`,
      `{"families":{"catalog":{},"strays":{"a.png":[]}}}`,
      saved.replace(`"blue"`, `"CURRENT"`),
      saved.replace(`"volcano"`, `"a/b"`),
    )
    write("tidy/.realfinal/state.json", damaged)
    result = run_command("in tidy --once")
    expect result.exit_code == 1 and result.stderr.contains("can't use tidy/.realfinal/state.json")
    expect read_file("tidy/.realfinal/state.json") == damaged and shown("volcano/main.png") == "two"
  })
}

test "missing and nested folders are refused" with scenarios {
  without_birth_times(() => {
    start_volcano()
    expect run_command("x tidy")
      == CommandResult { exit_code: 1, stderr: "realfinal: x: no such file or folder\n" }
    expect run_command(each("in in", "in in/tidy", "tidy/volcano tidy")).exit_code == 2
  })
}

test "--settle needs a time above zero, or nothing is made" with scenarios {
  with_birth_times(() => {
    export("volcano-v1.png", "A")
    before = names_in("")
    settle = each("0s", "5", "soon")
    expect run_command("in tidy --once --deliver out --settle {settle}").exit_code == 2
    expect names_in("") == before
  })
}

test "an export that changes while it settles is left for the next run" with scenarios {
  with_birth_times(() => {
    export_each([("volcano-v1.png", "A")], () => tidy_up_quietly())
    export("volcano-v2.png", "B")
    process = start_command("in tidy --once --settle 4s")
    wait(2s)
    export("volcano-v2.png", "C")
    expect process.wait_for_exit(1m) == 0
    expect process.stderr() == "realfinal: some exports were still changing\n"
    expect shown("volcano/CURRENT.png") == "A"
    _ = tidy_up_quietly()
    expect studio.revisions_of("volcano")
      == ["main 1 - volcano-v1.png: A", "main 2 - volcano-v2.png: C"]
  })
}

fn pin_blue() {
  move("tidy/volcano/blue.png", "tidy/volcano/pinned/blue.png")
  expect tidy_up_quietly() == "volcano: volcano-final-blue-copy.png (pinned)\n"
  expect shown("volcano/pinned/blue.png") == "blue"
}

test "a pin outlasts new exports, an overwrite and a deletion" with scenarios {
  without_birth_times(() => {
    start_volcano()
    pin_blue()
    expect shown("volcano/blue.png") == "blue"
    export("volcano-final-blue-copy.png", "bluer")
    _ = tidy_up_quietly()
    expect shown("volcano/CURRENT.png") == "blue" and shown("volcano/blue.png") == "bluer"
    for name in names_in("in") { delete("in/{name}") }
    delete("tidy/volcano")
    expect tidy_up_quietly() == "volcano: a picture whose export is gone (pinned)\n"
    expect shown("volcano/CURRENT.png") == "blue" and shown("volcano/pinned/blue.png") == "blue"
  })
}

test "taking the link out of pinned releases it" with scenarios {
  without_birth_times(() => {
    start_volcano()
    pin_blue()
    match each(0..3) {
      0 => delete("tidy/volcano/pinned/blue.png")
      1 => delete("tidy/volcano/pinned")
      else => move(
        "tidy/volcano/pinned/blue.png",
        each("tidy/volcano/blue.png", "tidy/volcano/blue (2).png", "tidy/blue.png"),
      )
    }

    expect tidy_up_quietly() == "volcano: volcano-final2.png\n"
    expect shown("volcano/blue.png") == "blue" and names_in("tidy/volcano/pinned").is_empty()
  })
}

test "a new pin replaces the old one, and may be an old revision" with scenarios {
  without_birth_times(() => {
    start_volcano()
    pin_blue()
    move("tidy/volcano/revisions/main 1 - volcano-final.png", "tidy/volcano/pinned/a.png")
    expect tidy_up_quietly() == "volcano: volcano-final.png (pinned)\n"
    expect names_in("tidy/volcano/pinned") == ["main.png"]
  })
}

test "saving a file over the pin's link doesn't release it" with scenarios {
  without_birth_times(() => {
    start_volcano()
    pin_blue()
    delete("tidy/volcano/pinned/blue.png")
    write("tidy/volcano/pinned/blue.png", "mine")
    for _ in 0..2 {
      expect run_command("in tidy --once").stdout.contains("(pinned)")
    }
  })
}

test "an alternative that's moved to another video takes its later exports along" with scenarios {
  without_birth_times(() => {
    start_volcano()
    move("tidy/volcano/blue.png", "tidy/glacier/icy.png")
    export("volcano-blue2.png", "bluer")
    expect tidy_up_quietly() == "volcano: volcano-final2.png\nglacier: volcano-blue2.png\n"
    expect shown("glacier/icy.png") == "bluer" and shown("volcano/blue.png") is none
  })
}

test "an alternative can be merged into the main one" with scenarios {
  without_birth_times(() => {
    start_volcano()
    move("tidy/volcano/blue.png", each("tidy/volcano/main.png", "tidy/volcano/revisions/blue.png"))
    _ = tidy_up_quietly()
    expect shown("volcano/main.png") == "two" and shown("volcano/blue.png") is none
    export("volcano-blue2.png", "bluer")
    _ = tidy_up_quietly()
    expect shown("volcano/main.png") == "bluer"
  })
}

test "a correction counts if a pin was released since the last run" with scenarios {
  without_birth_times(() => {
    start_volcano()
    pin_blue()
    delete("tidy/volcano/pinned/blue.png")
    move("tidy/volcano/blue.png", "tidy/volcano/revisions/blue.png")
    expect tidy_up_quietly() == "volcano: volcano-final2.png\n"
    expect shown("volcano/blue.png") is none
  })
}

test "a revision can be split off and an alternative merged between two runs" with scenarios {
  without_birth_times(() => {
    start_volcano()
    move("tidy/volcano/revisions/main 2 - volcano-final2.png", "tidy/volcano/dark.png")
    move("tidy/volcano/blue.png", "tidy/volcano/main.png")
    _ = tidy_up_quietly()
    expect names_in("tidy/volcano/revisions") == [
      "dark 1 - volcano-final2.png",
      "main 1 - volcano-final.png",
      "main 2 - volcano-final-blue-copy.png",
    ]
  })
}

test "two alternatives can swap names" with scenarios {
  without_birth_times(() => {
    start_volcano()
    move("tidy/volcano/blue.png", "tidy/volcano/x.png")
    move("tidy/volcano/main.png", "tidy/volcano/blue.png")
    move("tidy/volcano/x.png", "tidy/volcano/main.png")
    _ = tidy_up_quietly()
    expect shown("volcano/main.png") == "blue" and shown("volcano/blue.png") == "two"
  })
}

test "a corrected file keeps its place when it's renamed and overwritten" with scenarios {
  without_birth_times(() => {
    start_volcano()
    move("tidy/volcano/revisions/main 2 - volcano-final2.png", "tidy/volcano/dark.png")
    _ = tidy_up_quietly()
    expect shown("volcano/main.png") == "one" and shown("volcano/dark.png") == "two"
    move("in/volcano-final2.png", "in/volcano-red.png")
    _ = tidy_up_quietly()
    export("volcano-red.png", "darker")
    export("volcano-final3.png", "three")
    _ = tidy_up_quietly()
    expect shown("volcano/main.png") == "three" and shown("volcano/dark.png") == "darker"
  })
}

test "a revision that was given to untitled stays there when it's touched" with scenarios {
  without_birth_times(() => {
    start_volcano()
    move("tidy/volcano/revisions/main 2 - volcano-final2.png", "tidy/untitled/main.png")
    _ = tidy_up_quietly()
    touch("in/volcano-final2.png")
    _ = tidy_up_quietly()
    expect shown("untitled/main.png") == "two" and shown("volcano/main.png") == "one"
  })
}

test "a correction outlasts giving the exports a new title" with scenarios {
  without_birth_times(() => {
    start_volcano()
    move("tidy/volcano/blue.png", "tidy/volcano/icy.png")
    _ = tidy_up_quietly()
    for name in names_in("in") { move("in/{name}", "in/{name.replace("volcano", "lava")}") }
    _ = tidy_up_quietly()
    expect shown("volcano/icy.png") == "blue" and shown("volcano/blue.png") is none
  })
}

test "a correction stays with its file when two files swap names" with scenarios {
  without_birth_times(() => {
    start_volcano()
    move("tidy/volcano/revisions/main 1 - volcano-final.png", "tidy/volcano/dark.png")
    _ = tidy_up_quietly()
    move("in/volcano-final.png", "in/spare.png")
    move("in/volcano-final2.png", "in/volcano-final.png")
    move("in/spare.png", "in/volcano-final2.png")
    _ = tidy_up_quietly()
    export("volcano-final2.png", "darker")
    export("volcano-final.png", "three")
    _ = tidy_up_quietly()
    expect shown("volcano/dark.png") == "darker" and shown("volcano/main.png") == "three"
  })
}

test "a name that a rename taught wrongly can be taken back" with scenarios {
  without_birth_times(() => {
    start_volcano()
    move("in/volcano-final2.png", "in/glacier-red.png")
    _ = tidy_up_quietly()
    move("tidy/volcano/CURRENT.png", "tidy/glacier/CURRENT.png")
    export("glacier.png", "ice")
    _ = tidy_up_quietly()
    expect shown("glacier/red.png") == "two" and shown("glacier/main.png") == "ice"
    expect shown("volcano/main.png") == "one"
  })
}

test "a renamed folder keeps its pin, and gets the video's new alternatives" with scenarios {
  without_birth_times(() => {
    start_volcano()
    pin_blue()
    move("tidy/volcano", "tidy/Etna Erupts")
    _ = tidy_up_quietly()
    export("volcano-red.png", "red")
    expect tidy_up_quietly() == "Etna Erupts: volcano-final-blue-copy.png (pinned)\n"
    expect names_in("tidy") == [".realfinal", "Etna Erupts"]
    expect shown("Etna Erupts/red.png") == "red"
  })
}

test "a new pin replaces the old one even if the folder is renamed as well" with scenarios {
  without_birth_times(() => {
    start_volcano()
    pin_blue()
    move("tidy/volcano/main.png", "tidy/volcano/pinned/best.png")
    move("tidy/volcano", "tidy/etna")
    expect tidy_up_quietly() == "etna: volcano-final2.png (pinned)\n"
  })
}

test "a release or a correction counts even if the folder is renamed as well" with scenarios {
  without_birth_times(() => {
    start_volcano()
    pin_blue()
    delete("tidy/volcano/pinned/blue.png")
    move("tidy/volcano/blue.png", "tidy/glacier/blue.png")
    move("tidy/volcano", "tidy/etna")
    _ = tidy_up_quietly()
    expect names_in("tidy") == [".realfinal", "etna", "glacier"]
    expect shown("glacier/blue.png") == "blue" and shown("etna/CURRENT.png") == "two"
  })
}

test "renaming a video doesn't take its pinned picture away from another video" with scenarios {
  without_birth_times(() => {
    start_volcano()
    pin_blue()
    move("tidy/volcano/blue.png", "tidy/glacier/blue.png")
    _ = tidy_up_quietly()
    move("tidy/volcano", "tidy/etna")
    _ = tidy_up_quietly()
    expect shown("etna/CURRENT.png") == "blue" and shown("etna/blue.png") is none
    expect shown("glacier/CURRENT.png") == "blue" and shown("glacier/blue.png") == "blue"
  })
}

test "links that are moved where they mean nothing are put back" with scenarios {
  without_birth_times(() => {
    start_volcano()
    pin_blue()
    move("tidy/volcano", "tidy/archive/volcano")
    expect tidy_up_quietly() == "volcano: volcano-final-blue-copy.png (pinned)\n"
    expect shown("volcano/main.png") == "two"
  })
}

test "a link that's where a folder has to go makes way for it" with scenarios {
  without_birth_times(() => {
    start_volcano()
    delete("tidy/volcano/revisions")
    move("tidy/volcano/blue.png", each("tidy/glacier", "tidy/volcano/revisions"))
    export("glacier.png", "ice")
    _ = tidy_up_quietly()
    expect shown("glacier/CURRENT.png") == "ice"
    expect shown("volcano/revisions/main 1 - volcano-final.png") == "one"
  })
}

const records = "tidy/.realfinal/state.json"

// Deletes the records, and brings the tidy folder up to date.
fn lose_records() {
  delete(records)
  result = run_command("in tidy --once")
  expect result.exit_code == 0 and result.stderr.contains("the records were missing")
}

test "a pin whose export is gone outlasts damaged and deleted records" with scenarios {
  with_birth_times(() => {
    export_each([("volcano-final.png", "A")], () => tidy_up_quietly())
    move("tidy/volcano/main.png", "tidy/volcano/pinned/main.png")
    _ = tidy_up_quietly()
    export("volcano-final.png", "B")
    _ = tidy_up_quietly()
    write(records, "junk")
    before = studio.everything_in("tidy")
    result = run_command("in tidy --once")
    expect result.exit_code == 1 and studio.everything_in("tidy") == before
    expect result.stderr.contains("deleting the file keeps the pins and forgets the corrections")

    lose_records()
    expect shown("volcano/CURRENT.png") == "A" and pinned_in("volcano") == ["A"]
    expect shown("volcano/main.png") == "B"
    _ = tidy_up_quietly()
    delete("tidy/volcano/pinned/main.png")
    _ = tidy_up_quietly()
    expect shown("volcano/CURRENT.png") == "B"
  })
}

test "a pin stays in its renamed folder when the records are lost" with scenarios {
  with_birth_times(() => {
    export_each([("volcano-final.png", "A"), ("volcano-final2.png", "B")], () => tidy_up_quietly())
    move("tidy/volcano/revisions/main 1 - volcano-final.png", "tidy/volcano/pinned/a.png")
    _ = tidy_up_quietly()
    move("tidy/volcano", "tidy/lava")
    if each(true, false) { _ = tidy_up_quietly() }
    delete(records)
    expect run_command("in tidy --once").exit_code == 0
    expect shown("lava/CURRENT.png") == "A" and pinned_in("lava") == ["A"]
  })
}

test "a dated export is a revision of its video" with scenarios {
  exported = [
    ("volcano_final.png", "A"),
    ("volcano_20270107_final.png", "B"),
    ("volcano 2027-01-08 v2 blue.png", "C"),
  ]
  with_birth_times(() => {
    export_each(exported, () => tidy_up_quietly())
    expect names_in("tidy") == [".realfinal", "volcano"] and shown("volcano/main.png") == "B"
    expect shown("volcano/blue.png") == "C" and shown("volcano/CURRENT.png") == "C"
  })
}

test "a vlog's date and a sequel's number are part of the title" with scenarios {
  with_birth_times(() => {
    for title in ["vlog 2027-01-07", "vlog 2027-01-08", "rocky 2", "rocky 3"] {
      export("{title} final.png", title)
      _ = tidy_up_quietly()
    }

    expect names_in("tidy")
      == [".realfinal", "rocky-2", "rocky-3", "vlog-2027-01-07", "vlog-2027-01-08"]
  })
}

test "moving a link over CURRENT pins it" with scenarios {
  with_birth_times(() => {
    export_each([("volcano-blue.png", "A"), ("volcano-final.png", "B")], () => tidy_up_quietly())
    current = "tidy/volcano/CURRENT.{each("png", "jpg", "JPEG")}"
    move("tidy/volcano/blue.png", current)
    _ = tidy_up_quietly()
    export("volcano-final2.png", "C")
    _ = tidy_up_quietly()
    for link in ["CURRENT", "blue", "pinned/blue"] { expect shown("volcano/{link}.png") == "A" }
    expect shown("volcano/main.png") == "C"

    move("tidy/volcano/revisions/main 1 - volcano-final.png", current)
    _ = tidy_up_quietly()
    expect shown("volcano/CURRENT.png") == "B" and shown("volcano/pinned/main.png") == "B"
    expect pinned_in("volcano") == ["B"] and shown("volcano/main.png") == "C"

    delete("tidy/volcano/pinned/main.png")
    _ = tidy_up_quietly()
    expect shown("volcano/CURRENT.png") == "C"
    expect names_in("tidy/volcano")
      == ["CURRENT.png", "blue.png", "main.png", "pinned", "revisions"]
  })
}

test "a link that arrives in pinned/ wins over one that's moved over CURRENT" with scenarios {
  exported = [("volcano-blue.png", "A"), ("volcano-red.png", "B"), ("volcano-final.png", "C")]
  with_birth_times(() => {
    export_each(exported, () => tidy_up_quietly())
    move("tidy/volcano/blue.png", "tidy/volcano/CURRENT.png")
    move("tidy/volcano/red.png", "tidy/volcano/pinned/red.png")
    _ = tidy_up_quietly()
    expect shown("volcano/CURRENT.png") == "B" and shown("volcano/pinned/red.png") == "B"
    expect pinned_in("volcano") == ["B"] and shown("volcano/blue.png") == "A"
  })
}

test "moving a link over another video's CURRENT is a correction" with scenarios {
  exported = [("volcano-blue.png", "A"), ("volcano-final.png", "B"), ("glacier-final.png", "C")]
  with_birth_times(() => {
    export_each(exported, () => tidy_up_quietly())
    move("tidy/volcano/blue.png", "tidy/glacier/CURRENT.png")
    _ = tidy_up_quietly()
    expect shown("glacier/blue.png") == "A" and shown("glacier/CURRENT.png") == "C"
    expect shown("volcano/blue.png") is none
    expect pinned_in("volcano").is_empty() and pinned_in("glacier").is_empty()
  })
}

test "a link to what CURRENT shows pins nothing there, and the pin's own is released"
    with scenarios {
  without_birth_times(() => {
    start_volcano()
    link =
      each("main.png", "revisions/main 2 - volcano-final2.png", "CURRENT.png", "pinned/blue.png")
    if link == "pinned/blue.png" { pin_blue() }
    move("tidy/volcano/{link}", "tidy/volcano/CURRENT.{each("png", "jpg")}")
    video = each("volcano", "etna")
    if video != "volcano" { move("tidy/volcano", "tidy/{video}") }
    expect tidy_up_quietly() == "{video}: volcano-final2.png\n"
  })
}

test "nor does it hold that picture back when its alternative is given away" with scenarios {
  without_birth_times(() => {
    start_volcano()
    link = each("revisions/main 2 - volcano-final2.png", "CURRENT.png")
    move("tidy/volcano/{link}", "tidy/volcano/CURRENT.{each("png", "jpg", "bak")}")
    move("tidy/volcano/main.png", "tidy/glacier/main.png")
    video = each("volcano", "etna")
    if video != "volcano" { move("tidy/volcano", "tidy/{video}") }
    _ = tidy_up_quietly()
    expect shown("glacier/CURRENT.png") == "two" and shown("{video}/CURRENT.png") == "blue"
  })
}

test "a link that's copied over CURRENT, or given no picture's extension, pins nothing"
    with scenarios {
  without_birth_times(() => {
    start_volcano()
    if each(true, false) {
      delete("tidy/volcano/CURRENT.png")
      studio.make_link("tidy/volcano/CURRENT.png", studio.links_in("tidy")["volcano/blue.png"])
    } else {
      move("tidy/volcano/blue.png", "tidy/volcano/{each("CURRENT", "CURRENT.bak")}")
    }

    expect tidy_up_quietly() == "volcano: volcano-final2.png\n"
  })
}

test "a move over CURRENT counts even if another video's CURRENT to that picture goes"
    with scenarios {
  without_birth_times(() => {
    start_volcano()
    move("tidy/volcano/blue.png", "tidy/glacier/pinned/blue.png")
    _ = tidy_up_quietly()
    delete("tidy/glacier")
    move("tidy/volcano/blue.png", "tidy/volcano/CURRENT.png")
    _ = tidy_up_quietly()
    expect pinned_in("volcano") == ["blue"] and pinned_in("glacier") == ["blue"]
  })
}

fn soon_shows(label: Str) -> Bool {
  becomes_true(5s, () => shown("volcano/CURRENT.png") == label)
}

test "the watcher follows exports and links as they change" with scenarios {
  without_birth_times(() => {
    start_volcano()
    process = start_command("in tidy")
    wait(1s)
    export("volcano/final3.png", "three")
    expect soon_shows("three")
    move("tidy/volcano/blue.png", "tidy/volcano/pinned/blue.png")
    expect soon_shows("blue")
    delete("tidy/volcano/pinned/blue.png")
    expect soon_shows("three")
    delete("in/volcano")
    expect soon_shows("two")
    wait(2m)
    expect process.stderr() == ""
    expect process.stdout().lines() == [
      "volcano: volcano-final2.png",
      "volcano: volcano/final3.png",
      "volcano: volcano-final-blue-copy.png (pinned)",
      "volcano: volcano/final3.png",
      "volcano: volcano-final2.png",
    ]
  })
}

test "the watcher says when a video has no exports left" with scenarios {
  with_birth_times(() => {
    export("volcano-v1.png", "A")
    process = start_command("in tidy")
    expect becomes_true(5s, () => process.stdout() == "volcano: volcano-v1.png\n")
    delete("in/volcano-v1.png")
    wait(5s)
    expect process.stdout().lines() == ["volcano: volcano-v1.png", "volcano: no exports left"]
    expect names_in("tidy") == [".realfinal"]
  })
}

test "a link holds still while its export is renamed again and again" with scenarios {
  without_birth_times(() => {
    start_volcano()
    _ = start_command("in tidy")
    for number in 2..8 {
      move("in/volcano-final{number}.png", "in/volcano-final{number + 1}.png")
      expect consistently(700ms, () => shown("volcano/CURRENT.png") == "two")
    }
  })
}

test "a second run on the same tidy folder is refused" with scenarios {
  without_birth_times(() => {
    start_volcano()
    _ = start_command("in tidy")
    wait(1s)
    expect run_command("in tidy --once")
      == CommandResult { exit_code: 1, stderr: "realfinal: another realfinal is using tidy\n" }
  })
}

test "the watcher keeps its links through a full disk, and then catches up" with scenarios {
  without_birth_times(() => {
    start_volcano()
    process = start_command("in tidy")
    export("volcano-final3.png", "three")
    set_disk_fault(:full)
    expect consistently(10s, () => shown("volcano/CURRENT.png") == "two")
    set_disk_fault(:ok)
    expect soon_shows("three") and process.stderr().count("trying again") == 1
  })
}

test "the watcher stops if its exports folder is moved, and the links stay" with scenarios {
  without_birth_times(() => {
    start_volcano()
    process = start_command("in tidy")
    wait(1s)
    move("in", "elsewhere/in")
    expect process.wait_for_exit(5s) == 1 and shown("volcano/CURRENT.png") == "two"
  })
}

test "the watcher stops if its exports folder is removed and made again" with scenarios {
  without_birth_times(() => {
    start_volcano()
    for name in names_in("in") { delete("in/{name}") }
    process = start_command("in tidy")
    wait(5s)
    delete("in")
    export("volcano-final3.png", "three")
    expect process.wait_for_exit(1m) == 1
  })
}

test "the watcher stops whenever a path no longer leads to the folder that it has" with scenarios {
  without_birth_times(() => {
    write("work/in/final.png", samples.picture("one"))
    write("shared/tidy/notes.txt", "")
    process = start_command("work/in shared/tidy")
    wait(5s)
    folder = each("work", "work/in", "shared", "shared/tidy")
    if each(false, true) { delete(folder) } else { move(folder, "old/folder") }
    if each(false, true) {
      for path in ["work/in/notes.txt", "shared/tidy/notes.txt"] { write(path, "") }
    }

    expect process.wait_for_exit(1m) == 1 and process.stderr().contains("moved or removed")
  })
}
