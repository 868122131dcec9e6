// These run the real main with --deliver, on a simulated machine.
import system { FileTime }
import server/scenarios {
  CommandResult, becomes_true, main_host, read_file, run_command, start_command, wait, write_file,
}
import ./runs { deliver_quietly, export_each, with_birth_times }
import ./samples
import ./studio {
  delete, delivered, duplicate, export, links_in, make_link, move, names_in, set_date, set_mode,
  shown, stamps_in, touch, write,
}

const once = "in tidy --once --deliver out"

fn deliver_around(obstacles: [Str]) {
  result = run_command(once)
  expect result.exit_code == 0
  expect result.stderr.lines().sorted().join("\n")
    == obstacles
      .map(name => "realfinal: out/{name} is in the way of a delivery, and is left alone")
      .join("\n")
}

fn fail_to_deliver() {
  result = run_command(once)
  expect result.exit_code == 1 and result.stderr.contains("can't deliver")
}

test "each video gets a file, in a folder that may be new and on another disk" with scenarios {
  with_birth_times(() => {
    for name in ["volcano-blue", "volcano", "glacier"] { export("{name}.png", name) }
    folder = each("out", "shared/for you", "/tmp/out")
    expect run_command("in tidy --once --deliver '{folder}'")
      == CommandResult { stdout: "volcano: volcano.png\nglacier: glacier.png\n" }
    expect delivered(folder) == [
      "compare/volcano/blue.png: volcano-blue",
      "compare/volcano/main.png: volcano",
      "glacier.png: glacier",
      "volcano.png: volcano",
    ]
  })
}

test "nested folders are refused, and nothing is made" with scenarios {
  with_birth_times(() => {
    export("volcano-final.png", "A")
    make_link("links/in", "../in")
    before = names_in("")
    folder = each("in", "in/out", "tidy", "tidy/new/out", ".", "links/in/out")
    expect run_command("in tidy {each("--once", "")} --deliver {folder}").exit_code == 2
    expect run_command("in out/tidy --deliver out").exit_code == 2
    expect names_in("") == before and names_in("in") == ["volcano-final.png"]
  })
}

test "the links are made even if the folder can't be made, read or written" with scenarios {
  with_birth_times(() => {
    export("volcano-final.png", "A")
    if each(true, false) {
      write_file("out", "a file")
    } else {
      write("out/notes.txt", "")
      set_mode("out", each(0, 0o333, 0o555))
    }

    fail_to_deliver()
    expect shown("volcano/CURRENT.png") == "A"
  })
}

test "a copy that was tampered with isn't delivered, and the rest are" with scenarios {
  with_birth_times(() => {
    export_each([("volcano.png", "A"), ("glacier.png", "B")], deliver_quietly)
    kept = links_in("tidy")["volcano/CURRENT.png"].replace("..", "tidy")
    set_mode(kept, 0o644)
    write(kept, samples.half_a_picture())
    delete("out")
    fail_to_deliver()
    expect delivered() == ["glacier.png: B"]
  })
}

test "the watcher delivers again what's deleted" with scenarios {
  with_birth_times(() => {
    export_each([("volcano-final.png", "A")], deliver_quietly)
    process = start_command("in tidy --deliver out")
    wait(5s)
    if each(true, false) { delete(each("out/volcano.png", "out")) } else { move("out", "old/out") }
    wait(31s)
    expect delivered() == ["volcano.png: A"]
    export("glacier.png", "B")
    expect becomes_true(2s, () => delivered() == ["glacier.png: B", "volcano.png: A"])
    expect process.stderr() == ""
  })
}

test "the files follow exports and deletions, and are otherwise untouched" with scenarios {
  exported = [("volcano-final.png", "A"), ("glacier-final.png", "B"), ("volcano-final2.png", "C")]
  with_birth_times(() => {
    export_each(exported, deliver_quietly)
    expect delivered() == ["glacier.png: B", "volcano.png: C"]
    before = stamps_in("out")
    touch("in/volcano-final.png")
    deliver_quietly()
    duplicate("in/volcano-final.png", "in/volcano-final3.png", keeps_date: false)
    deliver_quietly()
    expect stamps_in("out") == before

    delete("in/volcano-final2.png")
    deliver_quietly()
    expect delivered() == ["glacier.png: B", "volcano.png: A"]
    delete("in/glacier-final.png")
    deliver_quietly()
    expect delivered() == ["volcano.png: A"]
    for name in names_in("in") { delete("in/{name}") }
    deliver_quietly()
    expect delivered().is_empty()
  })
}

test "pinning takes the alternatives away, and releasing brings them back" with scenarios {
  with_birth_times(() => {
    export_each([("volcano-blue.png", "A"), ("volcano-final.png", "B")], deliver_quietly)
    expect delivered()
      == ["compare/volcano/blue.png: A", "compare/volcano/main.png: B", "volcano.png: B"]
    move("tidy/volcano/blue.png", "tidy/volcano/pinned/blue.png")
    deliver_quietly()
    expect delivered() == ["volcano.png: A"]

    before = stamps_in("out")
    export("volcano-final2.png", "C")
    deliver_quietly()
    expect stamps_in("out") == before

    delete("tidy/volcano/pinned/blue.png")
    deliver_quietly()
    expect delivered()
      == ["compare/volcano/blue.png: A", "compare/volcano/main.png: C", "volcano.png: C"]
  })
}

test "a file's name follows its format and its video's folder" with scenarios {
  with_birth_times(() => {
    export_each([("volcano-final.png", "A")], deliver_quietly)
    write("in/volcano-final2.jpg", samples.jpeg)
    deliver_quietly()
    expect delivered() == ["volcano.jpg: J"]

    before = stamps_in("out")
    move("tidy/volcano/main.jpg", "tidy/volcano/pinned/main.jpg")
    for name in names_in("in") { delete("in/{name}") }
    deliver_quietly()
    expect stamps_in("out") == before

    move("tidy/volcano", "tidy/lava")
    deliver_quietly()
    expect delivered() == ["lava.jpg: J"]
  })
}

fn put(path: Str, label: Str) { write("out/{path}", samples.picture(label)) }

test "the creator's files and edits are left alone" with scenarios {
  with_birth_times(() => {
    put("glacier.png", "X")
    put("notes.txt", "notes")
    export("volcano-final.png", "A")
    export("glacier-final.png", "B")
    deliver_around(["glacier.png"])
    expect delivered() == ["glacier.png: X", "notes.txt: notes", "volcano.png: A"]

    put("volcano.png", "Y")
    deliver_around(["glacier.png", "volcano.png"])
    expect shown("volcano/CURRENT.png") == "A"
    export("volcano-final2.png", "C")
    deliver_around(["glacier.png", "volcano.png"])
    expect delivered().has("volcano.png: Y")

    move("out/volcano.png", "out/mine.png")
    delete("out/glacier.png")
    deliver_quietly()
    expect delivered() == ["glacier.png: B", "mine.png: Y", "notes.txt: notes", "volcano.png: C"]
  })
}

test "a file that was found edited stays the creator's once the edit is undone" with scenarios {
  with_birth_times(() => {
    export_each([("volcano-v1.png", "A")], deliver_quietly)
    put("volcano.png", "X")
    deliver_around(["volcano.png"])
    put("volcano.png", "A")
    export("volcano-v2.png", "B")
    deliver_around(["volcano.png"])
    expect shown("volcano/CURRENT.png") == "B" and delivered() == ["volcano.png: A"]
  })
}

test "a file with the right name and bytes counts as delivered, and an old one doesn't"
    with scenarios {
  with_birth_times(() => {
    export_each([("volcano-final.png", "A"), ("volcano-final2.png", "B")], deliver_quietly)
    put("volcano.png", "A")
    put("glacier.png", "C")
    export("glacier.png", "C")
    deliver_around(["volcano.png"])
    for name in names_in("in") { delete("in/{name}") }
    deliver_quietly()
    expect delivered() == ["volcano.png: A"]
  })
}

// Runs without the option have left both delivered files outdated.
fn leave_outdated_files() {
  export_each([("volcano-final.png", "A"), ("glacier-final.png", "B")], deliver_quietly)
  before = stamps_in("out")
  export("volcano-final2.png", "C")
  delete("in/glacier-final.png")
  expect run_command("in tidy --once").exit_code == 0
  expect stamps_in("out") == before
}

test "the delivered files are known after the records are lost" with scenarios {
  with_birth_times(() => {
    leave_outdated_files()
    delete(each("tidy/.realfinal/state.json", "tidy/.realfinal"))
    result = run_command(once)
    expect result.exit_code == 0
    expect result.stderr.lines() is [warning] and warning.contains("records were missing")
    expect delivered() == ["volcano.png: C"]
  })
}

test "they're known after the tidy folder and the delivery folder are moved" with scenarios {
  with_birth_times(() => {
    leave_outdated_files()
    for folder in ["tidy", "out"] { move(folder, "new/{folder}") }
    expect run_command("in new/tidy --once --deliver new/out").stderr == ""
    expect delivered("new/out") == ["volcano.png: C"] and names_in("new/out").size == 2
  })
}

test "with damaged receipts, the run warns and destroys nothing" with scenarios {
  with_birth_times(() => {
    leave_outdated_files()
    write("out/{names_in("out")[0]}/receipts.json", "junk")
    expect run_command(once).stderr.contains("receipts.json was damaged")
    deliver_around(["volcano.png"])
    expect delivered() == ["glacier.png: B", "volcano.png: A"]
  })
}

test "a file that can't be read is left until it can be" with scenarios {
  with_birth_times(() => {
    leave_outdated_files()
    for name in ["glacier.png", "volcano.png"] { set_mode("out/{name}", 0) }
    deliver_around(["glacier.png", "volcano.png"])
    for name in ["glacier.png", "volcano.png"] { set_mode("out/{name}", 0o444) }
    deliver_quietly()
    expect delivered() == ["volcano.png: C"]
  })
}

test "files are replaced and removed on a disk that can't swap, such as NFS" with scenarios {
  with_birth_times(() => {
    leave_outdated_files()
    main_host().edit_disk(disk => {
      disk.supports_swaps = false
      disk.supports_new_renames = false
      disk.supports_links = each(true, false)
    })

    deliver_quietly()
    expect delivered() == ["volcano.png: C"]
  })
}

test "links aren't followed, and another tidy folder's files stay" with scenarios {
  with_birth_times(() => {
    write("elsewhere/1", "")
    delete("elsewhere/1")
    make_link("out/compare", "../elsewhere")
    export("volcano-blue.png", "A")
    deliver_quietly()
    export("volcano-final.png", "B")
    write("in2/glacier-final.png", samples.picture("C"))
    for _ in 0..2 {
      deliver_around(["compare"])
      expect run_command("in2 tidy2 --once --deliver out").stderr == ""
      expect delivered() == ["compare: link", "glacier.png: C", "volcano.png: B"]
    }

    expect names_in("elsewhere").is_empty()
  })
}

test "a tidy folder with another's token or its old path doesn't take its files" with scenarios {
  with_birth_times(() => {
    export_each([("volcano-final.png", "A")], deliver_quietly)
    write("in2/glacier-final.png", samples.picture("C"))
    other = each("tidy", "copy")
    duplicate("tidy/.realfinal/token", "copy/.realfinal/token", keeps_date: true)
    move("tidy", "old/tidy")
    expect run_command("in2 {other} --once --deliver out").stderr == ""
    expect delivered() == ["glacier.png: C", "volcano.png: A"]
  })
}

test "the watcher catches up once it may write again" with scenarios {
  with_birth_times(() => {
    export_each([("volcano-final.png", "A")], deliver_quietly)
    set_mode("out", 0o555)
    export("volcano-final2.png", "B")
    fail_to_deliver()
    expect shown("volcano/CURRENT.png") == "B" and delivered() == ["volcano.png: A"]

    before = stamps_in("out")
    process = start_command("in tidy --deliver out")
    wait(10s)
    expect stamps_in("out") == before
    set_mode("out", 0o755)
    expect becomes_true(3s, () => delivered() == ["volcano.png: B"])
    expect process.stderr().lines().size == 1
  })
}

test "an old name stays until its successor has arrived, and other old names don't" with scenarios {
  with_birth_times(() => {
    export_each([("volcano-final.png", "A"), ("glacier.png", "B")], deliver_quietly)
    (successor, label) = each(("volcano.jpg", "J"), ("lava.jpg", "J"), ("lava.png", "A"))
    if label == "J" { write("in/volcano-final2.jpg", samples.jpeg) }
    if successor.starts_with("lava") { move("tidy/volcano", "tidy/lava") }
    delete("in/glacier.png")
    put(successor, "X")
    for _ in 0..2 {
      deliver_around([successor])
      expect delivered() == ["{successor}: X", "volcano.png: A"]
    }

    delete("out/{successor}")
    deliver_quietly()
    expect delivered() == ["{successor}: {label}"]
  })
}

test "a subfolder that can't be read or written doesn't hold up the rest" with scenarios {
  with_birth_times(() => {
    export_each([("volcano-blue.png", "A"), ("volcano-final.png", "B")], deliver_quietly)
    write("in/volcano-final2.jpg", samples.jpeg)
    set_mode("out/compare/volcano", each(0, 0o555))
    fail_to_deliver()
    set_mode("out/compare/volcano", 0o755)
    expect delivered()
      == ["compare/volcano/blue.png: A", "compare/volcano/main.png: B", "volcano.jpg: J"]
    deliver_quietly()
    expect delivered()
      == ["compare/volcano/blue.png: A", "compare/volcano/main.jpg: J", "volcano.jpg: J"]
  })
}

test "an edit is noticed even if it keeps the file's size and date" with scenarios {
  with_birth_times(() => {
    export_each([("volcano-final.png", "A")], deliver_quietly)
    date = FileTime.from_seconds(1_000_000_000)
    set_date("out/volcano.png", date)
    wait(each(0s, 1m))
    deliver_quietly()
    if each(false, true) { write("tidy/.realfinal/readings.json", "junk") }
    put("volcano.png", "Y")
    set_date("out/volcano.png", date)
    deliver_around(["volcano.png"])
  })
}

test "a name that the disk refuses holds up nothing else, and is forgotten" with scenarios {
  with_birth_times(() => {
    export_each([("volcano-final.png", "A")], deliver_quietly)
    long = "x".repeat(255)
    move("tidy/volcano", "tidy/{long}")
    export("glacier.png", "B")
    fail_to_deliver()
    expect delivered() == ["glacier.png: B", "volcano.png: A"]
    move("tidy/{long}", "tidy/compare")
    deliver_quietly()
    expect delivered() == ["compare.png: A", "glacier.png: B"]
  })
}

test "a forged receipt can't lead out of the folder" with scenarios {
  with_birth_times(() => {
    export_each([("volcano.png", "A")], deliver_quietly)
    receipts = "out/{names_in("out")[0]}/receipts.json"
    write(receipts, (read_file(receipts) else "").replace("volcano", "../in/volcano"))
    deliver_quietly()
    expect names_in("in") == ["volcano.png"]
  })
}

test "on a disk that ignores case, a change of case doesn't remove the file" with scenarios {
  with_birth_times(() => {
    export_each([("volcano-final.png", "A")], deliver_quietly)
    move("tidy/volcano", "tidy/Volcano")
    expect run_command("in tidy --once").exit_code == 0
    main_host().edit_disk(disk => { disk.ignores_case = true })
    deliver_around(["Volcano.png"])
    expect delivered() == ["volcano.png: A"]
    delete("out/volcano.png")
    deliver_quietly()
    expect delivered() == ["Volcano.png: A"]
  })
}
