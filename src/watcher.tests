// These leave the program watching while the folders change.
import server/scenarios { becomes_true, consistently, set_disk_fault, start_command, wait }
import ./runs { with_birth_times, without_birth_times }
import ./samples
import ./setups { start_volcano }
import ./studio { delete, export, move, names_in, shown, write }

fn soon_shows(label: Str) -> Bool {
  becomes_true(5s, () => shown("volcano/CURRENT.png") == label)
}

test "the watcher follows exports and links as they change" with scenarios {
  without_birth_times(() => {
    start_volcano()
    process = start_command("in tidy")
    wait(1s)
    export("volcano/final3.png", "three")
    expect soon_shows("three")
    move("tidy/volcano/blue.png", "tidy/volcano/pinned/blue.png")
    expect soon_shows("blue")
    delete("tidy/volcano/pinned/blue.png")
    expect soon_shows("three")
    delete("in/volcano")
    expect soon_shows("two")
    wait(2m)
    expect process.stderr() == ""
    expect process.stdout().lines() == [
      "volcano: volcano-final2.png",
      "volcano: volcano/final3.png",
      "volcano: volcano-final-blue-copy.png (pinned)",
      "volcano: volcano/final3.png",
      "volcano: volcano-final2.png",
    ]
  })
}

test "the watcher says when a video has no exports left" with scenarios {
  with_birth_times(() => {
    export("volcano-v1.png", "A")
    process = start_command("in tidy")
    expect becomes_true(5s, () => process.stdout() == "volcano: volcano-v1.png\n")
    delete("in/volcano-v1.png")
    wait(5s)
    expect process.stdout().lines() == ["volcano: volcano-v1.png", "volcano: no exports left"]
    expect names_in("tidy") == [".realfinal"]
  })
}

test "a link holds still while its export is renamed again and again" with scenarios {
  without_birth_times(() => {
    start_volcano()
    _ = start_command("in tidy")
    for number in 2..8 {
      move("in/volcano-final{number}.png", "in/volcano-final{number + 1}.png")
      expect consistently(700ms, () => shown("volcano/CURRENT.png") == "two")
    }
  })
}

test "the watcher keeps its links through a full disk, and then catches up" with scenarios {
  without_birth_times(() => {
    start_volcano()
    process = start_command("in tidy")
    export("volcano-final3.png", "three")
    set_disk_fault(:full)
    expect consistently(10s, () => shown("volcano/CURRENT.png") == "two")
    set_disk_fault(:ok)
    expect soon_shows("three") and process.stderr().count("trying again") == 1
  })
}

test "the watcher stops if its exports folder is moved, and the links stay" with scenarios {
  without_birth_times(() => {
    start_volcano()
    process = start_command("in tidy")
    wait(1s)
    move("in", "elsewhere/in")
    expect process.wait_for_exit(5s) == 1 and shown("volcano/CURRENT.png") == "two"
  })
}

test "the watcher stops if its exports folder is removed and made again" with scenarios {
  without_birth_times(() => {
    start_volcano()
    for name in names_in("in") { delete("in/{name}") }
    process = start_command("in tidy")
    wait(5s)
    delete("in")
    export("volcano-final3.png", "three")
    expect process.wait_for_exit(1m) == 1
  })
}

test "the watcher stops whenever a path no longer leads to the folder that it has" with scenarios {
  without_birth_times(() => {
    write("work/in/final.png", samples.picture("one"))
    write("shared/tidy/notes.txt", "")
    process = start_command("work/in shared/tidy")
    wait(5s)
    folder = each("work", "work/in", "shared", "shared/tidy")
    if each(false, true) { delete(folder) } else { move(folder, "old/folder") }
    if each(false, true) {
      for path in ["work/in/notes.txt", "shared/tidy/notes.txt"] { write(path, "") }
    }

    expect process.wait_for_exit(1m) == 1 and process.stderr().contains("moved or removed")
  })
}
