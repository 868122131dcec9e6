// These run the real main with --deliver, on a simulated machine.
import server/scenarios { CommandResult, becomes_true, run_command, start_command, wait }
import ./studio { delete, delivered, export, move, names_in, set_mode, shown, write }
import ./samples

const once = "in tidy --once --deliver out"

fn deliver_all() {
  result = run_command(once)
  expect result.exit_code == 0 and result.stderr == ""
}

fn deliver_around(obstacles: [Str]) {
  result = run_command(once)
  expect result.exit_code == 0
  expect result.stderr.lines().sorted().join("\n")
    == obstacles
      .map(name => "realfinal: out/{name} is in the way of a delivery, and is left alone")
      .join("\n")
}

fn fail_to_deliver() {
  result = run_command(once)
  expect result.exit_code == 1 and result.stderr.contains("can't deliver")
}

// Delivers after each export.
fn with_exports(exported: [(Str, Str)], scene: fn()) {
  scenarios.run(studio.main_with_birth_times, autostart: false, () => {
    for (name, label) in exported {
      export(name, label)
      deliver_all()
    }

    scene()
  })
}

test "each video gets a file, in a folder that may be new and on another disk" with scenarios {
  with_exports([], () => {
    for name in ["volcano-blue", "volcano", "glacier"] { export("{name}.png", name) }
    folder = each("out", "shared/for you", "/tmp/out")
    expect run_command("in tidy --once --deliver '{folder}'")
      == CommandResult { stdout: "volcano: volcano.png\nglacier: glacier.png\n" }
    expect delivered(folder) == [
      "compare/volcano/blue.png: volcano-blue",
      "compare/volcano/main.png: volcano",
      "glacier.png: glacier",
      "volcano.png: volcano",
    ]
  })
}

test "nested folders are refused, and nothing is made" with scenarios {
  with_exports([], () => {
    export("volcano-final.png", "A")
    studio.make_link("links/in", "../in")
    before = names_in("")
    folder = each("in", "in/out", "tidy", "tidy/new/out", ".", "links/in/out")
    expect run_command("in tidy {each("--once", "")} --deliver {folder}").exit_code == 2
    expect run_command("in out/tidy --deliver out").exit_code == 2
    expect names_in("") == before and names_in("in") == ["volcano-final.png"]
  })
}

test "the links are made even if the folder can't be made, read or written" with scenarios {
  with_exports([], () => {
    export("volcano-final.png", "A")
    if each(true, false) {
      scenarios.write_file("out", "a file")
    } else {
      write("out/notes.txt", "")
      set_mode("out", each(0, 0o333, 0o555))
    }

    fail_to_deliver()
    expect shown("volcano/CURRENT.png") == "A"
  })
}

test "a copy that was tampered with isn't delivered, and the rest are" with scenarios {
  with_exports([("volcano.png", "A"), ("glacier.png", "B")], () => {
    kept = studio.links_in("tidy")["volcano/CURRENT.png"].replace("..", "tidy")
    set_mode(kept, 0o644)
    write(kept, samples.half_a_picture())
    delete("out")
    fail_to_deliver()
    expect delivered() == ["glacier.png: B"]
  })
}

test "the watcher delivers again what's deleted" with scenarios {
  with_exports([("volcano-final.png", "A")], () => {
    process = start_command("in tidy --deliver out")
    wait(5s)
    if each(true, false) { delete(each("out/volcano.png", "out")) } else { move("out", "old/out") }
    wait(31s)
    expect delivered() == ["volcano.png: A"]
    export("glacier.png", "B")
    expect becomes_true(2s, () => delivered() == ["glacier.png: B", "volcano.png: A"])
    expect process.stderr() == ""
  })
}
