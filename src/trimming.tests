// These run the real main with --keep, on a simulated machine.
import sim
import server/scenarios { CommandResult, run_command }
import ./runs { export_each, interrupt_each_step, tidy_up_quietly, with_birth_times }
import ./samples
import ./studio { copied, delete, export, move, names_in, pinned_in, revisions_of, shown }

// Exports volcano-v1.png with the first letter, volcano-v2.png with the second, and so on. There's
// a quiet run with these options after each.
fn export_versions(letters: Str, options: Str) {
  for at, letter in letters.bytes {
    export("volcano-v{at + 1}.png", "{Char(letter)}")
    _ = tidy_up_quietly(options)
  }
}

test "only the last few revisions are kept, under their usual names" with scenarios {
  with_birth_times(() => {
    export_versions("ABCD", "--keep 2")
    export("volcano-v5.png", "E")
    before = (studio.everything_in("in"), studio.stamps_in("in"))
    expect tidy_up_quietly("--keep 2") == "volcano: volcano-v5.png\n"
    expect revisions_of("volcano") == ["main 4 - volcano-v4.png: D", "main 5 - volcano-v5.png: E"]
    expect shown("volcano/CURRENT.png") == "E" and shown("volcano/main.png") == "E"
    expect copied() == ["D", "E"]
    expect before.0.size == 5 and (studio.everything_in("in"), studio.stamps_in("in")) == before
  })
}

test "each alternative has its own last few, and is delivered as usual" with scenarios {
  others = [("volcano-blue.png", "A"), ("glacier-final.png", "B")]
  with_birth_times(() => {
    export_each(others, () => tidy_up_quietly("--keep 1 --deliver out"))
    export_versions("CDE", "--keep 1 --deliver out")
    expect revisions_of("volcano") == ["blue 1 - volcano-blue.png: A", "main 3 - volcano-v3.png: E"]
    expect revisions_of("glacier") == ["main 1 - glacier-final.png: B"]
    expect copied() == ["A", "B", "E"]
    expect studio.delivered() == [
      "compare/volcano/blue.png: A",
      "compare/volcano/main.png: E",
      "glacier.png: B",
      "volcano.png: E",
    ]
  })
}

test "the option isn't remembered" with scenarios {
  with_birth_times(() => {
    export_versions("ABCD", "")
    all = revisions_of("volcano")
    expect all.size == 4
    for (options, count) in [("--keep 1", 1), ("--keep 3", 3), ("", 4), ("--keep 1000000", 4)] {
      expect tidy_up_quietly(options) == "volcano: volcano-v4.png\n"
      expect revisions_of("volcano") == all.last_items(count)
      expect copied().join("") == "ABCD".last_bytes(count)
      expect shown("volcano/CURRENT.png") == "D"
    }
  })
}

test "merged alternatives are trimmed as one" with scenarios {
  exported = [
    ("volcano-blue.png", "A"),
    ("volcano-v1.png", "B"),
    ("volcano-blue-v2.png", "C"),
    ("volcano-v2.png", "D"),
  ]

  with_birth_times(() => {
    export_each(exported, () => tidy_up_quietly("--keep 2"))
    expect revisions_of("volcano").size == 4
    move("tidy/volcano/blue.png", "tidy/volcano/main.png")
    _ = tidy_up_quietly("--keep 2")
    expect revisions_of("volcano")
      == ["main 3 - volcano-blue-v2.png: C", "main 4 - volcano-v2.png: D"]
    expect copied() == ["C", "D"]
  })
}

test "anything but a whole number from 1 up is refused, and nothing is made" with scenarios {
  with_birth_times(() => {
    export("volcano-v1.png", "A")
    before = names_in("")
    value = each("0", "-1", "1.5", "few", "", "''", "1e3", "0x10")
    expect run_command("in tidy {each("--once", "")} --deliver out --keep {value}").exit_code == 2
    expect names_in("") == before
  })
}

test "the watcher trims as it goes" with scenarios {
  with_birth_times(() => {
    studio.write("in/notes.txt", "")
    process = scenarios.start_command("in tidy --keep 2")
    for at, label in ["A", "B", "C"] {
      export("volcano-v{at + 1}.png", label)
      expect scenarios.becomes_true(5s, () => shown("volcano/CURRENT.png") == label)
    }

    scenarios.wait(1s)
    expect revisions_of("volcano") == ["main 2 - volcano-v2.png: B", "main 3 - volcano-v3.png: C"]
    expect copied() == ["B", "C"] and process.stderr() == ""
  })
}

test "a pin outlasts its revision's link, and is printed as before" with scenarios {
  with_birth_times(() => {
    export_versions("A", "--keep 1")
    move("tidy/volcano/main.png", "tidy/volcano/pinned/main.png")
    export("volcano-v2.png", "B")
    export("volcano-v3.png", "C")
    expect tidy_up_quietly("--keep 1") == "volcano: volcano-v1.png (pinned)\n"
    expect revisions_of("volcano") == ["main 3 - volcano-v3.png: C"]
    expect shown("volcano/CURRENT.png") == "A" and pinned_in("volcano") == ["A"]
    expect copied() == ["A", "C"]
    delete("tidy/volcano/pinned/main.png")
    expect tidy_up_quietly("--keep 1") == "volcano: volcano-v3.png\n" and copied() == ["C"]
  })
}

test "deleting the current file falls back to a trimmed one, in the same run" with scenarios {
  with_birth_times(() => {
    export_versions("ABC", "--keep 1 --deliver out")
    delete("in/volcano-v3.png")
    name = each("volcano-v2.png", "volcano-final.png")
    if name != "volcano-v2.png" { move("in/volcano-v2.png", "in/{name}") }
    expect tidy_up_quietly("--keep 1 --deliver out") == "volcano: {name}\n"
    expect revisions_of("volcano") == ["main 2 - {name}: B"] and copied() == ["B"]
    expect shown("volcano/CURRENT.png") == "B" and studio.delivered() == ["volcano.png: B"]
  })
}

test "a touched or copied export stays trimmed" with scenarios {
  with_birth_times(() => {
    export_versions("ABC", "--keep 1")
    studio.touch("in/volcano-v1.png")
    studio.duplicate("in/volcano-v2.png", "in/volcano-v9.png", keeps_date: false)
    expect tidy_up_quietly("--keep 1") == "volcano: volcano-v3.png\n"
    expect revisions_of("volcano") == ["main 3 - volcano-v3.png: C"] and copied() == ["C"]
  })
}

test "a link that was put aside pins its picture, even once that's trimmed" with scenarios {
  with_birth_times(() => {
    export_versions("A", "--keep 1")
    move("tidy/volcano/main.png", "desk/main.png")
    export("volcano-v2.png", "B")
    _ = tidy_up_quietly("--keep 1")
    expect copied() == ["B"]
    move("desk/main.png", "tidy/volcano/pinned/main.png")
    expect tidy_up_quietly("--keep 1") == "volcano: volcano-v1.png (pinned)\n"
    expect shown("volcano/CURRENT.png") == "A"
  })
}

test "a trimmed revision is passed over, with a warning, while it can't be read" with scenarios {
  with_birth_times(() => {
    export_versions("ABC", "--keep 1")
    studio.set_mode("in/volcano-v2.png", 0)
    delete("in/volcano-v3.png")
    for _ in 0..2 {
      result = run_command("in tidy --once --keep 1")
      expect result.exit_code == 0 and result.stdout == "volcano: volcano-v1.png\n"
      expect result.stderr.contains("can't copy a revision: in/volcano-v2.png")
      expect shown("volcano/CURRENT.png") == "A"
    }

    studio.set_mode("in/volcano-v2.png", 0o644)
    expect tidy_up_quietly("--keep 1") == "volcano: volcano-v2.png\n"
    expect revisions_of("volcano") == ["main 2 - volcano-v2.png: B"] and copied() == ["B"]
  })
}

test "one that's half overwritten keeps its number, and comes back with its picture"
    with scenarios {
  with_birth_times(() => {
    export_versions("ABC", "--keep 1")
    studio.write("in/volcano-v2.png", samples.half_a_picture())
    expect run_command("in tidy --once --keep 1").stderr.contains("isn't a whole")
    options = each("--keep 2", "")
    _ = tidy_up_quietly(options)
    expect revisions_of("volcano") == ["main 1 - volcano-v1.png: A", "main 3 - volcano-v3.png: C"]
    export(each("volcano-v2.png", "volcano-backup.png"), "B")
    delete("in/volcano-v3.png")
    _ = tidy_up_quietly(options)
    expect shown("volcano/CURRENT.png") == "B" and copied() == ["A", "B"]
  })
}

// Gives the next run an older picture to copy again, and a newer one to trim for.
fn leave_changes_pending() {
  export("volcano-blue.png", "X")
  _ = tidy_up_quietly("--keep 1")
  export_versions("ABC", "--keep 1")
  delete("in/volcano-v3.png")
  export("volcano-blue-v2.png", "Y")
}

fn expect_links_to_show(labels: [Str]) {
  for link, _ in studio.links_in("tidy") { expect shown(link) is some(label) and labels.has(label) }
}

fn expect_recovery() {
  expect tidy_up_quietly("--keep 1") == "volcano: volcano-blue-v2.png\n"
  expect revisions_of("volcano")
    == ["blue 2 - volcano-blue-v2.png: Y", "main 2 - volcano-v2.png: B"]
  expect copied() == ["B", "Y"]
}

// Returns false if the run ended first.
fn interrupt_trimming(act: concurrent fn(Int)) -> Bool {
  interrupt_each_step("in tidy --once --keep 1", act, steps: 300) is not none
}

test "trimming can be killed at any step" with scenarios {
  set_time_limit(120s)
  with_birth_times(() => {
    leave_changes_pending()
    _ = interrupt_trimming(caller => sim.kill(caller))
    expect_links_to_show(["B", "C", "X", "Y"])
    expect shown("volcano/CURRENT.png") is some("C" | "Y")
    expect_recovery()
  })
}

test "trimming outlasts power cuts and a failing disk" with scenarios {
  set_time_limit(120s)
  with_birth_times(() => {
    leave_changes_pending()
    for _ in 0..2 {
      simulate(() => { _ = run_command("in tidy --once --keep 1") })
    }

    // An export that the disk fails to read is passed over, so A may stand in for B, and X for Y.
    expect_links_to_show(["A", "B", "C", "X", "Y"])
    expect shown("volcano/CURRENT.png") is not none
    if shown("volcano/blue.png") != "X" { expect shown("volcano/CURRENT.png") is some("C" | "Y") }
    expect_recovery()
  })
}

test "a link that's pinned just as it's trimmed keeps its picture" with scenarios {
  set_time_limit(120s)
  with_birth_times(() => {
    leave_changes_pending()
    link = "volcano/revisions/blue 1 - volcano-blue.png"
    _ = interrupt_trimming(_ => {
      if shown(link) is not none {
        move("tidy/{link}", "tidy/volcano/pinned/blue.png")
        delete("in/volcano-blue.png")
      }
    })

    was_pinned = not names_in("in").has("volcano-blue.png")
    _ = tidy_up_quietly("--keep 1")
    expect shown("volcano/CURRENT.png") == if was_pinned { "X" } else { "Y" }
  })
}

test "an export that's renamed just as it's needed is still found" with scenarios {
  set_time_limit(120s)
  with_birth_times(() => {
    leave_changes_pending()
    if not interrupt_trimming(_ => move("in/volcano-v2.png", "in/volcano-final.png")) { return }

    // A look that sees a file move leaves the deletions to the next one.
    expect shown("volcano/main.png") is some("B" | "C")
    _ = tidy_up_quietly("--keep 1")
    expect shown("volcano/main.png") == "B"
  })
}

test "a link stays whole while its file is overwritten again and again" with scenarios {
  set_time_limit(120s)
  with_birth_times(() => {
    export_versions("AB", "--keep 1")
    export("volcano-v2.png", "C")
    _ = interrupt_trimming(_ => studio.write("in/volcano-v2.png", samples.half_a_picture()))
    expect shown("volcano/CURRENT.png") is some("B" | "C")
  })
}

test "a trimmed pin outlasts the records, and even the copies" with scenarios {
  with_birth_times(() => {
    export_versions("ABC", "")
    move("tidy/volcano/revisions/main 1 - volcano-v1.png", "tidy/volcano/pinned/main.png")
    _ = tidy_up_quietly("--keep 1")
    delete(each("tidy/.realfinal/state.json", "tidy/.realfinal"))
    expect run_command("in tidy --once --keep 1").stdout == "volcano: volcano-v1.png (pinned)\n"
    expect shown("volcano/CURRENT.png") == "A" and copied() == ["A", "C"]
  })
}
