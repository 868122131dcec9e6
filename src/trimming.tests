// These run the real main with --keep, on a simulated machine.
import server/scenarios { CommandResult, run_command }
import ./studio { export, move, names_in, pinned_in, revisions_of, shown }

// Brings the tidy folder up to date, and returns what was printed.
fn tidy_up(options: Str) -> Text {
  result = run_command("in tidy --once {options}")
  expect result.exit_code == 0 and result.stderr == ""
  result.stdout
}

// Runs with these options after each export.
fn with_exports(options: Str, exported: [(Text, Text)], scene: fn()) {
  scenarios.run(studio.main_with_birth_times, autostart: false, () => {
    for (name, label) in exported {
      export(name, label)
      _ = tidy_up(options)
    }

    scene()
  })
}

// Returns volcano-v1.png with the first letter, volcano-v2.png with the second, and so on.
fn versions(letters: Str) -> List<(Text, Text)> {
  List.filled_by(letters.size, at => ("volcano-v{at + 1}.png", "{Char(letters[at])}"))
}

test "only the last few revisions are kept, under their usual names" with scenarios {
  with_exports("--keep 2", versions("ABCD"), () => {
    export("volcano-v5.png", "E")
    before = (studio.everything_in("in"), studio.stamps_in("in"))
    expect tidy_up("--keep 2") == "volcano: volcano-v5.png\n"
    expect revisions_of("volcano") == ["main 4 - volcano-v4.png: D", "main 5 - volcano-v5.png: E"]
    expect shown("volcano/CURRENT.png") == "E" and shown("volcano/main.png") == "E"
    expect before.0.size == 5 and (studio.everything_in("in"), studio.stamps_in("in")) == before
  })
}

test "each alternative has its own last few, and is delivered as usual" with scenarios {
  others: List<(Text, Text)> = [("volcano-blue.png", "A"), ("glacier-final.png", "B")]
  with_exports("--keep 1 --deliver out", others + versions("CDE"), () => {
    expect revisions_of("volcano") == ["blue 1 - volcano-blue.png: A", "main 3 - volcano-v3.png: E"]
    expect revisions_of("glacier") == ["main 1 - glacier-final.png: B"]
    expect studio.delivered() == [
      "compare/volcano/blue.png: A",
      "compare/volcano/main.png: E",
      "glacier.png: B",
      "volcano.png: E",
    ]
  })
}

test "the option isn't remembered" with scenarios {
  with_exports("", versions("ABCD"), () => {
    all = revisions_of("volcano")
    expect all.size == 4
    for (options, count) in [("--keep 1", 1), ("--keep 3", 3), ("", 4), ("--keep 1000000", 4)] {
      expect tidy_up(options) == "volcano: volcano-v4.png\n"
      expect revisions_of("volcano") == all.last_items(count)
      expect shown("volcano/CURRENT.png") == "D"
    }
  })
}

test "merged alternatives are trimmed as one" with scenarios {
  exported: List<(Text, Text)> = [
    ("volcano-blue.png", "A"),
    ("volcano-v1.png", "B"),
    ("volcano-blue-v2.png", "C"),
    ("volcano-v2.png", "D"),
  ]

  with_exports("--keep 2", exported, () => {
    expect revisions_of("volcano").size == 4
    move("tidy/volcano/blue.png", "tidy/volcano/main.png")
    _ = tidy_up("--keep 2")
    expect revisions_of("volcano")
      == ["main 3 - volcano-blue-v2.png: C", "main 4 - volcano-v2.png: D"]
  })
}

test "anything but a whole number from 1 up is refused, and nothing is made" with scenarios {
  with_exports("", [], () => {
    export("volcano-v1.png", "A")
    before = names_in("")
    value = each("0", "-1", "1.5", "few", "", "''", "1e3", "0x10")
    expect run_command("in tidy {each("--once", "")} --deliver out --keep {value}").exit_code == 2
    expect names_in("") == before
  })
}

test "the watcher trims as it goes" with scenarios {
  with_exports("", [], () => {
    studio.write("in/notes.txt", "")
    process = scenarios.start_command("in tidy --keep 2")
    for (name, label) in versions("ABC") {
      export(name, label)
      expect scenarios.becomes_true(5s, () => shown("volcano/CURRENT.png") == label)
    }

    scenarios.wait(1s)
    expect revisions_of("volcano") == ["main 2 - volcano-v2.png: B", "main 3 - volcano-v3.png: C"]
    expect process.stderr() == ""
  })
}

test "a pin outlasts its revision's link, and is printed as before" with scenarios {
  with_exports("--keep 1", versions("A"), () => {
    move("tidy/volcano/main.png", "tidy/volcano/pinned/main.png")
    export("volcano-v2.png", "B")
    export("volcano-v3.png", "C")
    expect tidy_up("--keep 1") == "volcano: volcano-v1.png (pinned)\n"
    expect revisions_of("volcano") == ["main 3 - volcano-v3.png: C"]
    expect shown("volcano/CURRENT.png") == "A" and pinned_in("volcano") == ["A"]
  })
}
