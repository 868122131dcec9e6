// These tests run the real main on a simulated machine.
import server/scenarios { CommandResult, read_file, run_command, start_command, wait }
import ./runs { export_each, tidy_up_quietly, with_birth_times, without_birth_times }
import ./setups { start_volcano }
import ./studio { delete, everything_in, export, move, names_in, pinned_in, shown, write }

test "each alternative gets a link, and so does the current choice" with scenarios {
  without_birth_times(() => {
    start_volcano()
    expect names_in("tidy/volcano")
      == ["CURRENT.png", "blue.png", "main.png", "pinned", "revisions"]
    expect shown("volcano/CURRENT.png") == "two"
    expect shown("volcano/main.png") == "two"
    expect shown("volcano/blue.png") == "blue"
    expect shown("volcano/revisions/main 1 - volcano-final.png") == "one"
  })
}

test "a file that's saved over a link is left alone" with scenarios {
  without_birth_times(() => {
    start_volcano()
    delete("tidy/volcano/main.png")
    write("tidy/volcano/main.png", "mine")
    export("volcano-final3.png", "three")
    expect run_command("in tidy --once").stderr
      == "realfinal: something is in the way of the link volcano/main.png\n"
    expect shown("volcano/CURRENT.png") == "three"
    for name in names_in("in") { delete("in/{name}") }
    _ = tidy_up_quietly()
    expect read_file("tidy/volcano/main.png") == "mine"
  })
}

test "lost links and copies are made again" with scenarios {
  without_birth_times(() => {
    start_volcano()
    delete(each("tidy/volcano/CURRENT.png", "tidy/volcano", "tidy/.realfinal/copies"))
    _ = tidy_up_quietly()
    expect shown("volcano/CURRENT.png") == "two"
  })
}

test "a damaged state file stops the program, and nothing is changed" with scenarios {
  without_birth_times(() => {
    start_volcano()
    saved = read_file("tidy/.realfinal/state.json") else ""
    damaged = each(
      "oops",
      `{"families":{"catalog":{"pins":{"volcano":"a.png"}}}}`,
      `{"families":{"catalog":{},"strays":{"a.png":[]}}}`,
      saved.replace(`"blue"`, `"CURRENT"`),
      saved.replace(`"volcano"`, `"a/b"`),
    )
    write("tidy/.realfinal/state.json", damaged)
    result = run_command("in tidy --once")
    expect result.exit_code == 1 and result.stderr.contains("can't use tidy/.realfinal/state.json")
    expect read_file("tidy/.realfinal/state.json") == damaged and shown("volcano/main.png") == "two"
  })
}

test "missing and nested folders are refused" with scenarios {
  without_birth_times(() => {
    start_volcano()
    expect run_command("x tidy")
      == CommandResult { exit_code: 1, stderr: "realfinal: x: no such file or folder\n" }
    expect run_command(each("in in", "in in/tidy", "tidy/volcano tidy")).exit_code == 2
  })
}

test "--settle needs a time above zero, or nothing is made" with scenarios {
  with_birth_times(() => {
    export("volcano-v1.png", "A")
    before = names_in("")
    settle = each("0s", "5", "soon")
    expect run_command("in tidy --once --deliver out --settle {settle}").exit_code == 2
    expect names_in("") == before
  })
}

const records = "tidy/.realfinal/state.json"

// Deletes the records, and brings the tidy folder up to date.
fn lose_records() {
  delete(records)
  result = run_command("in tidy --once")
  expect result.exit_code == 0 and result.stderr.contains("the records were missing")
}

test "a pin whose export is gone outlasts damaged and deleted records" with scenarios {
  with_birth_times(() => {
    export_each([("volcano-final.png", "A")], () => tidy_up_quietly())
    move("tidy/volcano/main.png", "tidy/volcano/pinned/main.png")
    _ = tidy_up_quietly()
    export("volcano-final.png", "B")
    _ = tidy_up_quietly()
    write(records, "junk")
    before = everything_in("tidy")
    result = run_command("in tidy --once")
    expect result.exit_code == 1 and everything_in("tidy") == before
    expect result.stderr.contains("deleting the file keeps the pins and forgets the corrections")

    lose_records()
    expect shown("volcano/CURRENT.png") == "A" and pinned_in("volcano") == ["A"]
    expect shown("volcano/main.png") == "B"
    _ = tidy_up_quietly()
    delete("tidy/volcano/pinned/main.png")
    _ = tidy_up_quietly()
    expect shown("volcano/CURRENT.png") == "B"
  })
}

test "a pin stays in its renamed folder when the records are lost" with scenarios {
  with_birth_times(() => {
    export_each([("volcano-final.png", "A"), ("volcano-final2.png", "B")], () => tidy_up_quietly())
    move("tidy/volcano/revisions/main 1 - volcano-final.png", "tidy/volcano/pinned/a.png")
    _ = tidy_up_quietly()
    move("tidy/volcano", "tidy/lava")
    if each(true, false) { _ = tidy_up_quietly() }
    delete(records)
    expect run_command("in tidy --once").exit_code == 0
    expect shown("lava/CURRENT.png") == "A" and pinned_in("lava") == ["A"]
  })
}

test "a second run on the same tidy folder is refused" with scenarios {
  without_birth_times(() => {
    start_volcano()
    _ = start_command("in tidy")
    wait(1s)
    expect run_command("in tidy --once")
      == CommandResult { exit_code: 1, stderr: "realfinal: another realfinal is using tidy\n" }
  })
}
