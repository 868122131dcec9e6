// These damage and delete the program's records.
import server/scenarios { read_file, run_command, set_disk_fault, start_command, wait }
import ./runs {
  export_each, kill_a_run, tidy_up_allowing_warnings, tidy_up_quietly, with_birth_times,
  without_birth_times,
}
import ./setups { leave_an_export_pending, start_volcano }
import ./studio {
  delete, everything_in, export, make_link, move, pinned_in, set_mode, shown, write,
}

const once = "in tidy --once"
const state_file = "tidy/.realfinal/state.json"

test "a damaged state file stops the program, and nothing is changed" with scenarios {
  without_birth_times(() => {
    start_volcano()
    saved = read_file(state_file) else ""
    damaged = each(
      "oops",
      `{"families":{"catalog":{"pins":{"volcano":"a.png"}}}}`,
      `{"families":{"catalog":{},"strays":{"a.png":[]}}}`,
      saved.replace(`"blue"`, `"CURRENT"`),
      saved.replace(`"volcano"`, `"a/b"`),
    )
    write(state_file, damaged)
    result = run_command("in tidy --once")
    expect result.exit_code == 1 and result.stderr.contains("can't use tidy/.realfinal/state.json")
    expect read_file(state_file) == damaged and shown("volcano/main.png") == "two"
  })
}

// Deletes the records, and brings the tidy folder up to date.
fn lose_records() {
  delete(state_file)
  result = run_command("in tidy --once")
  expect result.exit_code == 0 and result.stderr.contains("the records were missing")
}

test "a pin whose export is gone outlasts damaged and deleted records" with scenarios {
  with_birth_times(() => {
    export_each([("volcano-final.png", "A")], () => tidy_up_quietly())
    move("tidy/volcano/main.png", "tidy/volcano/pinned/main.png")
    _ = tidy_up_quietly()
    export("volcano-final.png", "B")
    _ = tidy_up_quietly()
    write(state_file, "junk")
    before = everything_in("tidy")
    result = run_command("in tidy --once")
    expect result.exit_code == 1 and everything_in("tidy") == before
    expect result.stderr.contains("deleting the file keeps the pins and forgets the corrections")

    lose_records()
    expect shown("volcano/CURRENT.png") == "A" and pinned_in("volcano") == ["A"]
    expect shown("volcano/main.png") == "B"
    _ = tidy_up_quietly()
    delete("tidy/volcano/pinned/main.png")
    _ = tidy_up_quietly()
    expect shown("volcano/CURRENT.png") == "B"
  })
}

test "a pin stays in its renamed folder when the records are lost" with scenarios {
  with_birth_times(() => {
    export_each([("volcano-final.png", "A"), ("volcano-final2.png", "B")], () => tidy_up_quietly())
    move("tidy/volcano/revisions/main 1 - volcano-final.png", "tidy/volcano/pinned/a.png")
    _ = tidy_up_quietly()
    move("tidy/volcano", "tidy/lava")
    if each(true, false) { _ = tidy_up_quietly() }
    delete(state_file)
    expect run_command("in tidy --once").exit_code == 0
    expect shown("lava/CURRENT.png") == "A" and pinned_in("lava") == ["A"]
  })
}

// "one" is pinned, and only its copy is left.
fn pin_and_lose_records() {
  leave_an_export_pending()
  move("tidy/untitled/main.png", "tidy/untitled/pinned/main.png")
  tidy_up_allowing_warnings()
  delete(state_file)
}

test "a pin outlasts kills, power cuts and a failing disk after the records are lost"
    with scenarios {
  set_time_limit(120s)
  without_birth_times(() => {
    pin_and_lose_records()
    move("tidy/untitled/pinned/main.png", "tidy/untitled/pinned/CURRENT.png")
    simulate(() => { _ = run_command(once) })
    expect shown("untitled/CURRENT.png") == "one"
    if each(false, true) { delete(state_file) }
    tidy_up_allowing_warnings()
    expect shown("untitled/CURRENT.png") == "one" and pinned_in("untitled") == ["one"]
  })
}

test "a pin is restored under any name, and its picture stays old if it comes back" with scenarios {
  without_birth_times(() => {
    pin_and_lose_records()
    name = each("main.png", "CURRENT.png", "best", "x".repeat(255))
    move("tidy/untitled/pinned/main.png", "tidy/My Video/pinned/{name}")
    tidy_up_allowing_warnings()
    expect shown("My Video/CURRENT.png") == "one" and pinned_in("My Video") == ["one"]
    move("tidy/untitled/blue.png", "tidy/My Video/blue.png")
    delete("tidy/My Video/pinned")
    export("final9.png", "one")
    tidy_up_allowing_warnings()
    expect shown("My Video/CURRENT.png") == "blue"
  })
}

test "blank records lose no pin either" with scenarios {
  without_birth_times(() => {
    pin_and_lose_records()
    write(state_file, `{}`)
    _ = tidy_up_quietly()
    expect shown("untitled/CURRENT.png") == "one" and pinned_in("untitled") == ["one"]
  })
}

test "a pin that's made while the records are lost replaces the old one" with scenarios {
  without_birth_times(() => {
    pin_and_lose_records()
    move("tidy/untitled/blue.png", "tidy/untitled/pinned/{each("a", "z")}.png")
    tidy_up_allowing_warnings()
    expect shown("untitled/CURRENT.png") == "blue" and pinned_in("untitled") == ["blue"]
  })
}

test "a link that leads to no picture's copy isn't restored as a pin" with scenarios {
  without_birth_times(() => {
    pin_and_lose_records()
    delete("tidy/.realfinal")
    write("tidy/.realfinal/copies/notes", "mine")
    make_link("tidy/untitled/pinned/notes.png", "../../.realfinal/copies/notes")
    expect run_command(once).stderr.contains("were missing")
    tidy_up_allowing_warnings()
    expect shown("untitled/CURRENT.png") == "two" and pinned_in("untitled").is_empty()
  })
}

test "the records aren't made afresh while a pin can't be read" with scenarios {
  without_birth_times(() => {
    pin_and_lose_records()
    for folder in ["tidy/lost+found", "tidy/untitled/private"] {
      write("{folder}/1", "")
      set_mode(folder, 0)
    }

    folder = each("tidy/untitled", "tidy/untitled/pinned")
    set_mode(folder, 0)
    expect run_command(once).exit_code == 1
    set_mode(folder, 0o755)
    tidy_up_allowing_warnings()
    expect shown("untitled/CURRENT.png") == "one"
  })
}

test "the watcher warns once of each loss, however often it has to try" with scenarios {
  without_birth_times(() => {
    pin_and_lose_records()
    set_disk_fault(:full)
    process = start_command("in tidy")
    wait(20s)
    set_disk_fault(:ok)
    for losses in 1..=2 {
      wait(1m)
      expect process.stderr().count("were missing") == losses
      expect shown("untitled/CURRENT.png") == "one"
      delete(state_file)
    }
  })
}

test "a first run that's killed or has no exports leaves no records to miss" with scenarios {
  set_time_limit(120s)
  without_birth_times(() => {
    write("in/notes.txt", "")
    if each(false, true) { export("final.png", "one") }
    kill_a_run()
    result = run_command(once)
    expect result.exit_code == 0 and result.stderr == ""
  })
}
