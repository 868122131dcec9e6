// These try the command line, and the links that a plain run makes.
import server/scenarios { CommandResult, run_command, start_command, wait }
import ./runs { tidy_up_quietly, with_birth_times, without_birth_times }
import ./setups { start_volcano }
import ./studio { delete, export, names_in, shown }

test "each alternative gets a link, and so does the current choice" with scenarios {
  without_birth_times(() => {
    start_volcano()
    expect names_in("tidy/volcano")
      == ["CURRENT.png", "blue.png", "main.png", "pinned", "revisions"]
    expect shown("volcano/CURRENT.png") == "two"
    expect shown("volcano/main.png") == "two"
    expect shown("volcano/blue.png") == "blue"
    expect shown("volcano/revisions/main 1 - volcano-final.png") == "one"
  })
}

test "lost links and copies are made again" with scenarios {
  without_birth_times(() => {
    start_volcano()
    delete(each("tidy/volcano/CURRENT.png", "tidy/volcano", "tidy/.realfinal/copies"))
    _ = tidy_up_quietly()
    expect shown("volcano/CURRENT.png") == "two"
  })
}

test "missing and nested folders are refused" with scenarios {
  without_birth_times(() => {
    start_volcano()
    expect run_command("x tidy")
      == CommandResult { exit_code: 1, stderr: "realfinal: x: no such file or folder\n" }
    expect run_command(each("in in", "in in/tidy", "tidy/volcano tidy")).exit_code == 2
  })
}

test "--settle needs a time above zero, or nothing is made" with scenarios {
  with_birth_times(() => {
    export("volcano-v1.png", "A")
    before = names_in("")
    settle = each("0s", "5", "soon")
    expect run_command("in tidy --once --deliver out --settle {settle}").exit_code == 2
    expect names_in("") == before
  })
}

test "a second run on the same tidy folder is refused" with scenarios {
  without_birth_times(() => {
    start_volcano()
    _ = start_command("in tidy")
    wait(1s)
    expect run_command("in tidy --once")
      == CommandResult { exit_code: 1, stderr: "realfinal: another realfinal is using tidy\n" }
  })
}
