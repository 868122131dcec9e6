// Everyday steps after which the creator could get the wrong picture, or none. These run the real
// main on a simulated machine.
import server/scenarios { run_command, start_command, wait }
import ./studio { delivered, duplicate, export, revisions_of, shown }

fn deliver() {
  expect run_command("in tidy --once --deliver out").exit_code == 0
}

// Delivers after each export.
fn with_exports(exported: [(Str, Str)], scene: fn()) {
  scenarios.run(studio.main_with_birth_times, autostart: false, () => {
    for (name, label) in exported {
      export(name, label)
      deliver()
    }

    scene()
  })
}

fn catch_up(is_watching: Bool) {
  if is_watching { wait(5s) } else { deliver() }
}

test "a copy stays old while its original is still open" with scenarios {
  with_exports([], () => {
    is_watching = each(false, true)
    export("volcano-v1.png", "A")
    writer = studio.hold_open("in/volcano-v1.png")
    if is_watching { _ = start_command("in tidy --deliver out") }
    catch_up(is_watching)
    export("volcano-v2.png", "B")
    catch_up(is_watching)
    duplicate("in/volcano-v1.png", "in/volcano-v1 copy.png", keeps_date: false)
    catch_up(is_watching)
    expect shown("volcano/CURRENT.png") == "B" and delivered() == ["volcano.png: B"]

    writer.close()
    catch_up(is_watching)
    expect shown("volcano/CURRENT.png") == "B" and delivered() == ["volcano.png: B"]
    expect revisions_of("volcano") == ["main 1 - volcano-v1.png: A", "main 2 - volcano-v2.png: B"]
  })
}
