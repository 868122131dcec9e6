// These try the rules for the delivery folder through crashes, and against other people's races.
import sim
import tasks
import server/scenarios { run_command }
import ./runs { deliver_quietly, interrupt_each_step, without_birth_times }
import ./samples
import ./studio { delete, delivered, everything_in, export, move, names_in, write }

const once = "in tidy --once --deliver out"

const outdated: List<Text> = [
  "compare/etna/blue.png: blue",
  "compare/etna/main.png: one",
  "etna.png: one",
  "fuji.png: snow",
]

const updated: List<Text> = ["etna.png: two", "fuji.jpg: J"]

// The next delivery replaces a file, gives one another name, and empties two folders.
fn leave_a_delivery_pending() {
  export("etna-blue.png", "blue")
  export("etna-final.png", "one")
  export("fuji.png", "snow")
  deliver_quietly()
  delete("in/etna-blue.png")
  export("etna-final2.png", "two")
  write("in/fuji2.jpg", samples.jpeg)
  expect run_command("in tidy --once").exit_code == 0 and delivered() == outdated
}

fn expect_a_whole_picture_for_each_video() {
  files = delivered().filter(line => not line.ends_with("empty"))
  expect files.all(file => outdated.has(file) or updated.has(file))
  for video in ["etna.", "fuji."] { expect files.any(file => file.starts_with(video)) }
}

// If the exports have changed again, only the receipts can show what an unfinished run delivered.
fn expect_recovery() {
  if each(false, true) {
    deliver_quietly()
    expect delivered() == updated
  } else {
    export("etna-final3.png", "three")
    delete("in/fuji2.jpg")
    deliver_quietly()
    expect delivered() == ["etna.png: three", "fuji.png: snow"]
  }

  expect everything_in("out").size == 3  // Only the receipts are hidden.
}

// Returns the run's exit code, or none if the run ended first.
fn interrupt_delivery(act: concurrent fn(Int)) -> Int? {
  interrupt_each_step(once, act, steps: 400)?.exit_code
}

test "wherever it's killed, each video has a whole picture, and nothing is left over"
    with scenarios {
  set_time_limit(120s)
  without_birth_times(() => {
    leave_a_delivery_pending()
    _ = interrupt_delivery(caller => sim.kill(caller)) else return
    expect_a_whole_picture_for_each_video()
    expect_recovery()
  })
}

test "that holds through power cuts and a failing disk too" with scenarios {
  set_time_limit(120s)
  without_birth_times(() => {
    leave_a_delivery_pending()
    simulate(() => {
      result = run_command(once)
      if result.exit_code == 0 { expect result.stderr == "" }
    })

    expect_a_whole_picture_for_each_video()
    expect_recovery()
  })
}

test "a file or a link that arrives in the middle of a delivery stays there" with scenarios {
  set_time_limit(120s)
  without_birth_times(() => {
    leave_a_delivery_pending()
    (path, kind) = (each("etna.png", "fuji.png", "fuji.jpg"), each("file", "link"))
    exit_code = interrupt_delivery(_ => {
      if kind == "file" { return write("out/{path}", samples.picture(kind)) }
      delete("out/{path}")
      studio.make_link("out/{path}", "../in/etna-final.png")
    }) else return

    expect exit_code == 0 and delivered().has("{path}: {kind}")
    for name in names_in("in") { delete("in/{name}") }
    deliver_quietly()
    expect delivered() == ["{path}: {kind}"]
  })
}

test "what's deleted in the middle of a delivery is delivered again" with scenarios {
  set_time_limit(120s)
  without_birth_times(() => {
    leave_a_delivery_pending()
    path = each("out", "out/etna.png", "out/compare")
    _ = interrupt_delivery(_ => delete(path)) else return
    deliver_quietly()
    expect delivered() == updated
  })
}

test "a file that a killed run had moved aside is given back" with scenarios {
  without_birth_times(() => {
    leave_a_delivery_pending()
    write("out/recovered 1", samples.picture("earlier"))
    write("out/{names_in("out")[0]}/spare", samples.picture("mine"))
    deliver_quietly()
    expect delivered() == updated + ["recovered 1: earlier", "recovered 2: mine"]
  })
}

test "two tidy folders can deliver at the same time" with scenarios {
  set_time_limit(120s)
  without_birth_times(() => {
    leave_a_delivery_pending()
    for name in ["etna", "hekla-blue", "hekla"] { write("in2/{name}.png", samples.picture(name)) }
    commands = [once, "in2 tidy2 --once --deliver out"]
    expect run_command("in2 tidy2 --once").exit_code == 0
    simulate(() => { _ = tasks.map_index(2, at => run_command(commands[at])) })
    for command in commands { expect run_command(command).exit_code == 0 }
    expect delivered() == [
      "compare/hekla/blue.png: hekla-blue",
      "compare/hekla/main.png: hekla",
      "etna.png: two",
      "fuji.jpg: J",
      "hekla.png: hekla",
    ]
  })
}
