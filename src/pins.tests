// These pin and release pictures by moving links.
import server/scenarios { run_command }
import ./runs {
  deliver_quietly, export_each, tidy_up_quietly, with_birth_times, without_birth_times,
}
import ./setups { pin_blue, start_volcano }
import ./studio {
  delete, delivered, export, links_in, make_link, move, names_in, pinned_in, shown, write,
}

test "a pin outlasts new exports, an overwrite and a deletion" with scenarios {
  without_birth_times(() => {
    start_volcano()
    pin_blue()
    expect shown("volcano/blue.png") == "blue"
    export("volcano-final-blue-copy.png", "bluer")
    _ = tidy_up_quietly()
    expect shown("volcano/CURRENT.png") == "blue" and shown("volcano/blue.png") == "bluer"
    for name in names_in("in") { delete("in/{name}") }
    delete("tidy/volcano")
    expect tidy_up_quietly() == "volcano: a picture whose export is gone (pinned)\n"
    expect shown("volcano/CURRENT.png") == "blue" and shown("volcano/pinned/blue.png") == "blue"
  })
}

test "taking the link out of pinned releases it" with scenarios {
  without_birth_times(() => {
    start_volcano()
    pin_blue()
    match each(0..3) {
      0 => delete("tidy/volcano/pinned/blue.png")
      1 => delete("tidy/volcano/pinned")
      else => move(
        "tidy/volcano/pinned/blue.png",
        each("tidy/volcano/blue.png", "tidy/volcano/blue (2).png", "tidy/blue.png"),
      )
    }

    expect tidy_up_quietly() == "volcano: volcano-final2.png\n"
    expect shown("volcano/blue.png") == "blue" and names_in("tidy/volcano/pinned").is_empty()
  })
}

test "a new pin replaces the old one, and may be an old revision" with scenarios {
  without_birth_times(() => {
    start_volcano()
    pin_blue()
    move("tidy/volcano/revisions/main 1 - volcano-final.png", "tidy/volcano/pinned/a.png")
    expect tidy_up_quietly() == "volcano: volcano-final.png (pinned)\n"
    expect names_in("tidy/volcano/pinned") == ["main.png"]
  })
}

test "of two links that arrive in pinned/ at once, the last by name wins" with scenarios {
  exported = [("volcano-red.png", "A"), ("volcano-blue.png", "B"), ("volcano-v1.png", "C")]
  with_birth_times(() => {
    export_each(exported, deliver_quietly)
    for link in ["red.png", "blue.png"] {
      move("tidy/volcano/{link}", "tidy/volcano/pinned/{link}")
    }

    deliver_quietly()
    expect names_in("tidy/volcano/pinned") == ["red.png"] and delivered() == ["volcano.png: A"]
  })
}

test "saving a file over the pin's link doesn't release it" with scenarios {
  without_birth_times(() => {
    start_volcano()
    pin_blue()
    delete("tidy/volcano/pinned/blue.png")
    write("tidy/volcano/pinned/blue.png", "mine")
    for _ in 0..2 {
      expect run_command("in tidy --once").stdout.contains("(pinned)")
    }
  })
}

test "a new pin replaces the old one even if the folder is renamed as well" with scenarios {
  without_birth_times(() => {
    start_volcano()
    pin_blue()
    move("tidy/volcano/main.png", "tidy/volcano/pinned/best.png")
    move("tidy/volcano", "tidy/etna")
    expect tidy_up_quietly() == "etna: volcano-final2.png (pinned)\n"
  })
}

test "moving a link over CURRENT pins it" with scenarios {
  with_birth_times(() => {
    export_each([("volcano-blue.png", "A"), ("volcano-final.png", "B")], () => tidy_up_quietly())
    current = "tidy/volcano/CURRENT.{each("png", "jpg", "JPEG")}"
    move("tidy/volcano/blue.png", current)
    _ = tidy_up_quietly()
    export("volcano-final2.png", "C")
    _ = tidy_up_quietly()
    for link in ["CURRENT", "blue", "pinned/blue"] { expect shown("volcano/{link}.png") == "A" }
    expect shown("volcano/main.png") == "C"

    move("tidy/volcano/revisions/main 1 - volcano-final.png", current)
    _ = tidy_up_quietly()
    expect shown("volcano/CURRENT.png") == "B" and shown("volcano/pinned/main.png") == "B"
    expect pinned_in("volcano") == ["B"] and shown("volcano/main.png") == "C"

    delete("tidy/volcano/pinned/main.png")
    _ = tidy_up_quietly()
    expect shown("volcano/CURRENT.png") == "C"
    expect names_in("tidy/volcano")
      == ["CURRENT.png", "blue.png", "main.png", "pinned", "revisions"]
  })
}

test "a link that arrives in pinned/ wins over one that's moved over CURRENT" with scenarios {
  exported = [("volcano-blue.png", "A"), ("volcano-red.png", "B"), ("volcano-final.png", "C")]
  with_birth_times(() => {
    export_each(exported, () => tidy_up_quietly())
    move("tidy/volcano/blue.png", "tidy/volcano/CURRENT.png")
    move("tidy/volcano/red.png", "tidy/volcano/pinned/red.png")
    _ = tidy_up_quietly()
    expect shown("volcano/CURRENT.png") == "B" and shown("volcano/pinned/red.png") == "B"
    expect pinned_in("volcano") == ["B"] and shown("volcano/blue.png") == "A"
  })
}

test "moving a link over another video's CURRENT is a correction" with scenarios {
  exported = [("volcano-blue.png", "A"), ("volcano-final.png", "B"), ("glacier-final.png", "C")]
  with_birth_times(() => {
    export_each(exported, () => tidy_up_quietly())
    move("tidy/volcano/blue.png", "tidy/glacier/CURRENT.png")
    _ = tidy_up_quietly()
    expect shown("glacier/blue.png") == "A" and shown("glacier/CURRENT.png") == "C"
    expect shown("volcano/blue.png") is none
    expect pinned_in("volcano").is_empty() and pinned_in("glacier").is_empty()
  })
}

test "a link to what CURRENT shows pins nothing there, and the pin's own is released"
    with scenarios {
  without_birth_times(() => {
    start_volcano()
    link =
      each("main.png", "revisions/main 2 - volcano-final2.png", "CURRENT.png", "pinned/blue.png")
    if link == "pinned/blue.png" { pin_blue() }
    move("tidy/volcano/{link}", "tidy/volcano/CURRENT.{each("png", "jpg")}")
    video = each("volcano", "etna")
    if video != "volcano" { move("tidy/volcano", "tidy/{video}") }
    expect tidy_up_quietly() == "{video}: volcano-final2.png\n"
  })
}

test "nor does it hold that picture back when its alternative is given away" with scenarios {
  without_birth_times(() => {
    start_volcano()
    link = each("revisions/main 2 - volcano-final2.png", "CURRENT.png")
    move("tidy/volcano/{link}", "tidy/volcano/CURRENT.{each("png", "jpg", "bak")}")
    move("tidy/volcano/main.png", "tidy/glacier/main.png")
    video = each("volcano", "etna")
    if video != "volcano" { move("tidy/volcano", "tidy/{video}") }
    _ = tidy_up_quietly()
    expect shown("glacier/CURRENT.png") == "two" and shown("{video}/CURRENT.png") == "blue"
  })
}

test "a link that's copied over CURRENT, or given no picture's extension, pins nothing"
    with scenarios {
  without_birth_times(() => {
    start_volcano()
    if each(true, false) {
      delete("tidy/volcano/CURRENT.png")
      make_link("tidy/volcano/CURRENT.png", links_in("tidy")["volcano/blue.png"])
    } else {
      move("tidy/volcano/blue.png", "tidy/volcano/{each("CURRENT", "CURRENT.bak")}")
    }

    expect tidy_up_quietly() == "volcano: volcano-final2.png\n"
  })
}

test "a move over CURRENT counts even if another video's CURRENT to that picture goes"
    with scenarios {
  without_birth_times(() => {
    start_volcano()
    move("tidy/volcano/blue.png", "tidy/glacier/pinned/blue.png")
    _ = tidy_up_quietly()
    delete("tidy/glacier")
    move("tidy/volcano/blue.png", "tidy/volcano/CURRENT.png")
    _ = tidy_up_quietly()
    expect pinned_in("volcano") == ["blue"] and pinned_in("glacier") == ["blue"]
  })
}
