// These correct a grouping by moving links and renaming the videos' folders.
import server/scenarios
import ./runs {
  deliver_allowing_warnings, export_each, tidy_up_quietly, with_birth_times, without_birth_times,
}
import ./setups { pin_blue, start_volcano }
import ./studio { delete, delivered, export, move, names_in, revisions_of, shown, touch }

test "an alternative that's moved to another video takes its later exports along" with scenarios {
  without_birth_times(() => {
    start_volcano()
    move("tidy/volcano/blue.png", "tidy/glacier/icy.png")
    export("volcano-blue2.png", "bluer")
    expect tidy_up_quietly() == "volcano: volcano-final2.png\nglacier: volcano-blue2.png\n"
    expect shown("glacier/icy.png") == "bluer" and shown("volcano/blue.png") is none
  })
}

test "an alternative can be merged into the main one" with scenarios {
  without_birth_times(() => {
    start_volcano()
    move("tidy/volcano/blue.png", each("tidy/volcano/main.png", "tidy/volcano/revisions/blue.png"))
    _ = tidy_up_quietly()
    expect shown("volcano/main.png") == "two" and shown("volcano/blue.png") is none
    export("volcano-blue2.png", "bluer")
    _ = tidy_up_quietly()
    expect shown("volcano/main.png") == "bluer"
  })
}

test "a correction counts if a pin was released since the last run" with scenarios {
  without_birth_times(() => {
    start_volcano()
    pin_blue()
    delete("tidy/volcano/pinned/blue.png")
    move("tidy/volcano/blue.png", "tidy/volcano/revisions/blue.png")
    expect tidy_up_quietly() == "volcano: volcano-final2.png\n"
    expect shown("volcano/blue.png") is none
  })
}

test "a revision can be split off and an alternative merged between two runs" with scenarios {
  without_birth_times(() => {
    start_volcano()
    move("tidy/volcano/revisions/main 2 - volcano-final2.png", "tidy/volcano/dark.png")
    move("tidy/volcano/blue.png", "tidy/volcano/main.png")
    _ = tidy_up_quietly()
    expect names_in("tidy/volcano/revisions") == [
      "dark 1 - volcano-final2.png",
      "main 1 - volcano-final.png",
      "main 2 - volcano-final-blue-copy.png",
    ]
  })
}

test "two alternatives can swap names" with scenarios {
  without_birth_times(() => {
    start_volcano()
    move("tidy/volcano/blue.png", "tidy/volcano/x.png")
    move("tidy/volcano/main.png", "tidy/volcano/blue.png")
    move("tidy/volcano/x.png", "tidy/volcano/main.png")
    _ = tidy_up_quietly()
    expect shown("volcano/main.png") == "blue" and shown("volcano/blue.png") == "two"
  })
}

test "a corrected file keeps its place when it's renamed and overwritten" with scenarios {
  without_birth_times(() => {
    start_volcano()
    move("tidy/volcano/revisions/main 2 - volcano-final2.png", "tidy/volcano/dark.png")
    _ = tidy_up_quietly()
    expect shown("volcano/main.png") == "one" and shown("volcano/dark.png") == "two"
    move("in/volcano-final2.png", "in/volcano-red.png")
    _ = tidy_up_quietly()
    export("volcano-red.png", "darker")
    export("volcano-final3.png", "three")
    _ = tidy_up_quietly()
    expect shown("volcano/main.png") == "three" and shown("volcano/dark.png") == "darker"
  })
}

test "a revision that was given to untitled stays there when it's touched" with scenarios {
  without_birth_times(() => {
    start_volcano()
    move("tidy/volcano/revisions/main 2 - volcano-final2.png", "tidy/untitled/main.png")
    _ = tidy_up_quietly()
    touch("in/volcano-final2.png")
    _ = tidy_up_quietly()
    expect shown("untitled/main.png") == "two" and shown("volcano/main.png") == "one"
  })
}

test "a correction outlasts giving the exports a new title" with scenarios {
  without_birth_times(() => {
    start_volcano()
    move("tidy/volcano/blue.png", "tidy/volcano/icy.png")
    _ = tidy_up_quietly()
    for name in names_in("in") { move("in/{name}", "in/{name.replace("volcano", "lava")}") }
    _ = tidy_up_quietly()
    expect shown("volcano/icy.png") == "blue" and shown("volcano/blue.png") is none
  })
}

test "a correction stays with its file when two files swap names" with scenarios {
  without_birth_times(() => {
    start_volcano()
    move("tidy/volcano/revisions/main 1 - volcano-final.png", "tidy/volcano/dark.png")
    _ = tidy_up_quietly()
    move("in/volcano-final.png", "in/spare.png")
    move("in/volcano-final2.png", "in/volcano-final.png")
    move("in/spare.png", "in/volcano-final2.png")
    _ = tidy_up_quietly()
    export("volcano-final2.png", "darker")
    export("volcano-final.png", "three")
    _ = tidy_up_quietly()
    expect shown("volcano/dark.png") == "darker" and shown("volcano/main.png") == "three"
  })
}

test "a name that a rename taught wrongly can be taken back" with scenarios {
  without_birth_times(() => {
    start_volcano()
    move("in/volcano-final2.png", "in/glacier-red.png")
    _ = tidy_up_quietly()
    move("tidy/volcano/CURRENT.png", "tidy/glacier/CURRENT.png")
    export("glacier.png", "ice")
    _ = tidy_up_quietly()
    expect shown("glacier/red.png") == "two" and shown("glacier/main.png") == "ice"
    expect shown("volcano/main.png") == "one"
  })
}

test "a renamed folder keeps its pin, and gets the video's new alternatives" with scenarios {
  without_birth_times(() => {
    start_volcano()
    pin_blue()
    move("tidy/volcano", "tidy/Etna Erupts")
    _ = tidy_up_quietly()
    export("volcano-red.png", "red")
    expect tidy_up_quietly() == "Etna Erupts: volcano-final-blue-copy.png (pinned)\n"
    expect names_in("tidy") == [".realfinal", "Etna Erupts"]
    expect shown("Etna Erupts/red.png") == "red"
  })
}

test "a release or a correction counts even if the folder is renamed as well" with scenarios {
  without_birth_times(() => {
    start_volcano()
    pin_blue()
    delete("tidy/volcano/pinned/blue.png")
    move("tidy/volcano/blue.png", "tidy/glacier/blue.png")
    move("tidy/volcano", "tidy/etna")
    _ = tidy_up_quietly()
    expect names_in("tidy") == [".realfinal", "etna", "glacier"]
    expect shown("glacier/blue.png") == "blue" and shown("etna/CURRENT.png") == "two"
  })
}

test "renaming a video doesn't take its pinned picture away from another video" with scenarios {
  without_birth_times(() => {
    start_volcano()
    pin_blue()
    move("tidy/volcano/blue.png", "tidy/glacier/blue.png")
    _ = tidy_up_quietly()
    move("tidy/volcano", "tidy/etna")
    _ = tidy_up_quietly()
    expect shown("etna/CURRENT.png") == "blue" and shown("etna/blue.png") is none
    expect shown("glacier/CURRENT.png") == "blue" and shown("glacier/blue.png") == "blue"
  })
}

test "links that are moved where they mean nothing are put back" with scenarios {
  without_birth_times(() => {
    start_volcano()
    pin_blue()
    move("tidy/volcano", "tidy/archive/volcano")
    expect tidy_up_quietly() == "volcano: volcano-final-blue-copy.png (pinned)\n"
    expect shown("volcano/main.png") == "two"
  })
}

test "a link that's where a folder has to go makes way for it" with scenarios {
  without_birth_times(() => {
    start_volcano()
    delete("tidy/volcano/revisions")
    move("tidy/volcano/blue.png", each("tidy/glacier", "tidy/volcano/revisions"))
    export("glacier.png", "ice")
    _ = tidy_up_quietly()
    expect shown("glacier/CURRENT.png") == "ice"
    expect shown("volcano/revisions/main 1 - volcano-final.png") == "one"
  })
}

test "a video that was renamed by its folder gets the exports with its new name" with scenarios {
  exported = [("volcano-v1.png", "A"), ("glacier-v1.png", "B"), ("glacier-v2.png", "C")]
  with_birth_times(() => {
    export_each(exported, deliver_allowing_warnings)
    move("tidy/volcano", "tidy/etna")
    if each(true, false) { deliver_allowing_warnings() }
    move("in/glacier-v2.png", "in/etna-v2.png")
    deliver_allowing_warnings()
    export("etna-v3.png", "D")
    deliver_allowing_warnings()
    expect delivered() == ["etna.png: D", "glacier.png: B"]
    expect revisions_of("etna")
      == ["main 1 - volcano-v1.png: A", "main 2 - etna-v2.png: C", "main 3 - etna-v3.png: D"]
  })
}

test "a video is known by its name, however it came by it" with scenarios {
  set_time_limit(120s)
  exported = [("volcano-v1.png", "A"), ("glacier-v1.png", "B"), ("glacier-v2.png", "C")]
  with_birth_times(() => {
    export_each(exported, deliver_allowing_warnings)
    video = each("mount-etna", "Mount Etna")
    link = each("", "/main.png", "/CURRENT.png", "/revisions/main 1 - volcano-v1.png")
    move("tidy/volcano{link}", "tidy/{video}{link}")
    deliver_allowing_warnings()

    (name, alternative) = each(
      ("mount-etna-v", "main"),
      ("MountEtna/final", "main"),
      ("mount etna blue v", "blue"),
      ("Mount Etna face v", "face"),
    )
    is_renamed = each(true, false)
    if is_renamed { move("in/glacier-v2.png", "in/{name}2.png") }
    export("{name}3.png", "D")
    deliver_allowing_warnings()
    expect shown("{video}/CURRENT.png") == "D" and shown("{video}/{alternative}.png") == "D"
    expect shown("glacier/CURRENT.png") == if is_renamed { "B" } else { "C" }
  })
}

test "a folder's earlier name only stays with its video if an export has used it" with scenarios {
  with_birth_times(() => {
    export_each([("volcano-v1.png", "A"), ("glacier-v1.png", "B")], deliver_allowing_warnings)
    move("tidy/volcano", "tidy/etna")
    is_used = each(true, false)
    if is_used { move("in/glacier-v1.png", "in/etna-v1.png") }
    deliver_allowing_warnings()
    move("tidy/etna", "tidy/fuji")
    export("etna-v2.png", "C")
    deliver_allowing_warnings()
    expect delivered().join(", ")
      == if is_used { "fuji.png: C" } else { "etna.png: C, fuji.png: A, glacier.png: B" }
  })
}

test "a name stays with its video, even if it's given to another's folder" with scenarios {
  with_birth_times(() => {
    export_each([("volcano-v1.png", "A"), ("glacier-v1.png", "B")], deliver_allowing_warnings)
    move("tidy/glacier", "tidy/ice")
    deliver_allowing_warnings()
    move("tidy/volcano", "tidy/glacier")
    deliver_allowing_warnings()
    export("glacier-v2.png", "C")
    deliver_allowing_warnings()
    expect delivered() == ["glacier.png: A", "ice.png: C"]
  })
}

test "a folder's name is still known when the next run reads the moved links" with scenarios {
  exported = [("dev.png", "A"), ("dev update 14 final.png", "B"), ("volcano.png", "V")]
  with_birth_times(() => {
    export_each(exported, deliver_allowing_warnings)
    move("tidy/volcano", "tidy/dev-update-14")
    deliver_allowing_warnings()

    // The file's name now leads to another video than B's, so later exports over it go there.
    move("tidy/dev/revisions/main 2 - dev update 14 final.png", "tidy/etna/main.png")
    export("dev update 14 final.png", "C")
    deliver_allowing_warnings()
    expect delivered() == ["dev-update-14.png: C", "dev.png: A"]
  })
}
