// Everyday steps after which the creator could get the wrong picture, or none. These run the real
// main on a simulated machine.
import server/scenarios
import ./runs { deliver_allowing_warnings, export_each, with_birth_times }
import ./studio { delete, delivered, export, move, names_in, pinned_in, revisions_of, shown }

const misnamed = [("volcano-v1.png", "A"), ("glacier-v1.png", "G"), ("glacier-v2.png", "B")]

// Deletes one export of B and makes another, in either order, and with or without a run in between.
fn export_again(wrong: Str, right: Str) {
  is_deleted_first = each(true, false)
  if is_deleted_first { delete("in/{wrong}") } else { export(right, "B") }
  if each(true, false) { deliver_allowing_warnings() }
  if is_deleted_first { export(right, "B") } else { delete("in/{wrong}") }
  deliver_allowing_warnings()
}

test "a picture that's exported again under the right name moves there" with scenarios {
  with_birth_times(() => {
    export_each(misnamed, deliver_allowing_warnings)
    export_again("glacier-v2.png", "volcano-v2.png")
    expect delivered() == ["glacier.png: G", "volcano.png: B"]
    expect revisions_of("volcano") == ["main 1 - volcano-v1.png: A", "main 2 - volcano-v2.png: B"]
  })
}

test "it keeps its date" with scenarios {
  exported = [("glacier-v1.png", "G"), ("glacier-v2.png", "B"), ("volcano-v1.png", "A")]
  with_birth_times(() => {
    export_each(exported, deliver_allowing_warnings)
    export_again("glacier-v2.png", "volcano-v2.png")
    expect delivered() == ["glacier.png: G", "volcano.png: A"]
    expect revisions_of("volcano") == ["main 1 - volcano-v2.png: B", "main 2 - volcano-v1.png: A"]
  })
}

test "it stays until each of its exports is named for that video" with scenarios {
  with_birth_times(() => {
    export_each(misnamed, deliver_allowing_warnings)
    export("etna.png", "E")
    other = each("glacier-v2.png", "etna-v2.png", "upload.png", "final.png")
    for name in ["volcano-v2.png", "volcano-v3.png", other] { export(name, "B") }
    if other != "glacier-v2.png" { delete("in/glacier-v2.png") }
    deliver_allowing_warnings()
    expect delivered() == ["etna.png: E", "glacier.png: B", "volcano.png: A"]
    if each(true, false) { delete("in/{other}") } else { export(other, "G") }
    deliver_allowing_warnings()
    expect delivered() == ["etna.png: E", "glacier.png: G", "volcano.png: B"]
  })
}

test "if they name several alternatives there, the first by name decides" with scenarios {
  with_birth_times(() => {
    export_each(misnamed, deliver_allowing_warnings)
    for name in ["volcano-red.png", "volcano-blue.png"] {
      export(name, "B")
      deliver_allowing_warnings()
    }

    delete("in/glacier-v2.png")
    deliver_allowing_warnings()
    expect delivered() == [
      "compare/volcano/blue.png: B",
      "compare/volcano/main.png: A",
      "glacier.png: G",
      "volcano.png: B",
    ]
  })
}

test "it moves once that video is known" with scenarios {
  with_birth_times(() => {
    export_each(misnamed, deliver_allowing_warnings)
    export_again("glacier-v2.png", "etna-v1.png")
    expect shown("glacier/CURRENT.png") == "B"
    export("etna-v2.png", "E")
    deliver_allowing_warnings()
    expect shown("glacier/CURRENT.png") == "G"
    expect revisions_of("etna") == ["main 1 - etna-v1.png: B", "main 2 - etna-v2.png: E"]
  })
}

test "its pin stays behind" with scenarios {
  with_birth_times(() => {
    export_each(misnamed, deliver_allowing_warnings)
    move("tidy/glacier/main.png", "tidy/glacier/pinned/main.png")
    export_again("glacier-v2.png", "volcano-v2.png")
    expect delivered() == ["glacier.png: B", "volcano.png: B"]
    expect pinned_in("glacier") == ["B"] and pinned_in("volcano").is_empty()
  })
}

test "a revision that was placed by hand stays when it's exported again" with scenarios {
  with_birth_times(() => {
    export_each(misnamed, deliver_allowing_warnings)
    link = each("etna/main.png", "glacier/icy.png", "untitled/main.png")
    move("tidy/glacier/revisions/main 2 - glacier-v2.png", "tidy/{link}")
    deliver_allowing_warnings()
    export_again("glacier-v2.png", each("volcano-v2.png", "glacier-v3.png"))
    expect shown(link) == "B"
  })
}

test "a picture that's copied over that revision's file stays too, from the next look on"
    with scenarios {
  with_birth_times(() => {
    export_each(misnamed, deliver_allowing_warnings)
    move("tidy/glacier/revisions/main 2 - glacier-v2.png", "tidy/volcano/revisions/b.png")
    deliver_allowing_warnings()
    export("glacier-v2.png", "A")
    has_looked = each(true, false)
    if has_looked { deliver_allowing_warnings() }
    delete("in/volcano-v1.png")
    deliver_allowing_warnings()
    expect shown("volcano/CURRENT.png") == if has_looked { "A" } else { none }
  })
}

test "titles that begin with \"the final\" are different videos" with scenarios {
  exported = [
    ("the final boss.png", "A"),
    ("The Final Countdown/v1.png", "B"),
    ("the final boss final2.png", "C"),
  ]
  with_birth_times(() => {
    export_each(exported, deliver_allowing_warnings)
    expect delivered() == ["the-final-boss.png: C", "the-final-countdown.png: B"]
  })
}

test "exports stay in a numbered subfolder's video" with scenarios {
  exported = [
    ("101/final.png", "A"),
    ("102/final.png", "B"),
    ("101/face.png", "C"),
    ("102/face.png", "D"),
  ]
  with_birth_times(() => {
    export_each(exported, deliver_allowing_warnings)
    expect names_in("tidy") == [".realfinal", "101", "102"]
    expect revisions_of("101") == ["face 1 - face.png: C", "main 1 - final.png: A"]
    expect revisions_of("102") == ["face 1 - face.png: D", "main 1 - final.png: B"]
    expect delivered().has("101.png: C") and delivered().has("102.png: D")
  })
}

test "numbered videos stay apart after a word such as update, a or no" with scenarios {
  exported = [
    ("dev update 12 final.png", "A"),
    ("dev update 13 final.png", "B"),
    ("dev update 13 final2.png", "C"),
    ("dev update 12.png", "D"),
    ("galaxy a54/final.png", "E"),
    ("galaxy a55/final.png", "F"),
    ("symphony no 5 final.png", "G"),
    ("symphony no 9 final.png", "H"),
  ]
  with_birth_times(() => {
    export_each(exported, deliver_allowing_warnings)
    expect delivered() == [
      "dev-update-12.png: D",
      "dev-update-13.png: C",
      "galaxy-a-54.png: E",
      "galaxy-a-55.png: F",
      "symphony-no-5.png: G",
      "symphony-no-9.png: H",
    ]
  })
}

test "a numbered video that's split off by hand gets just its own later exports" with scenarios {
  with_birth_times(() => {
    export_each([("dev.png", "A"), ("dev update 14 final.png", "B")], deliver_allowing_warnings)
    link = "main 2 - dev update 14 final.png"
    move("tidy/dev/revisions/{link}", "tidy/dev-update-14/{link}")
    deliver_allowing_warnings()
    export("dev update 14 final2.png", "C")
    export("dev update 15 final.png", "D")
    deliver_allowing_warnings()
    expect delivered() == ["dev-update-14.png: C", "dev.png: D"]
  })
}

test "such a number starts no video after a known title, or in a folder that sorts files"
    with scenarios {
  exported = [
    ("volcano.png", "A"),
    ("volcano blue 2 final.png", "B"),
    ("volcano fix 2 final.png", "C"),
    ("backup 2/glacier.png", "D"),
    ("2027/desert.png", "E"),
    ("2027-01/reef.png", "F"),
    ("2027/01/canyon.png", "G"),
  ]
  with_birth_times(() => {
    export_each(exported, deliver_allowing_warnings)
    expect revisions_of("volcano") == [
      "blue 1 - volcano blue 2 final.png: B",
      "main 1 - volcano.png: A",
      "main 2 - volcano fix 2 final.png: C",
    ]
    expect names_in("tidy") == [".realfinal", "canyon", "desert", "glacier", "reef", "volcano"]
  })
}
