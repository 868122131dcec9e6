// These try names whose dates, numbers or "final" may be part of a title.
import server/scenarios
import ./runs {
  deliver_allowing_warnings, deliver_quietly, export_each, tidy_up_quietly, with_birth_times,
}
import ./studio { delivered, export, move, names_in, revisions_of, shown }

test "a dated export is a revision of its video" with scenarios {
  exported = [
    ("volcano_final.png", "A"),
    ("volcano_20270107_final.png", "B"),
    ("volcano 2027-01-08 v2 blue.png", "C"),
  ]
  with_birth_times(() => {
    export_each(exported, () => tidy_up_quietly())
    expect names_in("tidy") == [".realfinal", "volcano"] and shown("volcano/main.png") == "B"
    expect shown("volcano/blue.png") == "C" and shown("volcano/CURRENT.png") == "C"
  })
}

test "dates with underscores or dots mark revisions too" with scenarios {
  exported = [
    ("volcano_final.png", "A"),
    ("volcano_2027_01_08_final.png", "B"),
    ("volcano 2027.01.10 final.png", "C"),
    ("vlog_2027_01_07_final.png", "D"),
  ]
  with_birth_times(() => {
    export_each(exported, deliver_quietly)
    expect names_in("tidy") == [".realfinal", "vlog-2027-01-07", "volcano"]
    expect delivered() == ["vlog-2027-01-07.png: D", "volcano.png: C"]
  })
}

test "a vlog's date and a sequel's number are part of the title" with scenarios {
  with_birth_times(() => {
    for title in ["vlog 2027-01-07", "vlog 2027-01-08", "rocky 2", "rocky 3"] {
      export("{title} final.png", title)
      _ = tidy_up_quietly()
    }

    expect names_in("tidy")
      == [".realfinal", "rocky-2", "rocky-3", "vlog-2027-01-07", "vlog-2027-01-08"]
  })
}

test "titles that begin with \"the final\" are different videos" with scenarios {
  exported = [
    ("the final boss.png", "A"),
    ("The Final Countdown/v1.png", "B"),
    ("the final boss final2.png", "C"),
  ]
  with_birth_times(() => {
    export_each(exported, deliver_allowing_warnings)
    expect delivered() == ["the-final-boss.png: C", "the-final-countdown.png: B"]
  })
}

test "exports stay in a numbered subfolder's video" with scenarios {
  exported = [
    ("101/final.png", "A"),
    ("102/final.png", "B"),
    ("101/face.png", "C"),
    ("102/face.png", "D"),
  ]
  with_birth_times(() => {
    export_each(exported, deliver_allowing_warnings)
    expect names_in("tidy") == [".realfinal", "101", "102"]
    expect revisions_of("101") == ["face 1 - face.png: C", "main 1 - final.png: A"]
    expect revisions_of("102") == ["face 1 - face.png: D", "main 1 - final.png: B"]
    expect delivered().has("101.png: C") and delivered().has("102.png: D")
  })
}

test "numbered videos stay apart after a word such as update, a or no" with scenarios {
  exported = [
    ("dev update 12 final.png", "A"),
    ("dev update 13 final.png", "B"),
    ("dev update 13 final2.png", "C"),
    ("dev update 12.png", "D"),
    ("galaxy a54/final.png", "E"),
    ("galaxy a55/final.png", "F"),
    ("symphony no 5 final.png", "G"),
    ("symphony no 9 final.png", "H"),
  ]
  with_birth_times(() => {
    export_each(exported, deliver_allowing_warnings)
    expect delivered() == [
      "dev-update-12.png: D",
      "dev-update-13.png: C",
      "galaxy-a-54.png: E",
      "galaxy-a-55.png: F",
      "symphony-no-5.png: G",
      "symphony-no-9.png: H",
    ]
  })
}

test "a numbered video that's split off by hand gets just its own later exports" with scenarios {
  with_birth_times(() => {
    export_each([("dev.png", "A"), ("dev update 14 final.png", "B")], deliver_allowing_warnings)
    link = "main 2 - dev update 14 final.png"
    move("tidy/dev/revisions/{link}", "tidy/dev-update-14/{link}")
    deliver_allowing_warnings()
    export("dev update 14 final2.png", "C")
    export("dev update 15 final.png", "D")
    deliver_allowing_warnings()
    expect delivered() == ["dev-update-14.png: C", "dev.png: D"]
  })
}

test "such a number starts no video after a known title, or in a folder that sorts files"
    with scenarios {
  exported = [
    ("volcano.png", "A"),
    ("volcano blue 2 final.png", "B"),
    ("volcano fix 2 final.png", "C"),
    ("backup 2/glacier.png", "D"),
    ("2027/desert.png", "E"),
    ("2027-01/reef.png", "F"),
    ("2027/01/canyon.png", "G"),
  ]
  with_birth_times(() => {
    export_each(exported, deliver_allowing_warnings)
    expect revisions_of("volcano") == [
      "blue 1 - volcano blue 2 final.png: B",
      "main 1 - volcano.png: A",
      "main 2 - volcano fix 2 final.png: C",
    ]
    expect names_in("tidy") == [".realfinal", "canyon", "desert", "glacier", "reef", "volcano"]
  })
}
