// These rename exports, and export pictures again under other names.
import server/scenarios
import ./runs {
  deliver_allowing_warnings, export_each, tidy_up_quietly, with_birth_times, without_birth_times,
}
import ./setups { start_volcano }
import ./studio { delete, delivered, export, inode_of, move, pinned_in, revisions_of, shown }

test "a renamed export brings its new name into the family" with scenarios {
  without_birth_times(() => {
    start_volcano()
    move("in/volcano-final2.png", "in/lava.png")
    export("lava2.png", "three")
    expect tidy_up_quietly() == "volcano: lava2.png\n"
  })
}

test "a duplicate that's renamed for another video leaves its original alone" with scenarios {
  without_birth_times(() => {
    start_volcano()
    export("volcano-final2 copy.png", "two")
    _ = tidy_up_quietly()
    move("in/volcano-final2 copy.png", "in/glacier.png")
    _ = tidy_up_quietly()
    export("glacier.png", "ice")
    _ = tidy_up_quietly()
    expect shown("volcano/CURRENT.png") == "two" and shown("glacier/CURRENT.png") == "ice"
  })
}

test "a copy with a deleted file's inode number isn't that file renamed" with scenarios {
  with_birth_times(() => {
    export("volcano.png", "lava")
    export("glacier.png", "ice")
    _ = tidy_up_quietly()
    freed = inode_of("in/volcano.png")
    delete("in/volcano.png")

    // A rename would make an alternative.
    export("volcano-blue.png", "lava")
    expect inode_of("in/volcano-blue.png") == freed
    _ = tidy_up_quietly()
    expect shown("volcano/CURRENT.png") == "lava" and shown("glacier/CURRENT.png") == "ice"
    expect shown("volcano/main.png") == "lava" and shown("volcano/blue.png") is none
  })
}

const misnamed = [("volcano-v1.png", "A"), ("glacier-v1.png", "G"), ("glacier-v2.png", "B")]

// Deletes one export of B and makes another, in either order, and with or without a run in between.
fn export_again(wrong: Str, right: Str) {
  is_deleted_first = each(true, false)
  if is_deleted_first { delete("in/{wrong}") } else { export(right, "B") }
  if each(true, false) { deliver_allowing_warnings() }
  if is_deleted_first { export(right, "B") } else { delete("in/{wrong}") }
  deliver_allowing_warnings()
}

test "a picture that's exported again under the right name moves there" with scenarios {
  with_birth_times(() => {
    export_each(misnamed, deliver_allowing_warnings)
    export_again("glacier-v2.png", "volcano-v2.png")
    expect delivered() == ["glacier.png: G", "volcano.png: B"]
    expect revisions_of("volcano") == ["main 1 - volcano-v1.png: A", "main 2 - volcano-v2.png: B"]
  })
}

test "it keeps its date" with scenarios {
  exported = [("glacier-v1.png", "G"), ("glacier-v2.png", "B"), ("volcano-v1.png", "A")]
  with_birth_times(() => {
    export_each(exported, deliver_allowing_warnings)
    export_again("glacier-v2.png", "volcano-v2.png")
    expect delivered() == ["glacier.png: G", "volcano.png: A"]
    expect revisions_of("volcano") == ["main 1 - volcano-v2.png: B", "main 2 - volcano-v1.png: A"]
  })
}

test "it stays until each of its exports is named for that video" with scenarios {
  with_birth_times(() => {
    export_each(misnamed, deliver_allowing_warnings)
    export("etna.png", "E")
    other = each("glacier-v2.png", "etna-v2.png", "upload.png", "final.png")
    for name in ["volcano-v2.png", "volcano-v3.png", other] { export(name, "B") }
    if other != "glacier-v2.png" { delete("in/glacier-v2.png") }
    deliver_allowing_warnings()
    expect delivered() == ["etna.png: E", "glacier.png: B", "volcano.png: A"]
    if each(true, false) { delete("in/{other}") } else { export(other, "G") }
    deliver_allowing_warnings()
    expect delivered() == ["etna.png: E", "glacier.png: G", "volcano.png: B"]
  })
}

test "if they name several alternatives there, the first by name decides" with scenarios {
  with_birth_times(() => {
    export_each(misnamed, deliver_allowing_warnings)
    for name in ["volcano-red.png", "volcano-blue.png"] {
      export(name, "B")
      deliver_allowing_warnings()
    }

    delete("in/glacier-v2.png")
    deliver_allowing_warnings()
    expect delivered() == [
      "compare/volcano/blue.png: B",
      "compare/volcano/main.png: A",
      "glacier.png: G",
      "volcano.png: B",
    ]
  })
}

test "it moves once that video is known" with scenarios {
  with_birth_times(() => {
    export_each(misnamed, deliver_allowing_warnings)
    export_again("glacier-v2.png", "etna-v1.png")
    expect shown("glacier/CURRENT.png") == "B"
    export("etna-v2.png", "E")
    deliver_allowing_warnings()
    expect shown("glacier/CURRENT.png") == "G"
    expect revisions_of("etna") == ["main 1 - etna-v1.png: B", "main 2 - etna-v2.png: E"]
  })
}

test "its pin stays behind" with scenarios {
  with_birth_times(() => {
    export_each(misnamed, deliver_allowing_warnings)
    move("tidy/glacier/main.png", "tidy/glacier/pinned/main.png")
    export_again("glacier-v2.png", "volcano-v2.png")
    expect delivered() == ["glacier.png: B", "volcano.png: B"]
    expect pinned_in("glacier") == ["B"] and pinned_in("volcano").is_empty()
  })
}

test "a revision that was placed by hand stays when it's exported again" with scenarios {
  with_birth_times(() => {
    export_each(misnamed, deliver_allowing_warnings)
    link = each("etna/main.png", "glacier/icy.png", "untitled/main.png")
    move("tidy/glacier/revisions/main 2 - glacier-v2.png", "tidy/{link}")
    deliver_allowing_warnings()
    export_again("glacier-v2.png", each("volcano-v2.png", "glacier-v3.png"))
    expect shown(link) == "B"
  })
}

test "a picture that's copied over that revision's file stays too, from the next look on"
    with scenarios {
  with_birth_times(() => {
    export_each(misnamed, deliver_allowing_warnings)
    move("tidy/glacier/revisions/main 2 - glacier-v2.png", "tidy/volcano/revisions/b.png")
    deliver_allowing_warnings()
    export("glacier-v2.png", "A")
    has_looked = each(true, false)
    if has_looked { deliver_allowing_warnings() }
    delete("in/volcano-v1.png")
    deliver_allowing_warnings()
    expect shown("volcano/CURRENT.png") == if has_looked { "A" } else { none }
  })
}
