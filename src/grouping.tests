import ./exports { Stamps }
import ./records
import ./samples
import ./words

// Adds a new picture, whose id is its first path, and returns where it went.
fn Families.export(edit self, path: Str) -> Text {
  @add(path, path, Moment.epoch())
  @place_of(path)
}

fn Families.rename(edit self, from: Str, to: Str) -> Text {
  picture = copy (@catalog.files.get(from) else panic("the test exported it"))
  @note_renames([Rename { picture, from, to }], others: Map())
  @add(to, picture, Moment.epoch())
  @remove(Set.of([copy from]))
  @place_of(picture)
}

fn Families.place_of(self, picture: Str) -> Text {
  place = @catalog.revision(picture).place
  "{place.video}/{place.alternative}"
}

test "names group revisions and separate alternatives" {
  var families = Families()
  expect families.export("volcano final.png") == "volcano/main"
  expect families.export("Volcano-final2.jpg") == "volcano/main"
  expect families.export("volcano 10.png") == "volcano/main"
  expect families.export("volcano-final-blue-copy.png") == "volcano/blue"
  expect families.export("volcano big face.png") == "volcano/big-face"
  expect families.export("volcano/BigFace v2.png") == "volcano/big-face"
  expect families.export("final-blue.png") == "untitled/blue"
  expect families.export("blue whale.png") == "blue-whale/main"
}

test "a number or a folder of its own makes another video" {
  var families = Families()
  _ = families.export("volcano.png")
  expect families.export("volcano part 2.png") == "volcano-part-2/main"
  expect families.export("volcano part two.png") == "volcano-part-two/main"
  expect families.export("volcano tour/final.png") == "volcano-tour/main"
  expect families.export("iphone 15.png") == "iphone-15/main"
  expect families.export("iphone 16.png") == "iphone-16/main"
  expect families.export("iPhone 15 final.png") == "iphone-15/main"
}

test "a copy stays with its original, and leaves its name free" {
  var families = Families()
  _ = families.export("volcano.png")
  families.add("glacier.png", "volcano.png", Moment.epoch())
  expect families.place_of("volcano.png") == "volcano/main"
  expect families.export("glacier.png") == "glacier/main"
}

test "an untitled picture joins the video that it's renamed or copied into" {
  var families = Families()
  _ = families.export("Untitled-1.png")
  expect families.rename("Untitled-1.png", "glacier.png") == "glacier/main"
  expect families.export("Untitled-2.png") == "untitled/main"
  families.add("glacier2.png", "Untitled-2.png", Moment.epoch())
  expect families.place_of("Untitled-2.png") == "glacier/main"
}

test "a rename teaches a family another name" {
  var families = Families()
  _ = families.export("volcano.png")
  expect families.rename("volcano.png", "lava.png") == "volcano/main"
  expect families.export("lava final2.png") == "volcano/main"
  expect families.export("lava red.png") == "volcano/red"
}

test "a rename can make an alternative, or move a picture to a known video" {
  var families = Families()
  for path in ["volcano.png", "volcano2.png", "glacier.png"] { _ = families.export(path) }
  expect families.rename("volcano2.png", "volcano blue.png") == "volcano/blue"
  expect families.rename("volcano blue.png", "glacier2.png") == "glacier/main"
}

test "a name or a folder that every video passes through doesn't mix them" {
  var families = Families()
  for video in ["volcano", "glacier"] {
    for path in ["{video}.png", "{video}2.png"] { _ = families.export(path) }
    expect families.rename("{video}.png", "upload.png") == "{video}/main"
    expect families.rename("{video}2.png", "delivered/{video}2.png") == "{video}/main"
  }
}

test "under a new title, a video's exports go just where they did under the old one" {
  styles = ["TITLE VARIANT final.png", "TITLE/final VARIANT.png"]
  (old_style, new_style) =
    (each(styles).replace("TITLE", "volcano"), each(styles).replace("TITLE", "lava"))
  var families = Families(), variants = ["", "blue", "face"]
  for variant in variants { _ = families.export(old_style.replace("VARIANT", variant)) }

  corrected = each("none", "main", "blue", "face")
  to = Place { video: each("volcano", "glacier"), alternative: each("main", "icy") }
  families.move_alternatives(place => if place.alternative == corrected { to } else { place })

  var retitled = copy families
  if each(false, true) { variants.reverse() }
  for variant in variants {
    from = old_style.replace("VARIANT", variant)
    expect retitled.rename(from, new_style.replace("VARIANT", variant)) == families.place_of(from)
  }

  for variant in ["v2", "blue v2", "face v2", "red"] {
    expect retitled.export(new_style.replace("VARIANT", variant))
      == families.export(old_style.replace("VARIANT", variant))
  }
}

test "a renamed subfolder gets new alternatives, even if it has no main one" {
  var families = Families()
  _ = families.export("volcano/blue.png")
  expect families.rename("volcano/blue.png", "lava/blue.png") == "volcano/blue"
  expect families.export("lava/red.png") == "volcano/red"
}

test "a file can be named after the new video that its alternative was given to" {
  var families = Families()
  for path in ["volcano.png", "volcano-blue.png"] { _ = families.export(path) }
  given = Place { video: "glacier", alternative: "blue" }
  families.move_alternatives(place => if place.alternative == "blue" { given } else { place })
  expect families.rename("volcano-blue.png", "glacier-blue.png") == "glacier/blue"
  expect families.export("glacier.png") == "glacier/main"
}

// These are the records of volcano_20270107_final.png from when its date was part of its title.
fn with_dated_video() -> Families {
  place = `{"video":"volcano-20270107","alternative":"main"}`
  var families = json.decode<Families>(`{"catalog":{},"routes":{"volcano20270107.":` + place + `}}`)
  dated = Place { video: "volcano-20270107", alternative: "main" }
  families.catalog.record("volcano_20270107_final.png", "a.png", dated, Moment.epoch())
  families
}

test "a video that's on record under a dated title keeps that title's exports" {
  var families = with_dated_video()
  if each(false, true) { _ = families.export("volcano_final.png") }
  video = each("volcano-20270107", "lava")
  families.move_alternatives(place => if place.video == "volcano" {
    place
  } else {
    Place { ..place, video }
  })

  expect families.export("volcano_20270107_final2.png") == "{video}/main"
  expect families.export("Volcano 20270107 v2 blue.png") == "{video}/blue"
  expect families.rename("volcano_20270107_final.png", "volcano_20270107_v3.png") == "{video}/main"
  expect families.export("volcano_20270108_final.png") == "volcano/main"
  expect families.export("volcano_20270107.png") == "volcano/main"
  expect families.export("volcano/volcano_20270109_final.png") == "volcano/main"
}

test "so does one whose date has underscores or dots" {
  place = `{"video":"volcano-2027-01-07","alternative":"main"}`
  var families = json.decode<Families>(`{"catalog":{},"routes":{"volcano2027.1.7.":` + place + `}}`)
  if each(false, true) { _ = families.export("volcano_final.png") }
  month = each("2027_01_", "2027.01.")
  expect families.export("volcano_{month}07_final2.png") == "volcano-2027-01-07/main"
  expect families.export("volcano {month}07 v2 blue.png") == "volcano-2027-01-07/blue"
  expect families.export("volcano_{month}08_final.png") == "volcano/main"
  expect families.export("volcano_{month}07.png") == "volcano/main"
}

// Exports two titles in each of the usual styles, and expects two videos.
fn expect_two_videos(take families: Families, first: Str, second: Str) {
  styles = [
    ("TITLE final.png", "main"),
    ("Copy of TITLE v2.png", "main"),
    ("TITLE 2027-01-07 final.png", "main"),
    ("TITLE blue final.png", "blue"),
    ("TITLE/final.png", "main"),
    ("TITLE/TITLE.png", "main"),
    ("TITLE/old/face v2.png", "face"),
    ("2027-01/TITLE final.png", "main"),
    ("backup 2/TITLE/final.png", "main"),
  ]
  for (style, alternative) in [each(styles), each(styles)] {
    for title in [first, second] {
      path = style.replace("TITLE", title)
      expect families.export(path) == "{title.replace(" ", "-")}/{alternative}"
    }
  }
}

test "\"the final\" begins a title in any style, even if a video is named \"the\"" {
  var families = Families()
  if each(false, true) { _ = families.export("the.png") }
  expect_two_videos(families, "the final boss", each("the final countdown", "the final boss 2"))
}

test "any other \"final\" ends the title" {
  var families = Families()
  expect families.export("nba draft final.png") == "nba/main"
  expect families.export("nba finals final.png") == "nba/main"
  expect families.export("beating the final boss.png") == "beating-the/boss"
  expect families.export("nba/the final shot.png") == "nba/the-shot"
}

test "a numbered subfolder's video gets all its exports, unless the number is a year" {
  for number in 0..=2200 {
    for folder in ["{number}", number.zero_pad(2), number.zero_pad(3)] {
      var families = Families()
      _ = families.export("face.png")
      is_year = 1900 <= number <= 2099
      may_be_month = 1 <= number <= 12 and folder.size <= 2
      expect families.export("{folder}/smile.png")
        == if is_year or may_be_month { "smile/main" } else { "{folder}/smile" }
      expect families.export("{folder}/final.png") == "{folder}/main"
      expect families.export("{folder}/face.png")
        == if is_year { "face/main" } else { "{folder}/face" }
    }
  }
}

test "a subfolder with a year leaves the title to the file, even once it's a video" {
  folder = each("2027", "2027-01", "2027/01", "01-2027", "202701", "20270125", "1999/12/31")
  var families = Families()
  if each(false, true) { _ = families.export("{folder}/final.png") }
  expect families.export("{folder}/reef.png") == "reef/main"
}

fn each_listed_word() -> Text { each(words.fillers.keys() + words.looks.keys()) }

test "a number is part of the title after any listed word, wherever it is after \"diary\"" {
  word = each_listed_word()
  endings = [" final", "", " copy", " blue", " v2 face", " 20270107 final", "/final", "/blue"]
  for start in ["dev ", "", "dev/", "2027-01/dev ", "rocky 2 "] {
    for number in ["5", "12", "2027", "1 2", "20270107"] {
      for ending in endings {
        var plain = Families(), listed = Families()
        expected = plain.export("{start}diary {number}{ending}.png")
        place = listed.export("{start}{word} {number}{ending}.png")
        if expected.cut('/').0.contains("diary-") {
          expect place == expected.replace("diary", word)
        } else {
          expect place.cut('/').0 is "dev" | "untitled" | "rocky" | "rocky-2"
        }
      }
    }
  }
}

test "two such titles stay apart in any style" {
  (first, second) =
    each(("dev update 12", "dev update 13"), ("galaxy a 54", "galaxy a 55"), ("op no 5", "op no 9"))
  expect_two_videos(Families(), first, second)
}

test "a video that's known without the word and its number keeps the export" {
  word = each_listed_word()
  for title in ["volcano", "dev update 12", "galaxy a54", ""] {
    var families = Families()
    _ = families.export("{title} final.png")
    expected = families.export("{title} final {word}.png")
    for ending in [" {word} 2 final", " {word} 12", " {word} 2/final", "/{word} 2/final"] {
      expect families.export("{title}{ending}.png") == expected
    }
  }
}

test "a numbered video keeps its exports once its shorter title is known too" {
  var families = Families()
  for path in ["dev update 12 final.png", "a54/final.png", "dev.png", "final.png"] {
    _ = families.export(path)
  }

  ending = each(" final2", "", " 20270107 final", " fix 2 final", "/final")
  expect families.export("dev update 12{ending}.png") == "dev-update-12/main"
  expect families.export("a54/face.png") == "a-54/face"
}

test "a known alternative isn't taken for a title when a number follows it" {
  var families = Families()
  for path in ["volcano blue.png", "volcano blue dark.png"] { _ = families.export(path) }
  navy = Place { video: "volcano", alternative: "navy" }
  families.move_alternatives(place => if place.alternative == "blue-dark" { navy } else { place })
  expect families.export("volcano blue 12 dark.png") == "volcano/navy"
}

test "a new export is the newest even after the clock was set back" {
  var families = Families()
  for (path, second) in [("final.png", 5000), ("final2.png", 1000), ("final3.png", 1001)] {
    now = Moment.from_seconds(second)
    families.follow_exports(samples.survey_of(path, path, now), now)
    expect families.catalog.choices().get("untitled") == path
  }
}

fn Families.see(edit self, path: Str, picture: Str, renamed_from: Text? = none) {
  @follow_exports(samples.survey_of(path, picture, Moment.epoch(), renamed_from), Moment.epoch())
}

test "duplicating an export and renaming the duplicate is the same as copying it" {
  var copied = Families()
  originals = ["final.png", "volcano.png", "volcano-blue.png", "glacier/final.png"]
  for path in originals { copied.see(path, path) }
  original = each(originals)
  name = each("final-red", "volcano2", "volcano-red", "glacier/final2", "etna", "etna/red")

  var renamed = copy copied
  duplicate = original.replace(".png", each(" copy.png", " (2).png"))
  renamed.see(duplicate, original)
  renamed.see("{name}.png", original, renamed_from: duplicate)
  copied.see("{name}.png", original)
  expect renamed == copied
}

fn Families.lose(edit self, path: Str) {
  @follow_exports(Survey { stamps: Stamps(), gone: Set.of([copy path]) }, Moment.epoch())
}

test "exporting a picture again takes it to any known video that a rename would" {
  var families = Families()
  originals = ["final.png", "volcano.png", "volcano-blue.png", "glacier/final.png", "reef.png"]
  for path in originals { families.see(path, path) }

  // volcano is also called lava, and reef's folder is renamed.
  families.see("volcano9.png", "other")
  families.see("lava.png", "other", renamed_from: "volcano9.png")
  families.move_alternatives(place => {
    if place.video == "reef" { catalog.Place { ..place, video: "Atoll" } } else { place }
  })

  wrong = each(originals)
  title = each("volcano", "glacier", "lava", "reef", "atoll", "etna", "final")
  right = "{title}{each("-v2", " blue", " face", " 15", "/final", "/red", " part 2")}.png"
  if originals.has(right) { return }
  var renamed = copy families
  renamed.see(right, wrong, renamed_from: wrong)
  (from, to) = (families.place_of(wrong), renamed.place_of(wrong))

  is_deleted_first = each(true, false)
  if is_deleted_first { families.lose(wrong) }
  families.see(right, wrong)
  if not is_deleted_first { families.lose(wrong) }
  video = to.cut('/').0
  is_other_known = video != from.cut('/').0 and video is "volcano" | "glacier" | "Atoll"
  expect families.place_of(wrong) == if is_other_known { to } else { from }
}

// The program wrote these when it read "the final boss", 101/face and "dev update 12" in other
// ways.
const older_records: [u8] = embed "../test/samples/older-records.json"

fn families_in(saved: [u8]) -> Families { json.decode_saved<records.State>(saved).families }

test "no picture in older records moves because its name is now read differently" {
  older = families_in(older_records)
  var families = copy older
  for title in ["the final boss", "the final countdown", "dev update 12", "101/face"] {
    families.see("{title} v2.png", title)
  }

  path = each(older.catalog.files.keys())
  (picture, other) = (older.catalog.files[path], path.replace(".png", " copy.png"))
  match each("touch", "restore", "rename", "copy") {
    "touch" => families.see(path, picture)
    "restore" => {
      families.lose(path)
      families.see(each(path, other), picture)
    }
    "rename" => families.see(other, picture, renamed_from: path)
    else => {
      families.see(other, picture)
      families.see("space.png", picture, renamed_from: other)
      families.lose("space.png")
    }
  }

  for id, revision in older.catalog.revisions { expect families.catalog.revision(id) == revision }

  expect families.catalog.pins == older.catalog.pins
}

test "the corrections in older records still count" {
  var families = families_in(older_records)
  families.see("the final frontier v2.png", "frontier")
  families.see("the final boss v2.png", "boss")
  expect families.place_of("frontier") == "space/main"
    and families.place_of("boss") == "the-final-boss/main"

  families.see("etna-v2.png", "B.png", renamed_from: "the final countdown.png")
  expect families.place_of("B.png") == "etna/main"

  // Of these two, only the first was placed by hand.
  for path in ["oops.png", "101/face.png"] { families.lose(path) }
  families.see("space-v2.png", "I.png")
  families.see("space-v3.png", "E.png")
  expect families.place_of("I.png") == "etna/main" and families.place_of("E.png") == "space/main"
}

test "a stray's overruled names are read from the records, and saved again as they were" {
  overruled = each(`[]`, `["space-v1.png"]`)
  strays = `"strays":{"E.png":` + overruled + `}`
  fields = strays + `,"unrouted":{"space":"space"},"corrected"`
  var families = families_in(older_records.replace(`"corrected"`, fields))
  expect json.encode(families).contains(strays)

  families.see("space-v3.png", "E.png")
  families.lose("101/face.png")
  expect families.place_of("E.png") == if overruled == `[]` { "space/main" } else { "face/main" }
}
