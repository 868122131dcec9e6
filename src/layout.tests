import ./grouping { Families }
import ./samples

fn Families.export(edit self, path: Str, picture: Str, made: Moment) {
  @follow_exports(samples.survey_of(path, picture, made), now: made)
}

fn links_of(families: Families) -> Links { links(families.catalog, families.catalog.histories()) }

test "a video has a current link, one for each alternative, and its revisions" {
  var families = Families()
  families.export("volcano final.png", "a.png", Moment.from_seconds(1))
  families.export("volcano final2.jpeg", "b.jpg", Moment.from_seconds(2))
  families.export("volcano blue.png", "c.png", Moment.from_seconds(3))
  families.export("volcano final copy.png", "a.png", Moment.from_seconds(4))
  expect links_of(families) == Map.of_pairs([
    ("volcano/CURRENT.png", "c.png"),
    ("volcano/main.jpg", "b.jpg"),
    ("volcano/blue.png", "c.png"),
    ("volcano/revisions/main 1 - volcano final.png", "a.png"),
    ("volcano/revisions/main 2 - volcano final2.jpg", "b.jpg"),
    ("volcano/revisions/blue 1 - volcano blue.png", "c.png"),
  ])

  families.catalog.pin("volcano", "a.png")
  families.catalog.forget_files(Set.of(families.catalog.files.keys()))
  expect links_of(families)
    == Map.of_pairs([("volcano/CURRENT.png", "a.png"), ("volcano/pinned/main.png", "a.png")])
}

test "the longest file names give links that Linux accepts" {
  var families = Families()
  families.export("{"é".repeat(127)}/{"ü".repeat(125)}.webp", "a.webp", Moment.epoch())
  for path, _ in links_of(families) { expect path.split('/').all(name => name.size <= 255) }
}

test "a link's position gives its role" {
  expect Spot.of("v/blue.png") == Spot { video: "v", role: :alternative, name: "blue" }
  expect Spot.of("v/CURRENT.jpg")?.role == :current
  expect Spot.of("v/pinned/CURRENT.png")?.role == :pin
  expect Spot.of("v/revisions/blue.png")?.role == :revision
  expect Spot.of("blue.png") is none and Spot.of("archive/v/blue.png") is none
}

test "any export's name gives links that are read back as they were meant" (path: Text) {
  var families = Families()
  for name in [path, "CURRENT", "v/CURRENT", "v final CURRENT", "pinned/revisions"] {
    families.export("{name}.png", "{families.catalog.files.size}.png", Moment.epoch())
  }

  expect has_sound_names(families.catalog)
  for link, _ in links_of(families) {
    expect link.split('/').all(name => 0 < name.size <= 255 and not name.starts_with("."))
  }
}
