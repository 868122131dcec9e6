import ./routes { Routes }

fn parse_new(path: Str) -> Name { Routes().read_name(path) }

fn reading(path: Str) -> Text {
  name = parse_new(path)
  "{name.full_title().join(" ")}|{name.variant.join(" ")}"
}

test "the spec's names are two revisions and an alternative" {
  expect reading("final.png") == "untitled|"
  expect reading("final2.png") == "untitled|"
  expect reading("final-blue-copy.png") == "untitled|blue"
}

test "revision words say nothing about the picture" {
  name = each(
    "volcano",
    "Volcano_FINAL_final2",
    "volcano v3 (1)",
    "Copy of volcano",
    "real final 2 volcano",
    "volcano2 copy",
    "volcano (another copy)",
    "volcano (3rd copy)",
    "volcano-new2",
    "volcano USE THIS ONE",
    "volcano 2027-01-07",
    "volcano_20270107",
    "volcano-thumb-1280x720",
    "volcano.jpg",
  )
  expect reading("{name}.png") == "volcano|"
}

test "other words name an alternative" {
  expect reading("volcano-final-blue-copy.png") == "volcano|blue"
  expect reading("volcano2 blue3.png") == "volcano|blue"
  expect reading("volcano_v2_shocked_face.png") == "volcano|shocked face"
  expect reading("volcano B final.png") == "volcano|b"
  expect reading("volcano alt2 v3.png") == "volcano|alt 2"
}

test "a title keeps its own colors, numbers and adjectives" {
  expect reading("blue whale final.png") == "blue whale|"
  expect reading("new york red.png") == "new york|red"
  expect reading("ep2 (1).png") == "ep 2|"
  expect reading("day one.png") == "day one|"
  expect reading("rocky 2 final3.png") == "rocky 2|"
  expect reading("042.png") == "042|"
  expect parse_new("iphone 15.png") == Name { title: ["iphone"], doubtful_number: "15" }
}

test "a date means the same before a revision word as at the end" {
  start = each(
    "volcano",
    "new york",
    "volcano blue",
    "vlog",
    "ep 2",
    "",
    "volcano/volcano",
    "2027-01/etna",
  )
  gap = each(" ", "_", "-")
  date = each("20270107", "2027-01-07", "2027_01_07", "2027.01.07", "19991231", "2128-02-29")
  dated = "{start}{gap}{date}"
  (marker, variant) = (each("final", "v2", "FINAL final3", "draft copy"), each("", " red"))
  for ending in ["{gap}{marker}{variant}", "{variant}{gap}{marker}"] {
    expect parse_new("{dated}{ending}.png") == parse_new("{dated}{variant}.png")
    expect parse_new("{dated}{ending}/final.png") == parse_new("{dated}{variant}/final.png")
  }
}

test "other numbers before a revision word stay in the title" {
  number = each(
    "2",
    "15",
    "2027",
    "12345678",
    "20270230",
    "270107",
    "202701070",
    "2027-01",
    "2027-1-7",
    "2027-13-01",
    "2027 01 07",
    "2027_02_30",
    "2027.1.7",
    "2027_01.07",
  )
  date = each("", "20270108", "2027-01-08", "2027_01_08", "2027.01.08", "20270108 20270109")
  spaced = number.replace("-", " ").replace("_", " ").replace(".", " ")
  expect reading("rocky {number} {date} final.png") == "rocky {spaced}|"
}

test "a folder names the video, unless it only sorts files" {
  expect reading("Volcano/final2.png") == "volcano|"
  expect reading("volcano/old/volcano face v2.png") == "volcano|face"
  expect reading("volcano/blue/final-blue.png") == "volcano|blue"
  expect reading("season 1/ep 2/final.png") == "season 1 ep 2|"
  expect reading("rocky 2/final.png") == "rocky 2|"
  expect reading("done/volcano.png") == "volcano|"
  expect reading("2027-01/volcano.png") == "volcano|"
  expect reading("042/final.png") == "042|"
}

test "any path gives a title, in words that are safe in a file name" (path: Text) {
  name = parse_new(path)
  expect not name.title.is_empty()
  for word in name.full_title() + name.variant {
    expect not word.is_empty() and not word.has('/') and not word.has('.')
  }
}
