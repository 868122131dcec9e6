test "alternatives are only delivered while there are several, and no pin" {
  var links = Links()
  for link in ["CURRENT.png", "main.png", "revisions/main 2.png"] { links["etna/{link}"] = "b.png" }
  links["etna/revisions/main 1.png"] = "a.png"
  links["fuji/main.png"] = "d.png"
  expect files(links).keys() == ["etna.png"]

  links["etna/blue.jpg"] = "c.jpg"
  expect files(links).map((path, picture) => "{path} {picture}")
    == ["etna.png b.png", "compare/etna/main.png b.png", "compare/etna/blue.jpg c.jpg"]

  links["etna/pinned/main.png"] = "b.png"
  expect files(links).keys() == ["etna.png"]
}
