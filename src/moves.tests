fn links(paths: [Str]) -> Links { Map.of(paths, path => (copy path, copy "a.png")) }

fn moved(from: Str, to: Str) -> Move {
  Move { picture: "a.png", from: Spot.of(from), to: Spot.of(to) else panic("a valid path") }
}

test "links to one picture are matched with where each came from" {
  ledger = Ledger { placed: links(["v/CURRENT.png", "v/main.png", "v/revisions/main 1.png"]) }
  expect ledger.moves(links(["v/CURRENT.png", "v/dark.png", "v/pinned/main.png"]))
    == [moved("v/revisions/main 1.png", "v/dark.png"), moved("v/main.png", "v/pinned/main.png")]
}

test "half-finished work isn't a move" {
  ledger = Ledger { placed: links(["v/main.png"]), planned: links(["w/main.png"]) }
  expect ledger.moves(links(["v/main.png", "w/main.png"])).is_empty()
  expect ledger.moves(links([each("v/main.png", "w/main.png")])).is_empty()
}
