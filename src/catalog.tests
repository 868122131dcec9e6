fn Catalog.export(edit self, path: Str, picture: Str, second: u8) {
  @record(path, picture, Place { video: "v", alternative: "main" }, Moment.from_seconds(second))
}

fn Catalog.delete(edit self, path: Str) { @forget_files(Set.of([copy path])) }
fn Catalog.current(self) -> Id? { @choices().get("v") }

fn with_three() -> Catalog {
  var catalog = Catalog {}
  catalog.export("final", "a", 1)
  catalog.export("final3", "c", 3)
  catalog.export("final2", "b", 2)
  catalog
}

test "deleting falls back to the newest survivor, and then to nothing" {
  var catalog = with_three()
  expect catalog.current() == "c"
  catalog.delete("final2")
  catalog.delete("final3")
  expect catalog.current() == "a"
  catalog.delete("final")
  expect catalog.current() is none
}

test "an old picture stays old when it's touched, copied or restored" {
  var catalog = with_three()
  catalog.export("final", "a", 4)
  catalog.export("final4", "a", 5)
  catalog.delete("final2")
  catalog.export("final2", "b", 6)
  expect catalog.current() == "c"
}

test "of two that were made at once, the later arrival is newer" {
  var catalog = with_three()
  catalog.export("final4", "d", 3)
  catalog.export("copy", "c", 3)
  expect catalog.current() == "d"
}

test "a pin outlasts newer exports and its own file" {
  var catalog = with_three()
  catalog.pin("v", "b")
  catalog.export("final2", "d", 4)
  expect catalog.current() == "b"
  catalog.release("v")
  expect catalog.current() == "d"
}
