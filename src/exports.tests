import system { FakeDisk }
import ./samples { half_a_picture, picture }

with Fs, Disk, FileInfo, FileControl = FakeDisk.new()

fn look(earlier: Stamps = Stamps()) -> Survey {
  Source { folder: io.Folder.open_to_read("in"), settle: 1s }.survey(
    earlier,
    Catalog(),
    (_, _) => {},
  )
}

fn Survey.paths(self) -> List<Text> { @found.map(export => export.path) }

test "only whole pictures in visible files are found, and only once" {
  for path in ["a/final.PNG", ".final.png", ".trash/final.png", "final.png.part", "final.psd"] {
    Fs.write_file("in/{path}", picture(path))
  }

  Fs.write_file("in/crashed.png", half_a_picture())
  first = look()
  expect first.paths() == ["a/final.PNG"]
  expect first.problems == ["crashed.png isn't a whole PNG, JPEG, GIF, WebP or BMP picture"]
  expect look(first.stamps) == Survey { stamps: first.stamps }
  io.remove("in/a/final.PNG")
  expect look(first.stamps).gone.keys() == ["a/final.PNG"]
}

test "a file waits until its writer has closed it" {
  Fs.write_file("in/final.png", picture("a"))
  writer = io.open_to_write("in/final.png")
  first = look()
  expect first.found.is_empty() and first.problems == ["final.png is still open for writing"]
  writer.close()
  expect look(first.stamps).paths() == ["final.png"]
}

test "a file waits until it has stopped changing" {
  Fs.write_file("in/final.png", picture("raw"))
  (first, _) = tasks.all(
    () => look(),
    () => {
      _ = tasks.sleep(500ms)
      io.save("in/final.png", picture("optimized"))
    },
  )

  expect first.found.is_empty() and first.is_unsettled
  expect look(first.stamps).paths() == ["final.png"]
}

test "files in a folder that can't be read don't count as deleted" {
  Fs.write_file("in/a/final.png", picture("a"))
  first = look()
  file_details.chmod("in/a", 0)
  second = look(first.stamps)
  expect second.gone.is_empty() and second.stamps == first.stamps and second.problems.size == 1
}

type Obstacle = open | being_overwritten | denied

test "a renamed file isn't gone until it has been read under its new name" {
  Fs.write_file("in/final.png", picture("a"))
  first = look()
  io.rename("in/final.png", "in/final2.png")
  obstacle = each(Obstacle.all)
  writer = io.open_to_write(if obstacle == :denied { "elsewhere" } else { "in/final2.png" })
  if obstacle == :being_overwritten { writer.resize(20) }
  if obstacle == :denied { file_details.chmod("in/final2.png", 0) }
  second = look(first.stamps)
  expect second.gone.is_empty() and second.stamps == first.stamps and second.problems.size == 1

  writer.close()
  file_details.chmod("in/final2.png", 0o644)
  expect look(second.stamps).gone.keys() == ["final.png"]
}

test "a deleted file is gone, even if one that can't be read has its inode number" {
  Fs.write_file("in/final.png", picture("a"))
  first = look()
  io.remove("in/final.png")
  Fs.write_file("in/other.png", picture("other"))
  expect file_details.metadata("in/other.png", true)?.inode == first.stamps["final.png"].inode
  file_details.chmod("in/other.png", 0)
  expect look(first.stamps).gone.keys() == ["final.png"]
}

fn stamp_at(modified: Int, changed: Int) -> Stamp {
  Stamp {
    inode: 1,
    size: 1,
    modified: FileTime.from_seconds(modified),
    changed: FileTime.from_seconds(changed),
  }
}

// The file last changed at 50. `seen` is when the earlier file with its inode number last did.
fn second_made(modified: Int, born: Int, seen: Int?) -> Int {
  before = seen.map(second => stamp_at(second, second))
  time_made(stamp_at(modified, 50), Moment.from_seconds(born), before).seconds()
}

test "a touch, a copy or a date in the future doesn't make a picture younger" {
  expect second_made(50, born: 10, seen: none) == 10
  expect second_made(50, born: 10, seen: 9) == 10
  expect second_made(10, born: 50, seen: none) == 10
  expect second_made(50, born: 10, seen: each(10, 20)) == 50
  expect second_made(9999, born: 10, seen: 20) == 50
}

test "a file in another format is refused without being read whole" {
  Fs.write_file("in/layers.tif", "II*".repeat(100))
  source = Source { folder: io.Folder.open_to_read("in"), settle: 1s }
  first = look()
  expect first.found.is_empty() and first.problems.size == 1
  expect source.read("layers.tif", first.stamps["layers.tif"]).0.size == pictures.signature_size
}

test "a picture can be read again from a file that's renamed and open" {
  Fs.write_file("in/final.png", picture("a"))
  seen = look().stamps["final.png"]
  source = Source { folder: io.Folder.open_to_read("in"), settle: 1s }
  io.rename("in/final.png", "in/final2.png")
  writer = io.open_to_write("in/final2.png")
  expect source.read_again("final.png", seen)?.contents == picture("a")
  writer.resize(20)
  expect source.read_again("final.png", seen) is none
  io.remove("in/final2.png")
  expect source.read_again("final.png", seen) fails io.Error { reason: :missing, .. }
}
