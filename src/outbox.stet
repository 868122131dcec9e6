// The delivery folder on disk. Other people work in it too, and at any moment.
import codec
import io
import sha256
import ./pictures { Hash }
import ./tidy { folders_above }

pub type Outbox { folder: io.Folder }

pub fn Outbox.open(path: Path) -> Outbox { Outbox { folder: io.Folder.open_or_create(path) } }

pub fn Outbox.name_of(self, path: Str) -> Text { @folder.name_of(path) }

pub data Found {
  files: Map<Text, Hash> = Map(),  // the ordinary files that could be read
  unreadable: Set<Text> = Set(),   // those that may not be
  folders: Set<Text> = Set(),
  others: Set<Text> = Set(),
  failures: Map<Text, Text> = Map(),  // why nothing is known of a file, or of what's in a folder
}

// Finds out what has each of these paths, and the paths above them. Nothing else is opened.
pub fn Outbox.survey(self, paths: Set<Text>) -> Found {
  above = Set.of(paths.keys().flat_map(path => folders_above(path)))
  var found = Found {}
  entries = @folder.walk(enter: below => above.has(below), on_failure: (below, e) => {
    found.failures[below] = e.unquoted()
  })

  for entry in entries {
    path = entry.name
    if entry.stat.kind == :folder {
      found.folders.add(path)
    } else if entry.stat.kind == :file and paths.has(path) {
      hash = @hash_at(path) catch e {
        if e.reason != :missing { found.failures[path] = e.unquoted() }
        continue
      }

      if hash is some(held) { found.files[path] = held } else { found.unreadable.add(path) }
    } else {
      found.others.add(path)
    }
  }

  found
}

// Returns the path of whatever has this file's place, or that of a folder above it.
pub fn Found.occupant(self, path: Str) -> Text? {
  if @files.has(path) or @unreadable.has(path) or @folders.has(path) or @others.has(path) {
    return path
  }

  folders_above(path).first_where(above => @others.has(above))
}

pub fn Found.is_unknown(self, path: Str) -> Bool {
  @failures.has(path) or folders_above(path).any(above => @failures.has(above))
}

// Returns none unless what's there is an ordinary file that may be read.
fn Outbox.hash_at(self, path: Str) -> Hash? {
  file = @folder.open(path) catch e {
    if e.reason is :link | :is_folder | :not_file | :denied { return none }
    fail e
  }

  var hash = sha256.Sha256()
  file.read_with(chunk => hash.add(chunk))
  codec.hex(hash.digest())
}

// Returns false if someone has just put something in the way.
pub fn Outbox.put(self, path: Str, contents: [u8]) -> Bool {
  {
    if path.cut_last('/') is (parent, some(_)) { @folder.make_folders(parent) }
    @folder.save_new(path, contents)
    true
  } catch io.Error { reason: :exists | :link | :not_folder, .. } {
    false
  }
}
