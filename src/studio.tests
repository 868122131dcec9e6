// What the artist does and the creator sees, on a simulated machine with the folders in and tidy.
import file_details
import io
import system { FileTime }
import unix
import server/scenarios { main_host, wait }
import ./samples

// The simulated disk has no birth times, so `write` notes each new file's in this attribute.
pub const birth_attribute = "user.born"

pub fn on_disk(act: fn() fails io.Error) {
  wait(10ms)
  main_host().run_function(() => act() catch e { panic("{e}") })
}

pub fn write(path: Str, contents: [u8]) {
  on_disk(() => {
    here().make_folders(path.cut_last('/').0)
    is_new = not here().exists(path)
    file = here().open_to_write(path)
    if is_new {
      born = file_details.metadata_of(file).changed
      expect FileControl.set_attribute(file.handle, birth_attribute, "{born}") is :done
    }

    file.resize(0)
    file.add(contents)
    file.sync()
  })
}

pub fn export(name: Str, label: Str) { write("in/{name}", samples.picture(label)) }

// Does what an exporter does that hasn't closed its file yet.
pub fn hold_open(path: Str) -> io.File {
  main_host().run_function(() => here().open_to_write(path) catch e { panic("{e}") })
}

pub fn touch(path: Str) {
  on_disk(() => file_details.set_metadata(here(), path, modified: FileTime.of(Clock.now())))
}

pub fn set_date(path: Str, modified: FileTime) {
  on_disk(() => file_details.set_metadata(here(), path, modified: modified))
}

pub fn set_mode(path: Str, mode: Int) {
  on_disk(() => file_details.chmod(system.any_path(path), mode))
}

// Does what `cp` does, or with `keeps_date`, `cp -p`.
pub fn duplicate(from: Str, to: Str, keeps_date: Bool) {
  write(to, scenarios.read_file_bytes(from) else panic("{from} is missing"))
  if keeps_date { set_date(to, metadata(from).modified) }
}

pub fn inode_of(path: Str) -> Int { metadata(path).inode }

// Returns what would show that anything below `folder` was written again or touched.
pub fn stamps_in(folder: Str) -> List<Text> {
  everything_in(folder).keys().map(path => {
    file = metadata("{folder}/{path}")
    "{path} {file.inode} {file.modified} {file.changed}"
  })
}

fn metadata(path: Str) -> unix.Metadata {
  main_host()
    .run_function(() => file_details.metadata_of(here().open(path)) catch e { panic("{e}") })
}

pub fn move(from: Str, to: Str) {
  on_disk(() => {
    here().make_folders(to.cut_last('/').0)
    here().rename(from, to)
  })
}

pub fn make_link(path: Str, target: Str) {
  on_disk(() => {
    here().make_folders(path.cut_last('/').0)
    file_details.make_symlink_below(here(), path, target)
  })
}

pub fn delete(path: Str) { on_disk(() => here().remove_tree(path)) }

// Returns the label of the picture that opening this link gives.
pub fn shown(link: Str) -> Text? {
  main_host().run_function(() => label_at(system.any_path("tidy/{link}")) catch e { panic("{e}") })
}

fn label_at(path: Path) -> Text? {
  contents = io.read(path) catch io.Error { reason: :missing, .. } { return none }
  samples.label_of(contents)
}

pub fn names_in(folder: Str) -> List<Text> {
  main_host().run_function(() => here().list_names(folder) catch e { panic("{e}") })
}

// Returns what each link in a video's pinned/ shows.
pub fn pinned_in(video: Str) -> List<Text> {
  names_in("tidy/{video}/pinned").map(name => shown("{video}/pinned/{name}") else "nothing")
}

// Returns each link in a video's revisions/, with what it shows.
pub fn revisions_of(video: Str) -> List<Text> {
  folder = "{video}/revisions"
  names_in("tidy/{folder}").map(name => "{name}: {shown("{folder}/{name}") else "nothing"}")
}

// Returns the labels of the pictures that the tidy folder has copies of, in order.
pub fn copied() -> List<Text> {
  folder = ".realfinal/copies"
  names_in("tidy/{folder}").map(name => shown("{folder}/{name}") else "nothing").sorted()
}

fn here() -> io.Folder { io.Folder.open_to_edit(".") }

// Returns what each file below `folder` holds, and where each link leads, hidden ones included.
pub fn everything_in(folder: Str) -> Map<Text, Text> {
  main_host().run_function(() => read_tree(here().subfolder(folder)) catch e { panic("{e}") })
}

pub fn links_in(folder: Str) -> Map<Text, Text> {
  var links = everything_in(folder)
  links.retain((path, _) => not path.starts_with(".realfinal/"))
  links
}

fn read_tree(folder: io.Folder) -> Map<Text, Text> {
  var found = Map<Text, Text>()
  for entry in folder.walk(enter: _ => true) {
    if entry.stat.kind == :file { found[entry.name] = folder.read(entry.name).utf8_lossy() }
    if entry.stat.kind == :link {
      found[entry.name] = file_details.link_target_in(folder, entry.name).utf8_lossy()
    }
  }

  found
}

// Lists what isn't hidden in a delivery folder: each file with its picture's label, each link and
// each empty folder.
pub fn delivered(folder: Str = "out") -> List<Text> {
  main_host().run_function(() => {
    describe(io.Folder.open_to_read(system.any_path(folder))) catch e { panic("{e}") }
  })
}

fn describe(folder: io.Folder) -> List<Text> {
  var lines = List<Text>()
  for entry in folder.walk(enter: below => not below.starts_with(".")) {
    path = entry.name
    if path.starts_with(".") { continue }
    match entry.stat.kind {
      :file => lines.push("{path}: {samples.label_of(folder.read(path))}")
      :folder => if folder.list_names(path).is_empty() { lines.push("{path}: empty") }
      else => lines.push("{path}: link")
    }
  }

  lines
}
