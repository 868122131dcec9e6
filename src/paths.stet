// Helpers for paths. Those that are text are relative to a folder, with slashes between their
// names.
import io

pub fn file_name(path: Str) -> Str { path.cut_last('/').1 else path }

// Returns the file's name without its extension.
pub fn stem(path: Str) -> Str { file_name(path).cut_last('.').0 }

pub fn is_hidden(path: Str) -> Bool { file_name(path).starts_with(".") }

// The last few can't be checked, and are listed so that the artist is told why they're left out.
const extensions = ["png", "jpg", "jpeg", "gif", "webp", "bmp", "tif", "tiff", "avif", "heic"]

pub fn has_picture_extension(path: Str) -> Bool {
  (_, some(extension)) = path.cut_last('.') else return false
  extensions.has(extension.lower_ascii())
}

pub fn is_below(path: Str, folder: Str) -> Bool { path.starts_with("{folder}/") }

pub fn beside(path: Str, name: Str) -> Text { "{path.trim_suffix(file_name(path))}{name}" }

// For a/b/c that's the top folder itself, a and a/b.
pub fn folders_above(path: Str) -> List<Text> {
  steps = path.split('/').list()
  List.filled_by(steps.size, count => steps[..count].join("/"))
}

pub fn folders_above_all(paths: [Text]) -> Set<Text> {
  Set.of(paths.flat_map(path => folders_above(path)))
}

pub fn are_nested(one: Path, other: Path) -> Bool {
  io.is_within(one, other) or io.is_within(other, one)
}

// Someone may have put a link of their own in place of a folder above `path`, or given one a name
// that this disk refuses.
pub fn is_folder(top: io.Folder, path: Str) -> Bool {
  stat = top.stat(path) catch io.Error { reason: :link | :invalid, .. } { return false }
  stat?.kind == :folder
}

// Returns the first of "recovered 1", "recovered 2" and so on that's free beside `neighbor`.
pub fn recovery_path(top: io.Folder, neighbor: Str) -> Text {
  var number = 1
  while top.exists(beside(neighbor, "recovered {number}")) { number += 1 }
  beside(neighbor, "recovered {number}")
}
