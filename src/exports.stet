// Finds out what has changed in the exports folder. It goes by what's there and not by events, so
// it works the same after the watcher was off.
part surveying

import file_details
import io
import json { Json }
import system { FileTime }
import tasks
import unix
import ./catalog { Catalog }
import ./paths { has_picture_extension, is_hidden, stem }
import ./pictures { Id, Whole }
import ./words

// Tells whether a file has to be read again. A program can put `modified` back, but not `changed`.
pub data Stamp {
  inode: Int,
  size: Int,
  modified: FileTime,
  changed: FileTime,

  // No listing matches such a stamp. The file was read before it had settled or while it was open,
  // or else its picture's copy has been removed and has to be made again.
  must_read_again: Bool = false,
}

pub Stamp is Json { must_read_again as "is_provisional" }
pub type Stamps = Map<Text, Stamp>

pub fn Stamp.of(file: unix.Metadata) -> Stamp {
  Stamp { inode: file.inode, size: file.size, modified: file.modified, changed: file.changed }
}

// A rename or a change of permissions leaves these alone.
fn Stamp.looks_like(self, other: Stamp) -> Bool {
  @size == other.size and @modified == other.modified
}

pub data Export {
  path: Text,
  picture: Id,
  made: Moment,
  filled: Moment,  // when this file got the picture, which a copy can't backdate
  renamed_from: Text? = none,
}

pub data Survey {
  stamps: Stamps,            // to pass to the next survey
  found: List<Export> = [],  // the whole pictures in new or changed files, oldest first
  gone: Set<Text> = Set(),
  problems: List<Text> = [],
  is_unsettled: Bool = false,  // something was still changing, so look again soon
}

// `settle` is how long a file has to stay unchanged before a new picture is taken from it.
pub data Source { folder: io.Folder, settle: Duration }

pub fn is_export(path: Str) -> Bool { has_picture_extension(path) and not is_hidden(path) }

fn sort_oldest_first(edit found: List<Export>) {
  var first_filled = Map<Id, Moment>()
  for export in found {
    edit first = first_filled.get_or_insert(export.picture, export.filled)
    first = min(first, export.filled)
  }

  // Sorts are stable, so if dates tie, originals come before copies, and then the names decide.
  found.sort_by(export => {
    is_copy = export.filled > first_filled[export.picture]
    (is_copy, numbers_in(export.path), export.path.size)
  })

  found.sort_by(export => export.made)
}

pub spec fn is_oldest_first(found: [Export]) -> Bool {
  every later in 0..found.size {
    every at in 0..later { found[at].made <= found[later].made }
  }
}

// `before` is the earlier stamp with this file's inode number. A disk gives a deleted file's number
// to the next new one, which only its later birth tells apart.
fn was_seen(born: Moment?, before: Stamp?) -> Bool {
  seen = before else return false
  not (born is some(birth) and birth > seen.changed.moment())
}

// `touch` can't change a file's birth time, and `cp -p` keeps an old export's modification time, so
// the earliest time is the true one. But a file that was seen before was born with another picture.
fn time_made(stamp: Stamp, born: Moment?, before: Stamp?) -> Moment {
  // However a new file was touched, its picture is no younger than the file.
  claim if born is some(birth)
      and (before is none or before is some(seen) and seen.changed.moment() < birth) {
    result <= birth
  }

  // A date that a copy kept counts, and a date in the future doesn't.
  claim result <= stamp.modified.moment() and result <= stamp.changed.moment()

  // A picture is never made older than that, and one that overwrote a known file is dated then.
  claim result == stamp.modified.moment()
    or result == stamp.changed.moment()
    or (born == result and not (before is some(seen) and result <= seen.changed.moment()))

  written = min(stamp.modified.moment(), stamp.changed.moment())
  if born is some(birth) and not was_seen(born, before) { min(birth, written) } else { written }
}

fn numbers_in(path: Str) -> List<u64> { words.split(stem(path)).filter_map(word => word.to_u64()) }

data Listing { stamps: Stamps = Stamps(), problems: List<Text> = [] }

// Files in a subfolder that can't be read keep their earlier stamps, since they may still be there.
fn Source.list(self, earlier: Stamps) -> Listing {
  var listing = Listing {}
  entries = @folder.walk(enter: below => not is_hidden(below), on_failure: (below, e) => {
    listing.problems.push(e.unquoted())
    for path, stamp in earlier {
      if path.starts_with("{below}/") { listing.stamps[path] = stamp }
    }
  })

  for entry in entries {
    if entry.stat.kind != :file or not is_export(entry.name) { continue }
    file = file_details.metadata_in(@folder, entry.name) else continue
    listing.stamps[entry.name] = Stamp.of(file)
  }

  listing
}

// Returns a file's contents, and its birth time if the disk records that. Fails with :busy if some
// program has it open for writing, and with :changed if it no longer has this stamp.
fn Source.read(self, path: Str, stamp: Stamp) -> (List<u8>, Moment?) {
  if @folder.is_open_for_writing(path) == true { fail @folder.error(path, :busy) }
  @read_even_if_open(path, stamp)
}

fn Source.read_even_if_open(self, path: Str, stamp: Stamp) -> (List<u8>, Moment?) {
  file = @folder.open(path)

  // A layered TIFF may be huge, and its first bytes are enough to refuse it.
  start = file.read_exact(0, pictures.signature_size) else []
  contents = if pictures.has_signature(start) { file.read_all() } else { start }
  if Stamp.of(file_details.metadata_of(file)) != stamp { fail file.error(:changed) }
  (contents, birth_of(file))
}

// Returns the picture that's now in the file that was `seen` at `path`, even if it has been renamed
// or is open for writing. So that's only good for getting back a picture whose id is known.
pub fn Source.read_again(self, path: Str, seen: Stamp) -> Whole? {
  contents = @folder.read(path) catch io.Error { reason: :missing, .. } {
    renamed =
      @list(Stamps()).stamps.entry_list().first_where(file => file.value.inode == seen.inode)?.key
    @folder.read(renamed else fail @folder.error(path, :missing))
  }

  Whole.of(contents)
}

fn birth_of(file: io.File) -> Moment? {
  match FileInfo.id_of(file.handle) {
    :ok(identity) => identity.created.map(nanos => FileTime.from_nanos(nanos).moment())
    :unsupported => none
    :failed(reason) => fail file.error(reason)
  }
}
