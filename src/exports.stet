// Finds out what has changed in the exports folder. It goes by what's there and not by events, so
// it works the same after the watcher was off.
import file_details
import io
import json { Json }
import system { FileTime }
import tasks
import unix
import ./catalog { Catalog }
import ./names
import ./pictures { Id, Whole }
import ./words

// Tells whether a file has to be read again. A program can put `modified` back, but not `changed`.
pub data Stamp {
  inode: Int,
  size: Int,
  modified: FileTime,
  changed: FileTime,
  is_provisional: Bool = false,  // it was read before it had settled, or while it was open
}

pub Stamp is Json
pub type Stamps = Map<Text, Stamp>

pub fn Stamp.of(file: unix.Metadata) -> Stamp {
  Stamp { inode: file.inode, size: file.size, modified: file.modified, changed: file.changed }
}

// A rename or a change of permissions leaves these alone.
fn Stamp.looks_like(self, other: Stamp) -> Bool {
  @size == other.size and @modified == other.modified
}

pub data Export {
  path: Text,
  picture: Id,
  made: Moment,
  filled: Moment,  // when this file got the picture, which a copy can't backdate
  renamed_from: Text? = none,
}

fn Export.of(path: Str, picture: Str, stamp: Stamp, born: Moment?, before: Stamp?) -> Export {
  filled = if born is some(birth) and not was_seen(born, before) {
    birth
  } else {
    stamp.changed.moment()
  }

  Export { path, picture, made: time_made(stamp, born, before), filled }
}

// A new or changed file that can't be taken yet. `before` is the earlier stamp with its inode
// number.
data Delayed { path: Text, stamp: Stamp, before: Stamp? }

pub data Survey {
  stamps: Stamps,            // to pass to the next survey
  found: List<Export> = [],  // the whole pictures in new or changed files, oldest first
  gone: Set<Text> = Set(),
  problems: List<Text> = [],
  is_unsettled: Bool = false,  // something was still changing, so look again soon
}

// `settle` is how long a file has to stay unchanged before a new picture is taken from it.
pub data Source { folder: io.Folder, settle: Duration }

// The last few can't be checked, and are listed so that the artist is told why they're left out.
const extensions = ["png", "jpg", "jpeg", "gif", "webp", "bmp", "tif", "tiff", "avif", "heic"]

pub fn is_export(path: Str) -> Bool {
  (_, some(extension)) = path.cut_last('.') else return false
  not names.is_hidden(path) and extensions.has(extension.lower_ascii())
}

// Reads the files that differ from their `earlier` stamps, and passes each picture to `keep` with
// its path.
pub fn Source.survey<E>(
  self,
  earlier: Stamps,
  known: Catalog,
  keep: fn(Str, Whole) fails E,
) -> Survey {
  claim if succeeds { is_oldest_first(result.found) }

  first = @list(earlier)
  if first.stamps == earlier { return first }
  if tasks.sleep(@settle) is not :woke { fail @folder.error("", :canceled) }
  second = @list(earlier)

  var survey = Survey { stamps: earlier, problems: second.problems }, is_moving = false
  earlier_paths = Map.of_pairs(earlier.map((path, stamp) => (stamp.inode, path)))

  // The inode numbers of known files that may have a new name, under which they haven't been read.
  var unread = Set.of(first.stamps.filter_map((path, stamp) => {
    if second.stamps.has(path) { none } else { stamp.inode }
  }))

  var delayed = List<Delayed>(), taken = Set<Id>()
  changed = second.stamps.keys().filter(path => earlier.get(path) != second.stamps[path])
  settled_first = changed.sorted_by(path => first.stamps.get(path) != second.stamps[path])
  for path in settled_first {
    stamp = second.stamps[path]
    is_settled = first.stamps.get(path) == stamp
    if not is_settled { survey.is_unsettled = true }
    earlier_path = earlier_paths.get(stamp.inode)
    before = earlier_path.map(from => earlier[from])
    (contents, born) = @read(path, stamp) catch e {
      match e.reason {
        :missing => (is_moving, survey.is_unsettled) = (true, true)
        :changed => survey.is_unsettled = true
        :busy => survey.problems.push("{path} is still open for writing")
        else => survey.problems.push(e.unquoted())
      }

      delayed.push(Delayed { path, stamp, before })
      continue
    }

    is_unfilled = pictures.looks_unfilled(contents)
    whole = Whole.of(contents)

    // A known picture needn't settle, or a rename would look like a deletion for a while. Nor need
    // one that was just taken from another file, or it could get the date of a copy.
    is_known = whole is some(seen) and (known.revisions.has(seen.id) or taken.has(seen.id))
    if not is_settled and not is_known {
      if was_seen(born, before) { unread.add(stamp.inode) }
      continue
    }

    survey.stamps[path] = Stamp { ..stamp, is_provisional: not is_settled }
    unread.swap_remove(stamp.inode)
    picture = whole else {
      survey.problems.push(refusal(path, is_unfilled))
      continue
    }

    keep(path, picture)
    taken.add(picture.id)
    var export = Export.of(path, picture.id, stamp, born, before)
    if earlier_path is some(from)
        and was_seen(born, before)
        and known.files.get(from) == picture.id
        and second.stamps.get(from)?.inode != stamp.inode {
      export.renamed_from = from
    }

    survey.found.push(export)
  }

  // A file that's renamed while its folder is listed can be missing under both names.
  listed = Set.of(second.stamps.map((_, stamp) => stamp.inode))
  unlisted = first.stamps.filter_map((path, stamp) => {
    if listed.has(stamp.inode) { return none }
    Delayed { path, stamp, before: earlier_paths.get(stamp.inode).map(from => earlier[from]) }
  })

  doubted = @find_originals(edit survey, delayed + unlisted, known)
  survey.found.retain(export => not doubted.has(export.path))
  for path, original in doubted {
    survey.problems.push("{path} may be a copy of {original}, so it waits until that can be read")
    survey.stamps.swap_remove(path)
    if earlier.get(path) is some(seen) { survey.stamps[path] = seen }
    stamp = second.stamps[path]
    before = earlier_paths.get(stamp.inode).map(from => earlier[from])
    delayed.push(Delayed { path, stamp, before })
  }

  // The inode numbers of known files that can't be taken yet.
  var waiting = Set<Int>()
  for file in delayed {
    if file.before is some(seen) and @is_same_file(file.path, file.stamp, seen) {
      waiting.add(file.stamp.inode)
    }
  }

  // A file that moved again before it was read may be one of those that seem to be gone.
  if not is_moving {
    for path, stamp in earlier {
      if second.stamps.has(path) or waiting.has(stamp.inode) { continue }
      if unread.has(stamp.inode) { survey.is_unsettled = true } else { survey.gone.add(path) }
    }

    survey.stamps.retain((path, _) => not survey.gone.has(path))
  }

  sort_oldest_first(edit survey.found)
  survey
}

// A new picture may have come from a copy of a delayed file. So each of those that holds one is
// added to the survey, to give the picture its date and its name. Returns the exports for which
// that can't be told, each with the file that may be its original.
fn Source.find_originals(
  self,
  edit survey: Survey,
  delayed: [Delayed],
  known: Catalog,
) -> Map<Text, Text> {
  fresh = survey.found.filter(export => not known.revisions.has(export.picture))
  sizes = Set.of(fresh.map(export => survey.stamps[export.path].size))
  ids = Set.of(fresh.map(export => copy export.picture))
  var unreadable = List<Delayed>()
  for file in delayed {
    Delayed { path, stamp, before } = file
    if not sizes.has(stamp.size) or (before is some(seen) and stamp.looks_like(seen)) { continue }
    (contents, born) = @read_even_if_open(path, stamp) catch _ {
      unreadable.push(file)
      continue
    }

    if Whole.of(contents) is some(whole) and ids.has(whole.id) {
      survey.stamps[path] = Stamp { ..stamp, is_provisional: true }
      survey.found.push(Export.of(path, whole.id, stamp, born, before))
    }
  }

  if unreadable.is_empty() { return Map() }

  // Only sizes can be compared, so an export is let through if being a copy wouldn't alter its
  // rank.
  made = Map.of(delayed, file => (copy file.path, @date_of(file)))
  by_size = unreadable.sorted_by(file => made[file.path]).group_by(file => file.stamp.size)
  var dates = known.revisions.map((_, revision) => revision.made)
  dates += fresh.map(export => export.made) + made.values()
  dates.sort()
  Map.of_pairs(fresh.filter_map(export => {
    oldest = try by_size.get(survey.stamps[export.path].size)?.first()

    // Two of the dates from the one file's to the other's are their own.
    spanned = dates.partition_point(date => date <= export.made)
      - dates.partition_point(date => date < made[oldest.path])
    if spanned > 2 { (copy export.path, copy oldest.path) } else { none }
  }))
}

fn Source.date_of(self, file: Delayed) -> Moment {
  born = birth_of(@folder.open(file.path)) catch _ { none }
  time_made(file.stamp, born, file.before)
}

fn sort_oldest_first(edit found: List<Export>) {
  var first_filled = Map<Id, Moment>()
  for export in found {
    edit first = first_filled.get_or_insert(export.picture, export.filled)
    first = min(first, export.filled)
  }

  // Sorts are stable, so if dates tie, originals come before copies, and then the names decide.
  found.sort_by(export => {
    is_copy = export.filled > first_filled[export.picture]
    (is_copy, numbers_in(export.path), export.path.size)
  })

  found.sort_by(export => export.made)
}

pub spec fn is_oldest_first(found: [Export]) -> Bool {
  every later in 0..found.size {
    every at in 0..later { found[at].made <= found[later].made }
  }
}

fn refusal(path: Str, is_unfilled: Bool) -> Text {
  if is_unfilled {
    "{path} ends in blank bytes, so it may be unfinished (if it's done, export it as a PNG)"
  } else {
    "{path} isn't a whole PNG, JPEG, GIF, WebP or BMP picture"
  }
}

// `before` is the earlier stamp with this file's inode number. A disk gives a deleted file's number
// to the next new one, which only its later birth tells apart.
fn was_seen(born: Moment?, before: Stamp?) -> Bool {
  seen = before else return false
  not (born is some(birth) and birth > seen.changed.moment())
}

// `touch` can't change a file's birth time, and `cp -p` keeps an old export's modification time, so
// the earliest time is the true one. But a file that was seen before was born with another picture.
fn time_made(stamp: Stamp, born: Moment?, before: Stamp?) -> Moment {
  // However a new file was touched, its picture is no younger than the file.
  claim if born is some(birth)
      and (before is none or before is some(seen) and seen.changed.moment() < birth) {
    result <= birth
  }

  // A date that a copy kept counts, and a date in the future doesn't.
  claim result <= stamp.modified.moment() and result <= stamp.changed.moment()

  // A picture is never made older than that, and one that overwrote a known file is dated then.
  claim result == stamp.modified.moment()
    or result == stamp.changed.moment()
    or (born == result and not (before is some(seen) and result <= seen.changed.moment()))

  written = min(stamp.modified.moment(), stamp.changed.moment())
  if born is some(birth) and not was_seen(born, before) { min(birth, written) } else { written }
}

fn numbers_in(path: Str) -> List<u64> {
  words.split(names.stem(path)).filter_map(word => word.to_u64())
}

// Files in a subfolder that can't be read keep their earlier stamps, since they may still be there.
fn Source.list(self, earlier: Stamps) -> Survey {
  var listing = Survey { stamps: Stamps() }
  entries = @folder.walk(enter: below => not names.is_hidden(below), on_failure: (below, e) => {
    listing.problems.push(e.unquoted())
    for path, stamp in earlier {
      if path.starts_with("{below}/") { listing.stamps[path] = stamp }
    }
  })

  for entry in entries {
    if entry.stat.kind != :file or not is_export(entry.name) { continue }
    file = file_details.metadata_in(@folder, entry.name) else continue
    listing.stamps[entry.name] = Stamp.of(file)
  }

  listing
}

// Returns a file's contents, and its birth time if the disk records that. Fails with :busy if some
// program has it open for writing, and with :changed if it no longer has this stamp.
fn Source.read(self, path: Str, stamp: Stamp) -> (List<u8>, Moment?) {
  if @folder.is_open_for_writing(path) == true { fail @folder.error(path, :busy) }
  @read_even_if_open(path, stamp)
}

fn Source.read_even_if_open(self, path: Str, stamp: Stamp) -> (List<u8>, Moment?) {
  file = @folder.open(path)

  // A layered TIFF may be huge, and its first bytes are enough to refuse it.
  start = file.read_exact(0, pictures.signature_size) else []
  contents = if pictures.has_signature(start) { file.read_all() } else { start }
  if Stamp.of(file_details.metadata_of(file)) != stamp { fail file.error(:changed) }
  (contents, birth_of(file))
}

// Returns the picture that's now in the file that was `seen` at `path`, even if it has been renamed
// or is open for writing. So that's only good for getting back a picture whose id is known.
pub fn Source.read_again(self, path: Str, seen: Stamp) -> Whole? {
  contents = @folder.read(path) catch io.Error { reason: :missing, .. } {
    renamed =
      @list(Stamps()).stamps.entry_list().first_where(file => file.value.inode == seen.inode)?.key
    @folder.read(renamed else fail @folder.error(path, :missing))
  }

  Whole.of(contents)
}

// Tells whether a file that can't be read is the one that was `seen` with its inode number.
fn Source.is_same_file(self, path: Str, stamp: Stamp, seen: Stamp) -> Bool {
  born = birth_of(@folder.open(path)) catch _ { return stamp.looks_like(seen) }
  was_seen(born, seen)
}

fn birth_of(file: io.File) -> Moment? {
  match FileInfo.id_of(file.handle) {
    :ok(identity) => identity.created.map(nanos => FileTime.from_nanos(nanos).moment())
    :unsupported => none
    :failed(reason) => fail file.error(reason)
  }
}
