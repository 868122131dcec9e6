// The delivery folder on disk. Other people work in it too, and at any moment.
import codec
import file_details
import file_trees
import io
import json { Json }
import sha256
import ./exports { Stamp }
import ./paths { file_name, folders_above, folders_above_all, is_folder, recovery_path }
import ./pictures { Hash, Whole }
import ./sender { Sender }

// Each tidy folder that delivers here has a private folder, whose name ends in its key.
const private_prefix = ".realfinal-delivery-"

pub type Outbox { folder: io.Folder, key: Text }

pub fn Outbox.open(path: Path, from: Sender) -> Outbox {
  out = Outbox { folder: io.Folder.open_or_create(path), key: from.key() }
  present = out.folder.list_names()
  earlier = present.first_where(name => {
    name.strip_prefix(private_prefix) is some(key) and from.had_key(key)
  })

  if earlier is some(name) and not present.has(out.private_folder()) {
    out.folder.rename_new(name, out.private_folder())
  }

  out
}

fn Outbox.private_folder(self) -> Text { "{private_prefix}{@key}" }

pub fn Outbox.receipts_file(self) -> Text { "{@private_folder()}/receipts.json" }

// Where a file waits just before it's put in its place, and just after it's taken out.
fn Outbox.spare(self) -> Text { "{@private_folder()}/spare" }

pub fn Outbox.read_receipts(self) -> List<u8>? {
  @folder.read(@receipts_file()) catch io.Error { reason: :missing, .. } { return none }
}

pub fn Outbox.save_receipts(self, contents: [u8]) {
  @folder.make_folders(@private_folder())
  @folder.save(@receipts_file(), contents)
}

pub fn Outbox.name_of(self, path: Str) -> Text { @folder.name_of(path) }

// What the files held when they were last read, so that a look needn't read every picture again.
// No file is destroyed on their word alone.
pub data Readings { by_path: Map<Text, Reading> = Map() }
pub data Reading { stamp: Stamp, hash: Hash }

pub Readings is Json { is_saved = true }

// Two edits can give a file the same times if they're this close, as on FAT.
const longest_tick = 2s

pub data Found {
  readings: Readings = Readings {},  // to pass to the next survey
  files: Map<Text, Hash> = Map(),    // the ordinary files that could be read
  unreadable: Set<Text> = Set(),     // those that may not be
  folders: Set<Text> = Set(),
  others: Set<Text> = Set(),
  failures: Map<Text, Text> = Map(),  // why nothing is known of a file, or of what's in a folder
}

// Finds out what has each of these paths, and the paths above them. Nothing else is opened.
pub fn Outbox.survey(self, paths: Set<Text>, earlier: Readings) -> Found {
  above = folders_above_all(paths.keys())
  var found = Found {}
  entries = @folder.walk(enter: below => above.has(below), on_failure: (below, e) => {
    found.failures[below] = e.unquoted()
  })

  for entry in entries {
    path = entry.name
    if entry.stat.kind == :folder {
      found.folders.add(path)
    } else if entry.stat.kind == :file and paths.has(path) {
      @identify(path, earlier, edit found) catch e {
        if e.reason != :missing { found.failures[path] = e.unquoted() }
      }
    } else {
      found.others.add(path)
    }
  }

  found
}

fn Outbox.identify(self, path: Str, earlier: Readings, edit found: Found) {
  now = Clock.now()
  stamp = Stamp.of(file_details.metadata_in(@folder, path) else return)
  hash = match earlier.by_path.get(path) {
    some(reading) if reading.stamp == stamp => copy reading.hash
    else => @hash_at(path) else {
      found.unreadable.add(path)
      return
    }
  }

  found.files[path] = hash
  if stamp.changed.moment() + longest_tick < now {
    found.readings.by_path[path] = Reading { stamp, hash }
  }
}

// Returns the path of whatever has this file's place, or that of a folder above it.
pub fn Found.occupant(self, path: Str) -> Text? {
  if @files.has(path) or @unreadable.has(path) or @folders.has(path) or @others.has(path) {
    return path
  }

  folders_above(path).first_where(above => @others.has(above))
}

pub fn Found.is_unknown(self, path: Str) -> Bool {
  @failures.has(path) or folders_above(path).any(above => @failures.has(above))
}

// Returns none unless what's there is an ordinary file that may be read, and isn't being cut short.
fn Outbox.hash_at(self, path: Str) -> Hash? {
  file = @folder.open(path) catch e {
    if e.reason is :link | :is_folder | :not_file | :denied { return none }
    fail e
  }

  var hash = sha256.Sha256()
  file.read_with(chunk => hash.add(chunk)) catch io.Error { reason: :busy, .. } { return none }
  codec.hex(hash.digest())
}

// Puts a picture at `path` in one step. Returns false, and leaves what's there, unless that's
// nothing or a file that holds `replaced`.
pub fn Outbox.put(self, path: Str, picture: Whole, replaced: Hash?) -> Bool {
  {
    @prepare_parent(path)
    @folder.save_new(@spare(), picture.contents)
    if replaced is some(hash) and @has(path) { return @swap_in(path, hash) }
    @folder.rename_new(@spare(), path, durable: false)
    true
  } catch io.Error { reason: :exists | :link | :not_folder | :busy, .. } {
    false
  }
}

// The right to write is tested first, or a shared drive would upload a spare at each futile try.
fn Outbox.prepare_parent(self, path: Str) {
  if path.cut_last('/') is (parent, some(_)) { @folder.make_folders(parent, durable: false) }
  @folder.with_parent(path, (parent, _) => {
    if FileControl.check_write_access_in(parent.handle, [], false) is :failed(reason) {
      fail reason
    }
  })
}

// Unlike a rename, a swap can be undone if someone has just saved over the file.
fn Outbox.swap_in(self, path: Str, replaced: Hash) -> Bool {
  claim before io.Folder.remove(_, aside, _) {
    last Outbox.holds(_, aside, [replaced]) returned true
  }

  if not @holds(path, [replaced]) { return false }
  spare = @spare()
  if not @folder.swap(spare, path, durable: false) {
    @folder.rename(spare, path, durable: false)  // This disk can't swap.
    return true
  }

  if @discard_spare([replaced]) { return true }
  _ = @folder.swap(spare, path)
  false
}

// Returns false, and leaves what's there, unless that's nothing or a file that holds `delivered`.
// The file is moved aside first, since someone could save over it just before it's removed.
pub fn Outbox.remove(self, path: Str, delivered: Hash) -> Bool {
  claim before io.Folder.remove(_, aside, _) {
    last Outbox.holds(_, aside, [delivered]) returned true
  }

  if not @has(path) { return true }
  if not @holds(path, [delivered]) { return false }
  @folder.rename_new(path, @spare(), durable: false)
  if @discard_spare([delivered]) { return true }
  @folder.rename_new(@spare(), path)
  false
}

// Removes the spare if it holds one of the program's `own` pictures, and returns whether it did.
fn Outbox.discard_spare(self, own: [Hash]) -> Bool {
  spare = @spare()
  if not @holds(spare, own) { return false }
  @folder.remove(spare, durable: false)
  true
}

// A file that's open for writing is about to hold something else.
fn Outbox.holds(self, path: Str, hashes: [Hash]) -> Bool {
  @folder.stat(path)?.kind == :file
    and @folder.is_open_for_writing(path) != true
    and @hash_at(path) is some(held)
    and hashes.has(held)
}

fn Outbox.has(self, path: Str) -> Bool { @folder.stat(path) is not none }

// Cleans up after a change that was cut short. That may have had someone else's file aside, which
// gets a visible name.
pub fn Outbox.recover(self, own: [Hash]) {
  private = @private_folder()
  if not @has(private) { return }
  for name in @folder.list_names(private) {
    path = "{private}/{name}"
    if is_unfinished(path) { @folder.remove(path, durable: false) }
  }

  if not @has(@spare()) or @discard_spare(own) { return }
  @folder.rename_new(@spare(), recovery_path(@folder, private))
}

fn is_unfinished(path: Str) -> Bool { file_trees.is_unfinished(file_name(path)) }

pub fn Outbox.remove_empty_folders_above(self, paths: [Text]) {
  for path in @folders_of(paths).sorted().reversed() {
    if path != "" { _ = @folder.remove_folder_if_empty(path, durable: false) }
  }
}

// Makes it durable that these files are there, or that they're gone. Each came from the spare
// or went there, so its folder is synced too.
pub fn Outbox.sync(self, paths: [Text]) {
  if not paths.is_empty() { @folder.sync_all(@folders_of(paths + [@spare()])) }
}

// Returns the folders above these paths that are still there.
fn Outbox.folders_of(self, paths: [Text]) -> List<Text> {
  folders_above_all(paths).keys().filter(path => is_folder(@folder, path))
}
