// The tidy folder on disk. Its links lead to read-only copies, so that an export which is being
// overwritten never shows through one.
import file_details
import file_trees
import io
import system
import tasks
import unix
import ./layout { Links }
import ./paths {
  beside, file_name, folders_above, folders_above_all, is_below, is_folder, is_hidden,
  recovery_path,
}
import ./pictures { Id, Whole }

pub const private_folder = ".realfinal"
const copies = ".realfinal/copies"
pub const state_file = ".realfinal/state.json"
const token_file = ".realfinal/token"
const readings_file = ".realfinal/readings.json"

// Where a link waits, beside its place, just before it's put there or removed.
const spare_name = ".realfinal-link"

pub type Tidy { folder: io.Folder, _lock: io.Lock }

// Fails with :busy if another run has the folder.
pub fn Tidy.open(path: Path) -> Tidy {
  folder = io.Folder.open_or_create(path)
  lock = folder.lock(0s)
  Tidy { folder, _lock: lock }
}

pub fn Tidy.metadata(self) -> unix.Metadata { file_details.metadata_of(@folder) }

// Stays the same when the folder is moved on its disk, and differs in a copy. An inode number alone
// could be a deleted folder's, or that of one on another disk.
pub fn Tidy.identity(self) -> Text {
  inode = @metadata().inode
  match FileInfo.id_of(@folder.handle) {
    :ok(unix.FileIdentity { created: some(born), .. }) => "{inode} {born}"
    :ok(_) | :unsupported => "{inode}"
    :failed(reason) => fail @folder.error("", reason)
  }
}

// Returns this folder's random bytes, which the first call makes.
pub fn Tidy.token(self) -> List<u8> {
  if not @folder.exists(token_file) { @folder.save(token_file, Random.bytes(16)) }
  @folder.read(token_file)
}

pub fn Tidy.read_state(self) -> List<u8>? {
  @folder.read(state_file) catch io.Error { reason: :missing, .. } { return none }
}

// Returns true if no run has left a copy or a link here.
pub fn Tidy.is_new(self) -> Bool {
  not @list_copies().any(name => pictures.is_id(name))
    and @contents(expected: Links()).links.is_empty()
}

// Without the records, a pin in a folder that can't be read would be lost, and its copy with it.
pub fn Tidy.check_pins_readable(self) {
  for folder in @contents(expected: Links()).unreadable {
    (video, inside) = folder.cut('/')
    if video != "lost+found" and (inside is none or inside == layout.pin_folder) {
      fail @folder.error(folder, :denied)
    }
  }
}

pub fn Tidy.save_state(self, contents: [u8]) {
  @folder.sync(copies)  // A run that was killed may have left a copy's name unsynced.
  @folder.save(state_file, contents)
}

pub fn Tidy.read_readings(self) -> List<u8>? {
  @folder.read(readings_file) catch io.Error { reason: :missing, .. } { return none }
}

pub fn Tidy.save_readings(self, contents: [u8]) {
  @folder.save(readings_file, contents, durable: false)
}

// Lists the pictures that there are copies of, and makes their folder if it's missing.
pub fn Tidy.list_copies(self) -> Set<Id> {
  @folder.make_folders(copies)
  Set.of(@folder.list_names(copies))
}

pub fn Tidy.save_copy(self, picture: Whole) {
  path = "{copies}/{picture.id}"
  if not @folder.exists(path) { @folder.save(path, picture.contents, mode: 0o444) }
}

// Fails with :changed if an edit was forced into the copy.
pub fn Tidy.read_copy(self, picture: Str) -> Whole {
  path = "{copies}/{picture}"
  if Whole.of(@folder.read(path)) is some(whole) and whole.id == picture { return whole }
  fail @folder.error(path, :changed)
}

pub fn Tidy.discard_copies_except(self, needed: Set<Id>) {
  // An editor that follows a link may offer to save the artist's work among the copies.
  unneeded = @list_copies()
    .difference(needed)
    .filter(name => pictures.is_id(name) or file_trees.is_unfinished(name))
  if unneeded.is_empty() { return }

  // The artist may have pinned one of them a moment ago.
  linked = Set.of(@contents(expected: Links()).links.values())
  for name in unneeded {
    if not linked.has(name) { @folder.remove("{copies}/{name}", durable: false) }
  }

  @folder.sync(copies)
}

pub data Contents {
  links: Links = Links(),
  dangling: Set<Text> = Set(),  // those of the links that were moved to another depth
  folders: Set<Text> = Set(),
  others: Set<Text> = Set(),      // the artist's own files and links, and closed folders
  spares: Set<Text> = Set(),      // left by a run that was cut short
  unreadable: Set<Text> = Set(),  // those of the closed folders that may not be read
}

// If the links aren't the `expected` ones, waits until they hold still. A listing that's made
// during a move or an `rm -r` could lack a pin's link that the artist didn't mean to release.
pub fn Tidy.settled_contents(self, expected: Links) -> Contents {
  var earlier = copy expected
  loop {
    contents = @contents(expected)
    if contents.links == earlier { return contents }
    earlier = contents.links
    if tasks.sleep(200ms) is not :woke { fail @folder.error("", :canceled) }
  }
}

// A folder is closed if it's another tidy folder, or may not be read. That's a failure if one of
// the `expected` links is in it, which would otherwise seem to have been deleted.
fn Tidy.contents(self, expected: Links) -> Contents {
  var closed = Set<Text>()
  entries = @folder.walk(enter: below => not is_hidden(below), on_failure: (below, e) => {
    if e.reason != :denied { fail e }
    closed.add(below)
  })

  unreadable = copy closed
  for entry in entries {
    if entry.name.strip_suffix("/{private_folder}") is some(other) { closed.add(other) }
  }

  for folder in closed {
    if expected.any((link, _) => is_below(link, folder)) { fail @folder.error(folder, :denied) }
  }

  var contents = Contents { others: closed, unreadable }
  for entry in entries {
    if closed.any(folder => entry.name == folder or is_below(entry.name, folder)) { continue }
    if file_name(entry.name) == spare_name { contents.spares.add(entry.name) }
    if is_hidden(entry.name) { continue }
    if entry.stat.kind == :folder {
      contents.folders.add(entry.name)
    } else if entry.stat.kind == :link
        and @target_of(entry.name) is some(target)
        and picture_in(target) is some(picture) {
      contents.links[entry.name] = picture
      if target != target_for(entry.name, picture) { contents.dangling.add(entry.name) }
    } else {
      contents.others.add(entry.name)
    }
  }

  contents
}

// Returns true if something of the artist's is where this link, or a folder above it, would go.
pub fn Contents.blocks(self, link: Str) -> Bool {
  @folders.has(link) or @others.has(link) or folders_above(link).any(above => @others.has(above))
}

// Turns the links that were `found` into the `wanted` ones. New ones are durable before old ones
// go, so that a crash leaves no video without its link or its pin.
pub fn Tidy.arrange(self, found: Contents, wanted: Links) {
  added = layout.difference(wanted, found.links)
  var stale = copy found.links
  stale.retain((path, _) => not wanted.has(path))

  // A link that was moved to a folder which didn't exist has taken that folder's name.
  folders = folders_above_all(added.keys())
  for path, shown in stale {
    if folders.has(path) { @remove_link(path, shown) }
  }

  for path in folders {
    if path != "" and not found.folders.has(path) { @make_folder(path) }
  }

  for path, picture in added {
    if found.links.get(path) is some(shown) {
      @replace_link(path, shown, picture)
    } else {
      @make_link(path, picture)
    }
  }

  @sync_links(added)
  for path, shown in stale {
    if not folders.has(path) { @remove_link(path, shown) }
  }

  @sync_links(stale)
}

// Makes it durable that these links are there, or that they're gone.
pub fn Tidy.sync_links(self, links: Links) {
  @folder.sync_all(folders_above_all(links.keys()).keys().filter(path => is_folder(@folder, path)))
}

pub fn Tidy.clear_spares(self, found: Contents) {
  for spare in found.spares { @clear_spare(spare) }
}

// Makes each moved link lead to its picture again, unless it's where no link can stay.
pub fn Tidy.mend_links(self, found: Contents) {
  for path in found.dangling {
    picture = found.links[path]
    if layout.Spot.of(path) is not none { @replace_link(path, picture, picture) }
  }
}

pub fn Tidy.make_pin_folders(self, found: Contents, wanted: Links) {
  for video in layout.videos(wanted) {
    pins = "{video}/{layout.pin_folder}"
    if not found.blocks(pins) { @make_folder(pins) }
  }
}

pub fn Tidy.remove_video_if_empty(self, video: Str) {
  for path in ["{video}/{layout.pin_folder}", "{video}/{layout.revision_folder}", "{video}"] {
    if is_folder(@folder, path) { _ = @folder.remove_folder_if_empty(path, durable: false) }
  }
}

// Returns none if there's no link at `path`.
fn Tidy.target_of(self, path: Str) -> Text? {
  bytes = file_details.link_target_in(@folder, path) catch e {
    if e.reason is :missing | :invalid { return none }
    fail e
  }

  system.decode_file_name(bytes)
}

// The target is relative, so the tidy folder can be moved or shared by itself.
fn target_for(path: Str, picture: Str) -> Text {
  "{"../".repeat(path.count("/"))}{copies}/{picture}"
}

// Returns none unless `target` is that of one of this program's links.
fn picture_in(target: Str) -> Id? {
  (climb, some(picture)) = target.cut_text("/{copies}/") else return none
  if climb.split('/').all(step => step == "..") { picture } else { none }
}

// Fails if the folder above has just been deleted. If that came back without its pin's link, the
// pin would seem to have been released.
fn Tidy.make_folder(self, path: Str) {
  @folder.with_parent(path, (parent, name) => parent.make_folders(name, durable: false))
}

fn Tidy.make_link(self, path: Str, picture: Str) {
  file_details.make_symlink_below(@folder, path, target_for(path, picture))
}

// The link is replaced in one step, so that a reader never finds it missing. Unlike a rename, a
// swap fails if the artist has just moved the link, and can be undone if they've just replaced it.
fn Tidy.replace_link(self, path: Str, shown: Str, picture: Str) {
  @check_unchanged(path, shown)
  spare = beside(path, spare_name)
  @make_link(spare, picture)
  if not @folder.swap(spare, path, durable: false) {
    return @folder.rename(spare, path, durable: false)  // This disk can't swap.
  }

  was_unchanged = @picture_at(spare) == shown
  if not was_unchanged { _ = @folder.swap(spare, path) }
  @clear_spare(spare)
  if not was_unchanged { fail @folder.error(path, :changed) }
}

// The link is moved aside first, since the artist could save over it just before it's removed.
fn Tidy.remove_link(self, path: Str, shown: Str) {
  @check_unchanged(path, shown)
  spare = beside(path, spare_name)
  @folder.rename_new(path, spare, durable: false)
  if @picture_at(spare) != shown {
    @folder.rename_new(spare, path)
    fail @folder.error(path, :changed)
  }

  @clear_spare(spare)
}

// A run that was killed may have had something of the artist's aside, which gets a visible name.
fn Tidy.clear_spare(self, spare: Str) {
  if @picture_at(spare) is not none { return @folder.remove(spare, durable: false) }
  @folder.rename_new(spare, recovery_path(@folder, spare))
}

// The artist may have moved a link, or saved over it, since the folder was read.
fn Tidy.check_unchanged(self, path: Str, shown: Str) {
  if @picture_at(path) != shown { fail @folder.error(path, :changed) }
}

// Returns none unless one of this program's links is at `path`.
fn Tidy.picture_at(self, path: Str) -> Id? { picture_in(try @target_of(path)) }
