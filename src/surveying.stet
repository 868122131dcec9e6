// The steps of a survey. It lists the folder twice, and a file has settled if both listings agree.
part of exports

// Reads the files that differ from their `earlier` stamps, and passes each picture to `on_picture`
// with its path.
pub fn Source.survey<E>(
  self,
  earlier: Stamps,
  known: Catalog,
  on_picture: fn(Str, Whole) fails E,
) -> Survey {
  claim if succeeds { is_oldest_first(result.found) }

  first = @list(earlier)
  if first.stamps == earlier {
    return Survey { stamps: first.stamps, problems: first.problems }
  }

  if tasks.sleep(@settle) is not :woke { fail @folder.error("", :canceled) }
  second = @list(earlier)

  var surveyor = Surveyor {
    source: self,
    known,
    earlier,
    earlier_paths: Map.of_pairs(earlier.map((path, stamp) => (stamp.inode, path))),
    first: first.stamps,
    second: second.stamps,
    survey: Survey { stamps: earlier, problems: second.problems },
  }

  for file in surveyor.changed_files() { surveyor.examine(file, on_picture) }
  surveyor.delay_departed_files()

  // A new picture may have come from a copy of a delayed file, which would make it seem younger.
  fresh = surveyor.survey.found.filter(export => not known.revisions.has(export.picture))
  unreadable = surveyor.add_originals(fresh)
  surveyor.hold_back(surveyor.possible_copies(fresh, unreadable))

  surveyor.judge_deletions()
  var survey = take surveyor.survey
  sort_oldest_first(edit survey.found)
  survey
}

// A survey that's under way.
type Surveyor {
  source: read Source,
  known: read Catalog,
  earlier: read Stamps,
  earlier_paths: Map<Int, Text>,  // by inode number
  first: Stamps,
  second: Stamps,
  survey: Survey,
  taken: Set<Id> = Set(),
  examined: Set<Int> = Set(),  // the inode numbers of the files that were taken or refused
  delayed: List<Delayed> = [],
}

// A file in one of the listings. The last two fields are those of the earlier file with its inode
// number, which may or may not be the same file.
data Sighting { path: Text, stamp: Stamp, earlier_path: Text?, before: Stamp? }

fn Surveyor.sighting(self, path: Str, stamp: Stamp) -> Sighting {
  earlier_path = @earlier_paths.get(stamp.inode)
  Sighting { path, stamp, earlier_path, before: earlier_path.map(from => @earlier[from]) }
}

fn Sighting.export(self, picture: Str, born: Moment?) -> Export {
  filled = if born is some(birth) and not was_seen(born, @before) {
    birth
  } else {
    @stamp.changed.moment()
  }

  Export { path: @path, picture, made: time_made(@stamp, born, @before), filled }
}

// A file that can't be taken yet.
data Delayed { file: Sighting, reason: Delay }

type Delay =
  | unreadable                // it's open for writing, or reading it failed
  | missing                   // it had gone by the time that it was read
  | unsettled(born: Moment?)  // it changed between the listings
  | may_be_copy               // of an unreadable one
  | renamed                   // the second listing only has it under another name
  | replaced                  // that listing lacks it, and has another file under its name
  | unlisted                  // that listing has neither it nor its name

// The settled ones come first, since their pictures let other files be taken.
fn Surveyor.changed_files(self) -> List<Sighting> {
  var changed = @second.filter_map((path, stamp) => {
    if @earlier.get(path) == stamp { none } else { @sighting(path, stamp) }
  })

  changed.sort_by(file => not @is_settled(file))
  changed
}

fn Surveyor.is_settled(self, file: Sighting) -> Bool { @first.get(file.path) == file.stamp }

// Takes the file's picture, or else refuses or delays the file.
fn Surveyor.examine<E>(edit self, file: Sighting, on_picture: fn(Str, Whole) fails E) {
  Sighting { path, stamp, .. } = file
  is_settled = @is_settled(file)
  if not is_settled { @survey.is_unsettled = true }
  (contents, born) = @source.read(path, stamp) catch e { return @delay_unread(file, e) }
  is_unfilled = pictures.looks_unfilled(contents)
  whole = Whole.of(contents)

  // A known picture needn't settle, or a rename would look like a deletion for a while. Nor need
  // one that was just taken from another file, or it could get the date of a copy.
  is_known = whole is some(seen) and (@known.revisions.has(seen.id) or @taken.has(seen.id))
  if not is_settled and not is_known { return @delay(file, :unsettled(born)) }

  @survey.stamps[path] = Stamp { ..stamp, must_read_again: not is_settled }
  @examined.add(stamp.inode)
  picture = whole else return @survey.problems.push(refusal(path, is_unfilled))
  on_picture(path, picture)
  @taken.add(picture.id)
  renamed_from = @renamed_from(file, picture.id, born)
  @survey.found.push(Export { ..file.export(picture.id, born), renamed_from })
}

fn refusal(path: Str, is_unfilled: Bool) -> Text {
  if is_unfilled {
    "{path} ends in blank bytes, so it may be unfinished (if it's done, export it as a PNG)"
  } else {
    "{path} isn't a whole PNG, JPEG, GIF, WebP or BMP picture"
  }
}

// A file was renamed if it has left its earlier path, and still holds the same picture.
fn Surveyor.renamed_from(self, file: Sighting, picture: Str, born: Moment?) -> Text? {
  from = try file.earlier_path
  is_renamed = was_seen(born, file.before)
    and @known.files.get(from) == picture
    and @second.get(from)?.inode != file.stamp.inode
  if is_renamed { from } else { none }
}

fn Surveyor.delay(edit self, file: Sighting, reason: Delay) {
  @delayed.push(Delayed { file, reason })
}

fn Surveyor.delay_unread(edit self, file: Sighting, failure: io.Error) {
  match failure.reason {
    :missing | :changed => @survey.is_unsettled = true
    :busy => @survey.problems.push("{file.path} is still open for writing")
    else => @survey.problems.push(failure.unquoted())
  }

  @delay(file, if failure.reason == :missing { :missing } else { :unreadable })
}

// Delays the files that left their paths between the listings. One that's renamed while its folder
// is listed can be missing under both names.
fn Surveyor.delay_departed_files(edit self) {
  listed = Set.of(@second.map((_, stamp) => stamp.inode))
  @delayed += @first.filter_map((path, stamp) => {
    reason: Delay = match (listed.has(stamp.inode), @second.has(path)) {
      (false, false) => :unlisted
      (false, true) => :replaced
      (true, false) if not @examined.has(stamp.inode) => :renamed
      (true, _) => return none
    }

    Delayed { file: @sighting(path, stamp), reason }
  })
}

// Returns the delayed files that haven't been read, each under its last known name.
fn Surveyor.unread_files(self) -> List<Sighting> {
  @delayed.filter_map(delayed => match delayed.reason {
    :unreadable | :missing | :replaced | :unlisted => copy delayed.file
    :unsettled(_) | :may_be_copy | :renamed => none
  })
}

// Adds each unread file that holds one of the `fresh` exports' pictures, even if it's still open,
// to give the picture its date and its name. Returns the files that it tried and failed to read.
fn Surveyor.add_originals(edit self, fresh: [Export]) -> List<Sighting> {
  sizes = Set.of(fresh.map(export => @second[export.path].size))
  ids = Set.of(fresh.map(export => copy export.picture))
  var unreadable = List<Sighting>()
  for file in @unread_files() {
    Sighting { path, stamp, before, .. } = file
    if not sizes.has(stamp.size) or (before is some(seen) and stamp.looks_like(seen)) { continue }
    (contents, born) = @source.read_even_if_open(path, stamp) catch _ {
      unreadable.push(file)
      continue
    }

    if Whole.of(contents) is some(whole) and ids.has(whole.id) {
      @survey.stamps[path] = Stamp { ..stamp, must_read_again: true }
      @survey.found.push(file.export(whole.id, born))
    }
  }

  unreadable
}

// Returns the `fresh` exports that may be copies of `unreadable` files, each with that file. Only
// sizes can be compared, so an export is left out if being a copy wouldn't alter its rank.
fn Surveyor.possible_copies(self, fresh: [Export], unreadable: [Sighting]) -> Map<Text, Text> {
  if unreadable.is_empty() { return Map() }
  made = Map.of(@unread_files(), file => (copy file.path, @date_of(file)))
  by_size = unreadable.sorted_by(file => made[file.path]).group_by(file => file.stamp.size)
  var dates = @known.revisions.map((_, revision) => revision.made)
  dates += fresh.map(export => export.made) + made.values()
  dates.sort()
  Map.of_pairs(fresh.filter_map(export => {
    oldest = try by_size.get(@second[export.path].size)?.first()

    // Two of the dates from the one file's to the other's are their own.
    spanned = dates.partition_point(date => date <= export.made)
      - dates.partition_point(date => date < made[oldest.path])
    if spanned > 2 { (copy export.path, copy oldest.path) } else { none }
  }))
}

fn Surveyor.date_of(self, file: Sighting) -> Moment {
  born = birth_of(@source.folder.open(file.path)) catch _ { none }
  time_made(file.stamp, born, file.before)
}

// Takes these exports out of the survey again, so that the next one reads them.
fn Surveyor.hold_back(edit self, possible_copies: Map<Text, Text>) {
  @survey.found.retain(export => not possible_copies.has(export.path))
  for path, original in possible_copies {
    @survey.problems.push("{path} may be a copy of {original}, so it waits until that can be read")
    @survey.stamps.swap_remove(path)
    if @earlier.get(path) is some(seen) { @survey.stamps[path] = seen }
    @delay(@sighting(path, @second[path]), :may_be_copy)
  }
}

// A file that has left its path is gone, unless it may be a delayed one under another name.
fn Surveyor.judge_deletions(edit self) {
  // The inode numbers of the files that were found again, and of those that may soon be.
  var waiting = Set<Int>(), moving = Set<Int>()
  for delayed in @delayed {
    file = delayed.file
    match delayed.reason {
      :missing => return  // It has moved again, and could be any of them.
      :unreadable | :may_be_copy => if @is_known_file(file) { waiting.add(file.stamp.inode) }
      :unsettled(born) => if was_seen(born, file.before) { waiting.add(file.stamp.inode) }
      :renamed | :unlisted => moving.add(file.stamp.inode)
      :replaced => {}
    }
  }

  for path, stamp in @earlier {
    if @second.has(path) or waiting.has(stamp.inode) { continue }
    if moving.has(stamp.inode) { @survey.is_unsettled = true } else { @survey.gone.add(path) }
  }

  @survey.stamps.retain((path, _) => not @survey.gone.has(path))
}

// Tells, without reading it, whether a file is the one that was seen with its inode number.
fn Surveyor.is_known_file(self, file: Sighting) -> Bool {
  seen = file.before else return false
  born = birth_of(@source.folder.open(file.path)) catch _ { return file.stamp.looks_like(seen) }
  was_seen(born, seen)
}
