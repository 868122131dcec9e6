// Brings the delivery folder up to date, once. Like a refresh, a delivery that fails or is killed
// only has to be run again.
import io
import json { Json }
import ./catalog { Catalog }
import ./deliverables { Awaited }
import ./layout { Links }
import ./outbox { Outbox, Readings }
import ./paths { are_nested }
import ./pictures { Hash }
import ./plan { Receipt, Step }
import ./sender { Sender }
import ./tidy { Tidy }

// The three folders that the command line names.
pub data Folders { exports: Path, tidy: Path, outbox: Path }

pub fn Folders.is_outbox_nested(self) -> Bool {
  are_nested(@outbox, @exports) or are_nested(@outbox, @tidy)
}

pub const nesting_rule = "none of EXPORTS, TIDY and FOLDER may be inside another"

// These are kept in the delivery folder, so they outlast the tidy folder's records.
data Receipts { by_path: Map<Text, Receipt> = Map() }

Receipts is Json { is_saved = true }

pub data Outcome { problems: Set<Text> = Set(), has_failed: Bool = false }

fn Outcome.note_obstacle(edit self, name: Str) {
  @problems.add("{name} is in the way of a delivery, and is left alone")
}

fn Outcome.note_failure(edit self, cause: Str) {
  @problems.add("can't deliver: {cause}")
  @has_failed = true
}

pub fn run(folders: Folders, source: Tidy, known: Catalog, links: Links) -> Outcome {
  var outcome = Outcome {}
  deliver(folders, source, known, links, edit outcome) catch e {
    outcome.note_failure(e.unquoted())
  }

  outcome
}

fn deliver(folders: Folders, source: Tidy, known: Catalog, links: Links, edit outcome: Outcome) {
  // No file is delivered until the receipts are saved, and none after one has been removed.
  claim before Outbox.put(_, _, _, _) { save returned _ and Outbox.remove never called }

  // The folder is opened afresh each time, and its path may lead somewhere else by now.
  if folders.is_outbox_nested() { return outcome.note_failure(nesting_rule) }
  out = Outbox.open(folders.outbox, Sender.of(source, folders.tidy))
  saved = load(out, edit outcome)
  out.recover(saved.by_path.values().flat_map(receipt => receipt))

  wanted = deliverables.files(links)
  paths = Set.of(wanted.keys() + saved.by_path.keys())
  readings = load_readings(source)
  found = out.survey(paths, readings)
  for _, cause in found.failures { outcome.note_failure(cause) }

  // A run that was killed may have left a new file's name unsynced.
  out.sync(found.files.keys().filter(path => {
    not readings.by_path.has(path) or readings.by_path.get(path) != found.readings.by_path.get(path)
  }))

  var steps = Map<Text, Step>(), planned = Receipts {}
  for path in paths {
    earlier = saved.by_path.get(path) else []
    step = plan.step(path, wanted.get(path), earlier, found)
    if step is :avoid(obstacle) { outcome.note_obstacle(out.name_of(obstacle)) }
    planned.by_path[path] = step.receipt(path, earlier, found)
    steps[path] = step
  }

  // The receipts come first, so that whatever a kill leaves is known to be the program's.
  save(out, saved, planned)
  var receipts = copy planned
  written = write_files(source, out, steps, edit outcome)
  for path in written { receipts.by_path[path] = [pictures.hash(wanted[path])] }

  var missing = copy wanted
  missing.retain((path, _) => steps[path] is not :keep(_) and not written.has(path))
  awaited = Awaited.of(missing)
  steps.retain((path, step) => {
    not (step is :remove(held) and awaited.has_successor_of(path, held, known))
  })

  remove_files(out, steps, edit receipts, edit outcome)
  save(out, planned, receipts)
  if found.readings != readings { source.save_readings(json.encode(found.readings)) }
}

// Returns the paths that were written. New names go first, since a renamed video's old name may be
// another video's now.
fn write_files(
  source: Tidy,
  out: Outbox,
  steps: Map<Text, Step>,
  edit outcome: Outcome,
) -> Set<Text> {
  var written = Set<Text>()
  for path in steps.keys().sorted_by(path => steps[path] is :write(_, some(_))) {
    :write(picture, replaced) = steps[path] else continue
    has_arrived = attempt(out, path, plan.write_receipt(picture, replaced), edit outcome, () => {
      out.put(path, source.read_copy(picture), replaced)
    })

    if has_arrived { written.add(path) }
  }

  out.sync(written.keys())
  written
}

// A name keeps its entry until its empty folders are gone, so that a kill can't leave those behind.
fn remove_files(
  out: Outbox,
  steps: Map<Text, Step>,
  edit receipts: Receipts,
  edit outcome: Outcome,
) {
  var gone = Set<Text>()
  for path, step in steps {
    if step is :forget { gone.add(path) }
    :remove(held) = step else continue
    if attempt(out, path, [held], edit outcome, () => out.remove(path, held)) { gone.add(path) }
  }

  out.remove_empty_folders_above(gone.keys())
  receipts.by_path.retain((path, _) => not gone.has(path))
}

// Returns true if the `change` to `path` was made. One that wasn't doesn't hold up the others.
fn attempt(
  out: Outbox,
  path: Str,
  own: [Hash],
  edit outcome: Outcome,
  change: fn() -> Bool fails io.Error,
) -> Bool {
  {
    if change() { return true }
    outcome.note_obstacle(out.name_of(path))
  } catch e {
    outcome.note_failure(e.unquoted())
  }

  out.recover(own)
  false
}

// Anyone who shares the folder can damage the receipts. Without them, nothing is destroyed.
fn load(out: Outbox, edit outcome: Outcome) -> Receipts {
  contents = out.read_receipts() else return Receipts {}
  json.decode_saved<Receipts>(contents) catch _ {
    outcome.problems.add("{out.name_of(out.receipts_file())} was damaged, so old files may be left")
    out.save_receipts(json.encode(Receipts {}))
    Receipts {}
  }
}

fn save(out: Outbox, earlier: Receipts, receipts: Receipts) {
  if receipts == earlier { return }

  // Otherwise a power cut could bring back a file that there's no longer a receipt for.
  out.sync(
    earlier.by_path.keys().filter(path => receipts.by_path.get(path) != earlier.by_path[path])
  )
  out.save_receipts(json.encode(receipts))
}

// The readings only save time, so damaged ones are as good as none.
fn load_readings(source: Tidy) -> Readings {
  contents = source.read_readings() else return Readings {}
  json.decode_saved<Readings>(contents) catch _ { Readings {} }
}
