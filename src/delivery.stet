// Brings the delivery folder up to date, once. Like a refresh, a delivery that fails or is killed
// only has to be run again.
import io
import ./deliverables
import ./layout { Links }
import ./outbox { Outbox }
import ./pictures
import ./tidy { Tidy }

// The three folders that the command line names.
pub data Folders { exports: Path, tidy: Path, outbox: Path }

pub fn Folders.is_outbox_nested(self) -> Bool {
  are_nested(@outbox, @exports) or are_nested(@outbox, @tidy)
}

pub fn are_nested(one: Path, other: Path) -> Bool {
  io.is_within(one, other) or io.is_within(other, one)
}

pub const nesting_rule = "none of EXPORTS, TIDY and FOLDER may be inside another"

pub data Outcome { problems: Set<Text> = Set(), has_failed: Bool = false }

fn Outcome.note_obstacle(edit self, name: Str) {
  @problems.add("{name} is in the way of a delivery, and is left alone")
}

fn Outcome.note_failure(edit self, cause: Str) {
  @problems.add("can't deliver: {cause}")
  @has_failed = true
}

pub fn run(folders: Folders, source: Tidy, links: Links) -> Outcome {
  var outcome = Outcome {}
  deliver(folders, source, links, edit outcome) catch e { outcome.note_failure(e.unquoted()) }
  outcome
}

fn deliver(folders: Folders, source: Tidy, links: Links, edit outcome: Outcome) {
  // The folder is opened afresh each time, and its path may lead somewhere else by now.
  if folders.is_outbox_nested() { return outcome.note_failure(nesting_rule) }
  out = Outbox.open(folders.outbox)
  wanted = deliverables.files(links)
  found = out.survey(Set.of(wanted.keys()))
  for _, cause in found.failures { outcome.note_failure(cause) }

  for path, picture in wanted {
    if found.is_unknown(path) or found.files.get(path) == pictures.hash(picture) { continue }
    if found.occupant(path) is some(obstacle) {
      outcome.note_obstacle(out.name_of(obstacle))
    } else {
      send(source, picture, out, path, edit outcome)
    }
  }
}

fn send(source: Tidy, picture: Str, out: Outbox, path: Str, edit outcome: Outcome) {
  has_arrived = out.put(path, source.read_copy(picture).contents) catch e {
    return outcome.note_failure(e.unquoted())
  }

  if not has_arrived { outcome.note_obstacle(out.name_of(path)) }
}
