// Brings the tidy folder up to date, once. Each refresh starts from what's on disk, so one that
// fails or is killed only has to be run again.
import json
import ./catalog { Catalog }
import ./decisions
import ./delivery { Folders }
import ./exports { Source, Survey }
import ./layout { Links }
import ./moves { Ledger }
import ./pictures { Id }
import ./records { State }
import ./stock { Stock }
import ./tidy { Contents, Tidy }
import ./trimming { Keep }

pub data Report {
  choices: Map<Text, Text> = Map(),  // what each video's current link shows, in words
  problems: List<Text> = [],
  is_unsettled: Bool = false,
  has_delivery_failed: Bool = false,
}

// If the records are missing, `on_lost_records` is called before new ones are saved, so that a
// refresh which is cut short can't hide the loss.
pub fn run(
  source: Source,
  folder: Tidy,
  deliver: Folders?,
  keep: Keep?,
  on_lost_records: fn(),
) -> Report {
  claim never uses Tidy.arrange except [publish]

  saved = records.load(folder) else records.start_afresh(folder, on_lost_records)
  var state = copy saved
  linked = Set.of(saved.ledger.placed.values())
  survey = read_exports(edit state, source, folder, linked, keep)
  found = read_links(folder, saved.ledger)
  var copies = take_stock(state, survey, found, linked, source, folder)

  // The artist's decisions come first, so that new exports follow them.
  state.follow_moves(found, folder.list_copies())
  state.apply(survey, Clock.now())

  // Restored pins come last, so that their pictures are grouped and dated as exports.
  if saved.is_blank() {
    decisions.restore_pins(edit state.families.catalog, found.links, folder.list_copies())
  }

  goal = prepare_goal(state.families.catalog, edit copies, found, keep, source, folder)
  state.spoiled = copies.spoiled
  if state != saved or not goal.is_reached(found, state.ledger) {
    publish(folder, edit state, found, goal.wanted)
  }

  folder.make_pin_folders(found, goal.wanted)
  clear_up(folder, saved.ledger, found, goal)

  var report = Report.of(state.families.catalog, survey, copies, goal)
  if deliver is some(folders) {
    report.add_delivery(delivery.run(folders, folder, state.families.catalog, goal.links))
  }

  report
}

// Surveys the exports, and copies their pictures. `linked` are the pictures that have links.
fn read_exports(
  edit state: State,
  source: Source,
  folder: Tidy,
  linked: Set<Id>,
  keep: Keep?,
) -> Survey {
  state.mark_for_reading(linked.difference(folder.list_copies()))
  known = state.families.catalog
  source.survey(state.stamps, known, (path, picture) => {
    // A picture that may be trimmed isn't copied until it's needed, or a first run would take as
    // much room as ever. But a link mustn't depend on its file being read a second time.
    has_link =
      linked.has(picture.id) or (known.files.get(path) is some(earlier) and linked.has(earlier))
    if keep is none or has_link { folder.save_copy(picture) }
  })
}

// Lists the tidy folder, and mends what a move or a killed run has left there.
fn read_links(folder: Tidy, ledger: Ledger) -> Contents {
  found = folder.settled_contents(ledger.placed)
  folder.clear_spares(found)
  folder.mend_links(found)
  found
}

// Finds out which pictures may have links, and which exports the others can be copied from.
fn take_stock(
  state: State,
  survey: Survey,
  found: Contents,
  linked: Set<Id>,
  source: Source,
  folder: Tidy,
) -> Stock {
  ready = folder.list_copies().union(linked)
  var copies = Stock(ready, state.spoiled, state.families.catalog, survey)

  // A link that was put aside may have come back after its picture was trimmed.
  for _, picture in found.links { copies.supply(picture, source, folder) }
  copies
}

// What the tidy folder should hold.
data Goal {
  shown: Catalog,       // without the trimmed revisions' files
  links: Links,         // to all that's shown
  blocked: List<Text>,  // those of the links that something is in the way of
  wanted: Links,        // the rest
}

// The newest revisions are copied first, since one that can't be is passed over.
fn prepare_goal(
  known: Catalog,
  edit copies: Stock,
  found: Contents,
  keep: Keep?,
  source: Source,
  folder: Tidy,
) -> Goal {
  histories = known.histories()
  for history in histories { copies.supply_newest(history, keep, source, folder) }
  shown = trimming.trim(known, histories, keep, copies.ready)
  links = layout.links(shown, histories)
  blocked = links.keys().filter(path => found.blocks(path))
  var wanted = copy links
  for path in blocked { wanted.swap_remove(path) }
  Goal { shown, links, blocked, wanted }
}

fn Goal.is_reached(self, found: Contents, ledger: Ledger) -> Bool {
  found.links == @wanted and ledger.placed == @wanted and ledger.planned.is_empty()
}

fn publish(folder: Tidy, edit state: State, found: Contents, wanted: Links) {
  // No link is changed until the decisions that were read from the links have been saved.
  claim before Tidy.arrange(_, _, _) { Tidy.save_state returned _ }

  // Otherwise a power cut could undo a change that the ledger has, and that would look like a move.
  folder.sync_links(layout.difference(found.links, state.ledger.placed))
  folder.sync_links(layout.difference(state.ledger.placed, found.links))
  state.ledger = Ledger { placed: found.links, planned: layout.difference(wanted, found.links) }
  folder.save_state(json.encode(state))
  if found.links == wanted { return }

  folder.arrange(found, wanted)
  state.ledger = Ledger { placed: wanted }
  folder.save_state(json.encode(state))
}

// Removes the videos' folders and the copies that are no longer needed.
fn clear_up(folder: Tidy, earlier: Ledger, found: Contents, goal: Goal) {
  videos = layout.videos(earlier.placed).union(layout.videos(found.links))
  for video in videos.difference(layout.videos(goal.wanted)) { folder.remove_video_if_empty(video) }
  folder.discard_copies_except(Set.of(goal.shown.files.values() + goal.shown.pins.values()))
}

fn Report.of(known: Catalog, survey: Survey, copies: Stock, goal: Goal) -> Report {
  Report {
    choices: describe_choices(goal.shown, known.export_paths()),
    problems: survey.problems
      + copies.problems.keys()
      + goal.blocked.map(path => "something is in the way of the link {path}"),
    is_unsettled: survey.is_unsettled,
  }
}

fn Report.add_delivery(edit self, outcome: delivery.Outcome) {
  @problems += outcome.problems.keys()
  @has_delivery_failed = outcome.has_failed
}

fn describe_choices(known: Catalog, paths: Map<Id, Text>) -> Map<Text, Text> {
  var described = Map<Text, Text>()
  for video, picture in known.choices() {
    export = paths.get(picture) else "a picture whose export is gone"
    described[video] = if known.pins.has(video) { "{export} (pinned)" } else { export }
  }

  described
}
