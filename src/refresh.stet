// Brings the tidy folder up to date, once. Each refresh starts from what's on disk, so one that
// fails or is killed only has to be run again.
import json { Json }
import ./catalog { Catalog }
import ./decisions
import ./delivery { Folders }
import ./exports { Source, Stamps, Survey }
import ./layout { Links, Spot }
import ./moves { Ledger }
import ./pictures { Id }
import ./stock { Stock }
import ./tidy { Contents, Tidy }
import ./trimming { Keep }
import ./records

pub data Report {
  choices: Map<Text, Text> = Map(),  // what each video's current link shows, in words
  problems: List<Text> = [],
  is_unsettled: Bool = false,
  has_delivery_failed: Bool = false,
}

// If the records are missing, `on_lost_records` is called before new ones are saved, so that a
// refresh which is cut short can't hide the loss.
pub fn run(
  source: Source,
  folder: Tidy,
  deliver: Folders?,
  keep: Keep?,
  on_lost_records: fn(),
) -> Report {
  claim never uses Tidy.arrange except [publish]

  saved = records.load(folder) else records.start_afresh(folder, on_lost_records)
  var state = copy saved
  linked = Set.of(state.ledger.placed.values())
  state.mark_for_reading(linked.difference(folder.list_copies()))
  survey = source.survey(state.stamps, state.families.catalog, (path, picture) => {
    // A picture that may be trimmed isn't copied until it's needed, or a first run would take as
    // much room as ever. But a link mustn't depend on its file being read a second time.
    has_link = linked.has(picture.id)
      or (state.families.catalog.files.get(path) is some(earlier) and linked.has(earlier))
    if keep is none or has_link { folder.save_copy(picture) }
  })

  // The artist's decisions come first, so that new exports follow them.
  found = folder.settled_contents(state.ledger.placed)
  folder.clear_spares(found)
  folder.mend_links(found)

  // A link that was put aside may have come back after its picture was trimmed.
  var copies =
    Stock(folder.list_copies().union(linked), state.spoiled, state.families.catalog, survey)
  for _, picture in found.links { copies.supply(picture, source, folder) }
  state.follow_moves(found, folder.list_copies())
  state.apply(survey, Clock.now())

  // With no records, the pins come last, so that their pictures are grouped and dated as exports.
  if saved.is_blank() {
    decisions.restore_pins(edit state.families.catalog, found.links, folder.list_copies())
  }

  known = copy state.families.catalog
  histories = known.histories()
  for history in histories { copies.supply_newest(history, keep, source, folder) }
  state.spoiled = copies.spoiled
  shown = trimming.trim(known, histories, keep, copies.ready)
  links = layout.links(shown, histories)
  var wanted = copy links
  blocked = wanted.keys().filter(path => found.blocks(path))
  for path in blocked { wanted.swap_remove(path) }
  if state != saved or found.links != wanted or state.ledger != (Ledger { placed: wanted }) {
    publish(folder, state, found, wanted)
  }

  folder.make_pin_folders(found, wanted)
  earlier_videos = layout.videos(saved.ledger.placed).union(layout.videos(found.links))
  for video in earlier_videos.difference(layout.videos(wanted)) {
    folder.remove_video_if_empty(video)
  }

  folder.discard_copies_except(Set.of(shown.files.values() + shown.pins.values()))
  var report = Report {
    choices: describe_choices(shown, known.export_paths()),
    problems: survey.problems
      + copies.problems.keys()
      + blocked.map(path => "something is in the way of the link {path}"),
    is_unsettled: survey.is_unsettled,
  }

  if deliver is some(folders) {
    outcome = delivery.run(folders, folder, known, links)
    report.problems += outcome.problems.keys()
    report.has_delivery_failed = outcome.has_failed
  }

  report
}

fn publish(folder: Tidy, take state: records.State, found: Contents, wanted: Links) {
  // No link is changed until the decisions that were read from the links have been saved.
  claim before Tidy.arrange(_, _, _) { Tidy.save_state returned _ }

  // Otherwise a power cut could undo a change that the ledger has, and that would look like a move.
  folder.sync_links(layout.difference(found.links, state.ledger.placed))
  folder.sync_links(layout.difference(state.ledger.placed, found.links))
  state.ledger = Ledger { placed: found.links, planned: layout.difference(wanted, found.links) }
  folder.save_state(json.encode(state))
  if found.links == wanted { return }

  folder.arrange(found, wanted)
  state.ledger = Ledger { placed: wanted }
  folder.save_state(json.encode(state))
}

fn describe_choices(known: Catalog, paths: Map<Id, Text>) -> Map<Text, Text> {
  var described = Map<Text, Text>()
  for video, picture in known.choices() {
    export = paths.get(picture) else "a picture whose export is gone"
    described[video] = if known.pins.has(video) { "{export} (pinned)" } else { export }
  }

  described
}
