// Brings the tidy folder up to date, once. Each refresh starts from what's on disk, so one that
// fails or is killed only has to be run again.
import json { Json }
import ./catalog { Catalog }
import ./decisions
import ./delivery { Folders }
import ./exports { Source, Stamps, Survey }
import ./grouping { Families }
import ./layout { Links, Spot }
import ./moves { Ledger }
import ./pictures { Id }
import ./stock { Stock }
import ./tidy { Contents, Tidy }
import ./trimming { Keep }

pub data State {
  families: Families = Families(),
  stamps: Stamps = Stamps(),
  ledger: Ledger = Ledger {},
  spoiled: Stamps = Stamps(),
}

pub State is Json { is_saved = true }

pub data DamagedState { cause: Text }

pub data Report {
  choices: Map<Text, Text> = Map(),  // what each video's current link shows, in words
  problems: List<Text> = [],
  is_unsettled: Bool = false,
  has_delivery_failed: Bool = false,
}

// If the records are missing, `on_lost_records` is called before new ones are saved, so that a
// refresh which is cut short can't hide the loss.
pub fn run(
  source: Source,
  folder: Tidy,
  deliver: Folders?,
  keep: Keep?,
  on_lost_records: fn(),
) -> Report {
  claim never uses Tidy.arrange except [publish]

  saved = load(folder) else start_afresh(folder, on_lost_records)
  var state = copy saved
  linked = Set.of(state.ledger.placed.values())
  state.mark_for_reading(linked.difference(folder.list_copies()))
  survey = source.survey(state.stamps, state.families.catalog, (path, picture) => {
    // A picture that may be trimmed isn't copied until it's needed, or a first run would take as
    // much room as ever. But a link mustn't depend on its file being read a second time.
    has_link = linked.has(picture.id)
      or (state.families.catalog.files.get(path) is some(earlier) and linked.has(earlier))
    if keep is none or has_link { folder.save_copy(picture) }
  })

  // The artist's decisions come first, so that new exports follow them.
  found = folder.settled_contents(state.ledger.placed)
  folder.clear_spares(found)
  folder.mend_links(found)

  // A link that was put aside may have come back after its picture was trimmed.
  var copies =
    Stock(folder.list_copies().union(linked), state.spoiled, state.families.catalog, survey)
  for _, picture in found.links { copies.supply(picture, source, folder) }
  state.follow_moves(found, folder.list_copies())
  state.apply(survey, Clock.now())

  // With no records, the pins come last, so that their pictures are grouped and dated as exports.
  if saved == (State {}) {
    decisions.restore_pins(edit state.families.catalog, found.links, folder.list_copies())
  }

  known = copy state.families.catalog
  histories = known.histories()
  for history in histories { copies.supply_newest(history, keep, source, folder) }
  state.spoiled = copies.spoiled
  shown = trimming.trim(known, histories, keep, copies.ready)
  links = layout.links(shown, histories)
  var wanted = copy links
  blocked = wanted.keys().filter(path => found.blocks(path))
  for path in blocked { wanted.swap_remove(path) }
  if state != saved or found.links != wanted or state.ledger != (Ledger { placed: wanted }) {
    publish(folder, state, found, wanted)
  }

  folder.make_pin_folders(found, wanted)
  earlier_videos = layout.videos(saved.ledger.placed).union(layout.videos(found.links))
  for video in earlier_videos.difference(layout.videos(wanted)) {
    folder.remove_video_if_empty(video)
  }

  folder.discard_copies_except(Set.of(shown.files.values() + shown.pins.values()))
  var report = Report {
    choices: describe_choices(shown, known.export_paths()),
    problems: survey.problems
      + copies.problems.keys()
      + blocked.map(path => "something is in the way of the link {path}"),
    is_unsettled: survey.is_unsettled,
  }

  if deliver is some(folders) {
    outcome = delivery.run(folders, folder, known, links)
    report.problems += outcome.problems.keys()
    report.has_delivery_failed = outcome.has_failed
  }

  report
}

fn publish(folder: Tidy, take state: State, found: Contents, wanted: Links) {
  // No link is changed until the decisions that were read from the links have been saved.
  claim before Tidy.arrange(_, _, _) { Tidy.save_state returned _ }

  // Otherwise a power cut could undo a change that the ledger has, and that would look like a move.
  folder.sync_links(layout.difference(found.links, state.ledger.placed))
  folder.sync_links(layout.difference(state.ledger.placed, found.links))
  state.ledger = Ledger { placed: found.links, planned: layout.difference(wanted, found.links) }
  folder.save_state(json.encode(state))
  if found.links == wanted { return }

  folder.arrange(found, wanted)
  state.ledger = Ledger { placed: wanted }
  folder.save_state(json.encode(state))
}

fn load(folder: Tidy) -> State? {
  contents = try folder.read_state()
  var state = json.decode_saved<State>(contents) catch e { fail DamagedState { cause: "{e}" } }
  if not state.families.is_consistent() {
    fail DamagedState { cause: "it names a picture that it has no record of" }
  }

  if not layout.has_sound_names(state.families.catalog) {
    fail DamagedState { cause: "it has a name that no link can have" }
  }

  state.families.note_video_names()
  state
}

fn start_afresh(folder: Tidy, on_lost_records: fn()) -> State {
  if folder.is_new() {
    // The records come before any copy, or a first run that's killed would seem to have lost them.
    folder.save_state(json.encode(State {}))
  } else {
    on_lost_records()
    folder.check_pins_readable()
  }

  State {}
}

// A file is read again if someone has removed the copy that its links lead to.
fn State.mark_for_reading(edit self, removed: Set<Id>) {
  for path, picture in @families.catalog.files {
    if removed.has(picture) and edit @stamps.get(path) is some(stamp) {
      stamp.must_read_again = true
    }
  }
}

fn State.follow_moves(edit self, found: Contents, copied: Set<Id>) {
  // A video whose folder the artist hasn't changed keeps its pin, or its lack of one.
  claim every video: Text {
    if @ledger.is_untouched(found.links, video) {
      @families.catalog.pins.get(video) == (old @families.catalog.pins).get(video)
    }
  }

  // It keeps its pictures too, apart from one whose link was moved from another's revisions/.
  claim every id, revision in old @families.catalog.revisions {
    if @ledger.is_untouched(found.links, revision.place.video) and not any spot: Spot {
      spot.role == :revision and @ledger.has_left(found.links, spot, id)
    } {
      @families.catalog.revisions.get(id)?.place == revision.place
    }
  }

  // A link that's moved into pinned/ gives its video a pin. A move over CURRENT can only win in a
  // new folder, where that link may have come along with a rename.
  claim every path, picture in found.links {
    if Spot.of(path) is some(spot)
        and spot.role == :pin
        and @ledger.placed.get(path) != picture
        and @ledger.planned.get(path) != picture
        and copied.has(picture)
        and (old @families.catalog.revisions).has(picture) {
      @families.catalog.pins.get(spot.video) is some(pinned)
        and ((layout.is_current(found.links, spot.video, pinned)
            and not layout.has_video(@ledger.placed, spot.video))
          or any other, shown in found.links {
            shown == pinned and decisions.is_pin_link(other, spot.video)
          })
    }
  }

  // No link that the program placed or planned makes a pin. It takes a new link in pinned/, or a
  // new current link whose picture has gone from an alternative's or a revision's place.
  claim every video, picture in @families.catalog.pins {
    (old @families.catalog.pins).get(video) == picture or any to: Spot {
      to.video == video
        and @ledger.has_arrived(found.links, to, picture)
        and (to.role == :pin
          or (to.role == :current and any from: Spot {
            from.role is :alternative | :revision and @ledger.has_left(found.links, from, picture)
          }))
    }
  }

  // Emptying a video's pinned/ releases the pin that was linked there, unless that picture has just
  // been moved over a CURRENT that didn't show it.
  claim every path, picture in @ledger.placed {
    if Spot.of(path) is some(spot)
        and spot.role == :pin
        and found.folders.has(spot.video)
        and not found.others.has(path)
        and (layout.is_current(@ledger.placed, spot.video, picture)
          or not layout.is_current(found.links, spot.video, picture))
        and (every other, _ in found.links { not decisions.is_pin_link(other, spot.video) }) {
      @families.catalog.pins.get(spot.video) != picture
    }
  }

  // A link that was put aside and brought back may lead nowhere by now.
  moved = @ledger.moves(found.links, found.dangling).filter(move => {
    copied.has(move.picture) and @families.catalog.revisions.has(move.picture)
  })

  prove every move in moved { @ledger.has_arrived(found.links, move.to, move.picture) }
  prove every path, picture in found.links {
    if Spot.of(path) is some(spot)
        and @ledger.placed.get(path) != picture
        and @ledger.planned.get(path) != picture
        and copied.has(picture)
        and @families.catalog.revisions.has(picture) {
      any move in moved { move.to == spot }
    }
  }

  prove every move in moved {
    if move.from is some(from) {
      @ledger.has_left(found.links, from, move.picture)
        and not @ledger.is_untouched(found.links, from.video)
    }
  }

  prove every move in moved {
    if move.is_chosen and layout.has_video(@ledger.placed, move.to.video) {
      not layout.is_current(@ledger.placed, move.to.video, move.picture)
    }
  }

  prove every path, _ in @ledger.placed {
    if Spot.of(path) is some(spot) { layout.has_video(@ledger.placed, spot.video) }
  }

  decisions.regroup(edit @families, moved)
  decisions.update_pins(edit @families.catalog, moved, @ledger.placed, found)
}

fn State.apply(edit self, survey: Survey, now: Moment) {
  proved require exports.is_oldest_first(survey.found)

  @families.follow_exports(survey, now)
  @stamps = survey.stamps
}

fn describe_choices(known: Catalog, paths: Map<Id, Text>) -> Map<Text, Text> {
  var described = Map<Text, Text>()
  for video, picture in known.choices() {
    export = paths.get(picture) else "a picture whose export is gone"
    described[video] = if known.pins.has(video) { "{export} (pinned)" } else { export }
  }

  described
}
